// How a figure compares with what an agreement asks of it.
import json { Json }
import ./money { Amount, Money }

// Every threshold is turned into the least amount that meets it, so each has a margin in money.
pub type Threshold {
  pub readonly actual: Amount,
  pub readonly needed: Amount,
  pub readonly is_met: Bool,
  pub readonly margin: Money,  // What there is to spare, which is negative if it was missed.
}
  claim @is_met == (@actual >= @needed)
  claim @margin == @actual - @needed

pub Threshold is Json

pub fn Threshold.new(actual: Amount, needed: Amount) -> Threshold {
  Threshold { actual, needed, is_met: actual >= needed, margin: actual - needed }
}

test "a threshold is met from the very cent" {
  expect Threshold(100, needed: 100).is_met
  expect not Threshold(99.99, needed: 100).is_met
  expect Threshold(99.99, needed: 100).margin == -0.01
}
