// How a figure compares with what an agreement asks of it.
import ./money { Amount, Money }

// Every threshold is turned into the least amount that meets it, so each has a margin in money.
pub data Threshold { actual: Amount, needed: Amount }

pub fn Threshold.is_met(self) -> Bool { @actual >= @needed }

// What there is to spare, which is negative if the threshold was missed.
pub fn Threshold.margin(self) -> Money {
  claim @needed + result == @actual
  claim (result >= 0) == @is_met()

  @actual - @needed
}

test "a threshold is met from the very cent" {
  expect Threshold { actual: 100, needed: 100 }.is_met()
  expect not Threshold { actual: 99.99, needed: 100 }.is_met()
  expect Threshold { actual: 99.99, needed: 100 }.margin() == -0.01
}
