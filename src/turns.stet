// The thresholds that go from met to missed, or back, between two steps of an explanation.
import ./rebate { Rebate }

pub type ThresholdKind = tier | growth_target | mix

// `number` counts from 1 among the thresholds of its kind, and `is_met` is how it stands now.
pub data Turn { kind: ThresholdKind, number: Int, is_met: Bool }

// Both rebates are of one agreement.
pub fn turns_between(before: Rebate, after: Rebate) -> List<Turn> {
  turns_of(:tier, before, after)
    + turns_of(:growth_target, before, after)
    + turns_of(:mix, before, after)
}

fn turns_of(kind: ThresholdKind, before: Rebate, after: Rebate) -> List<Turn> {
  were_met = which_are_met(before, kind)
  var turns = List<Turn>()
  for at, is_met in which_are_met(after, kind) {
    if is_met != were_met[at] { turns.push(Turn { kind, number: at + 1, is_met }) }
  }

  turns
}

fn which_are_met(rebate: Rebate, kind: ThresholdKind) -> List<Bool> {
  match kind {
    :tier => rebate.tiers.map(each => each.threshold.is_met)
    :growth_target => rebate.growth_targets.map(each => each.is_met())
    :mix => rebate.mix.map(each => each.threshold.is_met)
  }
}
