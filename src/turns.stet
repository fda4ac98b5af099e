// The thresholds that go from met to missed, or back, between two steps of an explanation.
import ./rebate { Rebate }

pub type ThresholdKind = tier | growth_target | mix

// `number` counts from 1 among the thresholds of its kind, and `is_met` is how it stands now.
pub data Turn { kind: ThresholdKind, number: Int, is_met: Bool }

// There's no answer for a threshold that the agreement doesn't have.
spec fn is_met_in(rebate: Rebate, kind: ThresholdKind, number: Int) -> Bool? {
  match kind {
    :tier => rebate.tiers.get(number - 1)?.threshold.is_met
    :growth_target => rebate.growth_targets.get(number - 1)?.is_met()
    :mix => rebate.mix.get(number - 1)?.threshold.is_met
  }
}

spec fn Turn.is_between(self, before: Rebate, after: Rebate) -> Bool {
  is_met_in(after, @kind, @number) == @is_met and is_met_in(before, @kind, @number) == (not @is_met)
}

pub spec fn are_turns(turns: [Turn], before: Rebate, after: Rebate) -> Bool {
  every turn: Turn { turns.has(turn) == turn.is_between(before, after) }
}

// Both rebates are of one agreement.
pub fn turns_between(before: Rebate, after: Rebate) -> List<Turn> {
  claim are_turns(result, before, after)

  turns_of(:tier, before, after)
    + turns_of(:growth_target, before, after)
    + turns_of(:mix, before, after)
}

fn turns_of(kind: ThresholdKind, before: Rebate, after: Rebate) -> List<Turn> {
  claim every turn: Turn {
    result.has(turn) == (turn.kind == kind and turn.is_between(before, after))
  }

  were_met = which_are_met(before, kind)
  var turns = List<Turn>()
  for at, is_met in which_are_met(after, kind) {
    invariant every turn: Turn {
      turns.has(turn)
        == (turn.kind == kind and turn.number <= at and turn.is_between(before, after))
    }

    if is_met != were_met[at] { turns.push(Turn { kind, number: at + 1, is_met }) }
  }

  turns
}

fn which_are_met(rebate: Rebate, kind: ThresholdKind) -> List<Bool> {
  claim every number: Int { result.get(number - 1) == is_met_in(rebate, kind, number) }

  match kind {
    :tier => rebate.tiers.map(each => each.threshold.is_met)
    :growth_target => rebate.growth_targets.map(each => each.is_met())
    :mix => rebate.mix.map(each => each.threshold.is_met)
  }
}
