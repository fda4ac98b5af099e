// Explains a settlement, by settling its agreement again as each kind of record is put back.
import ./agreement { Agreement }
import ./causes { Cause, Movement, causes_of, exchange }
import ./money { Amount, Money }
import ./rebate { Rebate, assess, growth_shown }
import ./replay { Replay, StepKind }
import ./step_figures { ComparedFigures, StepFigures }
import ./turns { Turn, turns_between }
import ./volume { Entry, like_for_like_in, volume_in }

pub data Step {
  step: StepKind,
  figures: StepFigures,
  earned: Amount,
  effect: Money,  // The earned less the previous step's, or at first less what was advanced.
  turned: List<Turn>,
  causes: List<Cause>,
}

// What settling one step's books gives.
data Outcome { step: StepKind, entries: List<Entry>, figures: StepFigures, rebate: Rebate }

pub fn steps_for(agreement: Agreement, advanced: Amount, replay: Replay) -> List<Step> {
  claim if succeeds {
    result.size == 4
      and result.sum(each => each.effect.units) == result[3].earned.units - advanced.units
  }

  bought = outcome_at(:purchases, agreement, replay)
  regrouped = outcome_at(:ownership, agreement, replay)
  reclassified = outcome_at(:reclassifications, agreement, replay)
  kept = outcome_at(:returns, agreement, replay)
  by_company =
    exchange(bought.entries, regrouped.entries, entry => Str(entry.sale.purchase.company))
  by_product =
    exchange(regrouped.entries, reclassified.entries, entry => Str(entry.sale.purchase.product))
  by_return = replay.returns_from(agreement.first_month.first_day(), kept.entries)
  [
    first_step(bought, advanced),
    next_step(agreement, bought, regrouped, by_company),
    next_step(agreement, regrouped, reclassified, by_product),
    next_step(agreement, reclassified, kept, by_return),
  ]
}

fn outcome_at(step: StepKind, agreement: Agreement, replay: Replay) -> Outcome {
  entries = replay.entries(agreement, step)
  compared = like_for_like_in(entries)
  rebate = assess(agreement, entries, compared)

  // A step doesn't show its growth, but its books can't be settled unless that fits.
  _ = growth_shown(agreement, compared)
  figures = StepFigures {
    volume: volume_in(entries, :this_year),
    like_for_like: ComparedFigures {
      volume: compared.volume,
      last_year_volume: compared.last_year_volume,
    },
    mix: rebate.mix.map(each => each.threshold.actual),
  }

  Outcome { step, entries, figures, rebate }
}

fn first_step(outcome: Outcome, advanced: Amount) -> Step {
  earned = outcome.rebate.earned
  Step {
    step: outcome.step,
    figures: outcome.figures,
    earned,
    effect: earned - advanced,
    turned: [],
    causes: [],
  }
}

fn next_step(agreement: Agreement, before: Outcome, after: Outcome, movements: [Movement]) -> Step {
  Step {
    step: after.step,
    figures: after.figures,
    earned: after.rebate.earned,
    effect: after.rebate.earned - before.rebate.earned,
    turned: turns_between(before.rebate, after.rebate),
    causes: causes_of(movements, agreement.mix),
  }
}
