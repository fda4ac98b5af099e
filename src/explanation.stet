// Explains a settlement, by settling its agreement again as each kind of record is put back.
import ./agreement { Agreement }
import ./causes { Cause, Movement, causes_of, cents_moved, exchange }
import ./entry { Entry }
import ./money { Amount, Money }
import ./rebate { Rebate, assess, growth_shown }
import ./refusal { Refusal }
import ./replay { Replay, StepKind }
import ./spec/columns { Column, are_figures_of, column_in }
import ./spec/entry_figures { figure_in_entries }
import ./spec/explanations {
  account_for, adds_up, are_judged, ends_as_settled, have_causes, have_effects, have_figures,
  is_explained, is_rebate_for,
}
import ./spec/figures { Figure }
import ./spec/statements {
  has_comparison, has_exact_rebate, has_exact_thresholds, has_volumes, is_squared,
}
import ./spec/step_books { books_at, last_steps_differ_by_returns }
import ./step_figures { StepFigures }
import ./true_up { ExplainedStatement, Statement }
import ./turns { Turn, turns_between }
import ./volume { figures_in }

pub data Step {
  step: StepKind,
  figures: StepFigures,
  earned: Amount,
  effect: Money,  // The earned less the previous step's, or at first less what was advanced.
  turned: List<Turn>,
  causes: List<Cause>,
}

// What settling one step's books gives.
data Outcome { step: StepKind, entries: List<Entry>, figures: StepFigures, rebate: Rebate }

pub fn with_explanation(
  take statement: Statement,
  agreement: Agreement,
  replay: Replay,
) -> ExplainedStatement {
  proved require is_squared(statement, agreement),
    has_exact_thresholds(statement, agreement),
    has_exact_rebate(statement, agreement)
  proved require has_volumes(statement, replay.books, agreement),
    has_comparison(statement, replay.books, agreement)
  claim if succeeds { result.statement == old statement and adds_up(result) }
  claim if succeeds { is_explained(result, replay.books, agreement) }
  claim if fails Refusal(refusal) { refusal == agreement.too_large() }

  steps = steps_for(agreement, statement.advanced, replay)
  proof ends_as_settled(steps, replay.books, agreement, statement.rebate, statement.comparison())
  ExplainedStatement { statement, explanation: steps }
}

fn steps_for(agreement: Agreement, advanced: Amount, replay: Replay) -> List<Step> {
  claim if succeeds { have_figures(result, replay.books, agreement) }
  claim if succeeds { are_judged(result, agreement) }
  claim if succeeds { have_effects(result, advanced) }
  claim if succeeds { have_causes(result) }
  claim if fails Refusal(refusal) { refusal == agreement.too_large() }

  bought = outcome_at(:purchases, agreement, replay)
  regrouped = outcome_at(:ownership, agreement, replay)
  reclassified = outcome_at(:reclassifications, agreement, replay)
  kept = outcome_at(:returns, agreement, replay)
  by_company = exchange(bought.entries, regrouped.entries, entry => Str(entry.purchase.company))
  by_product =
    exchange(regrouped.entries, reclassified.entries, entry => Str(entry.purchase.product))
  by_return = replay.returns_from(agreement.first_day(), kept.entries)
  spec earlier = books_at(:reclassifications, replay.books, agreement)
  prove every figure: Figure {
    after_all = Figure { ..figure, measure: :kept_after(replay.books.returns) }
    after_early = Figure { ..figure, measure: :kept_after(earlier.returns) }
    if figure.measure is :kept {
      figure_in_entries(kept.entries, after_all) == figure.in_books(replay.books, agreement)
        and figure_in_entries(kept.entries, after_early) == figure.in_books(earlier, agreement)
    }
  } by {
    if figure.measure is :kept {
      last_steps_differ_by_returns(replay.books, agreement, figure)
    }
  }

  [
    first_step(bought, advanced),
    next_step(agreement, bought, regrouped, by_company),
    next_step(agreement, regrouped, reclassified, by_product),
    next_step(agreement, reclassified, kept, by_return),
  ]
}

fn outcome_at(step: StepKind, agreement: Agreement, replay: Replay) -> Outcome {
  claim if succeeds {
    result.step == step and is_rebate_for(result.rebate, result.figures, agreement)
  }

  claim if succeeds {
    are_figures_of(result.figures, books_at(step, replay.books, agreement), agreement)
  }

  claim if succeeds {
    every column: Column {
      result.figures.cents_in(column) == column_in(result.entries, column, agreement.mix)
    }
  }

  claim if succeeds and step is :returns {
    every figure: Figure {
      figure_in_entries(result.entries, figure) == figure.in_books(replay.books, agreement)
    }
  }

  claim if fails Refusal(refusal) { refusal == agreement.too_large() }

  entries = replay.entries(agreement, step)
  figures = figures_in(entries, agreement.mix)
  rebate = assess(agreement, figures)

  // A step doesn't show its growth, but its books can't be settled unless that fits.
  _ = growth_shown(agreement, figures.comparison())
  Outcome { step, entries, figures, rebate }
}

fn first_step(outcome: Outcome, advanced: Amount) -> Step {
  earned = outcome.rebate.earned
  Step {
    step: outcome.step,
    figures: outcome.figures,
    earned,
    effect: earned - advanced,
    turned: [],
    causes: [],
  }
}

fn next_step(agreement: Agreement, before: Outcome, after: Outcome, movements: [Movement]) -> Step {
  proved require every column: Column {
    cents_moved(movements, column, agreement.mix)
      == after.figures.cents_in(column) - before.figures.cents_in(column)
  }

  claim account_for(result.causes, before.figures, result.figures)

  Step {
    step: after.step,
    figures: after.figures,
    earned: after.rebate.earned,
    effect: after.rebate.earned - before.rebate.earned,
    turned: turns_between(before.rebate, after.rebate),
    causes: causes_of(movements, agreement.mix),
  }
}
