// Explains a settlement, by settling its agreement again as each kind of record is put back.
import ./agreement { Agreement }
import ./causes { Cause, Movement, causes_of, cents_caused, cents_moved, exchange }
import ./entry { Entry }
import ./growth { Comparison, LikeForLike }
import ./money { Amount, Money }
import ./rebate {
  Rebate, assess, growth_shown, is_earned_exactly, is_judged_exactly, same_figures_earn_the_same,
}
import ./refusal { Refusal }
import ./replay { Replay, StepKind }
import ./spec/columns { Column, are_figures_of, column_in }
import ./spec/entry_figures { figure_in_entries }
import ./spec/figures { Figure }
import ./spec/growth_lemmas { figures_are_the_sums }
import ./spec/growth_sums { like_for_like_cents, overall_change_cents }
import ./spec/step_books { books_at, last_steps_differ_by_returns }
import ./step_figures { StepFigures }
import ./true_up { Books }
import ./turns { Turn, are_turns, turns_between }
import ./volume { figures_in }

pub data Step {
  step: StepKind,
  figures: StepFigures,
  earned: Amount,
  effect: Money,  // The earned less the previous step's, or at first less what was advanced.
  turned: List<Turn>,
  causes: List<Cause>,
}

// What settling one step's books gives.
data Outcome { step: StepKind, entries: List<Entry>, figures: StepFigures, rebate: Rebate }

// There's one step of each kind, in order, and each has the figures of its own books.
pub spec fn have_figures(steps: [Step], books: Books, agreement: Agreement) -> Bool {
  steps.size == 4 and every at, each in steps {
    Int(each.step) == at
      and are_figures_of(each.figures, books_at(each.step, books, agreement), agreement)
  }
}

// What's earned and what turns come from judging the figures by the rules of a statement.
pub spec fn are_judged(steps: [Step], agreement: Agreement) -> Bool {
  steps.size == 4
    and steps[0].turned.size == 0
    and every at in 1..4 { follows(steps[at - 1], steps[at], agreement) }
}

spec fn follows(previous: Step, step: Step, agreement: Agreement) -> Bool {
  any before: Rebate {
    any after: Rebate {
      is_rebate_for(before, previous.figures, agreement)
        and before.earned == previous.earned
        and is_rebate_for(after, step.figures, agreement)
        and after.earned == step.earned
        and are_turns(step.turned, before, after)
    }
  }
}

spec fn is_rebate_for(rebate: Rebate, figures: StepFigures, agreement: Agreement) -> Bool {
  this_year = Amount.of(figures.like_for_like.volume) else return false
  last_year = Amount.of(figures.like_for_like.last_year_volume) else return false
  comparison = Comparison {
    like_for_like: LikeForLike { volume: this_year, last_year_volume: last_year },
    overall_change: figures.overall_change,
  }

  is_judged_exactly(rebate, agreement, figures.volume.units, comparison)
    and is_earned_exactly(rebate, agreement, figures.volume.units, comparison)
    and every at, each in rebate.mix { figures.mix.get(at) == each.threshold.actual }
}

pub spec fn have_effects(steps: [Step], advanced: Amount) -> Bool {
  every at, each in steps {
    each.effect.units == each.earned.units - (steps.get(at - 1)?.earned else advanced).units
  }
}

// After the first step, the causes add up to the change in every figure, and no id is there twice.
pub spec fn have_causes(steps: [Step]) -> Bool {
  steps.size == 4 and steps[0].causes.size == 0 and every at in 1..4 {
    account_for(steps[at].causes, steps[at - 1].figures, steps[at].figures)
  }
}

spec fn account_for(causes: [Cause], before: StepFigures, after: StepFigures) -> Bool {
  causes.all_distinct(cause => cause.id) and every column: Column {
    cents_caused(causes, column) == after.cents_in(column) - before.cents_in(column)
  }
}

// The last step has the whole of the books, so it earns what their statement does.
pub proof fn ends_as_settled(
  steps: [Step],
  books: Books,
  agreement: Agreement,
  settled: Rebate,
  comparison: Comparison,
) {
  spec like = comparison.like_for_like
  spec cents = Figure { year: :this_year }.in_books(books, agreement)

  require have_figures(steps, books, agreement), are_judged(steps, agreement)
  require is_judged_exactly(settled, agreement, cents, comparison)
  require is_earned_exactly(settled, agreement, cents, comparison)
  require like.volume.units == like_for_like_cents(books, agreement, :this_year)
  require like.last_year_volume.units == like_for_like_cents(books, agreement, :last_year)
  require comparison.overall_change.units == overall_change_cents(books, agreement)
  require every each in settled.mix {
    part = Figure { year: :this_year, part: :categories(each.categories) }
    each.threshold.actual.units == part.in_books(books, agreement)
  }

  claim steps[3].earned == settled.earned

  final = steps[3].figures
  figures_are_the_sums(final, books, agreement)
  prove every rebate: Rebate {
    if is_rebate_for(rebate, final, agreement) { rebate.earned == settled.earned }
  } by {
    same_figures_earn_the_same(rebate, settled, agreement, cents, comparison)
  }
}

pub fn steps_for(agreement: Agreement, advanced: Amount, replay: Replay) -> List<Step> {
  claim if succeeds { have_figures(result, replay.books, agreement) }
  claim if succeeds { are_judged(result, agreement) }
  claim if succeeds { have_effects(result, advanced) }
  claim if succeeds { have_causes(result) }
  claim if fails Refusal(refusal) { refusal == agreement.too_large() }

  bought = outcome_at(:purchases, agreement, replay)
  regrouped = outcome_at(:ownership, agreement, replay)
  reclassified = outcome_at(:reclassifications, agreement, replay)
  kept = outcome_at(:returns, agreement, replay)
  by_company =
    exchange(bought.entries, regrouped.entries, entry => Str(entry.sale.purchase.company))
  by_product =
    exchange(regrouped.entries, reclassified.entries, entry => Str(entry.sale.purchase.product))
  by_return = replay.returns_from(agreement.first_day(), kept.entries)
  spec earlier = books_at(:reclassifications, replay.books, agreement)
  prove every figure: Figure {
    if figure.measure is :kept {
      figure_in_entries(kept.entries, Figure {
        ..figure,
        measure: :kept_after(replay.books.returns),
      }) == figure.in_books(replay.books, agreement)
        and figure_in_entries(kept.entries, Figure {
          ..figure,
          measure: :kept_after(earlier.returns),
        }) == figure.in_books(earlier, agreement)
    }
  } by {
    if figure.measure is :kept {
      last_steps_differ_by_returns(replay.books, agreement, figure)
    }
  }

  prove every column: Column {
    cents_moved(by_return, column, agreement.mix)
      == kept.figures.cents_in(column) - reclassified.figures.cents_in(column)
  } by {
    cases column
  }

  [
    first_step(bought, advanced),
    next_step(agreement, bought, regrouped, by_company),
    next_step(agreement, regrouped, reclassified, by_product),
    next_step(agreement, reclassified, kept, by_return),
  ]
}

fn outcome_at(step: StepKind, agreement: Agreement, replay: Replay) -> Outcome {
  claim if succeeds {
    result.step == step and is_rebate_for(result.rebate, result.figures, agreement)
  }

  claim if succeeds {
    are_figures_of(result.figures, books_at(step, replay.books, agreement), agreement)
  }

  claim if succeeds {
    every column: Column {
      result.figures.cents_in(column) == column_in(result.entries, column, agreement.mix)
    }
  }

  claim if succeeds and step is :returns {
    every figure: Figure {
      figure_in_entries(result.entries, figure) == figure.in_books(replay.books, agreement)
    }
  }

  claim if fails Refusal(refusal) { refusal == agreement.too_large() }

  entries = replay.entries(agreement, step)
  figures = figures_in(entries, agreement.mix)
  rebate = assess(agreement, figures)

  // A step doesn't show its growth, but its books can't be settled unless that fits.
  _ = growth_shown(agreement, figures.comparison())
  Outcome { step, entries, figures, rebate }
}

fn first_step(outcome: Outcome, advanced: Amount) -> Step {
  earned = outcome.rebate.earned
  Step {
    step: outcome.step,
    figures: outcome.figures,
    earned,
    effect: earned - advanced,
    turned: [],
    causes: [],
  }
}

fn next_step(agreement: Agreement, before: Outcome, after: Outcome, movements: [Movement]) -> Step {
  proved require every column: Column {
    cents_moved(movements, column, agreement.mix)
      == after.figures.cents_in(column) - before.figures.cents_in(column)
  }

  claim account_for(result.causes, before.figures, result.figures)

  Step {
    step: after.step,
    figures: after.figures,
    earned: after.rebate.earned,
    effect: after.rebate.earned - before.rebate.earned,
    turned: turns_between(before.rebate, after.rebate),
    causes: causes_of(movements, agreement.mix),
  }
}
