// What `explain` promises of each explanation.
import ../agreement { Agreement }
import ../causes { Cause, cents_caused }
import ../explanation { Step }
import ../growth { Comparison, LikeForLike }
import ../money { Amount }
import ../rebate { Rebate, is_earned_exactly, is_judged_exactly, same_figures_earn_the_same }
import ../step_figures { StepFigures }
import ../true_up { Books, ExplainedStatement }
import ../turns { are_turns }
import ./columns { Column, are_figures_of }
import ./figures { Figure }
import ./growth_lemmas { figures_are_the_sums }
import ./growth_sums { like_for_like_cents, overall_change_cents }
import ./step_books { books_at }

pub spec fn is_explained(
  explained: ExplainedStatement,
  books: Books,
  agreement: Agreement,
) -> Bool {
  steps = explained.explanation
  have_figures(steps, books, agreement)
    and are_judged(steps, agreement)
    and have_effects(steps, explained.statement.advanced)
    and have_causes(steps)
}

pub spec fn adds_up(explained: ExplainedStatement) -> Bool {
  explained.explanation.sum(step => step.effect.units) == explained.statement.settlement.units
}

// There's one step of each kind, in order, and each has the figures of its own books.
pub spec fn have_figures(steps: [Step], books: Books, agreement: Agreement) -> Bool {
  steps.size == 4 and every at, each in steps {
    Int(each.step) == at
      and are_figures_of(each.figures, books_at(each.step, books, agreement), agreement)
  }
}

// What's earned and what turns come from judging the figures by the rules of a statement.
pub spec fn are_judged(steps: [Step], agreement: Agreement) -> Bool {
  steps.size == 4
    and steps[0].turned.size == 0
    and every at in 1..4 { follows(steps[at - 1], steps[at], agreement) }
}

spec fn follows(previous: Step, step: Step, agreement: Agreement) -> Bool {
  any before: Rebate {
    any after: Rebate {
      is_rebate_for(before, previous.figures, agreement)
        and before.earned == previous.earned
        and is_rebate_for(after, step.figures, agreement)
        and after.earned == step.earned
        and are_turns(step.turned, before, after)
    }
  }
}

pub spec fn is_rebate_for(rebate: Rebate, figures: StepFigures, agreement: Agreement) -> Bool {
  this_year = Amount.of(figures.like_for_like.volume) else return false
  last_year = Amount.of(figures.like_for_like.last_year_volume) else return false
  comparison = Comparison {
    like_for_like: LikeForLike { volume: this_year, last_year_volume: last_year },
    overall_change: figures.overall_change,
  }

  is_judged_exactly(rebate, agreement, figures.volume.units, comparison)
    and is_earned_exactly(rebate, agreement, figures.volume.units, comparison)
    and every at, each in rebate.mix { figures.mix.get(at) == each.threshold.actual }
}

pub spec fn have_effects(steps: [Step], advanced: Amount) -> Bool {
  every at, each in steps {
    each.effect.units == each.earned.units - (steps.get(at - 1)?.earned else advanced).units
  }
}

// After the first step, the causes add up to the change in every figure, and no id is there twice.
pub spec fn have_causes(steps: [Step]) -> Bool {
  steps.size == 4 and steps[0].causes.size == 0 and every at in 1..4 {
    account_for(steps[at].causes, steps[at - 1].figures, steps[at].figures)
  }
}

pub spec fn account_for(causes: [Cause], before: StepFigures, after: StepFigures) -> Bool {
  causes.all_distinct(cause => cause.id) and every column: Column {
    cents_caused(causes, column) == after.cents_in(column) - before.cents_in(column)
  }
}

// The last step has the whole of the books, so it earns what their statement does.
pub proof fn ends_as_settled(
  steps: [Step],
  books: Books,
  agreement: Agreement,
  settled: Rebate,
  comparison: Comparison,
) {
  spec like = comparison.like_for_like
  spec cents = Figure { year: :this_year }.in_books(books, agreement)

  require have_figures(steps, books, agreement), are_judged(steps, agreement)
  require is_judged_exactly(settled, agreement, cents, comparison)
  require is_earned_exactly(settled, agreement, cents, comparison)
  require like.volume.units == like_for_like_cents(books, agreement, :this_year)
  require like.last_year_volume.units == like_for_like_cents(books, agreement, :last_year)
  require comparison.overall_change.units == overall_change_cents(books, agreement)
  require every each in settled.mix {
    part = Figure { year: :this_year, part: :categories(each.categories) }
    each.threshold.actual.units == part.in_books(books, agreement)
  }

  claim steps[3].earned == settled.earned

  final = steps[3].figures
  figures_are_the_sums(final, books, agreement)
  prove every rebate: Rebate {
    if is_rebate_for(rebate, final, agreement) { rebate.earned == settled.earned }
  } by {
    same_figures_earn_the_same(rebate, settled, agreement, cents, comparison)
  }
}
