// Splits a step's change in its figures among the companies, products or returns behind it.
import ./calendar { Year }
import ./mix { MixCondition }
import ./money { Money }
import ./step_figures { ComparedFigures, StepFigures }
import ./volume { Entry }

pub data Cause { id: Text, change: StepFigures }

// An amount that a cause adds to each figure in which `entry` counts. It may be negative.
pub data Movement { cause: Str, entry: read Entry, amount: Money }

// Takes out all that counted before, and puts in all that counts now. What stayed cancels out.
pub fn exchange(
  before: [Entry],
  after: [Entry],
  cause_of: pure fn(Entry) -> Str,
) -> List<Movement> {
  before.map(entry => Movement { cause: cause_of(entry), entry, amount: -entry.sale.net() })
    + after.map(entry => Movement { cause: cause_of(entry), entry, amount: entry.sale.net() })
}

// Returns the causes that change some figure, largest first and then by id.
pub fn causes_of(movements: [Movement], mix: [MixCondition]) -> List<Cause> {
  movements
    .group_by(each => Text(each.cause))
    .map((id, own) => Cause { id, change: change_from(own, mix) })
    .filter(cause => cause.change.largest() > 0)
    .sorted_by(cause => (-cause.change.largest().units, cause.id[..]))
}

fn change_from(movements: [Movement], mix: [MixCondition]) -> StepFigures {
  StepFigures {
    volume: total_in(movements, :this_year, _ => true),
    like_for_like: ComparedFigures {
      volume: total_in(movements, :this_year, entry => entry.is_compared),
      last_year_volume: total_in(movements, :last_year, entry => entry.is_compared),
    },
    mix: mix.map(condition => {
      total_in(movements, :this_year, entry => condition.categories.has(entry.category))
    }),
  }
}

// This can't overflow, as no more than all the purchases is taken out, or put in.
fn total_in(movements: [Movement], year: Year, counts: pure fn(Entry) -> Bool) -> Money {
  movements.sum(each => {
    if each.entry.period.year == year and counts(each.entry) { each.amount } else { 0 }
  })
}
