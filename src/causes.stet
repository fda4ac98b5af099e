// Splits a step's change in its figures among the companies, products or returns behind it.
import ./calendar { Year }
import ./mix { MixCondition }
import ./money { Money }
import ./step_figures { Column, ComparedFigures, StepFigures }
import ./volume { Entry, figure_in }

pub data Cause { id: Text, change: StepFigures }

// An amount that a cause adds to each figure in which `entry` counts. It may be negative.
pub data Movement { cause: Str, entry: read Entry, amount: Money }

pub spec fn counts_in(entry: Entry, column: Column, mix: [MixCondition]) -> Bool {
  match column {
    :volume => entry.period.year is :this_year and entry.qualifies
    :compared(year) => entry.period.year == year and entry.is_compared
    :mix(at) => entry.period.year is :this_year
      and entry.qualifies
      and mix.get(at) is some(condition)
      and condition.categories.has(entry.category)
  }
}

pub spec fn cents_moved(movements: [Movement], column: Column, mix: [MixCondition]) -> Int {
  movements.sum(each => each.cents_in(column, mix))
}

spec fn Movement.cents_in(self, column: Column, mix: [MixCondition]) -> Int {
  if counts_in(@entry, column, mix) { @amount.units } else { 0 }
}

pub spec fn cents_caused(causes: [Cause], column: Column) -> Int {
  causes.sum(cause => cause.change.cents_in(column))
}

// Takes out all that counted before, and puts in all that counts now. What stayed cancels out.
pub fn exchange(
  before: [Entry],
  after: [Entry],
  cause_of: pure fn(Entry) -> Str,
) -> List<Movement> {
  claim every column: Column {
    every mix: List<MixCondition> {
      cents_moved(result, column, mix)
        == figure_in(after, column.figure(mix)) - figure_in(before, column.figure(mix))
    }
  }

  before.map(entry => Movement { cause: cause_of(entry), entry, amount: -entry.sale.net() })
    + after.map(entry => Movement { cause: cause_of(entry), entry, amount: entry.sale.net() })
}

// Returns the causes that change some figure, largest first and then by id.
pub fn causes_of(movements: [Movement], mix: [MixCondition]) -> List<Cause> {
  claim every column: Column {
    cents_caused(result, column) == cents_moved(movements, column, mix)
  }

  claim result.all_distinct(cause => cause.id)

  all = by_cause(movements, mix)
  causes = all.filter(cause => cause.change.largest() > 0)
  causes.sorted_by(cause => (-cause.change.largest().units, cause.id[..]))
}

fn by_cause(movements: [Movement], mix: [MixCondition]) -> List<Cause> {
  claim every column: Column {
    cents_caused(result, column) == cents_moved(movements, column, mix)
  }

  claim result.all_distinct(cause => cause.id)

  groups = movements.group_by(each => Text(each.cause))
  prove every column: Column {
    groups.entry_list().sum(group => cents_moved(group.value, column, mix))
      == cents_moved(movements, column, mix)
  } by {
    sum_by_groups(movements, each => Text(each.cause), groups, each => each.cents_in(column, mix))
  }

  groups.map((id, own) => Cause { id, change: change_from(own, mix) })
}

fn change_from(movements: [Movement], mix: [MixCondition]) -> StepFigures {
  claim every column: Column {
    result.cents_in(column) == cents_moved(movements, column, mix)
  }

  StepFigures {
    volume: total_in(movements, :this_year, entry => entry.qualifies),
    like_for_like: ComparedFigures {
      volume: total_in(movements, :this_year, entry => entry.is_compared),
      last_year_volume: total_in(movements, :last_year, entry => entry.is_compared),
    },
    mix: mix.map(condition => {
      total_in(movements, :this_year, entry => {
        entry.qualifies and condition.categories.has(entry.category)
      })
    }),
  }
}

// This can't overflow, as no more than all the purchases is taken out, or put in.
fn total_in(movements: [Movement], year: Year, counts: pure fn(Entry) -> Bool) -> Money {
  movements.sum(each => {
    if each.entry.period.year == year and counts(each.entry) { each.amount } else { 0 }
  })
}
