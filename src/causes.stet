// Splits a step's change in its figures among the companies, products or returns behind it.
import ./calendar { Year }
import ./entry { Entry }
import ./mix { MixCondition }
import ./money { Money }
import ./spec/entry_figures { figure_in_entries }
import ./step_figures { Column, ComparedFigures, StepFigures }

pub data Cause { id: Text, change: StepFigures }

// An amount that a cause adds to what `entry` kept. It may be negative.
pub data Movement { cause: Str, entry: read Entry, amount: Money }

// How a figure changes if `entry` keeps `cents` more.
pub spec fn cents_added(entry: Entry, cents: Int, column: Column, mix: [MixCondition]) -> Int {
  is_this_year = entry.period.year is :this_year
  counts = match column {
    :volume => is_this_year and entry.qualifies
    :compared(year) => entry.period.year == year and entry.is_compared
    :overall_change => entry.is_overall
    :mix(at) => is_this_year
      and entry.qualifies
      and mix.get(at) is some(condition)
      and condition.categories.has(entry.category)
  }

  if not counts { return 0 }
  if column is :overall_change and not is_this_year { -cents } else { cents }
}

pub spec fn column_in(entries: [Entry], column: Column, mix: [MixCondition]) -> Int {
  column.of(mix, figure => figure_in_entries(entries, figure))
}

pub spec fn cents_moved(movements: [Movement], column: Column, mix: [MixCondition]) -> Int {
  movements.sum(each => each.cents_in(column, mix))
}

spec fn Movement.cents_in(self, column: Column, mix: [MixCondition]) -> Int {
  cents_added(@entry, @amount.units, column, mix)
}

pub spec fn cents_caused(causes: [Cause], column: Column) -> Int {
  causes.sum(cause => cause.change.cents_in(column))
}

// Takes out all that counted before, and puts in all that counts now. What stayed cancels out.
pub fn exchange(
  before: [Entry],
  after: [Entry],
  cause_of: pure fn(Entry) -> Str,
) -> List<Movement> {
  claim every column: Column {
    every mix: List<MixCondition> {
      cents_moved(result, column, mix)
        == column_in(after, column, mix) - column_in(before, column, mix)
    }
  }

  before.map(entry => Movement { cause: cause_of(entry), entry, amount: -entry.sale.net() })
    + after.map(entry => Movement { cause: cause_of(entry), entry, amount: entry.sale.net() })
}

// Returns the causes that change some figure, largest first and then by id.
pub fn causes_of(movements: [Movement], mix: [MixCondition]) -> List<Cause> {
  claim every column: Column {
    cents_caused(result, column) == cents_moved(movements, column, mix)
  }

  claim result.all_distinct(cause => cause.id)

  all = by_cause(movements, mix)
  causes = all.filter(cause => cause.change.largest() > 0)
  causes.sorted_by(cause => (-cause.change.largest().units, cause.id[..]))
}

fn by_cause(movements: [Movement], mix: [MixCondition]) -> List<Cause> {
  claim every column: Column {
    cents_caused(result, column) == cents_moved(movements, column, mix)
  }

  claim result.all_distinct(cause => cause.id)

  groups = movements.group_by(each => Text(each.cause))
  prove every column: Column {
    groups.entry_list().sum(group => cents_moved(group.value, column, mix))
      == cents_moved(movements, column, mix)
  } by {
    sum_by_groups(movements, each => Text(each.cause), groups, each => each.cents_in(column, mix))
  }

  groups.map((id, own) => Cause { id, change: change_from(own, mix) })
}

fn change_from(movements: [Movement], mix: [MixCondition]) -> StepFigures {
  claim every column: Column {
    result.cents_in(column) == cents_moved(movements, column, mix)
  }

  StepFigures {
    volume: total_in(movements, :this_year, entry => entry.qualifies),
    like_for_like: ComparedFigures {
      volume: total_in(movements, :this_year, entry => entry.is_compared),
      last_year_volume: total_in(movements, :last_year, entry => entry.is_compared),
    },
    overall_change: total_in(movements, :this_year, entry => entry.is_overall)
      - total_in(movements, :last_year, entry => entry.is_overall),
    mix: mix.map(condition => {
      total_in(movements, :this_year, entry => {
        entry.qualifies and condition.categories.has(entry.category)
      })
    }),
  }
}

// This can't overflow, as no more than all the purchases is taken out, or put in.
fn total_in(movements: [Movement], year: Year, counts: pure fn(Entry) -> Bool) -> Money {
  movements.sum(each => {
    if each.entry.period.year == year and counts(each.entry) { each.amount } else { 0 }
  })
}
