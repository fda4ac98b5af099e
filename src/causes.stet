// Splits a step's change in its figures among the companies, products or returns behind it.
import ./entry { Entry }
import ./mix { MixCondition }
import ./money { Money }
import ./spec/columns { Column, cents_added, column_in }
import ./step_figures { StepFigures, figures_of }

pub data Cause { id: Text, change: StepFigures }

// An amount that a cause adds to what `entry` kept. It may be negative.
pub data Movement { cause: Str, entry: read Entry, amount: Money }

pub spec fn cents_moved(movements: [Movement], column: Column, mix: [MixCondition]) -> Int {
  movements.sum(each => cents_added(each.entry, each.amount.units, column, mix))
}

pub spec fn cents_caused(causes: [Cause], column: Column) -> Int {
  causes.sum(cause => cause.change.cents_in(column))
}

// Takes out all that counted before, and puts in all that counts now. What stayed cancels out.
pub fn exchange(
  before: [Entry],
  after: [Entry],
  cause_of: pure fn(Entry) -> Str,
) -> List<Movement> {
  claim every column: Column {
    every mix: List<MixCondition> {
      cents_moved(result, column, mix)
        == column_in(after, column, mix) - column_in(before, column, mix)
    }
  }

  before.map(entry => Movement { cause: cause_of(entry), entry, amount: -entry.kept })
    + after.map(entry => Movement { cause: cause_of(entry), entry, amount: entry.kept })
}

// Returns the causes that change some figure, largest first and then by id.
pub fn causes_of(movements: [Movement], mix: [MixCondition]) -> List<Cause> {
  claim every column: Column {
    cents_caused(result, column) == cents_moved(movements, column, mix)
  }

  claim result.all_distinct(cause => cause.id)

  all = by_cause(movements, mix)
  causes = all.filter(cause => cause.change.largest() > 0)
  causes.sorted_by(cause => (-cause.change.largest().units, cause.id[..]))
}

fn by_cause(movements: [Movement], mix: [MixCondition]) -> List<Cause> {
  claim every column: Column {
    cents_caused(result, column) == cents_moved(movements, column, mix)
  }

  claim result.all_distinct(cause => cause.id)

  groups = movements.group_by(each => Text(each.cause))
  prove every column: Column {
    groups.entry_list().sum(group => cents_moved(group.value, column, mix))
      == cents_moved(movements, column, mix)
  } by {
    sum_by_groups(
      movements,
      each => Text(each.cause),
      groups,
      each => cents_added(each.entry, each.amount.units, column, mix),
    )
  }

  groups.map((id, own) => {
    Cause { id, change: figures_of(own, mix, each => each.entry, each => each.amount) }
  })
}
