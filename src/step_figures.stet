// The figures that an agreement is judged on, and which entries go into each. A statement rests on
// them, and an explanation follows them from step to step.
import ./calendar { Year }
import ./entry { Entry }
import ./growth { Comparison, LikeForLike }
import ./mix { MixCondition }
import ./money { Money }
import ./spec/columns { Column, cents_added }

// These also hold a change in each figure, so they may be negative.
pub data StepFigures {
  volume: Money,
  like_for_like: ComparedFigures,
  overall_change: Money,
  mix: List<Money>,  // Each mix's actual, in the agreement's order.
}

pub data ComparedFigures { volume: Money, last_year_volume: Money }

// Adds each item's amount to the figures that its entry goes into. Statements, steps and causes are
// all added up here.
pub fn figures_of<T>(
  items: [T],
  mix: [MixCondition],
  entry_of: pure fn(T) -> read Entry,
  amount_of: pure fn(T) -> Money,
) -> StepFigures {
  claim result.mix.size == mix.size
  claim every column: Column {
    result.cents_in(column)
      == items.sum(item => cents_added(entry_of(item), amount_of(item).units, column, mix))
  }

  StepFigures {
    volume: total(items, entry_of, amount_of, :this_year, entry => entry.qualifies),
    like_for_like: ComparedFigures {
      volume: total(items, entry_of, amount_of, :this_year, entry => entry.is_compared),
      last_year_volume: total(items, entry_of, amount_of, :last_year, entry => entry.is_compared),
    },
    overall_change: total(items, entry_of, amount_of, :this_year, entry => entry.is_overall)
      - total(items, entry_of, amount_of, :last_year, entry => entry.is_overall),
    mix: mix.map(condition => {
      total(items, entry_of, amount_of, :this_year, entry => {
        entry.qualifies and condition.categories.has(entry.category)
      })
    }),
  }
}

// This can't overflow, as no more than all the purchases is taken out, or put in. `counts` is
// asked before the year, which is faster when there are many mixes.
fn total<T>(
  items: [T],
  entry_of: pure fn(T) -> read Entry,
  amount_of: pure fn(T) -> Money,
  year: Year,
  counts: pure fn(Entry) -> Bool,
) -> Money {
  items.sum(item => {
    entry = entry_of(item)
    if counts(entry) and entry.period.year == year { amount_of(item) } else { 0 }
  })
}

// This is only for a whole year's figures, since a change in a volume may be negative.
internal fn StepFigures.comparison(self) -> Comparison {
  Comparison {
    like_for_like: LikeForLike {
      volume: @like_for_like.volume,
      last_year_volume: @like_for_like.last_year_volume,
    },
    overall_change: @overall_change,
  }
}

internal spec fn StepFigures.cents_in(self, column: Column) -> Int {
  match column {
    :volume => @volume.units
    :compared(:this_year) => @like_for_like.volume.units
    :compared(:last_year) => @like_for_like.last_year_volume.units
    :overall_change => @overall_change.units
    :mix(at) => @mix.get(at)?.units else 0
  }
}

// The volume, both like-for-like volumes, the overall change, and then each mix.
internal fn StepFigures.amounts(self) -> List<Money> {
  [@volume, @like_for_like.volume, @like_for_like.last_year_volume, @overall_change] + @mix
}

// The largest of the figures, ignoring its sign.
internal fn StepFigures.largest(self) -> Money {
  claim every column: Column { @cents_in(column).abs() <= result.units }

  @amounts().map(amount => amount.abs()).max() else never
}
