// The figures that an explanation follows from step to step.
import ./calendar { Year }
import ./figures { Figure }
import ./mix { MixCondition }
import ./money { Money }

// These also hold a change in each figure, so they may be negative.
pub data StepFigures {
  volume: Money,
  like_for_like: ComparedFigures,
  mix: List<Money>,  // Each mix's actual, in the agreement's order.
}

pub data ComparedFigures { volume: Money, last_year_volume: Money }

// Names one of the figures, so that a claim can be about each of them.
pub spec type Column = volume | compared(Year) | mix(at: Int)

// A mix that the agreement doesn't have has no categories, so it's always zero.
pub spec fn Column.figure(self, mix: [MixCondition]) -> Figure {
  match self {
    :volume => Figure { year: :this_year }
    :compared(year) => Figure { year, part: :compared }
    :mix(at) => {
      condition = mix.get(at) else return Figure { year: :this_year, part: :categories([]) }
      Figure { year: :this_year, part: :categories(condition.categories) }
    }
  }
}

internal spec fn StepFigures.cents_in(self, column: Column) -> Int {
  match column {
    :volume => @volume.units
    :compared(:this_year) => @like_for_like.volume.units
    :compared(:last_year) => @like_for_like.last_year_volume.units
    :mix(at) => @mix.get(at)?.units else 0
  }
}

// The volume, both like-for-like volumes, and then each mix.
internal fn StepFigures.amounts(self) -> List<Money> {
  [@volume, @like_for_like.volume, @like_for_like.last_year_volume] + @mix
}

// The largest of the figures, ignoring its sign.
internal fn StepFigures.largest(self) -> Money {
  claim every column: Column { @cents_in(column).abs() <= result.units }

  @amounts().map(amount => amount.abs()).max() else never
}
