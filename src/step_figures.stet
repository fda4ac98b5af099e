// The figures that an explanation follows from step to step.
import ./calendar { Year }
import ./mix { MixCondition }
import ./money { Money }
import ./spec/figures { Figure, overall_change_of }

// These also hold a change in each figure, so they may be negative.
pub data StepFigures {
  volume: Money,
  like_for_like: ComparedFigures,
  overall_change: Money,
  mix: List<Money>,  // Each mix's actual, in the agreement's order.
}

pub data ComparedFigures { volume: Money, last_year_volume: Money }

// Names one of the figures, so that a claim can be about each of them.
pub spec type Column = volume | compared(Year) | overall_change | mix(at: Int)

// `cents` says what each Figure is. A mix that the agreement doesn't have is always zero.
pub spec fn Column.of(self, mix: [MixCondition], cents: fn(Figure) -> Int) -> Int {
  match self {
    :volume => cents(Figure { year: :this_year })
    :compared(year) => cents(Figure { year, part: :compared })
    :overall_change => overall_change_of(cents)
    :mix(at) => {
      condition = mix.get(at) else return 0
      cents(Figure { year: :this_year, part: :categories(condition.categories) })
    }
  }
}

internal spec fn StepFigures.cents_in(self, column: Column) -> Int {
  match column {
    :volume => @volume.units
    :compared(:this_year) => @like_for_like.volume.units
    :compared(:last_year) => @like_for_like.last_year_volume.units
    :overall_change => @overall_change.units
    :mix(at) => @mix.get(at)?.units else 0
  }
}

// The volume, both like-for-like volumes, the overall change, and then each mix.
internal fn StepFigures.amounts(self) -> List<Money> {
  [@volume, @like_for_like.volume, @like_for_like.last_year_volume, @overall_change] + @mix
}

// The largest of the figures, ignoring its sign.
internal fn StepFigures.largest(self) -> Money {
  claim every column: Column { @cents_in(column).abs() <= result.units }

  @amounts().map(amount => amount.abs()).max() else never
}
