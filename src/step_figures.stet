// The figures that an explanation follows from step to step.
import ./money { Money }

// These also hold a change in each figure, so they may be negative.
pub data StepFigures {
  volume: Money,
  like_for_like: ComparedFigures,
  mix: List<Money>,  // Each mix's actual, in the agreement's order.
}

pub data ComparedFigures { volume: Money, last_year_volume: Money }

// The volume, both like-for-like volumes, and then each mix.
internal fn StepFigures.amounts(self) -> List<Money> {
  [@volume, @like_for_like.volume, @like_for_like.last_year_volume] + @mix
}

// The largest of the figures, ignoring its sign.
internal fn StepFigures.largest(self) -> Money {
  @amounts().map(amount => amount.abs()).max() else never
}
