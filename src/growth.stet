// The rebate for growth over last year.
import ./money { Amount, Money, Percent, Rate, is_nearest_cent, percent_of, whole }
import ./threshold { Threshold }

// A negative target is one that allows some decline.
pub type Growth = Percent where it >= -100, "can't be below -100"

// The two volumes that growth is measured on. They only have the products and the companies that
// the agreement covers on every day of its year, so that both have the same ones.
pub data LikeForLike { volume: Amount, last_year_volume: Amount }

// Orders can move into or out of what's compared, so a like-for-like rise or fall only counts as
// far as the overall change bears it out.
pub data Comparison { like_for_like: LikeForLike, overall_change: Money }

// The rise that counts is whichever is nearer zero, and there's none if they go opposite ways.
pub spec fn Comparison.cents_risen(self) -> Int { @cents_risen_with(0) }

// `more` is a further like-for-like purchase, which adds to both.
spec fn Comparison.cents_risen_with(self, more: Int) -> Int {
  like_rise = @like_for_like.volume.units + more - @like_for_like.last_year_volume.units
  overall_rise = @overall_change.units + more
  if (like_rise < 0) != (overall_rise < 0) { return 0 }
  if like_rise.abs() <= overall_rise.abs() { like_rise } else { overall_rise }
}

pub fn LikeForLike.rise(self) -> Money { @volume - @last_year_volume }

// The rise that counts.
pub fn Comparison.rise(self) -> Money {
  claim result.units == @cents_risen()

  like_rise = @like_for_like.rise()
  if like_rise >= 0 {
    @overall_change.clamp(0, like_rise)
  } else {
    @overall_change.clamp(like_rise, 0)
  }
}

// The base is what growth is measured from: last year's like-for-like volume.
pub fn Comparison.base(self) -> Amount { @like_for_like.last_year_volume }

// The actual is what's held against each target: the base plus the rise that counts. It needn't be
// any of this year's volumes.
pub fn Comparison.actual(self) -> Amount { @base() + @rise() }

// Returns the least new like-for-like purchase that brings the actual up to `needed`, or none if
// that doesn't fit. A rise needs both changes to reach it, and a fall is ended by either.
pub fn Comparison.purchase_to_reach(self, needed: Amount) -> Amount? {
  claim every more: Amount {
    (@base().units + @cents_risen_with(more.units) >= needed.units)
      == (result is some(least) and least <= more)
  }

  if @actual() >= needed { return 0 }
  (like_rise, overall_rise) = (@like_for_like.rise(), @overall_change)
  wanted = needed - @base()
  so_far = if wanted > 0 { min(like_rise, overall_rise) } else { max(like_rise, overall_rise) }
  try wanted.checked_sub(so_far)
}

// `rate` is paid once the rise that counts is `growth` percent of the base.
pub data GrowthTarget { growth: Growth, rate: Rate }

pub type GrowthTargets = List<GrowthTarget>
  where every at in 1..it.size { it[at - 1].growth < it[at].growth }, "must go from low to high"

// What the rate of the highest target that was met is paid on: the rise that counts, or all the
// qualifying volume.
pub type GrowthBasis = increase | whole_volume

// There's no threshold if the base is zero, and the target then isn't met.
pub data GrowthResult { growth: Growth, rate: Rate, threshold: Threshold? }

pub fn GrowthResult.is_met(self) -> Bool { @threshold is some(threshold) and threshold.is_met }

// Whether the actual is at least `growth` percent above the base. Both are in cents.
pub spec fn reaches(actual: Int, base: Int, growth: Percent) -> Bool {
  base > 0 and (actual - base) * 1_000_000 >= base * growth.units
}

// The growth that's shown reaches just the targets that the actual does, so it's rounded down.
pub spec fn is_shown_exactly(shown: Percent, actual: Int, base: Int) -> Bool {
  every target: Percent { (shown >= target) == reaches(actual, base, target) }
}

// The growth to show. Returns none if it doesn't fit in a Percent.
pub fn percent_risen(actual: Amount, base: Amount) -> Percent? {
  require base > 0
  claim if result is some(shown) { is_shown_exactly(shown, actual.units, base.units) }

  Percent.units(try (actual - base).units.mul_div(whole, base.units, :floor))
}

// The target is met just when the actual is far enough above the base. What's shown as needed would
// have met it, and a cent less wouldn't.
pub spec fn is_exact(judged: GrowthResult, growth: Percent, actual: Int, base: Int) -> Bool {
  threshold = judged.threshold else return base == 0
  threshold.is_met == reaches(actual, base, growth)
    and threshold.actual.units == actual
    and reaches(threshold.needed.units, base, growth)
    and not reaches(threshold.needed.units - 1, base, growth)
}

// Returns none if the actual that's needed doesn't fit in a Money.
pub fn judge(target: GrowthTarget, actual: Amount, base: Amount) -> GrowthResult? {
  claim if result is some(judged) {
    is_exact(judged, target.growth, actual.units, base.units)
      and judged.is_met() == reaches(actual.units, base.units, target.growth)
      and judged.growth == target.growth
      and judged.rate == target.rate
  }

  var threshold: Threshold? = none
  if base > 0 {
    increase = try base.mul_div(target.growth.units, whole, :ceiling)
    threshold = Threshold(actual, needed: try base.checked_add(increase))
  }

  GrowthResult { growth: target.growth, rate: target.rate, threshold }
}

// The highest target that was met pays its rate, and no other target pays.
pub spec fn is_due(
  paid: Amount,
  results: [GrowthResult],
  basis: GrowthBasis,
  volume_cents: Int,
  cents_risen: Int,
) -> Bool {
  paid_on = if basis is :increase { max(cents_risen, 0) } else { volume_cents }
  if every each in results { not each.is_met() } { return paid == 0 }
  any at, highest in results {
    highest.is_met()
      and (every later in at + 1..results.size { not results[later].is_met() })
      and is_nearest_cent(paid.units, paid_on * highest.rate.units)
  }
}

// `volume` is all that qualifies this year, and `rise` is the rise that counts.
pub fn rebate(results: [GrowthResult], basis: GrowthBasis, volume: Amount, rise: Money) -> Amount {
  require rise <= volume
  claim is_due(result, results, basis, volume.units, rise.units)
  claim if not results.any(each => each.is_met()) { result == 0 }
  claim if basis is :increase and rise <= 0 { result == 0 }
  claim result <= volume

  highest = results.last_where(each => each.is_met()) else return 0
  match basis {
    :increase => if rise > 0 { percent_of(rise, highest.rate) } else { 0 }
    :whole_volume => percent_of(volume, highest.rate)
  }
}
