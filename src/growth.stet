// The rebate for growth over last year.
import ./money { Amount, Money, Percent, Rate, is_nearest_cent, percent_of, whole }
import ./threshold { Threshold }

// A negative target is one that allows some decline.
pub type Growth = Percent where it >= -100, "can't be below -100"

// The two volumes that growth is measured on. They only have the products and the companies that
// the agreement covers on every day of its year, so that both have the same ones.
pub data LikeForLike { volume: Amount, last_year_volume: Amount }

// All that growth is judged on.
pub data Comparison { like_for_like: LikeForLike, overall_change: Money }

// `rate` is paid once the like-for-like volume is `growth` percent above last year's.
pub data GrowthTarget { growth: Growth, rate: Rate }

pub type GrowthTargets = List<GrowthTarget>
  where every at in 1..it.size { it[at - 1].growth < it[at].growth }, "must go from low to high"

// What the rate of the highest target that was met is paid on: the like-for-like rise, or all the
// qualifying volume.
pub type GrowthBasis = increase | whole_volume

// There's no threshold if last year's volume is zero, and the target then isn't met.
pub data GrowthResult { growth: Growth, rate: Rate, threshold: Threshold? }

pub fn GrowthResult.is_met(self) -> Bool { @threshold is some(threshold) and threshold.is_met }

pub spec fn has_grown(cents: Int, last_year_cents: Int, growth: Percent) -> Bool {
  last_year_cents > 0 and (cents - last_year_cents) * 1_000_000 >= last_year_cents * growth.units
}

// The growth that's shown reaches just the targets that the volume does, so it's rounded down.
pub spec fn is_shown_exactly(shown: Percent, cents: Int, last_year_cents: Int) -> Bool {
  every target: Percent {
    (shown >= target) == has_grown(cents, last_year_cents, target)
  }
}

// The growth to show. Returns none if it doesn't fit in a Percent.
pub fn achieved(volume: Amount, last_year: Amount) -> Percent? {
  require last_year > 0
  claim if result is some(shown) { is_shown_exactly(shown, volume.units, last_year.units) }

  Percent.units(try (volume - last_year).units.mul_div(whole, last_year.units, :floor))
}

// The target is met just when the volume has grown enough. What's shown as needed would have met
// it, and a cent less wouldn't.
pub spec fn is_exact(
  judged: GrowthResult,
  growth: Percent,
  cents: Int,
  last_year_cents: Int,
) -> Bool {
  threshold = judged.threshold else return last_year_cents == 0
  threshold.is_met == has_grown(cents, last_year_cents, growth)
    and threshold.actual.units == cents
    and has_grown(threshold.needed.units, last_year_cents, growth)
    and not has_grown(threshold.needed.units - 1, last_year_cents, growth)
}

// Returns none if the volume that's needed doesn't fit in a Money.
pub fn judge(target: GrowthTarget, volume: Amount, last_year: Amount) -> GrowthResult? {
  claim if result is some(judged) {
    is_exact(judged, target.growth, volume.units, last_year.units)
      and judged.is_met() == has_grown(volume.units, last_year.units, target.growth)
      and judged.growth == target.growth
      and judged.rate == target.rate
  }

  var threshold: Threshold? = none
  if last_year > 0 {
    increase = try last_year.mul_div(target.growth.units, whole, :ceiling)
    threshold = Threshold(volume, needed: try last_year.checked_add(increase))
  }

  GrowthResult { growth: target.growth, rate: target.rate, threshold }
}

// The highest target that was met pays its rate, and no other target pays.
pub spec fn is_due(
  paid: Amount,
  results: [GrowthResult],
  basis: GrowthBasis,
  cents: Int,
  compared: LikeForLike,
) -> Bool {
  rise = max(compared.volume.units - compared.last_year_volume.units, 0)
  base = if basis is :increase { rise } else { cents }
  if every each in results { not each.is_met() } { return paid == 0 }
  any at, highest in results {
    highest.is_met()
      and (every later in at + 1..results.size { not results[later].is_met() })
      and is_nearest_cent(paid.units, base * highest.rate.units)
  }
}

// `volume` is all that qualifies this year, and `compared` is a part of it.
pub fn rebate(
  results: [GrowthResult],
  basis: GrowthBasis,
  volume: Amount,
  compared: LikeForLike,
) -> Amount {
  require compared.volume <= volume
  claim is_due(result, results, basis, volume.units, compared)
  claim if not results.any(each => each.is_met()) { result == 0 }
  claim if basis is :increase and compared.volume <= compared.last_year_volume { result == 0 }
  claim result <= volume

  highest = results.last_where(each => each.is_met()) else return 0
  rise = compared.volume - compared.last_year_volume
  match basis {
    :increase => if rise > 0 { percent_of(rise, highest.rate) } else { 0 }
    :whole_volume => percent_of(volume, highest.rate)
  }
}
