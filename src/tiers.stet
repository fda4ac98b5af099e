// The rebate for volume.
import ./money { Amount, Money, Rate, is_nearest_cent, percent_of, whole }

// `rate` is paid once the year's volume reaches `from`.
pub data Tier { from: Amount, rate: Rate }

pub type Tiers = List<Tier>
  where every at in 1..it.size { it[at - 1].from < it[at].from }, "must go from low to high"

pub type TierBasis =
  | whole_volume  // The highest tier that was reached pays its rate on all of the volume.
  | each_band     // Each tier pays its rate on the part between it and the next.

// How much of a volume of `cents` is paid at the rate of the tier `at`.
spec fn cents_at_rate(tiers: [Tier], at: Int, basis: TierBasis, cents: Int) -> Int {
  tier = tiers.get(at) else return 0
  if cents < tier.from.units { return 0 }
  if tiers.get(at + 1) is some(next) and cents >= next.from.units {
    return if basis is :each_band { next.from.units - tier.from.units } else { 0 }
  }

  if basis is :each_band { cents - tier.from.units } else { cents }
}

// What the tiers pay, in millionths of a cent.
pub spec fn exact_due(tiers: [Tier], basis: TierBasis, cents: Int) -> Int {
  exact_due_from(tiers, 0, basis, cents)
}

spec fn exact_due_from(tiers: [Tier], first: Int, basis: TierBasis, cents: Int) -> Int {
  decreases tiers.size - first

  tier = tiers.get(first) else return 0
  cents_at_rate(tiers, first, basis, cents) * tier.rate.units
    + exact_due_from(tiers, first + 1, basis, cents)
}

pub fn rebate(tiers: Tiers, basis: TierBasis, volume: Amount) -> Amount {
  claim is_nearest_cent(result.units, exact_due(tiers, basis, volume.units))

  // The wholesaler never pays back more than it was paid.
  claim result <= volume
  claim if every tier in tiers { volume < tier.from } { result == 0 }

  match basis {
    :whole_volume => on_whole_volume(tiers, volume)
    :each_band => on_each_band(tiers, volume)
  }
}

fn on_whole_volume(tiers: Tiers, volume: Amount) -> Amount {
  claim is_nearest_cent(result.units, exact_due(tiers, :whole_volume, volume.units))
  claim every at, tier in tiers {
    if tier.from <= volume and (at == tiers.size - 1 or volume < tiers[at + 1].from) {
      is_nearest_cent(result.units, volume.units * tier.rate.units)
    }
  }

  proof only_the_highest_pays(tiers, 0, volume.units)
  reached = tiers.last_where(tier => tier.from <= volume) else return 0
  percent_of(volume, reached.rate)
}

proof fn only_the_highest_pays(tiers: Tiers, first: Int, cents: Int) {
  require 0 <= first <= tiers.size
  decreases tiers.size - first
  claim if first == tiers.size or cents < tiers[first].from.units {
    exact_due_from(tiers, first, :whole_volume, cents) == 0
      and every at in first..tiers.size { cents < tiers[at].from.units }
  }

  claim every at in first..tiers.size {
    if tiers[at].from.units <= cents
        and (at == tiers.size - 1 or cents < tiers[at + 1].from.units) {
      exact_due_from(tiers, first, :whole_volume, cents) == cents * tiers[at].rate.units
    }
  }

  if first < tiers.size { only_the_highest_pays(tiers, first + 1, cents) }
}

// The bands are added up exactly, and rounded once.
fn on_each_band(tiers: Tiers, volume: Amount) -> Amount {
  claim is_nearest_cent(result.units, exact_due(tiers, :each_band, volume.units))
  claim result <= volume
  claim if every tier in tiers { volume < tier.from } { result == 0 }

  var exact: i128 = 0, unpaid = volume
  for at, tier in reverse tiers {
    invariant exact == exact_due_from(tiers, at, :each_band, volume.units)
    invariant unpaid == min(volume, tiers.get(at)?.from else volume)
    invariant unpaid <= volume and 0 <= exact <= (volume.units - unpaid.units) * whole

    if unpaid <= tier.from { continue }
    exact += i128((unpaid - tier.from).units) * tier.rate.units
    unpaid = tier.from
  }

  Money.units(Int((exact + whole / 2) / whole))
}
