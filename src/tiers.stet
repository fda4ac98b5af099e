// The rebate for volume.
import ./money { Amount, Money, Rate, is_nearest_cent, percent_of, whole }

// `rate` is paid once the year's volume reaches `from`.
pub data Tier { from: Amount, rate: Rate }

pub type Tiers = List<Tier>
  where every at in 1..it.size { it[at - 1].from < it[at].from }, "must go from low to high"

pub type TierBasis =
  | whole_volume  // The highest tier that was reached pays its rate on all of the volume.
  | each_band     // Each tier pays its rate on the part between it and the next.

pub fn rebate(tiers: Tiers, basis: TierBasis, volume: Amount) -> Amount {
  // The wholesaler never pays back more than it was paid.
  claim result <= volume
  claim if every tier in tiers { volume < tier.from } { result == 0 }

  match basis {
    :whole_volume => on_whole_volume(tiers, volume)
    :each_band => on_each_band(tiers, volume)
  }
}

fn on_whole_volume(tiers: Tiers, volume: Amount) -> Amount {
  claim every at, tier in tiers {
    if tier.from <= volume and (at == tiers.size - 1 or volume < tiers[at + 1].from) {
      is_nearest_cent(result.units, volume.units * tier.rate.units)
    }
  }

  reached = tiers.last_where(tier => tier.from <= volume) else return 0
  percent_of(volume, reached.rate)
}

// The bands are added up exactly, and rounded once.
fn on_each_band(tiers: Tiers, volume: Amount) -> Amount {
  claim result <= volume
  claim if every tier in tiers { volume < tier.from } { result == 0 }

  var exact: i128 = 0, unpaid = volume
  for tier in reverse tiers {
    invariant unpaid <= volume and 0 <= exact <= (volume.units - unpaid.units) * whole

    if unpaid <= tier.from { continue }
    exact += i128((unpaid - tier.from).units) * tier.rate.units
    unpaid = tier.from
  }

  Money.units(Int((exact + whole / 2) / whole))
}
