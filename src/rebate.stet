// Holds a year's volume against each term of an agreement, and adds up what was earned.
import ./agreement { Agreement }
import ./growth { GrowthResult }
import ./money { Amount, Rate }
import ./threshold { Threshold }
import ./tiers
import ./volume { Entry, volume_in }

pub data Rebate {
  tiers: List<TierResult>,
  growth_targets: List<GrowthResult>,
  for_volume: Amount,
  for_growth: Amount,
  earned: Amount,
}

pub data TierResult { rate: Rate, threshold: Threshold }

pub fn assess(agreement: Agreement, entries: [Entry]) -> Rebate {
  claim if succeeds { result.earned == result.for_volume + result.for_growth }

  this_year = volume_in(entries, :this_year)
  last_year = volume_in(entries, :last_year)
  tier_results = agreement.tiers.map(tier => {
    TierResult { rate: tier.rate, threshold: Threshold(this_year, needed: tier.from) }
  })

  growth_targets = agreement.growth_targets.map(target => {
    growth.judge(target, this_year, last_year) else fail agreement.too_large()
  })

  for_volume = tiers.rebate(agreement.tiers, agreement.tier_basis, this_year)
  for_growth = growth.rebate(growth_targets, agreement.growth_basis, this_year, last_year)
  earned = for_volume.checked_add(for_growth) else fail agreement.too_large()
  Rebate { tiers: tier_results, growth_targets, for_volume, for_growth, earned }
}
