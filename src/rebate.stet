// Holds a year's volume against each term of an agreement, and adds up what was earned.
import ./agreement { Agreement }
import ./money { Amount, Rate }
import ./threshold { Threshold }
import ./tiers
import ./volume { Entry, volume_in }

pub data Rebate { tiers: List<TierResult>, for_volume: Amount, earned: Amount }

pub data TierResult { rate: Rate, threshold: Threshold }

pub fn assess(agreement: Agreement, entries: [Entry]) -> Rebate {
  actual = volume_in(entries, :this_year)
  for_volume = tiers.rebate(agreement.tiers, agreement.tier_basis, actual)
  Rebate {
    tiers: agreement.tiers.map(tier => {
      TierResult { rate: tier.rate, threshold: Threshold(actual, needed: tier.from) }
    }),
    for_volume,
    earned: for_volume,
  }
}
