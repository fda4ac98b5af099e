// Conditions on the product mix.
import ./ids { Categories, Category }
import ./money { Amount, Rate, percent_of, whole }
import ./threshold { Threshold }

// At least `share` percent of the year's qualifying volume has to be in `categories`. If there's a
// `bonus`, that's paid on the whole volume. If there isn't, the whole rebate depends on it.
pub data MixCondition { categories: Categories, share: Rate, bonus: Rate? = none }

pub data MixResult { categories: List<Category>, share: Rate, bonus: Rate?, threshold: Threshold }

pub fn MixResult.forfeits_rebate(self) -> Bool { @bonus is none and not @threshold.is_met }

pub spec fn has_share(part_cents: Int, cents: Int, share: Rate) -> Bool {
  part_cents * 1_000_000 >= cents * share.units
}

// `part` is how much of `volume` is in the condition's categories.
pub fn judge(condition: MixCondition, part: Amount, volume: Amount) -> MixResult {
  claim result.threshold.is_met == has_share(part.units, volume.units, condition.share)
  claim result.bonus == condition.bonus and result.threshold.actual == part

  // What's shown as needed would have met the condition, and a cent less wouldn't.
  claim has_share(result.threshold.needed.units, volume.units, condition.share)
  claim not has_share(result.threshold.needed.units - 1, volume.units, condition.share)

  needed = volume.mul_div(condition.share.units, whole, :ceiling) else never
  MixResult {
    categories: condition.categories,
    share: condition.share,
    bonus: condition.bonus,
    threshold: Threshold(part, needed),
  }
}

// Each bonus is rounded by itself. Returns none if their total doesn't fit in a Money.
pub fn rebate(results: [MixResult], volume: Amount) -> Amount? {
  var total: Amount = 0
  for each in results {
    if each.threshold.is_met and each.bonus is some(rate) {
      total = try total.checked_add(percent_of(volume, rate))
    }
  }

  total
}
