// Conditions on the product mix.
import ./ids { Categories, Category }
import ./money { Amount, Money, Rate, nearest_cent, percent_of, whole }
import ./threshold { Threshold }

// At least `share` percent of the year's qualifying volume has to be in `categories`. If there's a
// `bonus`, that's paid on the whole volume. If there isn't, the whole rebate depends on it.
pub data MixCondition { categories: Categories, share: Rate, bonus: Rate? = none }

pub spec fn MixCondition.is_same_as(self, other: MixCondition) -> Bool {
  @share == other.share
    and @bonus == other.bonus
    and every category: Category { @categories.has(category) == other.categories.has(category) }
}

// The categories are put in order, once each, so that how they were listed doesn't matter.
pub fn MixCondition.key(self) -> (List<Category>, Rate, Rate?) {
  var categories = @categories.sorted()
  categories.dedup()
  (categories, @share, @bonus)
}

pub proof fn same_key_is_same_mix(a: MixCondition, b: MixCondition) {
  claim (a.key() == b.key()) == a.is_same_as(b)

  prove every category: Category { a.key().0.has(category) == a.categories.has(category) }
  prove every category: Category { b.key().0.has(category) == b.categories.has(category) }

  if a.is_same_as(b) { same_members_sorted(a.key().0, b.key().0, (x, y) => x < y) }
}

pub data MixResult { categories: List<Category>, share: Rate, bonus: Rate?, threshold: Threshold }

pub fn MixResult.forfeits_rebate(self) -> Bool { @bonus is none and not @threshold.is_met }

pub spec fn has_share(part_cents: Int, cents: Int, share: Rate) -> Bool {
  part_cents * 1_000_000 >= cents * share.units
}

// The condition is met just when the share is large enough. What's shown as needed would have met
// it, and a cent less wouldn't.
pub spec fn is_exact(threshold: Threshold, share: Rate, cents: Int) -> Bool {
  threshold.is_met == has_share(threshold.actual.units, cents, share)
    and has_share(threshold.needed.units, cents, share)
    and not has_share(threshold.needed.units - 1, cents, share)
}

// `part` is how much of `volume` is in the condition's categories.
pub fn judge(condition: MixCondition, part: Amount, volume: Amount) -> MixResult {
  claim is_exact(result.threshold, condition.share, volume.units)
  claim result.bonus == condition.bonus and result.threshold.actual == part
  claim result.categories == condition.categories and result.share == condition.share

  needed = volume.mul_div(condition.share.units, whole, :ceiling) else never
  MixResult {
    categories: condition.categories,
    share: condition.share,
    bonus: condition.bonus,
    threshold: Threshold(part, needed),
  }
}

// Returns the least new purchase in a mix's categories that gives them `share`. It adds to `volume`
// as well as to `part`, so the margin may not be enough. Returns none if no Amount would do.
pub fn purchase_to_meet(share: Rate, part: Amount, volume: Amount) -> Amount? {
  claim every more: Amount {
    has_share(part.units + more.units, volume.units + more.units, share)
      == (result is some(least) and least <= more)
  }

  shortfall = i128(volume.units) * share.units - i128(part.units) * whole
  if shortfall <= 0 { return 0 }
  if share == 100 { return none }
  cents = (shortfall - 1) / (whole - share.units) + 1  // It's rounded up.
  Money.units(try Int.of(cents))
}

// Each condition that was met pays its bonus on the whole volume, rounded by itself.
pub spec fn cents_due(results: [MixResult], cents: Int) -> Int {
  results.sum(each => {
    if each.threshold.is_met and each.bonus is some(rate) {
      nearest_cent(cents * rate.units)
    } else {
      0
    }
  })
}

// Returns none if their total doesn't fit in a Money.
pub fn rebate(results: [MixResult], volume: Amount) -> Amount? {
  claim if result is some(paid) { paid.units == cents_due(results, volume.units) }

  claim if volume == 0 { result == 0 }

  var total: Amount = 0
  for each in results {
    if each.threshold.is_met and each.bonus is some(rate) {
      total = try total.checked_add(percent_of(volume, rate))
    }
  }

  total
}
