// The terms of a rebate agreement, and what has been paid under it so far.
import time { Date }
import ./calendar { FirstMonth, Quarter, spans_year }
import ./group { GroupBasis }
import ./growth { GrowthBasis, GrowthTargets }
import ./ids { Categories, Category, CompanyId }
import ./ledger { Ledger }
import ./mix { MixCondition }
import ./money { Amount, Money }
import ./refusal { Refusal, find_repeat, has_two }
import ./spec/listing { Listing }
import ./spec/register { Register }
import ./tiers { TierBasis, Tiers }

pub data Agreement {
  id: Text,
  customers: Customers,
  group_basis: GroupBasis = :last_day,
  first_month: FirstMonth,         // It runs for twelve months from here.
  categories: Categories? = none,  // With none, every category qualifies.
  tiers: Tiers = [],
  tier_basis: TierBasis = :whole_volume,
  growth_targets: GrowthTargets = [],
  growth_basis: GrowthBasis = :increase,
  mix: List<MixCondition> = [],

  // This has no default, since leaving it out by mistake would pay the rebate twice.
  advances: List<Advance>,
}

internal fn Agreement.first_day(self) -> Date { @first_month.first_day() }

internal fn Agreement.last_day(self) -> Date {
  claim spans_year(@first_month, @first_day(), result)

  calendar.last_day(@first_month)
}

pub type Customers = List<CompanyId> where not it.is_empty(), "can't be empty"

// A payment that was really made. It's negative if money was taken back. `id`, such as its credit
// note's number, tells it from another of the same quarter and amount.
pub data Advance { id: Text? = none, quarter: Quarter, amount: Money }

spec fn Advance.is_same_as(self, other: Advance) -> Bool {
  @id == other.id and (@id is not none or (@quarter == other.quarter and @amount == other.amount))
}

type AdvanceKey = by_id(Text) | by_payment(Quarter, Money)

fn Advance.key(self) -> AdvanceKey {
  if @id is some(id) { :by_id(id) } else { :by_payment(@quarter, @amount) }
}

// Whether `refusal` is true of the agreement's names, its mixes or its advances.
internal spec fn Agreement.has_fault(
  self,
  register: Register,
  listing: Listing,
  refusal: Refusal,
) -> Bool {
  @has_wrong_name(register, listing, refusal)
    or @has_repeat(refusal)
    or (refusal == Refusal(:agreement, @id, :negative_advances)
      and @advances.sum(advance => advance.amount.units) < 0)
}

spec fn Agreement.has_wrong_name(
  self,
  register: Register,
  listing: Listing,
  refusal: Refusal,
) -> Bool {
  refusal.kind is :agreement and refusal.id == @id and match refusal.reason {
    :unknown(:company, name) =>
      @customers.has(CompanyId(name)) and not register.has(CompanyId(name))
    :unknown(:category, name) => (@lists(Category(name)) or @mixes(Category(name)))
      and not listing.categories.has(Category(name))
    :mix_not_covered(name) =>
      @mixes(Category(name)) and @categories is not none and not @lists(Category(name))
    else => false
  }
}

spec fn Agreement.has_repeat(self, refusal: Refusal) -> Bool {
  refusal.kind is :agreement and refusal.id == @id and match refusal.reason {
    :repeated_advance(advance) =>
      @advances.has(advance) and has_two(@advances, each => each.is_same_as(advance))
    :repeated_mix(condition) =>
      @mix.has(condition) and has_two(@mix, each => each.is_same_as(condition))
    else => false
  }
}

spec fn Agreement.lists(self, category: Category) -> Bool {
  @categories is some(listed) and listed.has(category)
}

spec fn Agreement.mixes(self, category: Category) -> Bool {
  any condition in @mix { condition.categories.has(category) }
}

// A misspelled name would match no purchases, and the whole rebate would be clawed back.
internal fn Agreement.check_names(self, ledger: Ledger) {
  spec register = ledger.ownership.register
  spec listing = ledger.catalog.listing
  claim if fails Refusal(refusal) { @has_wrong_name(register, listing, refusal) }
  claim if succeeds {
    every refusal: Refusal { not @has_wrong_name(register, listing, refusal) }
  }

  for customer in @customers {
    if not ledger.ownership.has(customer) {
      fail Refusal(:agreement, @id, :unknown(:company, Text(customer)))
    }
  }

  for category in @categories else [] { @check_category(category, ledger) }
  for condition in @mix {
    for category in condition.categories { @check_category(category, ledger) }
  }
}

fn Agreement.check_category(self, category: Category, ledger: Ledger) {
  if not ledger.catalog.has_category(category) {
    fail Refusal(:agreement, @id, :unknown(:category, Text(category)))
  }

  // A mix is a share of the qualifying volume, so no other category could ever count toward it.
  if @categories is some(listed) and not listed.has(category) {
    fail Refusal(:agreement, @id, :mix_not_covered(Text(category)))
  }
}

// A line that was pasted twice would be paid, or clawed back, twice.
internal fn Agreement.check_repeats(self) {
  claim if fails Refusal(refusal) { @has_repeat(refusal) }
  claim if succeeds {
    every refusal: Refusal { not @has_repeat(refusal) }
  }

  claim if succeeds { @has_distinct_lines() }

  prove every a in @mix {
    every b in @mix { (a.key() == b.key()) == a.is_same_as(b) }
  } by {
    mix.same_key_is_same_mix(a, b)
  }

  if find_repeat(@mix, each => each.key()) is some(at) {
    fail Refusal(:agreement, @id, :repeated_mix(@mix[at]))
  }

  if find_repeat(@advances, each => each.key()) is some(at) {
    fail Refusal(:agreement, @id, :repeated_advance(@advances[at]))
  }
}

internal spec fn Agreement.has_distinct_lines(self) -> Bool {
  @advances.all_distinct(each => each) and @mix.all_distinct(each => each)
}

internal fn Agreement.advanced(self) -> Amount {
  claim if succeeds {
    result.units == @advances.sum(advance => advance.amount.units)
  }

  Amount.of(@total_of(@advances)) else fail Refusal(:agreement, @id, :negative_advances)
}

internal spec fn Agreement.cents_advanced_in(self, quarter: Int) -> Int {
  @advances.sum(advance => if advance.quarter == quarter { advance.amount.units } else { 0 })
}

internal fn Agreement.advanced_in(self, quarter: Quarter) -> Money {
  claim if succeeds { result.units == @cents_advanced_in(quarter) }

  @total_of(@advances.filter(advance => advance.quarter == quarter))
}

fn Agreement.total_of(self, advances: [Advance]) -> Money {
  cents = advances.sum(advance => i128(advance.amount.units))
  Money.units(Int.of(cents) else fail @too_large())
}

internal fn Agreement.too_large(self) -> Refusal { Refusal(:agreement, @id, :too_large) }
