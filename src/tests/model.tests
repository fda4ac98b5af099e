// A slow and obvious version of the rules, which calls nothing of the library's. It works in whole
// cents, and compares dates as text.
import time { Date }
import ../agreement { Advance, Agreement }
import ../ids { Category, CompanyId, ProductId }
import ../mix { MixCondition }
import ../sales { Purchase }
import ../true_up { Books, ThresholdKind, Turn }

pub data Expected {
  days: (Text, Text),  // The first and the last.
  like_for_like: (Int, Int),
  overall_change: Int,
  growth: Int?,
  mix: List<Int>,                          // Each one's actual.
  companies: List<(CompanyId, Int, Int)>,  // Each with this year's volume and last year's.
  quarters: List<(Int, Int)>,
  margins: List<Int?>,  // The tiers, the growth targets and then the mix.
  earned: Int,
  settlement: Int,
}

const hundred_percent = 1_000_000

fn owner_on(books: Books, company: CompanyId, day: Str) -> CompanyId? {
  var owner = (try books.companies.first_where(each => each.id == company)).owner
  changes = books.ownership_changes.filter(each => each.company == company)
  for change in changes.sorted_by(each => each.date) {
    if "{change.date}" <= day { owner = change.owner }
  }

  owner
}

// Returns the company, its owner, that one's owner and so on. A circle is cut off.
pub fn chain_of(books: Books, company: CompanyId, day: Str) -> List<CompanyId> {
  var chain: List<CompanyId> = [company]
  for step in 0..books.companies.size { chain.push(owner_on(books, chain[step], day) else break) }
  chain
}

// Months since the agreement began. Last year's are from -12 to -1.
fn month_of(agreement: Agreement, date: Date) -> Int {
  12 * (date.year - agreement.first_month.year) + date.month - agreement.first_month.month
}

// A purchase of last year goes by the same day of this year.
fn day_of(agreement: Agreement, purchase: Purchase) -> Text {
  date = purchase.date
  year = if month_of(agreement, date) < 0 { date.year + 1 } else { date.year }
  "{year.zero_pad(4)}-{date.month.zero_pad(2)}-{date.day.zero_pad(2)}"
}

fn category_of(books: Books, agreement: Agreement, purchase: Purchase) -> Category {
  category_on(books, purchase.product, day_of(agreement, purchase))
}

fn end_of(agreement: Agreement) -> Text {
  first = agreement.first_month
  next_start = Date { year: first.year + 1, month: first.month, day: 1 }
  "{Date.from_day_number(next_start.day_number() - 1)}"
}

fn counts_on(books: Books, agreement: Agreement, company: CompanyId, day: Str) -> Bool {
  taken_on = if agreement.group_basis is :while_owned { Text(day) } else { end_of(agreement) }
  chain_of(books, company, taken_on).any(above => agreement.customers.has(above))
}

// The year's first day, and each later one on which a group may change.
fn days_of_change(books: Books, agreement: Agreement) -> List<Text> {
  (start, end) = ("{agreement.first_month}-01", end_of(agreement))
  [start] + books.ownership_changes.map(each => "{each.date}").filter(day => start <= day <= end)
}

pub fn all_year_companies(books: Books, agreement: Agreement) -> List<CompanyId> {
  days = days_of_change(books, agreement)
  books.companies
    .map(each => each.id)
    .sorted()
    .filter(company => { days.all(day => counts_on(books, agreement, company, day)) })
}

pub fn last_day_companies(books: Books, agreement: Agreement) -> List<CompanyId> {
  books.companies
    .map(each => each.id)
    .filter(company => counts_on(books, agreement, company, end_of(agreement)))
}

fn category_on(books: Books, product: ProductId, day: Str) -> Category {
  var category = books.products.filter(each => each.id == product)[0].category
  for change in books.reclassifications.sorted_by(each => each.date) {
    if change.product == product and "{change.date}" <= day { category = change.category }
  }

  category
}

// The volume of some purchases, in `months` months from month `from` of the agreement.
fn cents(books: Books, agreement: Agreement, purchases: [Purchase], from: Int, months: Int) -> Int {
  var total = 0
  for purchase in purchases {
    if not from <= month_of(agreement, purchase.date) < from + months { continue }
    total += purchase.amount.units
    for each in books.returns {
      if each.purchase == purchase.id { total -= each.amount.units }
    }
  }

  total
}

// Whether the agreement covers the product, on its first day and each later one that may differ.
fn coverage(books: Books, agreement: Agreement, product: ProductId) -> List<Bool> {
  (start, end) = ("{agreement.first_month}-01", end_of(agreement))
  days =
    [start] + books.reclassifications.map(each => "{each.date}").filter(day => start <= day <= end)
  covered = agreement.categories else books.categories
  days.map(day => covered.has(category_on(books, product, day)))
}

pub fn overall_change(books: Books, agreement: Agreement) -> Int {
  group = last_day_companies(books, agreement)
  purchases = books.purchases.filter(each => {
    group.has(each.company) and coverage(books, agreement, each.product).has(true)
  })

  cents(books, agreement, purchases, 0, 12) - cents(books, agreement, purchases, -12, 12)
}

pub fn rise_that_counts(like_for_like: Int, overall: Int) -> Int {
  if like_for_like > 0 and overall > 0 { return min(like_for_like, overall) }
  if like_for_like < 0 and overall < 0 { return max(like_for_like, overall) }
  0
}

pub fn is_repeated_advance(agreement: Agreement, advance: Advance) -> Bool {
  if advance.id is none { return agreement.advances.count(each => each == advance) > 1 }
  agreement.advances.count(each => each.id == advance.id) > 1
}

pub fn is_repeated_mix(agreement: Agreement, mix: MixCondition) -> Bool {
  alike = agreement.mix.filter(each => each.share == mix.share and each.bonus == mix.bonus)
  alike.count(each => {
    each.categories.all(category => mix.categories.has(category))
      and mix.categories.all(category => each.categories.has(category))
  }) > 1
}

fn rounded(millionths: Int) -> Int { (millionths + hundred_percent / 2) / hundred_percent }

fn for_volume(agreement: Agreement, volume: Int) -> Int {
  var exact = 0
  for at, tier in agreement.tiers {
    if volume < tier.from.units { break }
    top = min(volume, agreement.tiers.get(at + 1)?.from.units else volume)
    exact = match agreement.tier_basis {
      :whole_volume => volume * tier.rate.units
      :each_band => exact + (top - tier.from.units) * tier.rate.units
    }
  }

  rounded(exact)
}

pub fn expected(books: Books, agreement: Agreement) -> Expected {
  (start, end) = ("{agreement.first_month}-01", end_of(agreement))
  changed_on = days_of_change(books, agreement)
  group = books.companies.map(each => each.id).sorted().filter(company => {
    changed_on.any(day => counts_on(books, agreement, company, day))
  })

  covered = agreement.categories else books.categories
  purchases = books.purchases.filter(each => {
    counts_on(books, agreement, each.company, day_of(agreement, each))
      and covered.has(category_of(books, agreement, each))
  })

  volume = cents(books, agreement, purchases, 0, 12)

  all_year = all_year_companies(books, agreement)
  compared = books.purchases.filter(each => {
    all_year.has(each.company) and not coverage(books, agreement, each.product).has(false)
  })

  now = cents(books, agreement, compared, 0, 12)
  before = cents(books, agreement, compared, -12, 12)
  overall = overall_change(books, agreement)
  rise = rise_that_counts(now - before, overall)

  var margins = List<Int?>()
  for tier in agreement.tiers { margins.push(volume - tier.from.units) }

  var for_growth = 0
  for target in agreement.growth_targets {
    spare = rise * hundred_percent - before * target.growth.units
    margins.push(if before > 0 { spare.floor_div(hundred_percent) } else { none })
    base = if agreement.growth_basis is :increase { max(rise, 0) } else { volume }
    if before > 0 and spare >= 0 { for_growth = rounded(base * target.rate.units) }
  }

  var earned = for_volume(agreement, volume) + for_growth, is_forfeited = false, mix = List<Int>()
  for condition in agreement.mix {
    part = purchases.filter(each => condition.categories.has(category_of(books, agreement, each)))
    actual = cents(books, agreement, part, 0, 12)
    mix.push(actual)
    spare = actual * hundred_percent - volume * condition.share.units
    margins.push(spare.floor_div(hundred_percent))
    if spare >= 0 and condition.bonus is some(rate) { earned += rounded(volume * rate.units) }
    if spare < 0 and condition.bonus is none { is_forfeited = true }
  }

  if is_forfeited { earned = 0 }
  Expected {
    days: (start, end),
    like_for_like: (now, before),
    overall_change: overall,
    growth: if before > 0 { (rise * hundred_percent).floor_div(before) } else { none },
    mix,
    companies: group.map(company => {
      own = purchases.filter(each => each.company == company)
      (company, cents(books, agreement, own, 0, 12), cents(books, agreement, own, -12, 12))
    }),
    quarters: [0, 3, 6, 9].map(from => {
      (
        cents(books, agreement, purchases, from, 3),
        cents(books, agreement, purchases, from - 12, 3),
      )
    }),
    margins,
    earned,
    settlement: earned - agreement.advances.sum(each => each.amount.units),
  }
}

// The books that step `number` of an agreement's explanation settles, counting from 0.
pub fn books_at(books: Books, agreement: Agreement, number: Int) -> Books {
  start = "{agreement.first_month}-01"
  var kept = Books { ..books, agreements: [agreement] }
  if number < 1 {
    kept.ownership_changes.retain(each => "{each.date}" <= start)
  }

  if number < 2 {
    kept.reclassifications.retain(each => "{each.date}" <= start)
  }

  if number < 3 { kept.returns.retain(each => "{each.date}" < start) }
  kept
}

pub fn expected_turns(books: Books, agreement: Agreement, number: Int) -> List<Turn> {
  if number == 0 { return [] }
  before = expected(books_at(books, agreement, number - 1), agreement).margins
  after = expected(books_at(books, agreement, number), agreement).margins
  kinds = agreement.tiers.map(_ => ThresholdKind.tier)
    + agreement.growth_targets.map(_ => ThresholdKind.growth_target)
    + agreement.mix.map(_ => ThresholdKind.mix)
  var turns = List<Turn>()
  for at, kind in kinds {
    is_met = is_enough(after[at])
    if is_met == is_enough(before[at]) { continue }
    turns.push(Turn { kind, number: kinds[..at + 1].count(each => each == kind), is_met })
  }

  turns
}

fn is_enough(margin: Int?) -> Bool { margin is some(spare) and spare >= 0 }

// Each cause with its change in every figure. That's found by taking the step with just the
// purchases of one company or of one product, or by putting back just one return.
pub fn expected_causes(books: Books, agreement: Agreement, number: Int) -> List<(Text, List<Int>)> {
  if number == 0 { return [] }
  before = books_at(books, agreement, number - 1)
  after = books_at(books, agreement, number)
  parts = match number {
    1 => books.companies.map(company => {
      purchases = books.purchases.filter(each => each.company == company.id)
      (Text(company.id), change(Books { ..before, purchases }, Books { ..after, purchases }))
    })
    2 => books.products.map(product => {
      purchases = books.purchases.filter(each => each.product == product.id)
      (Text(product.id), change(Books { ..before, purchases }, Books { ..after, purchases }))
    })
    else => books.returns.filter(each => not before.returns.has(each)).map(each => {
      (Text(each.id), change(before, Books { ..before, returns: before.returns + [each] }))
    })
  }

  parts
    .filter(part => part.1.any(amount => amount != 0))
    .sorted_by(part => part.0)
    .sorted_by(part => part.1.map(amount => -amount.abs()).sorted()[0])
}

fn change(before: Books, after: Books) -> List<Int> {
  (from, to) = (step_figures(before), step_figures(after))
  List.filled_by(to.size, at => to[at] - from[at])
}

fn step_figures(books: Books) -> List<Int> {
  found = expected(books, books.agreements[0])
  (now, before) = found.like_for_like
  [found.quarters.sum(each => each.0), now, before, found.overall_change] + found.mix
}
