// Tries the library on small, crowded books that are drawn from a seed.
import random { Rng }
import time { Date, YearMonth }
import ./agreement { Advance, Agreement }
import ./catalog { Product, Reclassification }
import ./group { GroupBasis }
import ./growth { GrowthTarget }
import ./ids { Category, CompanyId, ProductId }
import ./mix { MixCondition }
import ./model { Expected, chain_of, expected, is_repeated_advance, is_repeated_mix }
import ./money { Money, Percent, Rate }
import ./ownership { Company, OwnershipChange }
import ./refusal { Refusal }
import ./sales { Purchase, Return }
import ./tiers { Tier }
import ./true_up { Books, Statement, settle }

// How many companies the books have. A few are crowded, and many make large groups.
pub const few = 5
pub const many = 30

fn company(number: Int) -> CompanyId { CompanyId("c{number}") }
fn any_company(edit rng: Rng, count: Int) -> CompanyId { company(rng.below(count)) }
fn any_product(edit rng: Rng) -> ProductId { ProductId("p{rng.below(3)}") }
fn any_category(edit rng: Rng) -> Category { Category("k{rng.below(3)}") }
fn any_rate(edit rng: Rng) -> Percent { Percent.units(rng.below(500_000)) }
fn is_heads(edit rng: Rng) -> Bool { rng.below(2) == 0 }

// The first or last day of a month from 2026 to 2029, since that's where periods meet.
fn any_day(edit rng: Rng) -> Date {
  month = YearMonth { year: 2026 + rng.below(4), month: 1 + rng.below(12) }
  if is_heads(edit rng) { month.first_day() } else { month.last_day() }
}

fn any_agreement(edit rng: Rng, id: Str, company_count: Int) -> Agreement {
  covered = List.filled_by(3, _ => any_category(edit rng))
  Agreement {
    id,
    customers: List.filled_by(1 + rng.below(3), _ => any_company(edit rng, company_count)),
    first_month: YearMonth { year: 2027 + rng.below(2), month: 1 + rng.below(12) },
    categories: if is_heads(edit rng) { covered } else { none },
    tiers: List.filled_by(rng.below(4), at => {
      Tier { from: Money.units(at * 50 + rng.below(50)), rate: any_rate(edit rng) }
    }),
    tier_basis: if is_heads(edit rng) { :whole_volume } else { :each_band },
    growth_targets: List.filled_by(rng.below(4), at => {
      GrowthTarget {
        growth: Percent.units((at - 1) * 500_000) + any_rate(edit rng),
        rate: any_rate(edit rng),
      }
    }),
    growth_basis: if is_heads(edit rng) { :whole_volume } else { :increase },
    mix: List.filled_by(rng.below(3), at => MixCondition {
      categories: copy covered[at..at + 1 + rng.below(2)],
      share: Percent.units(2 * rng.below(250_000) + at),  // So no mix repeats the other.
      bonus: if rng.below(4) > 0 { any_rate(edit rng) } else { none },
    }),
    advances: List.filled_by(rng.below(5), at => {
      Advance {
        id: if at > 0 { "N{at}" } else { none },
        quarter: 1 + rng.below(4),
        amount: Money.units(rng.below(20)),
      }
    }),
  }
}

// The only thing that may be wrong with these books is a circle of owners.
pub fn any_books(seed: u64, company_count: Int = few) -> Books {
  var rng = random.new(seed)
  var books = Books {
    categories: ["k0", "k1", "k2"],
    products: List.filled_by(3, at => Product {
      id: ProductId("p{at}"),
      category: any_category(edit rng),
    }),
    companies: List.filled_by(company_count, at => Company {
      id: company(at),
      owner: if at > 0 and rng.below(company_count / 2) < company_count / 2 - 1 {
        company(rng.below(at))
      } else {
        none
      },
    }),
    purchases: [],
    agreements: List.filled_by(3, at => any_agreement(edit rng, "A{at}", company_count)),
  }

  var days = List.filled_by(10, _ => any_day(edit rng)).sorted()
  days.dedup()
  rng.shuffle(edit days)
  for at, date in days {
    books.reclassifications.push(Reclassification {
      product: any_product(edit rng),
      category: any_category(edit rng),
      date,
    })

    number = rng.below(company_count)
    owner = (number + 1 + rng.below(company_count - 1)) % company_count
    if at < 4 {
      books.ownership_changes.push(OwnershipChange {
        company: company(number),
        owner: if rng.below(4) > 0 { company(owner) } else { none },
        date,
      })
    }
  }

  for at in 0..rng.below(60) { add_purchase(edit books, edit rng, "P{at}") }
  books
}

// Every company changes hands once. An owner comes before what it owns, so there's no circle.
pub fn any_restless_books(seed: u64) -> Books {
  var books = any_books(seed, 2 * few), rng = random.new(~seed)
  books.ownership_changes = List.filled_by(books.companies.size, at => OwnershipChange {
    company: company(at),
    owner: if at > 0 and is_heads(edit rng) { company(rng.below(at)) } else { none },
    date: any_day(edit rng),
  })

  books
}

// Companies come, go and move many times, and each agreement counts them only while they're owned.
pub fn any_churning_books(seed: u64) -> Books {
  var books = on_basis(any_books(seed, 2 * few), :while_owned), rng = random.new(~seed)
  books.ownership_changes = []
  for at in 1..books.companies.size {
    for date in Set.of(List.filled_by(rng.below(10), _ => any_day(edit rng))) {
      owner = if rng.below(4) > 0 { company(rng.below(at)) } else { none }
      books.ownership_changes.push(OwnershipChange { company: company(at), owner, date })
    }
  }

  books
}

pub fn on_basis(take books: Books, basis: GroupBasis) -> Books {
  for edit each in books.agreements { each.group_basis = basis }
  books
}

// A test that calls this runs once for each kind.
pub fn any_books_on_any_basis(seed: u64) -> Books {
  if each(true, false) {
    on_basis(any_books(seed), each(GroupBasis.all))
  } else {
    any_churning_books(seed)
  }
}

fn add_purchase(edit books: Books, edit rng: Rng, id: Str) {
  var left = rng.below(80)
  date = any_day(edit rng)
  books.purchases.push(Purchase {
    id,
    company: any_company(edit rng, books.companies.size),
    product: any_product(edit rng),
    date,
    amount: Money.units(left),
  })

  for at in 0..rng.below(3) {
    cents = rng.below(left + 1)
    left -= cents
    later = Date.from_day_number(date.day_number() + rng.below(500))
    books.returns.push(Return {
      id: "{id}-{at}",
      purchase: id,
      date: later,
      amount: Money.units(cents),
    })
  }
}

pub fn has_circle(books: Books) -> Bool {
  books.ownership_changes.any(change => {
    books.companies.any(
      each => chain_of(books, each.id, "{change.date}").size > books.companies.size
    )
  })
}

fn figures(statement: Statement) -> Expected {
  rebate = statement.rebate
  var margins = List<Int?>()
  for each in rebate.tiers { margins.push(each.threshold.margin.units) }
  for each in rebate.growth_targets { margins.push(each.threshold?.margin.units) }
  for each in rebate.mix { margins.push(each.threshold.margin.units) }
  Expected {
    days: ("{statement.first_day}", "{statement.last_day}"),
    like_for_like: (
      statement.like_for_like.volume.units,
      statement.like_for_like.last_year_volume.units,
    ),
    overall_change: statement.overall_change.units,
    growth: statement.growth?.units,
    mix: rebate.mix.map(each => each.threshold.actual.units),
    companies: statement.companies.map(
      each => (each.company, each.volume.units, each.last_year_volume.units)
    ),
    quarters: statement.quarters.map(each => (each.volume.units, each.last_year_volume.units)),
    margins,
    earned: rebate.earned.units,
    settlement: statement.settlement.units,
  }
}

test "the statements match the model" (seed: u64) {
  books = on_basis(any_books(seed, each(few, many)), each(GroupBasis.all))
  if has_circle(books) {
    expect settle(books) fails Refusal { reason: :owns_itself, .. }
    return
  }

  for at, statement in settle(books) {
    expect figures(statement) == expected(books, books.agreements[at])
    expect statement.companies.sum(each => each.volume) == statement.volume
    expect statement.companies.sum(each => each.last_year_volume) == statement.last_year_volume
    expect statement.quarters.sum(each => each.bought - each.returned) == statement.volume
    expect statement.quarters.sum(each => each.advanced) == statement.advanced
  }
}

test "the statements match the model when companies come and go" (seed: u64) {
  books = any_churning_books(seed)
  for at, statement in settle(books) {
    expect figures(statement) == expected(books, books.agreements[at])
  }
}

test "if everyone buys what they did last year, no merger or reclassification is growth" (
  seed: u64,
) {
  var books = Books { ..on_basis(any_books(seed), each(GroupBasis.all)), returns: [] }
  if has_circle(books) { return }
  books.purchases = books.purchases.flat_map(purchase => {
    List.filled_by(4, at => Purchase {
      ..purchase,
      id: "{purchase.id}-{at}",
      date: Date { year: 2026 + at, month: purchase.date.month, day: min(purchase.date.day, 28) },
    })
  })

  for statement in settle(books) { expect statement.volume == statement.last_year_volume }
}

// Each purchase is made once in each of the agreement's two years, on any day and by any company
// of `group`. Each time, some more is bought and sent back.
fn with_flat_buying(
  books: Books,
  agreement: Agreement,
  group: [CompanyId],
  edit rng: Rng,
) -> Books {
  var flat = Books { ..books, purchases: [], returns: [], agreements: [agreement] }
  for purchase in books.purchases {
    for start in [-12, 0] {
      month = agreement.first_month.plus_months(start + rng.below(12)) else panic("it's near")
      date = if is_heads(edit rng) { month.first_day() } else { month.last_day() }
      id = "{purchase.id}/{start}"
      extra = Money.units(rng.below(20))
      flat.returns.push(Return { id, purchase: id, date, amount: extra })
      flat.purchases.push(Purchase {
        id,
        company: group[rng.below(group.size)],
        product: purchase.product,
        date,
        amount: purchase.amount + extra,
      })
    }
  }

  flat
}

test "keeping as much of each product as last year is neither growth nor decline" (seed: u64) {
  books = any_books_on_any_basis(seed)
  if has_circle(books) { return }

  var rng = random.new(seed)
  is_last_day = each(true, false)
  for agreement in books.agreements {
    group = if is_last_day {
      model.last_day_companies(books, agreement)
    } else {
      model.all_year_companies(books, agreement)
    }

    statement = settle(with_flat_buying(books, agreement, group, edit rng))[0]
    expect (statement.growth else 0) == 0
    for target in statement.rebate.growth_targets {
      expect target.is_met() == (statement.growth is not none and target.growth <= 0)
    }

    if agreement.growth_basis is :increase { expect statement.rebate.for_growth == 0 }
  }
}

test "growth is only shown or paid for if purchases grew, and decline if they fell" (seed: u64) {
  books = any_books_on_any_basis(seed)
  if has_circle(books) { return }

  for at, statement in settle(books) {
    agreement = books.agreements[at]
    change = model.overall_change(books, agreement)
    shown = statement.growth else 0
    expect shown == 0 or shown.units.sign() == change.sign()
    for target in statement.rebate.growth_targets {
      if target.growth > 0 and target.is_met() { expect change > 0 }
    }

    if agreement.growth_basis is :increase {
      expect statement.rebate.for_growth.units <= max(change, 0)
    }
  }
}

test "if each company buys as much as last year, on other days, coming and going is no growth" (
  seed: u64,
) {
  var books = Books { ..any_churning_books(seed), returns: [] }, rng = random.new(seed)
  books.purchases = books.purchases.flat_map(purchase => {
    [-12, 0].map(start => {
      month =
        books.agreements[0].first_month.plus_months(start + rng.below(12)) else panic("it's near")
      Purchase { ..purchase, id: "{purchase.id}/{start}", date: month.first_day() }
    })
  })

  expect (settle(books)[0].growth else 0) == 0
}

test "neither the order of the records nor the dates of returns matter" (seed: u64) {
  books = if each(true, false) { any_books(seed) } else { any_churning_books(seed) }
  if has_circle(books) { return }

  var other = copy books
  other.companies.reverse()
  other.ownership_changes.reverse()
  other.reclassifications.reverse()
  other.purchases.reverse()
  other.returns.reverse()
  for edit each in other.returns { each.date = Date { year: 9999, month: 12, day: 31 } }
  expect settle(other) == settle(books)
}

fn paste<T: Copy>(edit lines: List<T>, edit rng: Rng) {
  if lines.is_empty() { return }
  line = copy lines[rng.below(lines.size)]
  lines.insert(rng.below(lines.size + 1), line)
}

// Tiers and growth targets aren't here, as their types don't let them hold a repeat.
test "a line that's pasted twice, in any list, is refused or changes no money" (seed: u64) {
  books = any_books(seed)
  if has_circle(books) { return }

  var rng = random.new(seed), pasted = copy books
  edit terms = pasted.agreements[0]
  match each(0..11) {
    0 => paste(edit terms.advances, edit rng)
    1 => paste(edit terms.mix, edit rng)
    2 => terms.customers.push(terms.customers[0])
    3 => paste(edit pasted.categories, edit rng)
    4 => paste(edit pasted.products, edit rng)
    5 => paste(edit pasted.reclassifications, edit rng)
    6 => paste(edit pasted.companies, edit rng)
    7 => paste(edit pasted.ownership_changes, edit rng)
    8 => paste(edit pasted.purchases, edit rng)
    9 => paste(edit pasted.returns, edit rng)
    else => paste(edit pasted.agreements, edit rng)
  }

  statements = settle(pasted) catch Refusal(_) { return }
  expect statements == settle(books)
}

// There are so few ids, amounts and rates that lines are often the same, or differ in just one way.
fn with_similar_lines(agreement: Agreement, edit rng: Rng) -> Agreement {
  ids: List<Text?> = [none, none, none, "", "n", "N"]
  bonuses: List<Rate?> = [none, 0, 1]
  Agreement {
    ..agreement,
    categories: none,
    advances: List.filled_by(rng.below(4), _ => Advance {
      id: ids[rng.below(ids.size)],
      quarter: 1 + rng.below(2),
      amount: Money.units(rng.below(2)),
    }),
    mix: List.filled_by(rng.below(4), _ => MixCondition {
      categories: List.filled_by(1 + rng.below(3), _ => Category("k{rng.below(2)}")),
      share: Percent.units(rng.below(2)),
      bonus: bonuses[rng.below(bonuses.size)],
    }),
  }
}

test "books are refused just when an agreement repeats an advance or a mix" (seed: u64) {
  var books = any_books(seed), rng = random.new(seed)
  if has_circle(books) { return }
  books.agreements = books.agreements.map(each => with_similar_lines(each, edit rng))

  statements = settle(books) catch Refusal(refusal) {
    named = books.agreements.filter(each => each.id == refusal.id)[0]
    expect refusal.kind is :agreement and match refusal.reason {
      :repeated_advance(advance) => is_repeated_advance(named, advance)
      :repeated_mix(condition) => is_repeated_mix(named, condition)
      else => false
    }

    return
  }

  for at, agreement in books.agreements {
    expect not agreement.advances.any(each => is_repeated_advance(agreement, each))
    expect not agreement.mix.any(each => is_repeated_mix(agreement, each))
    expect figures(statements[at]) == expected(books, agreement)
  }
}

// The tests above would pass on books in which nothing happens.
test "the books that are drawn have circles, top-ups, clawbacks, forfeits and moves" {
  drawn = List.filled_by(100, seed => any_books(u64(seed)))
  statements = drawn.filter(books => not has_circle(books)).flat_map(books => settle(books))
  expect 120 <= statements.size < 300
  expect statements.count(each => each.settlement > 0) >= 20
  expect statements.count(each => each.settlement < 0) >= 20
  expect statements.count(each => each.rebate.for_growth > 0) >= 20
  expect statements.count(each => each.rebate.forfeited > 0) >= 5
  expect statements.count(each => 0 < each.like_for_like.volume < each.volume) >= 5
}

test "the books that are drawn have large groups, declines, and years that don't start in January" {
  drawn = List.filled_by(100, seed => any_books(u64(seed), many))
  statements = drawn.filter(books => not has_circle(books)).flat_map(books => settle(books))
  expect statements.count(each => each.companies.size >= 20) >= 10
  expect statements.count(each => (each.growth else 0) < 0) >= 20
  expect statements.count(each => each.first_day.month != 1) >= 20
}

test "the books that are drawn have companies that count for part of the year" {
  statements = List.filled_by(100, seed => settle(any_churning_books(u64(seed)))).flatten()
  on_last_day = List
    .filled_by(100, seed => settle(on_basis(any_churning_books(u64(seed)), :last_day)))
    .flatten()
  pairs = List.filled_by(statements.size, at => (statements[at], on_last_day[at]))
  expect pairs.count(((dated, plain)) => dated.volume > plain.volume) >= 20
  expect pairs.count(((dated, plain)) => dated.volume < plain.volume) >= 20
  expect pairs.count(((dated, plain)) => dated.like_for_like != plain.like_for_like) >= 20
}

test "the books that are drawn have rises and falls that count in full, in part and not at all" {
  statements = List.filled_by(100, seed => settle(any_churning_books(u64(seed)))).flatten()
  rises = statements.map(each => (each.like_for_like.rise().units, each.comparison().rise().units))
  sign = each(-1, 1)
  counted = rises.filter(((like, _)) => like.sign() == sign)
  expect counted.count(((like, rise)) => rise == like) >= 5
  expect counted.count(((like, rise)) => rise != like and rise != 0) >= 5
  expect counted.count(((_, rise)) => rise == 0) >= 5
}
