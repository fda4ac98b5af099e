// Draws small, crowded books from a seed.
import random { Rng }
import time { Date, YearMonth }
import ../true_up {
  Advance, Agreement, Books, Category, Company, CompanyId, GroupBasis, GrowthTarget, MixCondition,
  Money, OwnershipChange, Percent, Product, ProductId, Purchase, Rate, Reclassification, Return,
  Tier,
}
import ./model { chain_of }

// How many companies the books have. A few are crowded, and many make large groups.
pub const few = 5
pub const many = 30

fn company(number: Int) -> CompanyId { CompanyId("c{number}") }
fn any_company(edit rng: Rng, count: Int) -> CompanyId { company(rng.below(count)) }
fn any_product(edit rng: Rng) -> ProductId { ProductId("p{rng.below(3)}") }
fn any_category(edit rng: Rng) -> Category { Category("k{rng.below(3)}") }
fn any_rate(edit rng: Rng) -> Percent { Percent.units(rng.below(500_000)) }
fn is_heads(edit rng: Rng) -> Bool { rng.below(2) == 0 }

// The first or last day of a month from 2026 to 2029, since that's where periods meet.
fn any_day(edit rng: Rng) -> Date {
  month = YearMonth { year: 2026 + rng.below(4), month: 1 + rng.below(12) }
  if is_heads(edit rng) { month.first_day() } else { month.last_day() }
}

fn any_agreement(edit rng: Rng, id: Str, company_count: Int) -> Agreement {
  covered = List.filled_by(3, _ => any_category(edit rng))
  Agreement {
    id,
    customers: List.filled_by(1 + rng.below(3), _ => any_company(edit rng, company_count)),
    first_month: YearMonth { year: 2027 + rng.below(2), month: 1 + rng.below(12) },
    categories: if is_heads(edit rng) { covered } else { none },
    tiers: List.filled_by(rng.below(4), at => {
      Tier { from: Money.units(at * 50 + rng.below(50)), rate: any_rate(edit rng) }
    }),
    tier_basis: if is_heads(edit rng) { :whole_volume } else { :each_band },
    growth_targets: List.filled_by(rng.below(4), at => {
      GrowthTarget {
        growth: Percent.units((at - 1) * 500_000) + any_rate(edit rng),
        rate: any_rate(edit rng),
      }
    }),
    growth_basis: if is_heads(edit rng) { :whole_volume } else { :increase },
    mix: List.filled_by(rng.below(3), at => MixCondition {
      categories: copy covered[at..at + 1 + rng.below(2)],
      share: Percent.units(2 * rng.below(250_000) + at),  // So no mix repeats the other.
      bonus: if rng.below(4) > 0 { any_rate(edit rng) } else { none },
    }),
    advances: List.filled_by(rng.below(5), at => {
      Advance {
        id: if at > 0 { "N{at}" } else { none },
        quarter: 1 + rng.below(4),
        amount: Money.units(rng.below(20)),
      }
    }),
  }
}

fn add_purchase(edit books: Books, edit rng: Rng, id: Str) {
  var left = rng.below(80)
  date = any_day(edit rng)
  books.purchases.push(Purchase {
    id,
    company: any_company(edit rng, books.companies.size),
    product: any_product(edit rng),
    date,
    amount: Money.units(left),
  })

  for at in 0..rng.below(3) {
    cents = rng.below(left + 1)
    left -= cents
    later = Date.from_day_number(date.day_number() + rng.below(500))
    books.returns.push(Return {
      id: "{id}-{at}",
      purchase: id,
      date: later,
      amount: Money.units(cents),
    })
  }
}

// The only thing that may be wrong with these books is a circle of owners.
pub fn any_books(seed: u64, company_count: Int = few) -> Books {
  var rng = random.new(seed)
  var books = Books {
    categories: ["k0", "k1", "k2"],
    products: List.filled_by(3, at => Product {
      id: ProductId("p{at}"),
      category: any_category(edit rng),
    }),
    companies: List.filled_by(company_count, at => Company {
      id: company(at),
      owner: if at > 0 and rng.below(company_count / 2) < company_count / 2 - 1 {
        company(rng.below(at))
      } else {
        none
      },
    }),
    purchases: [],
    agreements: List.filled_by(3, at => any_agreement(edit rng, "A{at}", company_count)),
  }

  var days = List.filled_by(10, _ => any_day(edit rng)).sorted()
  days.dedup()
  rng.shuffle(edit days)
  for at, date in days {
    books.reclassifications.push(Reclassification {
      product: any_product(edit rng),
      category: any_category(edit rng),
      date,
    })

    number = rng.below(company_count)
    owner = (number + 1 + rng.below(company_count - 1)) % company_count
    if at < 4 {
      books.ownership_changes.push(OwnershipChange {
        company: company(number),
        owner: if rng.below(4) > 0 { company(owner) } else { none },
        date,
      })
    }
  }

  for at in 0..rng.below(60) { add_purchase(edit books, edit rng, "P{at}") }
  books
}

// Every company changes hands once. An owner comes before what it owns, so there's no circle.
pub fn any_books_sold_once(seed: u64) -> Books {
  var books = any_books(seed, 2 * few), rng = random.new(~seed)
  books.ownership_changes = List.filled_by(books.companies.size, at => OwnershipChange {
    company: company(at),
    owner: if at > 0 and is_heads(edit rng) { company(rng.below(at)) } else { none },
    date: any_day(edit rng),
  })

  books
}

// Companies come, go and move many times, and each agreement counts them only while they're owned.
pub fn any_books_sold_often(seed: u64) -> Books {
  var books = on_basis(any_books(seed, 2 * few), :while_owned), rng = random.new(~seed)
  books.ownership_changes = []
  for at in 1..books.companies.size {
    for date in Set.of(List.filled_by(rng.below(10), _ => any_day(edit rng))) {
      owner = if rng.below(4) > 0 { company(rng.below(at)) } else { none }
      books.ownership_changes.push(OwnershipChange { company: company(at), owner, date })
    }
  }

  books
}

pub fn on_basis(take books: Books, basis: GroupBasis) -> Books {
  for edit each in books.agreements { each.group_basis = basis }
  books
}

// A test that calls this runs once for each kind.
pub fn any_books_on_any_basis(seed: u64) -> Books {
  if each(true, false) {
    on_basis(any_books(seed), each(GroupBasis.all))
  } else {
    any_books_sold_often(seed)
  }
}

pub fn has_circle(books: Books) -> Bool {
  books.ownership_changes.any(change => {
    books.companies.any(
      each => chain_of(books, each.id, "{change.date}").size > books.companies.size
    )
  })
}

// Each purchase is made once in each of the agreement's two years, on any day and by any company
// of `group`. Each time, some more is bought and sent back.
pub fn with_flat_buying(
  books: Books,
  agreement: Agreement,
  group: [CompanyId],
  edit rng: Rng,
) -> Books {
  var flat = Books { ..books, purchases: [], returns: [], agreements: [agreement] }
  for purchase in books.purchases {
    for start in [-12, 0] {
      month = agreement.first_month.plus_months(start + rng.below(12)) else panic("it's near")
      date = if is_heads(edit rng) { month.first_day() } else { month.last_day() }
      id = "{purchase.id}/{start}"
      extra = Money.units(rng.below(20))
      flat.returns.push(Return { id, purchase: id, date, amount: extra })
      flat.purchases.push(Purchase {
        id,
        company: group[rng.below(group.size)],
        product: purchase.product,
        date,
        amount: purchase.amount + extra,
      })
    }
  }

  flat
}

// Repeats one of the lines, anywhere in the list.
pub fn paste<T: Copy>(edit lines: List<T>, edit rng: Rng) {
  if lines.is_empty() { return }
  line = copy lines[rng.below(lines.size)]
  lines.insert(rng.below(lines.size + 1), line)
}

// There are so few ids, amounts and rates that lines are often the same, or differ in just one way.
pub fn with_similar_lines(agreement: Agreement, edit rng: Rng) -> Agreement {
  ids: List<Text?> = [none, none, none, "", "n", "N"]
  bonuses: List<Rate?> = [none, 0, 1]
  Agreement {
    ..agreement,
    categories: none,
    advances: List.filled_by(rng.below(4), _ => Advance {
      id: ids[rng.below(ids.size)],
      quarter: 1 + rng.below(2),
      amount: Money.units(rng.below(2)),
    }),
    mix: List.filled_by(rng.below(4), _ => MixCondition {
      categories: List.filled_by(1 + rng.below(3), _ => Category("k{rng.below(2)}")),
      share: Percent.units(rng.below(2)),
      bonus: bonuses[rng.below(bonuses.size)],
    }),
  }
}
