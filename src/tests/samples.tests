// The records and the books that the tests start from.
import time { Date, YearMonth }
import ../true_up {
  Advance, Agreement, Amount, Books, Category, Company, CompanyId, GrowthTarget, OwnershipChange,
  Product, ProductId, Purchase, Reclassification, Return, Tier, Tiers,
}

pub fn day(text: Str) -> Date { Date.parse(text) else panic("a test's dates are valid") }

pub fn bought(
  id: Str,
  date: Str,
  amount: Amount,
  company: CompanyId = "acme",
  product: ProductId = "saw",
) -> Purchase {
  Purchase { id, company, product, date: day(date), amount }
}

pub fn returned(id: Str, purchase: Str, date: Str, amount: Amount) -> Return {
  Return { id, purchase, date: day(date), amount }
}

pub fn moved(product: ProductId, category: Category, date: Str) -> Reclassification {
  Reclassification { product, category, date: day(date) }
}

pub fn sold(company: CompanyId, owner: CompanyId?, date: Str) -> OwnershipChange {
  OwnershipChange { company, owner, date: day(date) }
}

// Acme's agreement covers tools. It pays 1% on the volume, and 5% on a rise of 5% or more.
pub const tool_terms = Agreement {
  id: "acme-2026",
  customers: ["acme"],
  first_month: YearMonth { year: 2026, month: 1 },
  categories: ["tools"],
  tiers: [Tier { from: 0, rate: 1 }],
  growth_targets: [GrowthTarget { growth: 5, rate: 5 }],
  advances: [],
}

// Another agreement for Acme, which covers every category and pays only by its tiers.
pub fn tier_terms(tiers: Tiers, advances: List<Advance> = []) -> Agreement {
  Agreement { ..tool_terms, categories: none, tiers, growth_targets: [], advances }
}

pub const two_tiers: Tiers = [Tier { from: 250_000, rate: 1 }, Tier { from: 500_000, rate: 2 }]

// The other books are all made from these.
pub fn tool_books(purchases: List<Purchase> = [], terms: Agreement = tool_terms) -> Books {
  Books {
    categories: ["tools", "garden", "clearance"],
    products: [
      Product { id: "saw", category: "tools" },
      Product { id: "drill", category: "tools" },
      Product { id: "hose", category: "garden" },
    ],
    companies: [Company { id: "acme" }, Company { id: "bolt" }],
    purchases,
    agreements: [terms],
  }
}

// Acme was advanced 2% of a forecast 10,000, and bought just that much.
pub fn on_target() -> Books {
  var books = tool_books([
    bought("A0", "2025-03-01", 9000),
    bought("A1", "2026-03-01", 10_000),
    bought("B0", "2025-03-01", 11_000, "bolt"),
    bought("B1", "2026-03-01", 10_000, "bolt"),
  ])
  books.agreements[0] = tier_terms(
    [Tier { from: 5000, rate: 1 }, Tier { from: 10_000, rate: 2 }, Tier { from: 20_000, rate: 3 }],
    List.filled_by(4, at => Advance { quarter: at + 1, amount: 50 }),
  )
  books
}

// The same books with these changes of ownership, where a company only counts while it's owned.
pub fn while_owned(take books: Books, changes: List<OwnershipChange>) -> Books {
  books.ownership_changes = changes
  for edit each in books.agreements { each.group_basis = :while_owned }
  books
}

// Drills are retired on the last day of Acme's year.
pub fn with_drills_retired(purchases: List<Purchase>) -> Books {
  Books { ..tool_books(purchases), reclassifications: [moved("drill", "clearance", "2026-12-31")] }
}

// Acme buys as much as last year, but saws in place of the drills.
pub fn orders_leave_drills() -> Books {
  with_drills_retired([
    bought("P1", "2025-09-01", 100_000),
    bought("P2", "2025-03-03", 100_000, product: "drill"),
    bought("P3", "2026-09-01", 200_000),
  ])
}

// Acme's few saws grow by 10% while its drills halve, and growth would pay on the whole volume.
pub fn drills_halve() -> Books {
  var books = with_drills_retired([
    bought("P1", "2025-09-01", 100),
    bought("P2", "2025-09-01", 1_000_000, product: "drill"),
    bought("P3", "2026-09-01", 110),
    bought("P4", "2026-09-01", 500_000, product: "drill"),
  ])
  books.agreements[0].growth_basis = :whole_volume
  books
}

// Acme buys Bolt in July, and they buy as much as last year. Acme now places all the orders.
pub fn orders_move_to_buyer() -> Books {
  purchases: List<Purchase> = [
    bought("P1", "2025-03-03", 100_000),
    bought("P2", "2025-04-07", 40_000, "bolt"),
    bought("P3", "2025-09-01", 60_000, "bolt"),
    bought("P4", "2026-09-01", 200_000),
  ]
  while_owned(tool_books(purchases), [sold("bolt", "acme", "2026-07-01")])
}

// The same merger, but Bolt now places most of the orders.
pub fn orders_move_to_bought() -> Books {
  Books {
    ..orders_move_to_buyer(),
    purchases: [
      bought("P1", "2025-09-01", 100_000),
      bought("P2", "2025-06-30", 50_000, "bolt"),
      bought("P3", "2026-09-01", 20_000),
      bought("P4", "2026-07-01", 130_000, "bolt"),
    ],
  }
}
