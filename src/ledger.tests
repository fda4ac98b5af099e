import ./catalog { Product, Reclassification }
import ./ownership { Company }
import ./tests/samples { bought, day, moved }

fn ledger_of(purchases: [Purchase], changes: [Reclassification] = []) -> Ledger {
  products = [Product { id: "saw", category: "tools" }, Product { id: "hose", category: "garden" }]
  Ledger(
    Ownership([Company { id: "acme" }, Company { id: "bolt" }, Company { id: "cog" }], []),
    Catalog(["tools", "garden"], products, changes),
    net_of_returns(purchases, []),
  )
}

fn Ledger.candidates_in_2026(self, group: [CompanyId], categories: List<Category>?) -> List<Int> {
  @candidates(Set.of(group), categories, day("2026-01-01"), day("2026-12-31"))
}

test "a group gets its own companies' sales" {
  ledger = ledger_of([
    bought("P1", "2026-01-01", 1),
    bought("P2", "2026-01-01", 1, "bolt"),
    bought("P3", "2020-01-01", 1),
  ])
  found = ledger.candidates_in_2026(["cog", "acme"], none)
  expect found.map(at => ledger.sales[at].purchase.id) == ["P1", "P3"]
}

test "an agreement looks at its group's sales or its categories', whichever are fewer" {
  ledger = ledger_of([
    bought("P1", "2026-01-01", 1),
    bought("P2", "2026-01-01", 1),
    bought("P3", "2026-01-01", 1, "bolt", "hose"),
    bought("P4", "9999-12-31", 1, "bolt"),
  ])
  expect ledger.candidates_in_2026(["acme"], ["tools"]) == [0, 1]
  expect ledger.candidates_in_2026(["acme"], ["garden"]) == [2]
}

test "a category has all the sales of a product that's in it on any day of the year" {
  (moves_on, found) = each(("2026-12-31", true), ("2027-01-01", false))
  ledger = ledger_of(
    [bought("P1", "2025-01-01", 1), bought("P2", "2026-01-01", 1, product: "hose")],
    [moved("saw", "garden", moves_on)],
  )
  expect ledger.candidates_in_2026(["acme"], ["garden"]).has(0) == found
}

test "a purchase needs a known company and product" {
  expect ledger_of([bought("P1", "2026-01-01", 1, "Acme")]) fails Refusal {
    id: "P1",
    reason: :unknown(:company, "Acme"),
    ..,
  }

  expect ledger_of([bought("P1", "2026-01-01", 1, product: "sow")]) fails Refusal {
    id: "P1",
    reason: :unknown(:product, "sow"),
    ..,
  }
}
