import ./catalog { Product }
import ./ownership { Company }
import ./sales { Purchase, net_of_returns }
import ./samples { bought }

fn ledger_of(purchases: [Purchase]) -> Ledger {
  Ledger(
    Ownership([Company { id: "acme" }, Company { id: "bolt" }, Company { id: "cog" }], []),
    Catalog(["tools"], [Product { id: "saw", category: "tools" }], []),
    net_of_returns(purchases, []),
  )
}

test "a group gets its own companies' sales" {
  ledger = ledger_of([
    bought("P1", "2026-01-01", 1),
    bought("P2", "2026-01-01", 1, "bolt"),
    bought("P3", "2020-01-01", 1),
  ])
  group = Set<CompanyId>.of(["cog", "acme"])
  expect ledger.sales_to(group).map(sale => sale.purchase.id) == ["P1", "P3"]
}

test "a purchase needs a known company and product" {
  expect ledger_of([bought("P1", "2026-01-01", 1, "Acme")]) fails Refusal {
    id: "P1",
    reason: :unknown(:company, "Acme"),
    ..,
  }

  expect ledger_of([bought("P1", "2026-01-01", 1, product: "sow")]) fails Refusal {
    id: "P1",
    reason: :unknown(:product, "sow"),
    ..,
  }
}
