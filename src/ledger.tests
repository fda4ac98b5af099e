import ./catalog { Product }
import ./ownership { Company }
import ./sales { Purchase, net_of_returns }
import ./samples { bought }

fn ledger_of(purchases: [Purchase]) -> Ledger {
  products = [Product { id: "saw", category: "tools" }, Product { id: "hose", category: "garden" }]
  Ledger(
    Ownership([Company { id: "acme" }, Company { id: "bolt" }, Company { id: "cog" }], []),
    Catalog(["tools", "garden"], products, []),
    net_of_returns(purchases, []),
  )
}

test "a group gets its own companies' sales" {
  ledger = ledger_of([
    bought("P1", "2026-01-01", 1),
    bought("P2", "2026-01-01", 1, "bolt"),
    bought("P3", "2020-01-01", 1),
  ])
  group = Set<CompanyId>.of(["cog", "acme"])
  expect ledger.candidates(group, none).map(at => ledger.sales[at].purchase.id) == ["P1", "P3"]
}

test "an agreement looks at its group's sales or its categories', whichever are fewer" {
  ledger = ledger_of([
    bought("P1", "2026-01-01", 1),
    bought("P2", "2026-01-01", 1),
    bought("P3", "2026-01-01", 1, "bolt", "hose"),
    bought("P4", "9999-12-31", 1, "bolt"),
  ])
  acme = Set<CompanyId>.of(["acme"])
  expect ledger.candidates(acme, ["tools"]) == [0, 1]
  expect ledger.candidates(acme, ["garden"]) == [2]
}

test "a purchase needs a known company and product" {
  expect ledger_of([bought("P1", "2026-01-01", 1, "Acme")]) fails Refusal {
    id: "P1",
    reason: :unknown(:company, "Acme"),
    ..,
  }

  expect ledger_of([bought("P1", "2026-01-01", 1, product: "sow")]) fails Refusal {
    id: "P1",
    reason: :unknown(:product, "sow"),
    ..,
  }
}
