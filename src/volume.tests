import ./catalog { Catalog, Product, Reclassification }
import ./ownership { Company, Ownership }
import ./sales { Purchase, Return, net_of_returns }
import ./tests/samples { bought, moved, returned, tool_terms }

// Acme's volume of tools, in 2026 and in 2025.
fn volumes(
  purchases: [Purchase],
  sent_back: [Return] = [],
  changes: [Reclassification] = [],
) -> (Amount, Amount) {
  products = [Product { id: "saw", category: "tools" }, Product { id: "hose", category: "garden" }]
  ledger = Ledger(
    Ownership([Company { id: "acme" }, Company { id: "bolt" }], []),
    Catalog(["tools", "garden"], products, changes),
    net_of_returns(purchases, sent_back),
  )
  entries = entries_in(ledger, Scope(tool_terms, ledger.ownership))
  (volume_in(entries, :this_year), volume_in(entries, :last_year))
}

test "only the group's purchases count, in its categories and years" {
  expect volumes([
    bought("P1", "2024-12-31", 1),
    bought("P2", "2025-01-01", 2),
    bought("P3", "2026-01-01", 4),
    bought("P4", "2026-12-31", 8),
    bought("P5", "2027-01-01", 16),
    bought("P6", "2026-06-01", 32, "bolt"),
    bought("P7", "2026-06-01", 64, product: "hose"),
  ]) == (12, 2)
}

test "a return reduces the year of the purchase, and not its own" {
  purchases = [bought("P1", "2025-12-20", 100), bought("P2", "2026-12-20", 100)]
  sent_back = [returned("R1", "P1", "2026-01-10", 30), returned("R2", "P2", "2027-01-10", 5)]
  expect volumes(purchases, sent_back) == (95, 70)
}

test "a reclassification moves the same part of both years" {
  purchases = [
    bought("P1", "2025-06-30", 10, product: "hose"),
    bought("P2", "2025-07-01", 20, product: "hose"),
    bought("P3", "2026-06-30", 100, product: "hose"),
    bought("P4", "2026-07-01", 200, product: "hose"),
  ]
  expect volumes(purchases, changes: [moved("hose", "tools", "2026-07-01")]) == (200, 20)
  expect volumes(purchases, changes: [moved("hose", "tools", "2026-01-01")]) == (300, 30)
  expect volumes(purchases, changes: [moved("hose", "tools", "2027-01-01")]) == (0, 0)
}

test "a return follows its purchase's category, and not the product's later one" {
  expect volumes(
    [bought("P1", "2026-02-01", 100)],
    [returned("R1", "P1", "2026-08-01", 40)],
    [moved("saw", "garden", "2026-07-01")],
  ) == (60, 0)
}
