// What the command prints with `--explain`. src/explanation.tests has the rules behind it.
import json
import time { YearMonth }
import server/scenarios
import ../main { demo_books, expect_output, golden }
import ../true_up { Advance, Agreement, Books, Company, GrowthTarget, MixCondition, Product, Tier }
import ./samples {
  bought, moved, returned, sold, tier_terms, tool_books, tool_terms, two_tiers, while_owned,
}

// The demo, with just Acme's agreement.
fn takeover_books() -> Books {
  var books = json.decode_strict<Books>(demo_books)
  books.agreements.truncate(1)
  books
}

test "a takeover, a reclassification and a return are each explained" with scenarios {
  expect_output(takeover_books(), "takeover.txt", "--explain")
}

test "in JSON, a statement ends with its explanation" with scenarios {
  expect_output(takeover_books(), "takeover.json", "--explain --json")
  expect json.decode_strict<List<true_up.ExplainedStatement>>(golden("takeover.json"))
    == true_up.explain(takeover_books())
}

test "a subsidiary that's sold is named, and so is what went with it" with scenarios {
  var books = tool_books()
  books.companies = [
    Company { id: "acme" },
    Company { id: "bolt", owner: "acme" },
    Company { id: "bolt-north", owner: "bolt" },
    Company { id: "cedar" },
    Company { id: "dale" },
    Company { id: "elm", owner: "acme" },
    Company { id: "fir", owner: "acme" },
    Company { id: "gale" },
    Company { id: "idle" },
  ]
  books.ownership_changes = [
    sold("bolt", none, "2026-12-20"),
    sold("cedar", "acme", "2026-01-01"),
    sold("dale", "acme", "2026-03-01"),
    sold("dale", none, "2026-09-01"),
    sold("elm", "cedar", "2026-07-01"),
    sold("fir", none, "2027-01-01"),
    sold("gale", "acme", "2026-01-02"),
    sold("idle", "acme", "2026-02-01"),
  ]
  books.purchases = [
    bought("P1", "2026-03-02", 170_000),
    bought("P2", "2026-04-06", 300_000, "bolt"),
    bought("P3", "2026-05-04", 100_000, "bolt-north"),
    bought("P4", "2026-06-01", 10_000, "cedar"),
    bought("P5", "2026-06-01", 50_000, "dale"),
    bought("P6", "2026-06-01", 10_000, "elm"),
    bought("P7", "2026-06-01", 10_000, "fir"),
    bought("P8", "2025-06-02", 150_000, "gale"),
  ]
  books.returns = [returned("R1", "P2", "2026-05-01", 5000)]
  books.agreements[0] = tier_terms(two_tiers, [Advance { quarter: 3, amount: 12_000 }])
  expect_output(books, "subsidiary_sold.txt", "--explain")
}

test "a company's part in the ownership step is what its coming or going changed" with scenarios {
  terms = tier_terms(two_tiers, [Advance { quarter: 1, amount: 3000 }])
  var books = while_owned(tool_books(terms: terms), [
    sold("bolt", none, "2026-04-06"),
    sold("cedar", "acme", "2026-10-01"),
  ])
  books.companies = [
    Company { id: "acme" },
    Company { id: "bolt", owner: "acme" },
    Company { id: "cedar" },
  ]
  books.purchases = [
    bought("P1", "2026-03-02", 270_000),
    bought("P2", "2026-04-06", 300_000, "bolt"),
    bought("P3", "2026-09-30", 280_000, "cedar"),
  ]
  books.returns = [
    returned("R1", "P1", "2026-05-04", 5000),
    returned("R2", "P3", "2026-10-12", 8000),
  ]
  expect_output(books, "dates_explained.txt", "--explain")
}

test "a product that changes no volume can still change the growth or a mix" with scenarios {
  var books = tool_books()
  books.products = [
    Product { id: "saw", category: "tools" },
    Product { id: "shears", category: "garden" },
    Product { id: "hose", category: "garden" },
    Product { id: "drill", category: "tools" },
    Product { id: "rake", category: "clearance" },
  ]
  books.reclassifications = [
    moved("shears", "tools", "2026-09-01"),
    moved("drill", "clearance", "2027-03-31"),
    moved("rake", "garden", "2026-04-01"),
  ]
  books.purchases = [
    bought("P1", "2025-05-12", 50_000),
    bought("P2", "2025-05-12", 5000, product: "drill"),
    bought("P3", "2025-10-13", 15_000, product: "shears"),
    bought("P4", "2025-06-09", 10_000, product: "hose"),
    bought("P5", "2026-05-11", 50_000),
    bought("P6", "2026-05-11", 23_000, product: "drill"),
    bought("P7", "2026-10-12", 15_000, product: "shears"),
    bought("P8", "2026-06-08", 10_000, product: "hose"),
    bought("P9", "2026-04-01", 2000, product: "rake"),
  ]
  books.agreements[0] = Agreement {
    ..books.agreements[0],
    first_month: YearMonth { year: 2026, month: 4 },
    categories: ["tools", "garden"],
    mix: [
      MixCondition { categories: ["garden"], share: 25 },
      MixCondition { categories: ["tools"], share: 80, bonus: 0.5 },
    ],
    advances: [Advance { quarter: 2, amount: 1500 }],
  }

  expect_output(books, "mix_shifts.txt", "--explain")
}

test "a cause that only changes the overall change can turn a growth target" with scenarios {
  var books = while_owned(tool_books(), [sold("bolt", "acme", "2026-07-01")])
  books.reclassifications = [moved("drill", "clearance", "2026-08-01")]
  books.purchases = [
    bought("P1", "2025-03-03", 100_000),
    bought("P2", "2025-09-01", 30_000, product: "drill"),
    bought("P3", "2025-04-07", 20_000, "bolt"),
    bought("P4", "2026-03-02", 140_000),
    bought("P5", "2026-09-01", 5000, product: "drill"),
    bought("P6", "2026-04-06", 16_000, "bolt"),
  ]
  books.returns = [returned("R1", "P5", "2027-01-11", 1500)]
  books.agreements[0].advances = [Advance { quarter: 3, amount: 2000 }]
  books.agreements[0].growth_targets = [
    GrowthTarget { growth: 5, rate: 3 },
    GrowthTarget { growth: 10, rate: 5 },
  ]
  expect_output(books, "overall_explained.txt", "--explain")
}

test "a report shows a step's five largest causes, and sums the others" with scenarios {
  var books = tool_books()
  books.purchases = [
    bought("P1", "2025-12-01", 101_000),
    bought("P2", "2026-03-02", 104_000),
    bought("P3", "2026-03-02", 9000, product: "hose"),
  ]
  books.returns = [
    returned("R1", "P1", "2025-12-31", 1000),
    returned("R2", "P2", "2026-04-01", 300),
    returned("R3", "P1", "2026-01-01", 4000),
    returned("R4", "P3", "2026-04-01", 9000),
    returned("R5", "P2", "2026-05-01", 500),
    returned("R6", "P2", "2026-06-01", 0),
    returned("R7", "P2", "2026-07-01", 100.25),
    returned("R8", "P2", "2026-08-01", 200),
    returned("R9", "P2", "2026-09-01", 50.25),
    returned("R10", "P2", "2027-02-01", 300),
  ]
  books.agreements[0].tiers.push(Tier { from: 103_000, rate: 2 })
  books.agreements[0].advances = [Advance { quarter: 4, amount: 2080 }]
  expect_output(books, "many_returns.txt", "--explain")
}

test "each agreement is explained from its own first day" with scenarios {
  var books = tool_books()
  books.reclassifications = [moved("drill", "clearance", "2026-06-01")]
  books.ownership_changes = [sold("bolt", "acme", "2026-05-01")]
  books.purchases = [
    bought("P1", "2026-08-03", 60_000),
    bought("P2", "2026-09-07", 40_000, "bolt", product: "drill"),
    bought("P3", "2026-09-07", 10_000, "bolt"),
  ]
  books.returns = [returned("R1", "P2", "2026-10-01", 15_000)]
  books.agreements = [
    Agreement {
      ..tier_terms([Tier { from: 0, rate: 1 }, Tier { from: 100_000, rate: 3 }]),
      categories: ["tools"],
      tier_basis: :each_band,
      advances: [Advance { quarter: 3, amount: 500 }],
    },
    Agreement {
      ..tier_terms([Tier { from: 0, rate: 1 }]),
      id: "acme-july",
      first_month: YearMonth { year: 2026, month: 7 },
    },
  ]
  expect_output(books, "two_starts.txt", "--explain")
}

test "a table with no rows is left out" with scenarios {
  var books = tool_books()
  books.purchases = [
    bought("P1", "2026-03-02", 60_000),
    bought("P2", "2026-05-04", 40_000, product: "hose"),
  ]
  books.agreements[0] =
    tier_terms([Tier { from: 0, rate: 1 }], [Advance { quarter: 1, amount: 400 }])
  expect_output(books, "quiet_year.txt", "--explain")
}

test "last year's 29 February goes by the 28th at each step" with scenarios {
  terms = Agreement {
    ..tool_terms,
    id: "acme-2025",
    first_month: YearMonth { year: 2025, month: 1 },
  }

  var books = while_owned(tool_books(terms: terms), [sold("bolt", none, "2025-03-01")])
  books.companies[1].owner = "acme"
  books.reclassifications = [moved("hose", "tools", "2025-03-01")]
  books.purchases = [
    bought("P1", "2024-02-29", 1000),
    bought("P2", "2024-02-29", 200, "bolt"),
    bought("P3", "2024-03-01", 400, "bolt"),
    bought("P4", "2024-02-29", 30, product: "hose"),
    bought("P5", "2024-03-01", 60, product: "hose"),
    bought("P6", "2025-02-28", 1100),
  ]
  expect_output(books, "leap_day.txt", "--explain")
}
