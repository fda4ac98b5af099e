// Which companies an agreement counts, on each `group_basis`.
import json
import time { YearMonth }
import server/scenarios
import ../main { expect_output, run_on }
import ../true_up {
  Advance, Agreement, Amount, Books, Company, CompanyVolume, GrowthTarget, Tier, settle,
}
import ./samples {
  bought, day, moved, on_target, returned, sold, tier_terms, tool_books, tool_terms, two_tiers,
  while_owned,
}

test "a merger by the last day brings the company into both years" {
  var books = on_target()
  books.ownership_changes = [sold("bolt", "acme", "2026-12-31")]
  merged = settle(books)[0]
  expect (merged.volume, merged.last_year_volume, merged.settlement) == (20_000, 20_000, 400)

  books.ownership_changes = [sold("bolt", "acme", "2027-01-01")]
  expect settle(books) == settle(on_target())
}

test "a year that starts in April is shown, and its group is taken, up to the end of March" {
  var books = Books { ..on_target(), ownership_changes: [sold("bolt", "acme", "2026-03-31")] }
  books.agreements[0].first_month = YearMonth { year: 2025, month: 4 }
  statement = settle(books)[0]
  expect (statement.first_day, statement.last_day) == (day("2025-04-01"), day("2026-03-31"))
  expect (statement.volume, statement.last_year_volume) == (20_000, 20_000)
}

test "each company of the group is shown with both of its years" {
  var books = on_target()
  books.companies.push(Company { id: "attic", owner: "bolt" })
  books.ownership_changes = [sold("bolt", "acme", "2026-07-01")]
  expect settle(books)[0].companies == [
    CompanyVolume { company: "acme", volume: 10_000, last_year_volume: 9000 },
    CompanyVolume { company: "attic", volume: 0, last_year_volume: 0 },
    CompanyVolume { company: "bolt", volume: 10_000, last_year_volume: 11_000 },
  ]
}

test "naming a company or a category again counts nothing twice" {
  var books = Books { ..on_target(), ownership_changes: [sold("bolt", "acme", "2026-07-01")] }
  before = settle(books)
  books.agreements[0].customers = ["acme", "bolt", "acme"]
  books.agreements[0].categories = ["tools", "tools"]
  expect settle(books) == before
}

// Bolt is Acme's, and buys its owner on 1 July. It has to leave Acme on that day too.
fn reverse_takeover(leaves_on: Str) -> Books {
  var books =
    tool_books([bought("P1", "2026-02-02", 30_000)], tier_terms([Tier { from: 0, rate: 1 }]))
  books.companies[1].owner = "acme"
  books.ownership_changes = [sold("acme", "bolt", "2026-07-01"), sold("bolt", none, leaves_on)]
  books
}

test "a company can take over its owner, and two customers can be pooled" with scenarios {
  var books = reverse_takeover(leaves_on: "2026-07-01")
  books.companies += [Company { id: "cedar", owner: "acme" }, Company { id: "dale" }]
  books.purchases += [
    bought("P2", "2026-05-04", 20_000, "bolt"),
    bought("P3", "2026-08-03", 10_000, "cedar"),
    bought("P4", "2026-11-02", 5000, "dale"),
  ]
  books.returns = [returned("R1", "P4", "2027-01-04", 5000)]
  books.agreements[0].customers = ["bolt", "dale", "bolt"]
  books.agreements[0].advances = [
    Advance { quarter: 4, amount: 700 },
    Advance { id: "true-up", quarter: 4, amount: -100 },
  ]
  expect_output(books, "reverse_takeover.txt")
}

test "a circle of owners is refused even if it lasts one day" with scenarios {
  run = run_on(json.encode(reverse_takeover(leaves_on: "2026-07-02")))
  expect run.exit_code == 1 and run.stdout == "" and run.stderr.contains("own itself")
}

fn volumes_of(books: Books) -> (Amount, Amount) {
  statement = settle(books)[0]
  (statement.volume, statement.last_year_volume)
}

test "a company counts from the day that it's bought, and until the day before it's sold" {
  expect volumes_of(while_owned(on_target(), [sold("bolt", "acme", "2026-03-01")]))
    == (20_000, 20_000)
  expect volumes_of(while_owned(on_target(), [sold("bolt", "acme", "2026-03-02")]))
    == (10_000, 9000)

  joined = sold("bolt", "acme", "2026-02-28")
  expect volumes_of(while_owned(on_target(), [joined, sold("bolt", none, "2026-03-02")]))
    == (20_000, 20_000)
  expect volumes_of(while_owned(on_target(), [joined, sold("bolt", none, "2026-03-01")]))
    == (10_000, 9000)
}

test "last year's 29 February goes by the group on the 28th" {
  var books =
    while_owned(on_target(), [sold("bolt", "acme", "2029-02-28"), sold("bolt", none, "2029-03-01")])
  books.agreements[0].first_month = YearMonth { year: 2029, month: 1 }
  books.purchases = [bought("B0", "2028-02-29", 1, "bolt"), bought("B1", "2028-03-01", 2, "bolt")]
  expect volumes_of(books) == (0, 1)
}

test "a company can join on the last day of the latest year that there can be" {
  var books = while_owned(on_target(), [sold("bolt", "acme", "9999-11-30")])
  books.agreements[0].first_month = YearMonth { year: 9998, month: 12 }
  books.purchases = [bought("B0", "9999-11-29", 1, "bolt"), bought("B1", "9999-11-30", 2, "bolt")]
  expect volumes_of(books) == (2, 0)
}

test "a subsidiary that's sold in December keeps what it bought before, less its returns"
    with scenarios {
  terms = tier_terms(two_tiers, [Advance { quarter: 3, amount: 12_000 }])
  var books = while_owned(tool_books(terms: terms), [sold("bolt", none, "2026-12-20")])
  books.agreements[0].categories = ["tools"]
  books.reclassifications = [moved("drill", "clearance", "2026-12-28")]
  books.companies = [
    Company { id: "acme" },
    Company { id: "bolt", owner: "acme" },
    Company { id: "bolt-north", owner: "bolt" },
  ]
  books.purchases = [
    bought("P1", "2026-03-02", 200_000),
    bought("P2", "2026-04-06", 300_000, "bolt", "drill"),
    bought("P3", "2026-12-19", 105_000, "bolt-north", "drill"),
    bought("P4", "2026-12-20", 7000, "bolt", "drill"),
    bought("P5", "2026-12-21", 9000, "bolt-north", "drill"),
  ]
  books.returns = [
    returned("R1", "P2", "2027-01-11", 5000),
    returned("R2", "P4", "2026-12-22", 1000),
  ]
  expect_output(books, "owned_until_december.txt")
}

fn late_takeover_books() -> Books {
  terms = tier_terms(two_tiers, [Advance { quarter: 4, amount: 12_000 }])
  var books = while_owned(tool_books(terms: terms), [sold("bolt", "acme", "2026-12-31")])
  books.agreements[0].tiers.push(Tier { from: 1_000_000, rate: 3 })
  books.purchases = [
    bought("P1", "2025-03-03", 500_000),
    bought("P2", "2025-04-07", 400_000, "bolt"),
    bought("P3", "2026-03-02", 600_000),
    bought("P4", "2026-04-06", 550_000, "bolt"),
  ]
  books
}

test "a takeover on the last day brings nothing, and the company's own agreement keeps all"
    with scenarios {
  var books = late_takeover_books()
  books.agreements.push(Agreement {
    ..books.agreements[0],
    id: "bolt-2026",
    customers: ["bolt"],
    advances: [Advance { quarter: 4, amount: 11_000 }],
  })

  expect_output(books, "bought_on_last_day.txt")
}

test "the group can still be taken on the last day, and no other basis is allowed" with scenarios {
  var books = late_takeover_books()
  books.agreements[0].group_basis = :last_day
  expect_output(books, "last_day_basis.txt")

  run = run_on(json.encode(books).replace(`"last_day"`, `"monthly"`))
  expect run.exit_code == 1 and run.stdout == "" and run.stderr.contains("group_basis")
}

test "a company comes and goes twice, and last year goes by the same days" with scenarios {
  terms = Agreement {
    ..tool_terms,
    first_month: YearMonth { year: 2026, month: 4 },
    growth_targets: [],
    advances: [Advance { quarter: 2, amount: 500 }],
  }

  var books = while_owned(tool_books(terms: terms), [
    sold("dale", "acme", "2026-06-01"),
    sold("dale", none, "2026-09-01"),
    sold("dale", "acme", "2027-01-01"),
    sold("dale", none, "2027-03-01"),
  ])
  books.reclassifications = [moved("drill", "clearance", "2027-03-15")]
  books.companies = [Company { id: "acme" }, Company { id: "dale" }]
  books.purchases = [
    bought("P1", "2025-05-12", 50_000),
    bought("P2", "2026-05-11", 50_000),
    bought("P3", "2025-05-31", 100, "dale", "drill"),
    bought("P4", "2025-06-01", 200, "dale", "drill"),
    bought("P5", "2025-09-01", 400, "dale", "drill"),
    bought("P6", "2026-01-15", 800, "dale", "drill"),
    bought("P7", "2026-05-31", 1000, "dale", "drill"),
    bought("P8", "2026-06-01", 2000, "dale", "drill"),
    bought("P9", "2026-08-31", 4000, "dale", "drill"),
    bought("P10", "2026-09-01", 8000, "dale", "drill"),
    bought("P11", "2027-01-15", 16_000, "dale", "drill"),
    bought("P12", "2027-03-01", 32_000, "dale", "drill"),
  ]
  books.returns = [returned("R1", "P8", "2026-07-01", 500), returned("R2", "P7", "2026-07-01", 300)]
  expect_output(books, "comes_and_goes.json", "--json")
}

test "a move within the group, or at the edge of the year, takes nothing away" with scenarios {
  terms = tier_terms(two_tiers, [Advance { quarter: 2, amount: 2000 }])
  var books = while_owned(tool_books(terms: terms), [
    sold("cedar", "acme", "2026-01-01"),
    sold("elm", "cedar", "2026-07-01"),
    sold("fir", none, "2027-01-01"),
    sold("gale", none, "2026-01-01"),
    sold("holt", none, "2026-05-01"),
    sold("holt-east", "acme", "2026-05-01"),
  ])
  books.agreements[0].growth_targets = [GrowthTarget { growth: 3, rate: 5 }]
  books.companies = [
    Company { id: "acme" },
    Company { id: "cedar" },
    Company { id: "elm", owner: "acme" },
    Company { id: "fir", owner: "acme" },
    Company { id: "gale", owner: "acme" },
    Company { id: "holt", owner: "acme" },
    Company { id: "holt-east", owner: "holt" },
  ]
  books.purchases = [
    bought("P1", "2025-03-02", 170_000),
    bought("P2", "2025-01-01", 40_000, "cedar"),
    bought("P3", "2025-07-01", 30_000, "elm"),
    bought("P4", "2025-12-31", 20_000, "fir"),
    bought("P5", "2025-01-01", 60_000, "gale"),
    bought("P6", "2025-10-05", 10_000, "holt-east"),
    bought("P7", "2026-03-02", 172_000),
    bought("P8", "2026-01-01", 42_000, "cedar"),
    bought("P9", "2026-07-01", 32_000, "elm"),
    bought("P10", "2026-12-31", 22_000, "fir"),
    bought("P11", "2026-01-01", 62_000, "gale"),
    bought("P12", "2026-10-05", 12_000, "holt-east"),
  ]
  expect_output(books, "moves_within_group.txt")
}
