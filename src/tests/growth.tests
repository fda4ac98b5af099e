// What growth is measured on, and which rise counts.
import time { YearMonth }
import server/scenarios
import ../main { expect_output }
import ../true_up {
  Advance, Agreement, Books, Company, GroupBasis, GrowthTarget, LikeForLike, MixCondition, Money,
  Product, settle,
}
import ./samples {
  bought, drills_halve, moved, on_target, orders_leave_drills, orders_move_to_bought,
  orders_move_to_buyer, returned, sold, tool_books, while_owned, with_drills_retired,
}

test "a decline is shown as one, and no growth is shown without a last year" {
  var books = Books { ..on_target(), returns: [returned("R1", "A1", "2026-04-01", 4000)] }
  expect settle(books)[0].growth == -33.3334
  books.returns = [returned("R1", "A1", "2026-04-01", 10_000)]
  expect settle(books)[0].growth == -100
  books.returns = [returned("R1", "A0", "2026-04-01", 9000)]
  expect settle(books)[0].growth is none
}

test "a late return from last year lowers the bar for growth" {
  var books = on_target()
  books.agreements[0].growth_targets = [GrowthTarget { growth: 25, rate: 5 }]
  expect settle(books)[0].rebate.growth_targets[0].threshold?.margin == -1250
  books.returns = [returned("R1", "A0", "2026-02-01", 1000)]
  expect settle(books)[0].settlement == 100
}

test "growth can't be bought by a merger, or lost by a sale" {
  var books = on_target()
  books.agreements[0].growth_targets = [GrowthTarget { growth: 10, rate: 5 }]
  expect settle(books)[0].rebate.for_growth == 50

  // Acme's purchases double, but the two companies together bought the same in both years.
  books.ownership_changes = [sold("bolt", "acme", "2026-01-01")]
  expect settle(books)[0].rebate.for_growth == 0
  expect settle(books)[0].growth == 0

  books.ownership_changes = [sold("bolt", "acme", "2020-01-01"), sold("bolt", none, "2026-02-01")]
  expect settle(books)[0].rebate.for_growth == 50
}

test "flat buying isn't growth when a product joins between two orders" with scenarios {
  var books = tool_books()
  books.reclassifications = [moved("hose", "tools", "2026-07-01")]
  books.purchases = [
    bought("P1", "2025-03-01", 100_000),
    bought("P2", "2025-06-30", 50_000, product: "hose"),
    bought("P3", "2026-03-01", 100_000),
    bought("P4", "2026-07-01", 50_000, product: "hose"),
  ]
  expect_output(books, "product_joins_between_orders.txt")
}

test "real growth isn't a decline when a product leaves between two orders" with scenarios {
  var books = tool_books()
  books.reclassifications = [moved("drill", "clearance", "2026-10-01")]
  books.ownership_changes = [sold("bolt", "acme", "2026-07-01")]
  books.purchases = [
    bought("P1", "2025-02-10", 60_000),
    bought("P2", "2025-08-14", 41_000, "bolt"),
    bought("P3", "2025-09-20", 30_000, product: "drill"),
    bought("P4", "2026-02-09", 70_000),
    bought("P5", "2026-12-15", 44_000, "bolt"),
    bought("P6", "2026-10-05", 30_000, product: "drill"),
  ]
  books.returns = [
    returned("R1", "P2", "2026-01-10", 1000),
    returned("R2", "P5", "2027-01-04", 4000),
  ]
  books.agreements[0].growth_targets.push(GrowthTarget { growth: 10.5, rate: 8 })
  books.agreements[0].advances = [Advance { quarter: 2, amount: 900 }]
  expect_output(books, "product_leaves.json", "--json")
}

test "a product is compared just if it's covered from the first day to the last" with scenarios {
  var books = tool_books()
  books.products = [
    Product { id: "across", category: "tools" },
    Product { id: "in-first-day", category: "clearance" },
    Product { id: "out-day-after", category: "tools" },
    Product { id: "in-second-day", category: "clearance" },
    Product { id: "out-last-day", category: "tools" },
    Product { id: "out-and-back", category: "tools" },
  ]
  books.reclassifications = [
    moved("across", "garden", "2026-09-01"),
    moved("in-first-day", "tools", "2026-04-01"),
    moved("out-day-after", "clearance", "2027-04-01"),
    moved("in-second-day", "tools", "2026-04-02"),
    moved("out-last-day", "clearance", "2027-03-31"),
    moved("out-and-back", "clearance", "2026-08-01"),
    moved("out-and-back", "tools", "2026-08-02"),
  ]

  // Each product has twice the volume of the one before, so a total says which are in it.
  for at, product in books.products {
    books.purchases.push(
      bought("L{at}", "2025-05-12", Money.units(100_000 << at), product: product.id)
    )
    books.purchases.push(
      bought("T{at}", "2026-05-11", Money.units(110_000 << at), product: product.id)
    )
  }

  books.agreements[0] = Agreement {
    ..books.agreements[0],
    first_month: YearMonth { year: 2026, month: 4 },
    categories: ["tools", "garden"],
    growth_targets: [GrowthTarget { growth: 10, rate: 2 }],
    growth_basis: :whole_volume,
  }

  expect_output(books, "compared_products.txt")
}

test "with nothing to compare last year there's no growth, and with no categories all is compared"
    with scenarios {
  var books = tool_books()
  books.reclassifications = [moved("drill", "clearance", "2026-10-01")]
  books.purchases = [
    bought("P1", "2025-05-01", 20_000, product: "drill"),
    bought("P2", "2026-05-01", 30_000, product: "drill"),
    bought("P3", "2026-06-01", 5000),
  ]
  books.agreements.push(Agreement { ..books.agreements[0], id: "acme-all", categories: none })
  expect_output(books, "nothing_to_compare.txt")
}

test "an order that slips past the day of a takeover, or of a sale, is neither growth nor decline" {
  var books = while_owned(
    on_target(),
    if each(true, false) {
      [sold("bolt", "acme", "2026-07-01")]
    } else {
      [sold("bolt", "acme", "2020-01-01"), sold("bolt", none, "2026-07-01")]
    },
  )

  books.agreements[0].growth_targets = [GrowthTarget { growth: 0, rate: 5 }]
  books.purchases = [
    bought("A0", "2025-03-01", 10_000),
    bought("A1", "2026-03-01", 10_000),
    bought("B0", "2025-06-30", 5000, "bolt"),
    bought("B1", "2026-07-01", 5000, "bolt"),
  ]
  statement = settle(books)[0]
  expect statement.volume != statement.last_year_volume
  expect statement.like_for_like == LikeForLike { volume: 10_000, last_year_volume: 10_000 }
  expect statement.growth == 0 and statement.rebate.for_growth == 0
}

test "a company is compared just if it's in the group from the first day to the last" {
  (joins, leaves, compared) = each(
    ("2026-01-01", "2027-01-01", 20_000),
    ("2026-01-02", "2027-01-01", 10_000),
    ("2026-01-01", "2026-12-31", 10_000),
  )
  statement =
    settle(while_owned(on_target(), [sold("bolt", "acme", joins), sold("bolt", none, leaves)]))[0]
  expect statement.volume == 20_000
  expect statement.like_for_like.volume.units == compared * 100
}

test "the overall change has all of a product that's covered on any day of the year" {
  (joins, leaves, change) = each(
    ("2026-12-31", "2027-01-01", -3),
    ("2025-01-01", "2026-01-02", -3),
    ("2025-01-01", "2026-01-01", 0),
    ("2027-01-01", "2027-01-02", 0),
  )
  var books = tool_books([
    bought("P1", "2025-06-01", 10, product: "hose"),
    bought("P2", "2026-06-01", 8, product: "hose"),
  ])
  books.returns = [returned("R1", "P2", "2027-06-01", 1)]
  books.reclassifications = [moved("hose", "tools", joins), moved("hose", "garden", leaves)]
  expect settle(books)[0].overall_change.units == change * 100
}

test "a product that joins on the last day is in the overall change, as JSON shows" with scenarios {
  var books = tool_books()
  books.agreements[0].first_month = YearMonth { year: 2026, month: 4 }
  books.reclassifications = [moved("hose", "tools", "2027-03-31")]
  books.purchases = [
    bought("P1", "2025-05-12", 100_000),
    bought("P2", "2025-06-02", 50_000, product: "hose"),
    bought("P3", "2026-05-11", 120_000),
    bought("P4", "2026-06-01", 33_000, product: "hose"),
  ]
  books.returns = [returned("R1", "P2", "2026-04-20", 2000)]
  expect_output(books, "product_joins_last.json", "--json")
}

test "the overall change has all of a company that's in the group on the last day" {
  (joins, leaves, change) =
    each(("2026-12-31", "2027-01-01", 0), ("2020-01-01", "2026-12-31", 1000))
  var books = while_owned(on_target(), [sold("bolt", "acme", joins), sold("bolt", none, leaves)])
  books.agreements[0].group_basis = each(GroupBasis.all)
  expect settle(books)[0].overall_change.units == change * 100
}

test "a larger overall change adds nothing to a like-for-like rise" with scenarios {
  var books = while_owned(tool_books(), [
    sold("bolt", none, "2026-02-01"),
    sold("cedar", "acme", "2026-12-31"),
  ])
  books.reclassifications = [moved("drill", "clearance", "2026-08-01")]
  books.companies[1].owner = "acme"
  books.companies.push(Company { id: "cedar" })
  books.purchases = [
    bought("P1", "2025-03-03", 100_000),
    bought("P2", "2026-03-02", 110_000),
    bought("P3", "2025-09-01", 300_000, "bolt"),
    bought("P4", "2025-04-07", 40_000, "cedar"),
    bought("P5", "2026-04-06", 55_000, "cedar"),
    bought("P6", "2026-08-03", 70_000, product: "drill"),
    bought("P7", "2025-05-12", 500_000, product: "hose"),
  ]
  expect_output(books, "real_growth.txt")
}

test "orders that move from a retired product to another aren't growth" {
  statement = settle(orders_leave_drills())[0]
  expect (statement.growth, statement.rebate.for_growth) == (0, 0)
}

test "a report shows the overall change that cancels a rise" with scenarios {
  expect_output(orders_leave_drills(), "product_retired.txt")
}

test "purchases that halve earn nothing for growth, though what wasn't retired grew" {
  statement = settle(drills_halve())[0]
  expect (statement.growth, statement.rebate.for_growth) == (0, 0)
}

test "a growth target's bracket makes up the overall fall too" with scenarios {
  expect_output(drills_halve(), "purchases_halve.txt")
}

test "orders that move between a buyer and what it bought are neither growth nor decline" {
  var books = if each(true, false) { orders_move_to_buyer() } else { orders_move_to_bought() }
  books.agreements[0].growth_targets = [GrowthTarget { growth: 0, rate: 5 }]
  statement = settle(books)[0]
  expect (statement.growth, statement.rebate.for_growth) == (0, 0)
}

test "the overall change has a bought company's orders from before it was owned" with scenarios {
  expect_output(orders_move_to_buyer(), "flat_merger.txt")
}

test "a like-for-like fall only counts as far as purchases really fell" with scenarios {
  var books = orders_move_to_bought()
  books.companies += [Company { id: "cedar" }, Company { id: "dale" }]
  books.ownership_changes.push(sold("dale", "cedar", "2026-10-01"))
  books.agreements.push(Agreement { ..books.agreements[0], id: "cedar-2026", customers: ["cedar"] })
  books.purchases += [
    bought("P5", "2025-09-01", 90_000, "cedar"),
    bought("P6", "2026-09-01", 60_000, "cedar"),
    bought("P7", "2026-10-01", 20_000, "dale"),
  ]
  expect_output(books, "orders_handed_over.txt")
}

test "a decline that's cancelled meets a target of 0% or below" with scenarios {
  var books = with_drills_retired([
    bought("P1", "2025-03-03", 100_000),
    bought("P2", "2026-03-02", 50_000),
    bought("P3", "2026-03-02", 60_000, product: "drill"),
  ])
  books.agreements[0].growth_basis = :whole_volume
  books.agreements[0].growth_targets = [
    GrowthTarget { growth: -10, rate: 0.5 },
    GrowthTarget { growth: 0, rate: 1 },
    GrowthTarget { growth: 5, rate: 2 },
  ]
  expect_output(books, "decline_cancelled.txt")
}

test "a report can show the overall change and no growth" with scenarios {
  var books = with_drills_retired([
    bought("P1", "2025-05-12", 8000, product: "drill"),
    bought("P2", "2026-05-11", 9000),
  ])
  books.agreements[0].categories = ["tools", "garden"]
  books.agreements[0].mix = [MixCondition { categories: ["garden"], share: 10, bonus: 1 }]
  expect_output(books, "no_growth_base.txt")
}
