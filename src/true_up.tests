import time { YearMonth }
import ./agreement { Advance }
import ./growth { GrowthTarget }
import ./mix { MixCondition }
import ./refusal { Refusal }
import ./samples {
  bought, day, drills_halve, moved, on_target, orders_leave_drills, orders_move_to_bought,
  orders_move_to_buyer, returned, sold, tool_books, while_owned,
}

test "a forecast that came true leaves nothing to settle" {
  statement = settle(on_target())[0]
  expect (statement.rebate.earned, statement.advanced, statement.settlement) == (200, 200, 0)
  expect statement.rebate.tiers.map(tier => tier.threshold.margin) == [5000, 0, -10_000]
}

test "a return of one cent after the year's end loses a tier" {
  statement =
    settle(Books { ..on_target(), returns: [returned("R1", "A1", "2027-01-04", 0.01)] })[0]
  expect statement.settlement == -100
  expect statement.rebate.tiers[1].threshold.margin == -0.01
}

test "a reclassification can lose a bonus, or the whole rebate" {
  var books = on_target()
  books.purchases.push(bought("A2", "2026-05-01", 2500, product: "hose"))
  books.agreements[0].mix = [MixCondition { categories: ["garden"], share: 20, bonus: 0.4 }]
  expect settle(books)[0].rebate.earned == 300

  books.reclassifications = [moved("hose", "tools", "2026-05-01")]
  expect settle(books)[0].rebate.earned == 250

  books.agreements[0].mix[0].bonus = none
  lost = settle(books)[0]
  expect (lost.rebate.forfeited, lost.rebate.earned, lost.settlement) == (250, 0, -200)
  expect lost.rebate.mix[0].threshold.margin == -2500
}

test "a mix has to be of categories that the agreement covers" {
  garden = MixCondition { categories: ["garden"], share: 20 }
  expect settle_with(terms => terms.mix = [
    MixCondition { ..garden, categories: ["gardn"] },
  ]) fails Refusal { reason: :unknown(:category, "gardn"), .. }
  expect settle_with(terms => terms = Agreement {
    ..terms,
    categories: ["tools"],
    mix: [garden],
  }) fails Refusal { reason: :mix_not_covered("garden"), .. }
}

test "a misspelled name is refused wherever it stands in its list" {
  at = each(0..3)
  expect settle_with(terms => {
    terms.customers = ["acme", "bolt"]
    terms.customers.insert(at, "Bolt")
  }) fails Refusal { kind: :agreement, id: "acme-2026", reason: :unknown(:company, "Bolt") }

  var names: ids.Categories = ["tools", "garden"]
  names.insert(at, "gardn")
  misspelled = Refusal(:agreement, "acme-2026", :unknown(:category, "gardn"))
  expect settle_with(terms => terms.categories = names) fails misspelled

  var mix = List.filled(2, MixCondition { categories: ["tools"], share: 20 })
  mix.insert(each(0..3), MixCondition { categories: names, share: 20 })
  expect settle_with(terms => terms.mix = mix) fails misspelled
}

test "a rebate that doesn't fit is refused" {
  var books = on_target()
  books.purchases = [bought("A1", "2026-03-01", Money.units(Int.max_value()))]
  expect settle(books)[0].rebate.earned == 2_767_011_611_056_432.74

  everything = MixCondition { categories: ["tools"], share: 100, bonus: 100 }
  books.agreements[0].mix = [everything]
  if each(false, true) {
    books.agreements[0].mix.push(MixCondition { ..everything, share: 99 })
  }

  expect settle(books) fails Refusal { kind: :agreement, reason: :too_large, .. }
}

test "growth is refused only once it's too large to show" {
  var books = on_target()
  books.purchases = [
    bought("A0", "2025-03-01", 0.01),
    bought("A1", "2026-03-01", 92_233_720_368.55),
  ]
  expect settle(books)[0].growth == 922_337_203_685_400
  books.purchases[1].amount += 0.01
  expect settle(books) fails Refusal { kind: :agreement, id: "acme-2026", reason: :too_large }
}

test "a volume of quadrillions is settled under every kind of term" {
  var books = on_target()
  books.purchases = [
    bought("A0", "2025-03-01", 30_000_000_000_000_000),
    bought("A1", "2026-03-01", 60_000_000_000_000_000),
  ]
  books.agreements[0].tier_basis = :each_band
  books.agreements[0].growth_targets = [GrowthTarget { growth: 100, rate: 10 }]
  books.agreements[0].mix = [MixCondition { categories: ["tools"], share: 100, bonus: 1 }]
  books.agreements[0].advances[0].amount = 90_000_000_000_000_000
  statement = settle(books)[0]
  expect statement.rebate.earned == 5_399_999_999_999_650
  expect statement.settlement == -84_600_000_000_000_500
}

test "a return is shown in the quarter of its purchase" {
  statement = settle(Books { ..on_target(), returns: [returned("R1", "A1", "2026-08-01", 400)] })[0]
  expect statement.quarters.map(each => each.returned) == [400, 0, 0, 0]
  expect statement.quarters[0] == QuarterVolume {
    quarter: 1,
    bought: 10_000,
    returned: 400,
    volume: 9600,
    last_year_volume: 9000,
    advanced: 50,
  }
}

test "once a settlement is booked as an advance, nothing is left to settle" {
  var books = Books { ..on_target(), returns: [returned("R1", "A1", "2027-01-04", 6000)] }
  clawback = settle(books)[0].settlement
  expect clawback == -200
  books.agreements[0].advances.push(Advance { quarter: 4, amount: clawback })
  expect settle(books)[0].settlement == 0
}

test "a settlement that matches an advance is told from it by an id" {
  var books = on_target()
  books.agreements[0].advances.push(Advance { quarter: 4, amount: 50 })
  expect settle(books) fails Refusal { reason: :repeated_advance(Advance { quarter: 4, .. }), .. }
  books.agreements[0].advances[4].id = "true-up"
  expect settle(books)[0].advanced == 250
}

test "a clawback that's pasted twice is refused as a repeat, and not for its total" {
  clawback = Advance { quarter: 4, amount: -200 }
  expect settle_with(terms => terms.advances += [clawback, clawback]) fails Refusal(
    :agreement,
    "acme-2026",
    :repeated_advance(clawback),
  )
}

fn settle_with(change: fn(edit Agreement)) -> Statement {
  var books = on_target()
  change(edit books.agreements[0])
  settle(books)[0]
}

test "an agreement that can't be right is refused" {
  expect settle_with(terms => terms.customers = ["Acme"]) fails Refusal {
    id: "acme-2026",
    reason: :unknown(:company, "Acme"),
    ..,
  }

  expect settle_with(terms => terms.categories = ["tool"]) fails Refusal {
    reason: :unknown(:category, "tool"),
    ..,
  }

  expect settle_with(terms => terms.advances[0].amount = -150.01) fails Refusal {
    reason: :negative_advances,
    ..,
  }

  expect settle_with(
    terms => terms.advances[0].amount = Money.units(Int.max_value())
  ) fails Refusal { reason: :too_large, .. }

  impossible = GrowthTarget { growth: 922_337_203_685_477, rate: 1 }
  expect settle_with(terms => {
    terms.customers = ["acme", "bolt"]
    terms.growth_targets = [impossible]
  }) fails Refusal { reason: :too_large, .. }

  books = on_target()
  expect settle(Books { ..books, agreements: books.agreements + books.agreements }) fails Refusal {
    kind: :agreement,
    reason: :listed_twice,
    ..,
  }
}

// The books can't settle the cases below, so README.md warns of each.
test "a purchase that isn't in the books counts as none, so a late export looks like growth" {
  var books = on_target()
  books.agreements[0].first_month = YearMonth { year: 2026, month: 4 }
  books.purchases = List.filled_by(15, at => {
    bought("P{at}", "{2026 + at / 12}-{(1 + at % 12).zero_pad(2)}-15", 10_000)
  })

  expect settle(books)[0].growth == 300
}

test "a sold company's purchase counts for both owners or neither, if their bases differ" {
  var books = Books { ..on_target(), purchases: [bought("B1", "2026-03-01", 100, "bolt")] }
  books.companies[1].owner = "acme"
  books.companies.push(Company { id: "cedar" })
  books.ownership_changes = [sold("bolt", "cedar", "2026-07-01")]
  books.agreements.push(Agreement { ..books.agreements[0], id: "cedar", customers: ["cedar"] })
  (dated, cents) = each((0, 10_000), (1, 0))
  books.agreements[dated].group_basis = :while_owned
  expect settle(books).all(statement => statement.volume.units == cents)
}

test "orders that move to a bought company are growth under its own agreement" {
  var books = Books { ..on_target(), ownership_changes: [sold("bolt", "acme", "2026-07-01")] }
  books.purchases = [
    bought("A0", "2025-09-01", 100),
    bought("B0", "2025-09-01", 100, "bolt"),
    bought("B1", "2026-09-01", 200, "bolt"),
  ]
  books.agreements.push(Agreement { ..books.agreements[0], id: "bolt", customers: ["bolt"] })
  expect settle(books).map(statement => statement.growth) == [0, 100]
}
