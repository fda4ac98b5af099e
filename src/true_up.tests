// Settling against the advances, after returns. The other subjects are in src/tests.
import ./tests/samples { on_target, returned }

test "a forecast that came true leaves nothing to settle" {
  statement = settle(on_target())[0]
  expect (statement.rebate.earned, statement.advanced, statement.settlement) == (200, 200, 0)
  expect statement.rebate.tiers.map(tier => tier.threshold.margin) == [5000, 0, -10_000]
}

test "a return of one cent after the year's end loses a tier" {
  statement =
    settle(Books { ..on_target(), returns: [returned("R1", "A1", "2027-01-04", 0.01)] })[0]
  expect statement.settlement == -100
  expect statement.rebate.tiers[1].threshold.margin == -0.01
}

test "a return is shown in the quarter of its purchase" {
  statement = settle(Books { ..on_target(), returns: [returned("R1", "A1", "2026-08-01", 400)] })[0]
  expect statement.quarters.map(each => each.returned) == [400, 0, 0, 0]
  expect statement.quarters[0] == QuarterVolume {
    quarter: 1,
    bought: 10_000,
    returned: 400,
    volume: 9600,
    last_year_volume: 9000,
    advanced: 50,
  }
}

test "once a settlement is booked as an advance, nothing is left to settle" {
  var books = Books { ..on_target(), returns: [returned("R1", "A1", "2027-01-04", 6000)] }
  clawback = settle(books)[0].settlement
  expect clawback == -200
  books.agreements[0].advances.push(Advance { quarter: 4, amount: clawback })
  expect settle(books)[0].settlement == 0
}
