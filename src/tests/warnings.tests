// The books can't settle these cases, so README.md warns of each.
import time { YearMonth }
import ../true_up { Agreement, Books, Company, settle }
import ./samples { bought, on_target, sold }

test "a purchase that isn't in the books counts as none, so a late export looks like growth" {
  var books = on_target()
  books.agreements[0].first_month = YearMonth { year: 2026, month: 4 }
  books.purchases = List.filled_by(15, at => {
    bought("P{at}", "{2026 + at / 12}-{(1 + at % 12).zero_pad(2)}-15", 10_000)
  })

  expect settle(books)[0].growth == 300
}

test "a sold company's purchase counts for both owners or neither, if their bases differ" {
  var books = Books { ..on_target(), purchases: [bought("B1", "2026-03-01", 100, "bolt")] }
  books.companies[1].owner = "acme"
  books.companies.push(Company { id: "cedar" })
  books.ownership_changes = [sold("bolt", "cedar", "2026-07-01")]
  books.agreements.push(Agreement { ..books.agreements[0], id: "cedar", customers: ["cedar"] })
  (dated, cents) = each((0, 10_000), (1, 0))
  books.agreements[dated].group_basis = :while_owned
  expect settle(books).all(statement => statement.volume.units == cents)
}

test "orders that move to a bought company are growth under its own agreement" {
  var books = Books { ..on_target(), ownership_changes: [sold("bolt", "acme", "2026-07-01")] }
  books.purchases = [
    bought("A0", "2025-09-01", 100),
    bought("B0", "2025-09-01", 100, "bolt"),
    bought("B1", "2026-09-01", 200, "bolt"),
  ]
  books.agreements.push(Agreement { ..books.agreements[0], id: "bolt", customers: ["bolt"] })
  expect settle(books).map(statement => statement.growth) == [0, 100]
}
