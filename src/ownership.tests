import ./tests/samples { day, sold }

// Bolt owns Cog from the start.
fn market(changes: [OwnershipChange]) -> Ownership {
  Ownership(
    [Company { id: "cog", owner: "bolt" }, Company { id: "acme" }, Company { id: "bolt" }],
    changes,
  )
}

fn Ownership.names(self, customers: [CompanyId], date: Str) -> Text {
  @group_on(customers, day(date)).map(company => Text(company)).sorted().join(" ")
}

test "a company joins with all that it owns, from the day of the merger" {
  ownership = market([sold("bolt", "acme", "2026-07-01")])
  expect ownership.names(["acme"], "2026-06-30") == "acme"
  expect ownership.names(["acme"], "2026-07-01") == "acme bolt cog"
  expect ownership.names(["bolt"], "2026-07-01") == "bolt cog"
}

test "a company that's sold leaves the group" {
  ownership = market([sold("cog", none, "2026-09-01"), sold("cog", "acme", "2026-03-01")])
  expect ownership.names(["bolt"], "2026-03-01") == "bolt"
  expect ownership.names(["acme"], "2026-08-31") == "acme cog"
  expect ownership.names(["acme", "bolt"], "2026-09-01") == "acme bolt"
}

test "a company that's both named and owned is in the group once" {
  expect market([]).names(["cog", "bolt", "cog"], "2026-12-31") == "bolt cog"
}

// Company 0 owns the next `width`, each of which owns `width` more, and so on.
test "a large group keeps every company, whether it's deep or wide" {
  width = each(1, 3, 300)
  ids = List.filled_by(301, at => CompanyId("c{at}"))
  companies = List.filled_by(301, at => Company {
    id: ids[at],
    owner: if at > 0 { ids[(at - 1) / width] } else { none },
  })

  ownership = Ownership(companies + [Company { id: "rival" }], [])
  expect ownership.group_on(["c0"], day("2026-12-31")) == Set.of(ids)
}

test "a company may take over its owner, if it leaves that owner on the same day" {
  ownership = market([sold("bolt", "cog", "2026-07-01"), sold("cog", none, "2026-07-01")])
  expect ownership.names(["cog"], "2026-07-01") == "bolt cog"
}

fn Ownership.stays_in_2026(self, customers: [CompanyId]) -> List<Text> {
  stays = @stays_in(customers, Span { from: day("2026-01-01"), until: day("2027-01-01") })
  stays.map(stay => Text("{stay.company} {stay.span.from} {stay.span.until}")).sorted()
}

test "a company may come and go, and what it owns at the time goes with it" {
  ownership = market([
    sold("bolt", "acme", "2026-10-01"),
    sold("cog", none, "2026-11-01"),
    sold("bolt", none, "2026-03-01"),
    sold("bolt", "acme", "2025-06-01"),
    sold("bolt", none, "2027-01-02"),
  ])
  expect ownership.stays_in_2026(["acme"]) == [
    "acme 2026-01-01 2027-01-01",
    "bolt 2026-01-01 2026-03-01",
    "bolt 2026-10-01 2027-01-01",
    "cog 2026-01-01 2026-03-01",
    "cog 2026-10-01 2026-11-01",
  ]
}

test "a company that's both named and owned has one stay" {
  expect market([sold("cog", none, "2026-07-01")]).stays_in_2026(["cog", "bolt", "cog"])
    == ["bolt 2026-01-01 2027-01-01", "cog 2026-01-01 2027-01-01"]
}

test "two companies of a group may own each other in turn" {
  ownership = market([
    sold("bolt", "acme", "2026-02-01"),
    sold("bolt", "cog", "2026-07-01"),
    sold("cog", "acme", "2026-07-01"),
  ])
  expect ownership.stays_in_2026(["acme"]) == [
    "acme 2026-01-01 2027-01-01",
    "bolt 2026-02-01 2026-07-01",
    "bolt 2026-07-01 2027-01-01",
    "cog 2026-02-01 2026-07-01",
    "cog 2026-07-01 2027-01-01",
  ]
}

test "no company may own itself, even for a day" {
  expect market([
    sold("bolt", "cog", "2026-07-01"),
    sold("cog", none, "2026-07-02"),
  ]) fails Refusal { id: "bolt", reason: :owns_itself, .. }
  expect market([
    sold("acme", "cog", "2026-08-01"),
    sold("bolt", "cog", "2026-07-01"),
  ]) fails Refusal { id: "bolt", reason: :owns_itself, .. }
  expect Ownership([Company { id: "acme", owner: "acme" }], []) fails Refusal {
    id: "acme",
    reason: :owns_itself,
    ..,
  }
}

test "unknown and repeated records are refused" {
  expect market([sold("dyn", "acme", "2026-07-01")]) fails Refusal {
    reason: :unknown(:company, "dyn"),
    ..,
  }

  expect market([sold("acme", "dyn", "2026-07-01")]) fails Refusal {
    kind: :ownership_change,
    id: "acme",
    reason: :unknown(:company, "dyn"),
  }

  expect Ownership([Company { id: "acme", owner: "dyn" }], []) fails Refusal {
    kind: :company,
    id: "acme",
    reason: :unknown(:company, "dyn"),
  }

  expect market([
    sold("cog", "acme", "2026-07-01"),
    sold("cog", none, "2026-07-01"),
  ]) fails Refusal { id: "cog", reason: :same_day(_), .. }
  expect Ownership([Company { id: "acme" }, Company { id: "acme" }], []) fails Refusal {
    id: "acme",
    reason: :listed_twice,
    ..,
  }
}
