import ./tests/samples { bought, returned }

fn two_purchases() -> List<Purchase> {
  [bought("P1", "2026-02-01", 100), bought("P2", "2026-11-01", 50)]
}

test "returns add up against their own purchase" {
  returns = [returned("R1", "P1", "2027-01-05", 30), returned("R2", "P1", "2026-02-01", 70)]
  expect net_of_returns(two_purchases(), returns).map(sale => sale.net()) == [0, 50]
}

test "no more comes back than was bought" {
  returns = [returned("R1", "P1", "2026-03-01", 30), returned("R2", "P1", "2026-03-01", 70.01)]
  expect net_of_returns(two_purchases(), returns) fails Refusal {
    id: "R2",
    reason: :exceeds_purchase,
    ..,
  }
}

test "a return needs a purchase that came first" {
  expect net_of_returns(two_purchases(), [returned("R1", "P3", "2026-03-01", 1)]) fails Refusal {
    id: "R1",
    reason: :unknown(:purchase, "P3"),
    ..,
  }

  expect net_of_returns(two_purchases(), [returned("R1", "P1", "2026-01-31", 1)]) fails Refusal {
    id: "R1",
    reason: :before_purchase,
    ..,
  }
}

test "a record that was exported twice is refused" {
  expect net_of_returns(two_purchases() + two_purchases(), []) fails Refusal {
    kind: :purchase,
    id: "P1",
    reason: :listed_twice,
  }

  once = returned("R1", "P1", "2026-03-01", 1)
  expect net_of_returns(two_purchases(), [once, once]) fails Refusal {
    kind: :goods_return,
    id: "R1",
    reason: :listed_twice,
  }
}

test "purchases whose total doesn't fit are refused" {
  most = bought("P1", "2026-02-01", Money.units(Int.max_value()))
  expect net_of_returns([most], []).size == 1
  expect net_of_returns([most, bought("P2", "2026-02-01", 0.01)], []) fails Refusal {
    id: "P2",
    reason: :too_large,
    ..,
  }
}
