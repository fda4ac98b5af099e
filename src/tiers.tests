fn three_tiers() -> Tiers {
  [Tier { from: 1000, rate: 1 }, Tier { from: 2000, rate: 2 }, Tier { from: 5000, rate: 3.5 }]
}

test "the highest tier that was reached pays on the whole volume" {
  expect rebate(three_tiers(), :whole_volume, 999.99) == 0
  expect rebate(three_tiers(), :whole_volume, 1000) == 10
  expect rebate(three_tiers(), :whole_volume, 1999.99) == 20
  expect rebate(three_tiers(), :whole_volume, 2000) == 40
  expect rebate(three_tiers(), :whole_volume, 6000) == 210
}

test "each band pays at its own rate" {
  expect rebate(three_tiers(), :each_band, 1000) == 0
  expect rebate(three_tiers(), :each_band, 2500) == 20
  expect rebate(three_tiers(), :each_band, 6000) == 105
}

test "bands are rounded together" {
  tiers: Tiers = [Tier { from: 0, rate: 1 }, Tier { from: 0.30, rate: 1 }]
  expect rebate(tiers, :each_band, 0.49) == 0
  expect rebate(tiers, :each_band, 0.50) == 0.01
}

test "no tiers pay nothing" { expect rebate([], each(TierBasis.all), 1000) == 0 }

test "tiers have to rise" {
  expect Tiers.of([Tier { from: 10, rate: 1 }, Tier { from: each(5, 10), rate: 2 }]) is none
}
