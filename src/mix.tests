const a_third = MixCondition { categories: ["garden"], share: 33.3333 }

test "a share that only rounds to the condition misses it" {
  expect judge(a_third, 33.33, volume: 100).threshold.margin == -0.01
  expect judge(a_third, 33.34, volume: 100).threshold.margin == 0
  expect judge(a_third, 100, volume: 300).threshold.margin == 0
}

test "only a missed condition with no bonus forfeits the rebate" {
  expect judge(a_third, 0, volume: 100).forfeits_rebate()
  expect not judge(a_third, 50, volume: 100).forfeits_rebate()
  expect not judge(MixCondition { ..a_third, bonus: 0 }, 0, volume: 100).forfeits_rebate()
}

test "the bonuses of the conditions that were met add up" {
  results = [
    judge(MixCondition { ..a_third, bonus: 1 }, 500, volume: 1000),
    judge(MixCondition { ..a_third, bonus: 2 }, 100, volume: 1000),
    judge(MixCondition { ..a_third, bonus: 0.25 }, 400, volume: 1000),
    judge(a_third, 500, volume: 1000),
  ]
  expect rebate(results, 1000) == 12.50
}

test "no purchase meets a share of 100%, and one that doesn't fit isn't given" {
  expect purchase_to_meet(100, 99.99, volume: 100) is none
  expect purchase_to_meet(99.9999, 99.99, volume: 100) == 9900

  most = Money.units(Int.max_value())
  expect purchase_to_meet(50, 0, volume: most) == most
  expect purchase_to_meet(50.0001, 0, volume: most) is none
}
