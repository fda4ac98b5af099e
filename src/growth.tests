import ./money { Money }

fn margin(growth: Growth, actual: Amount, base: Amount) -> Money? {
  judged = try judge(GrowthTarget { growth, rate: 1 }, actual, base)
  judged.threshold?.margin
}

test "growth that only rounds to the target misses it" {
  expect margin(5, 1050, base: 1000) == 0
  expect margin(5, 1050.01, base: 1000.01) == -0.01
  expect margin(5, 1050.02, base: 1000.01) == 0
}

test "the growth that's shown is rounded down" {
  expect percent_risen(1_049_999.99, base: 1_000_000) == 4.9999
  expect percent_risen(999_999.99, base: 1_000_000) == -0.0001
}

test "a target may allow a decline, or ask for more than double" {
  expect margin(-10, 900, base: 1000.01) == -0.01
  expect margin(-100, 0, base: 1000) == 0
  expect margin(150, 2600, base: 1000) == 100
}

test "a group with no last year hasn't grown" {
  expect judge(GrowthTarget { growth: 0, rate: 1 }, 1000, base: 0)
    == GrowthResult { growth: 0, rate: 1, threshold: none }
}

fn paid(basis: GrowthBasis, volume: Amount) -> Amount {
  targets = [
    GrowthTarget { growth: -5, rate: 1 },
    GrowthTarget { growth: 5, rate: 2 },
    GrowthTarget { growth: 10, rate: 4 },
  ]
  results = targets.map(target => judge(target, volume, 1000) else panic("it's small"))
  rebate(results, basis, volume, rise: volume - 1000)
}

test "only the highest target that was met pays" {
  volumes: List<Amount> = [949.99, 950, 1050, 1200]
  expect volumes.map(volume => paid(:whole_volume, volume)) == [0, 9.50, 21, 48]
  expect volumes.map(volume => paid(:increase, volume)) == [0, 0, 1, 8]
}

fn over_100(volume: Amount, overall_change: Money) -> Comparison {
  Comparison { like_for_like: LikeForLike { volume, last_year_volume: 100 }, overall_change }
}

test "the rise that counts is the one nearer zero, or none if they go opposite ways" {
  changes: List<Money> = [-30, -10, 0, 10, 30]
  expect changes.map(overall => over_100(120, overall).rise()) == [0, 0, 0, 10, 20]
  expect changes.map(overall => over_100(100, overall).rise()) == [0, 0, 0, 0, 0]
  expect changes.map(overall => over_100(80, overall).rise()) == [-20, -10, 0, 0, 0]
}

test "a purchase has to lift both changes for a rise, and only one to end a fall" {
  needed: List<Amount> = [85, 95, 100, 100.01]
  expect needed.map(each => over_100(90, -30).purchase_to_reach(each)) == [0, 5, 10, 30.01]
  expect needed.map(each => over_100(70, -10).purchase_to_reach(each)) == [0, 5, 10, 30.01]
}

test "a purchase that doesn't fit isn't given" {
  most = Money.units(Int.max_value())
  expect over_100(100, 5 - most).purchase_to_reach(105) == most
  expect over_100(100, 5 - most).purchase_to_reach(105.01) is none
}
