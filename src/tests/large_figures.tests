// Figures at the limit of what fits.
import json
import server/scenarios
import ../explanation { too_large_before_returns }
import ../main { expect_output, run_on }
import ../true_up { GrowthTarget, MixCondition, Money, Refusal, settle }
import ./samples { bought, on_target, tool_books }

test "a volume of quadrillions is settled under every kind of term" {
  var books = on_target()
  books.purchases = [
    bought("A0", "2025-03-01", 30_000_000_000_000_000),
    bought("A1", "2026-03-01", 60_000_000_000_000_000),
  ]
  books.agreements[0].tier_basis = :each_band
  books.agreements[0].growth_targets = [GrowthTarget { growth: 100, rate: 10 }]
  books.agreements[0].mix = [MixCondition { categories: ["tools"], share: 100, bonus: 1 }]
  books.agreements[0].advances[0].amount = 90_000_000_000_000_000
  statement = settle(books)[0]
  expect statement.rebate.earned == 5_399_999_999_999_650
  expect statement.settlement == -84_600_000_000_000_500
}

test "a rebate that doesn't fit is refused" {
  var books = on_target()
  books.purchases = [bought("A1", "2026-03-01", Money.units(Int.max_value()))]
  expect settle(books)[0].rebate.earned == 2_767_011_611_056_432.74

  everything = MixCondition { categories: ["tools"], share: 100, bonus: 100 }
  books.agreements[0].mix = [everything]
  if each(false, true) {
    books.agreements[0].mix.push(MixCondition { ..everything, share: 99 })
  }

  expect settle(books) fails Refusal { kind: :agreement, reason: :too_large, .. }
}

test "growth is refused only once it's too large to show" {
  var books = on_target()
  books.purchases = [
    bought("A0", "2025-03-01", 0.01),
    bought("A1", "2026-03-01", 92_233_720_368.55),
  ]
  expect settle(books)[0].growth == 922_337_203_685_400
  books.purchases[1].amount += 0.01
  expect settle(books) fails Refusal { kind: :agreement, id: "acme-2026", reason: :too_large }
}

test "a bracket is given just if its own amount fits" with scenarios {
  var books = tool_books([bought("P1", "2026-03-02", 90_000_000_000_000_000)])
  books.agreements[0].categories = none
  books.agreements[0].growth_targets = []
  books.agreements[0].mix = [
    MixCondition { categories: ["garden"], share: 50, bonus: 1 },
    MixCondition { categories: ["garden"], share: 51, bonus: 1 },
  ]
  expect_output(books, "largest_bracket.txt")
}

test "the command refuses to explain a step whose growth doesn't fit" with scenarios {
  run = run_on(json.encode(too_large_before_returns()), "--explain")
  expect run.exit_code == 1 and run.stdout == "" and run.stderr.contains("too large")
}
