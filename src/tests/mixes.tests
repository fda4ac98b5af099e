// What a mix pays or forfeits, and how the report words a missed one.
import server/scenarios
import ../main { expect_output, lines_with }
import ../true_up { Advance, Agreement, GrowthTarget, MixCondition, Tier, settle }
import ./samples { bought, moved, on_target, tier_terms, tool_books }

test "a reclassification can lose a bonus, or the whole rebate" {
  var books = on_target()
  books.purchases.push(bought("A2", "2026-05-01", 2500, product: "hose"))
  books.agreements[0].mix = [MixCondition { categories: ["garden"], share: 20, bonus: 0.4 }]
  expect settle(books)[0].rebate.earned == 300

  books.reclassifications = [moved("hose", "tools", "2026-05-01")]
  expect settle(books)[0].rebate.earned == 250

  books.agreements[0].mix[0].bonus = none
  lost = settle(books)[0]
  expect (lost.rebate.forfeited, lost.rebate.earned, lost.settlement) == (250, 0, -200)
  expect lost.rebate.mix[0].threshold.margin == -2500
}

test "a report shows what a missed mix forfeits" with scenarios {
  lines = lines_with(`"tiers"`, `"mix": [{"categories": ["garden"], "share": 1}], "tiers"`)
  expect lines.has("1% in garden required 10.00 0.00 missed by 10.00 (10.10 more would meet it)")
  expect lines.last_items(4)
    == ["Forfeited on mix -10.00", "Earned 0.00", "Advanced 25.00", "Clawback 25.00"]
}

test "a missed mix says how much more would meet it, if any amount would" with scenarios {
  var books = tool_books(terms: tier_terms([Tier { from: 0, rate: 1 }]))
  books.agreements[0].mix = [
    MixCondition { categories: ["garden"], share: 25, bonus: 1 },
    MixCondition { categories: ["garden"], share: 30 },
    MixCondition { categories: ["garden"], share: 10, bonus: 2 },
    MixCondition { categories: ["garden"], share: 100, bonus: 3 },
  ]
  books.purchases = [
    bought("P1", "2026-03-02", 90_000),
    bought("P2", "2026-03-02", 10_000, product: "hose"),
  ]
  expect_output(books, "mix_brackets.txt")
}

test "the volume, the growth and each mix's bonus are rounded by themselves" with scenarios {
  var books = tool_books([
    bought("P1", "2025-03-03", 1000),
    bought("P2", "2026-03-02", 750.50),
    bought("P3", "2026-12-31", 300, product: "hose"),
  ])
  books.agreements[0] = Agreement {
    ..tier_terms([Tier { from: 0, rate: 1 }, Tier { from: 1000.30, rate: 2 }]),
    tier_basis: :each_band,
    growth_targets: [GrowthTarget { growth: 5, rate: 1 }],
    mix: [
      MixCondition { categories: ["garden"], share: 25, bonus: 1 },
      MixCondition { categories: ["tools"], share: 70, bonus: 3 },
    ],
    advances: [Advance { quarter: 1, amount: 60 }, Advance { quarter: 4, amount: -7.50 }],
  }

  expect_output(books, "rounded_apart.txt")
}
