// An advance or a mix that's listed twice is refused, and one that's only alike isn't.
import json
import server/scenarios { CommandResult }
import ../main { expect_output, run_on }
import ../true_up { Advance, Agreement, Books, MixCondition, Purchase, Refusal, Tier, settle }
import ./samples { bought, on_target, tier_terms, tool_books }

// Acme bought 100,000 this year, of which 40% was hoses. Its agreement covers every category.
fn books_with(advances: List<Advance>, mix: List<MixCondition> = []) -> Books {
  purchases: List<Purchase> = [
    bought("P1", "2026-03-02", 60_000),
    bought("P2", "2026-05-04", 40_000, product: "hose"),
  ]
  tool_books(purchases, Agreement { ..tier_terms([Tier { from: 0, rate: 1 }], advances), mix })
}

fn expect_refusal(books: Books, reason: Str) {
  expect run_on(json.encode(books))
    == CommandResult { exit_code: 1, stderr: "true-up: agreement \"acme-2026\" {reason}\n" }
}

test "an advance that's pasted twice is refused" with scenarios {
  pasted = Advance { quarter: 1, amount: 2000 }
  expect_refusal(
    books_with([pasted, Advance { quarter: 2, amount: 500 }, pasted]),
    "lists an advance of 2000.00 for quarter 1 twice. If both were paid, ids would tell them apart",
  )
}

test "two advances with one id are refused, whatever their quarters and amounts" with scenarios {
  advances: List<Advance> = [
    Advance { id: "CN-7", quarter: 1, amount: 200 },
    Advance { id: "CN-7", quarter: 2, amount: 300 },
  ]
  expect_refusal(books_with(advances), `lists advance "CN-7" twice`)
}

test "books are refused in the same way when an explanation is asked for" with scenarios {
  books = books_with([
    Advance { id: "CN-7", quarter: 1, amount: 200 },
    Advance { id: "CN-7", quarter: 2, amount: 300 },
  ])
  run = run_on(json.encode(books), "--explain --json")
  expect run.exit_code == 1 and run.stdout == "" and run.stderr.contains("acme-2026")
  expect run == run_on(json.encode(books), "--json")
}

test "a settlement that matches an advance is told from it by an id" {
  var books = on_target()
  books.agreements[0].advances.push(Advance { quarter: 4, amount: 50 })
  expect settle(books) fails Refusal { reason: :repeated_advance(Advance { quarter: 4, .. }), .. }
  books.agreements[0].advances[4].id = "true-up"
  expect settle(books)[0].advanced == 250
}

test "a clawback that's pasted twice is refused as a repeat, and not for its total" {
  clawback = Advance { quarter: 4, amount: -200 }
  var books = on_target()
  books.agreements[0].advances += [clawback, clawback]
  expect settle(books) fails Refusal(:agreement, "acme-2026", :repeated_advance(clawback))
}

test "a mix that's pasted twice is refused, however its categories are listed" with scenarios {
  first = MixCondition { categories: ["tools", "garden"], share: 25, bonus: 0.5 }
  second = MixCondition { ..first, categories: ["garden", "tools", "garden"] }
  expect_refusal(
    books_with([], [first, second]),
    `lists the mix of 25% in "garden", "tools", "garden" with a bonus of 0.5% twice`,
  )
}

test "a required mix that's pasted twice is refused too" with scenarios {
  expect_refusal(
    books_with([], List.filled(2, MixCondition { categories: ["garden"], share: 25 })),
    `lists the mix of 25% in "garden" with no bonus twice`,
  )
}

test "advances and mixes that are only alike all count, as do another agreement's" with scenarios {
  required = MixCondition { categories: ["garden"], share: 25 }
  advances: List<Advance> = [
    Advance { id: "CN-7", quarter: 1, amount: 200 },
    Advance { id: "CN-8", quarter: 1, amount: 200 },
    Advance { quarter: 1, amount: 200 },
    Advance { quarter: 2, amount: 200 },
  ]
  var books = books_with(advances, [
    required,
    MixCondition { ..required, bonus: 0.5 },
    MixCondition { ..required, share: 40, bonus: 0.5 },
  ])
  books.agreements.push(Agreement {
    ..books.agreements[0],
    id: "acme-tools",
    categories: ["tools"],
    mix: [],
    advances: [advances[0], advances[3]],
  })

  expect_output(books, "similar_lines.txt")
}
