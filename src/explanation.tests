import ./refusal { Refusal }
import ./tests/generators {
  any_books, any_books_sold_often, any_books_sold_once, few, has_circle, many, on_basis,
}
import ./tests/model { expected_causes, expected_turns }
import ./tests/samples { bought, moved, returned, sold, tool_books, while_owned }
import ./true_up { Books, Company, GroupBasis, GrowthTarget, MixCondition, Tier, explain, settle }

// Each purchase has its own size, so a total says which are in it. There's no growth target.
fn four_purchases() -> Books {
  var books = tool_books([
    bought("P1", "2025-03-01", 1000),
    bought("P2", "2026-03-01", 100),
    bought("P3", "2026-03-01", 200, "bolt"),
    bought("P4", "2026-03-01", 400, product: "hose"),
  ])
  books.agreements[0].growth_targets = []
  books
}

fn steps_of(books: Books) -> List<Step> { explain(books)[0].explanation }

// Each step's volume and growth base, with one record of each kind on `date`.
fn volumes_with_records_on(date: Str) -> List<(Money, Money)> {
  steps = steps_of(Books {
    ..four_purchases(),
    ownership_changes: [sold("bolt", "acme", date)],
    reclassifications: [moved("hose", "tools", date)],
    returns: [returned("R1", "P1", date, 1)],
  })

  steps.map(step => (step.figures.volume, step.figures.like_for_like.last_year_volume))
}

test "the first step has the first day's changes, but not its returns" {
  expect volumes_with_records_on("2025-12-31") == [(700, 999), (700, 999), (700, 999), (700, 999)]
  expect volumes_with_records_on("2026-01-01")
    == [(700, 1000), (700, 1000), (700, 1000), (700, 999)]
  expect volumes_with_records_on("2026-01-02")
    == [(100, 1000), (300, 1000), (700, 1000), (700, 999)]
}

test "a company that's sold takes away its later volume, and all of its like-for-like figures" {
  var books = while_owned(four_purchases(), [sold("bolt", none, "2026-07-01")])
  books.companies[1].owner = "acme"
  books.purchases += [bought("P5", "2026-07-01", 30, "bolt"), bought("P6", "2025-03-01", 5, "bolt")]
  expect steps_of(books)[1].causes.map(cause => (cause.id, cause.change.amounts()))
    == [("bolt", [-30, -230, -5, -225])]
}

test "a growth target turns to missed when all of last year's volume is returned" {
  var books = Books { ..four_purchases(), returns: [returned("R1", "P1", "2026-02-01", 1000)] }
  books.agreements[0].growth_targets = [
    GrowthTarget { growth: -100, rate: 1 },
    GrowthTarget { growth: 5, rate: 2 },
  ]
  expect steps_of(books).map(step => step.turned)
    == [[], [], [], [Turn { kind: :growth_target, number: 1, is_met: false }]]
}

test "explaining changes no statement or refusal, and the effects add up" (seed: u64) {
  books = on_basis(any_books(seed), each(GroupBasis.all))
  statements = settle(books) catch Refusal(refusal) {
    expect explain(books) fails refusal
    return
  }

  explained = explain(books)
  expect explained.map(each => each.statement) == statements
  for each in explained {
    expect each.explanation.sum(step => step.effect) == each.statement.settlement
  }
}

test "each step is what settling its books gives" (seed: u64) {
  books = match each("sold once", "sold often", "plain") {
    "sold once" => any_books_sold_once(seed)
    "sold often" => any_books_sold_often(seed)
    else => any_books(seed, each(few, many))
  }

  if has_circle(books) { return }

  for at, explained in explain(books) {
    agreement = books.agreements[at]
    settled = List.filled_by(4, number => settle(model.books_at(books, agreement, number))[0])
    expect explained.explanation.map(step => step.step) == StepKind.all
    for number, step in explained.explanation {
      statement = settled[number]
      expect step.figures.volume == statement.volume
      expect step.figures.like_for_like.volume == statement.like_for_like.volume
      expect step.figures.like_for_like.last_year_volume == statement.like_for_like.last_year_volume
      expect step.figures.overall_change == statement.overall_change
      expect step.figures.mix == statement.rebate.mix.map(each => each.threshold.actual)
      expect step.earned == statement.rebate.earned
      expect step.turned == expected_turns(books, agreement, number)
      expect explained.explanation[..number + 1].sum(each => each.effect) == statement.settlement
    }
  }
}

test "the causes match the model, and add up to their step's change" (seed: u64) {
  set_time_limit(120s)
  books = if each(true, false) { any_books_sold_once(seed) } else { any_books_sold_often(seed) }
  for at, explained in explain(books) {
    for number, step in explained.explanation {
      expect step.causes.map(cause => (cause.id, cause.change.amounts().map(each => each.units)))
        == expected_causes(books, books.agreements[at], number)
      before = explained.explanation.get(number - 1) else continue
      for column, amount in step.figures.amounts() {
        expect step.causes.sum(cause => cause.change.amounts()[column])
          == amount - before.figures.amounts()[column]
      }
    }
  }
}

// The tests above would pass on books in which nothing happens.
test "the books that are drawn have turns and several causes at each later step" {
  explained = List.filled_by(100, seed => explain(any_books_sold_once(u64(seed)))).flatten()
  for number in 1..4 {
    expect explained.count(each => each.explanation[number].turned.size > 0) >= 10
    expect explained.count(each => each.explanation[number].causes.size > 1) >= 10
  }
}

test "two causes that cancel out are both listed, in the order of their ids" {
  var books = four_purchases()
  books.companies.push(Company { id: "Zinc", owner: "acme" })
  books.purchases.push(bought("P5", "2026-03-01", 200, "Zinc"))
  books.ownership_changes = [sold("bolt", "acme", "2026-02-01"), sold("Zinc", none, "2026-12-31")]
  step = steps_of(books)[1]
  expect step.effect == 0
  expect step.causes.map(cause => (cause.id, cause.change.volume))
    == [("Zinc", -200), ("bolt", 200)]
}

test "the largest volume that fits can come and go" {
  most = Money.units(Int.max_value())
  steps = steps_of(Books {
    ..four_purchases(),
    purchases: [bought("P1", "2026-03-01", most, "bolt")],
    ownership_changes: [sold("bolt", "acme", "2026-02-01")],
    returns: [returned("R1", "P1", "2026-04-01", most)],
  })

  expect steps.map(step => step.causes.map(cause => cause.change.volume))
    == [[], [most], [], [-most]]
}

test "the largest overall change that fits can come and go" {
  most = Money.units(Int.max_value())
  steps = steps_of(Books {
    ..four_purchases(),
    purchases: [bought("P1", "2025-03-01", most, "bolt", "hose")],
    ownership_changes: [sold("bolt", "acme", "2026-12-31")],
    reclassifications: [moved("hose", "tools", "2026-12-31")],
    returns: [returned("R1", "P1", "2026-04-01", most)],
  })

  expect steps.map(step => step.causes.map(cause => cause.change.overall_change))
    == [[], [], [-most], [most]]
}

// With the return, nothing is kept this year. Without it, the growth is too large to show.
pub fn too_large_before_returns() -> Books {
  Books {
    ..four_purchases(),
    purchases: [bought("P1", "2025-03-01", 0.01), bought("P2", "2026-03-01", 92_233_720_368.56)],
    returns: [returned("R1", "P2", "2026-04-01", 92_233_720_368.56)],
  }
}

test "an earlier step that doesn't fit is refused, but only when it's explained" {
  var books = too_large_before_returns()
  huge: Amount = 90_000_000_000_000_000
  match each("growth", "earned", "needed") {
    "earned" => {
      books.purchases = [bought("P2", "2026-03-01", huge)]
      books.returns[0].amount = huge
      books.agreements[0].mix = [MixCondition { categories: ["tools"], share: 1, bonus: 100 }]
      books.agreements[0].tiers = [Tier { from: 0, rate: 100 }]
    }
    "needed" => {
      books.purchases = [bought("P2", "2025-03-01", huge)]
      books.returns[0].amount = huge
      books.agreements[0].growth_targets = [GrowthTarget { growth: 5, rate: 1 }]
    }
    else => {}
  }

  expect settle(books)[0].settlement == 0
  expect explain(books) fails Refusal(:agreement, "acme-2026", :too_large)
}

test "a later agreement's fault is reported before an earlier one's step that doesn't fit" {
  var books = too_large_before_returns()
  books.agreements.push(Agreement { ..books.agreements[0], id: "later", customers: ["Acme"] })
  expect explain(books) fails Refusal(:agreement, "later", :unknown(:company, "Acme"))
}
