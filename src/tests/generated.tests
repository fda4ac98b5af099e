// Holds `settle` against the model, and against its rules, on books that are drawn from a seed.
import random
import time { Date }
import ../true_up { Books, GroupBasis, Purchase, Refusal, Statement, settle }
import ./generators {
  any_books, any_books_on_any_basis, any_books_sold_often, few, has_circle, many, on_basis, paste,
  with_flat_buying, with_similar_lines,
}
import ./model { Expected, expected, is_repeated_advance, is_repeated_mix }

fn figures(statement: Statement) -> Expected {
  rebate = statement.rebate
  var margins = List<Int?>()
  for each in rebate.tiers { margins.push(each.threshold.margin.units) }
  for each in rebate.growth_targets { margins.push(each.threshold?.margin.units) }
  for each in rebate.mix { margins.push(each.threshold.margin.units) }
  Expected {
    days: ("{statement.first_day}", "{statement.last_day}"),
    like_for_like: (
      statement.like_for_like.volume.units,
      statement.like_for_like.last_year_volume.units,
    ),
    overall_change: statement.overall_change.units,
    growth: statement.growth?.units,
    mix: rebate.mix.map(each => each.threshold.actual.units),
    companies: statement.companies.map(
      each => (each.company, each.volume.units, each.last_year_volume.units)
    ),
    quarters: statement.quarters.map(each => (each.volume.units, each.last_year_volume.units)),
    margins,
    earned: rebate.earned.units,
    settlement: statement.settlement.units,
  }
}

test "the statements match the model" (seed: u64) {
  books = on_basis(any_books(seed, each(few, many)), each(GroupBasis.all))
  if has_circle(books) {
    expect settle(books) fails Refusal { reason: :owns_itself, .. }
    return
  }

  for at, statement in settle(books) {
    expect figures(statement) == expected(books, books.agreements[at])
    expect statement.companies.sum(each => each.volume) == statement.volume
    expect statement.companies.sum(each => each.last_year_volume) == statement.last_year_volume
    expect statement.quarters.sum(each => each.bought - each.returned) == statement.volume
    expect statement.quarters.sum(each => each.advanced) == statement.advanced
  }
}

test "the statements match the model when companies come and go" (seed: u64) {
  books = any_books_sold_often(seed)
  for at, statement in settle(books) {
    expect figures(statement) == expected(books, books.agreements[at])
  }
}

test "if everyone buys what they did last year, no merger or reclassification is growth" (
  seed: u64,
) {
  var books = Books { ..on_basis(any_books(seed), each(GroupBasis.all)), returns: [] }
  if has_circle(books) { return }
  books.purchases = books.purchases.flat_map(purchase => {
    List.filled_by(4, at => Purchase {
      ..purchase,
      id: "{purchase.id}-{at}",
      date: Date { year: 2026 + at, month: purchase.date.month, day: min(purchase.date.day, 28) },
    })
  })

  for statement in settle(books) { expect statement.volume == statement.last_year_volume }
}

test "keeping as much of each product as last year is neither growth nor decline" (seed: u64) {
  books = any_books_on_any_basis(seed)
  if has_circle(books) { return }

  var rng = random.new(seed)
  is_last_day = each(true, false)
  for agreement in books.agreements {
    group = if is_last_day {
      model.last_day_companies(books, agreement)
    } else {
      model.all_year_companies(books, agreement)
    }

    statement = settle(with_flat_buying(books, agreement, group, edit rng))[0]
    expect (statement.growth else 0) == 0
    for target in statement.rebate.growth_targets {
      expect target.is_met() == (statement.growth is not none and target.growth <= 0)
    }

    if agreement.growth_basis is :increase { expect statement.rebate.for_growth == 0 }
  }
}

test "growth is only shown or paid for if purchases grew, and decline if they fell" (seed: u64) {
  books = any_books_on_any_basis(seed)
  if has_circle(books) { return }

  for at, statement in settle(books) {
    agreement = books.agreements[at]
    change = model.overall_change(books, agreement)
    shown = statement.growth else 0
    expect shown == 0 or shown.units.sign() == change.sign()
    for target in statement.rebate.growth_targets {
      if target.growth > 0 and target.is_met() { expect change > 0 }
    }

    if agreement.growth_basis is :increase {
      expect statement.rebate.for_growth.units <= max(change, 0)
    }
  }
}

test "if each company buys as much as last year, on other days, coming and going is no growth" (
  seed: u64,
) {
  var books = Books { ..any_books_sold_often(seed), returns: [] }, rng = random.new(seed)
  books.purchases = books.purchases.flat_map(purchase => {
    [-12, 0].map(start => {
      month =
        books.agreements[0].first_month.plus_months(start + rng.below(12)) else panic("it's near")
      Purchase { ..purchase, id: "{purchase.id}/{start}", date: month.first_day() }
    })
  })

  expect (settle(books)[0].growth else 0) == 0
}

test "neither the order of the records nor the dates of returns matter" (seed: u64) {
  books = if each(true, false) { any_books(seed) } else { any_books_sold_often(seed) }
  if has_circle(books) { return }

  var other = copy books
  other.companies.reverse()
  other.ownership_changes.reverse()
  other.reclassifications.reverse()
  other.purchases.reverse()
  other.returns.reverse()
  for edit each in other.returns { each.date = Date { year: 9999, month: 12, day: 31 } }
  expect settle(other) == settle(books)
}

// Tiers and growth targets aren't here, as their types don't let them hold a repeat.
test "a line that's pasted twice, in any list, is refused or changes no money" (seed: u64) {
  books = any_books(seed)
  if has_circle(books) { return }

  var rng = random.new(seed), pasted = copy books
  edit terms = pasted.agreements[0]
  match each(0..11) {
    0 => paste(edit terms.advances, edit rng)
    1 => paste(edit terms.mix, edit rng)
    2 => terms.customers.push(terms.customers[0])
    3 => paste(edit pasted.categories, edit rng)
    4 => paste(edit pasted.products, edit rng)
    5 => paste(edit pasted.reclassifications, edit rng)
    6 => paste(edit pasted.companies, edit rng)
    7 => paste(edit pasted.ownership_changes, edit rng)
    8 => paste(edit pasted.purchases, edit rng)
    9 => paste(edit pasted.returns, edit rng)
    else => paste(edit pasted.agreements, edit rng)
  }

  statements = settle(pasted) catch Refusal(_) { return }
  expect statements == settle(books)
}

test "books are refused just when an agreement repeats an advance or a mix" (seed: u64) {
  var books = any_books(seed), rng = random.new(seed)
  if has_circle(books) { return }
  books.agreements = books.agreements.map(each => with_similar_lines(each, edit rng))

  statements = settle(books) catch Refusal(refusal) {
    named = books.agreements.filter(each => each.id == refusal.id)[0]
    expect refusal.kind is :agreement and match refusal.reason {
      :repeated_advance(advance) => is_repeated_advance(named, advance)
      :repeated_mix(condition) => is_repeated_mix(named, condition)
      else => false
    }

    return
  }

  for at, agreement in books.agreements {
    expect not agreement.advances.any(each => is_repeated_advance(agreement, each))
    expect not agreement.mix.any(each => is_repeated_mix(agreement, each))
    expect figures(statements[at]) == expected(books, agreement)
  }
}

// The tests above would pass on books in which nothing happens.
test "the books that are drawn have circles, top-ups, clawbacks, forfeits and moves" {
  drawn = List.filled_by(100, seed => any_books(u64(seed)))
  statements = drawn.filter(books => not has_circle(books)).flat_map(books => settle(books))
  expect 120 <= statements.size < 300
  expect statements.count(each => each.settlement > 0) >= 20
  expect statements.count(each => each.settlement < 0) >= 20
  expect statements.count(each => each.rebate.for_growth > 0) >= 20
  expect statements.count(each => each.rebate.forfeited > 0) >= 5
  expect statements.count(each => 0 < each.like_for_like.volume < each.volume) >= 5
}

test "the books that are drawn have large groups, declines, and years that don't start in January" {
  drawn = List.filled_by(100, seed => any_books(u64(seed), many))
  statements = drawn.filter(books => not has_circle(books)).flat_map(books => settle(books))
  expect statements.count(each => each.companies.size >= 20) >= 10
  expect statements.count(each => (each.growth else 0) < 0) >= 20
  expect statements.count(each => each.first_day.month != 1) >= 20
}

test "the books that are drawn have companies that count for part of the year" {
  statements = List.filled_by(100, seed => settle(any_books_sold_often(u64(seed)))).flatten()
  on_last_day = List
    .filled_by(100, seed => settle(on_basis(any_books_sold_often(u64(seed)), :last_day)))
    .flatten()
  pairs = List.filled_by(statements.size, at => (statements[at], on_last_day[at]))
  expect pairs.count(((dated, plain)) => dated.volume > plain.volume) >= 20
  expect pairs.count(((dated, plain)) => dated.volume < plain.volume) >= 20
  expect pairs.count(((dated, plain)) => dated.like_for_like != plain.like_for_like) >= 20
}

test "the books that are drawn have rises and falls that count in full, in part and not at all" {
  statements = List.filled_by(100, seed => settle(any_books_sold_often(u64(seed)))).flatten()
  rises = statements.map(each => (each.like_for_like.rise().units, each.comparison().rise().units))
  sign = each(-1, 1)
  counted = rises.filter(((like, _)) => like.sign() == sign)
  expect counted.count(((like, rise)) => rise == like) >= 5
  expect counted.count(((like, rise)) => rise != like and rise != 0) >= 5
  expect counted.count(((_, rise)) => rise == 0) >= 5
}
