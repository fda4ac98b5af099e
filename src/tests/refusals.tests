// Books that can't be right are refused, with the record at fault.
import server/scenarios
import ../main { run_on, small_books }
import ../true_up {
  Agreement, Books, Categories, GrowthTarget, MixCondition, Money, Refusal, Statement, settle,
}
import ./samples { bought, on_target }

// Runs the command on the small books with one change, and returns why it refused them.
fn refusal_of(right: Str, wrong: Str) -> Text {
  run = run_on(small_books.replace(right, wrong))
  expect run.exit_code == 1 and run.stdout == ""
  run.stderr.trim_prefix("true-up: ").trim_end()
}

test "wrong books are refused, with the place and the reason" with scenarios {
  expect refusal_of("0.50", "1000.01") == `return "R1" takes back more than is left of its purchase`
  expect refusal_of(`"returns"`, `"return"`)
    == `line 8: return isn't allowed here. Did you mean returns?`
  expect refusal_of("0.50", "0.505")
    == `"returns[0].amount": must have at most 2 digits after the point`
  expect refusal_of("0.50", "-0.50") == `"returns[0].amount": can't be negative`
  expect refusal_of("2.5", "101") == `"agreements[0].tiers[1].rate": must be from 0 to 100`
  expect refusal_of("2026-12-01", "2026-02-30")
    == `"purchases[0].date": must be a date, such as 2026-01-02`
  expect refusal_of(`"2026-01"`, `"9999-02"`)
    == `"agreements[0].first_month": must be in the years 1 to 9998`
  expect refusal_of(`"from": 0`, `"from": 1000`)
    == `"agreements[0].tiers": must go from low to high`
  expect refusal_of(`"quarter": 4`, `"quarter": 5`)
    == `"agreements[0].advances[0].quarter": must be from 1 to 4`
  expect refusal_of(`["acme"]`, "[]") == `"agreements[0].customers": can't be empty`
}

test "books that contradict themselves are refused in words" with scenarios {
  expect refusal_of(`"garden"`, `"tools"`) == `category "tools" is listed twice`
  expect refusal_of("2027-01-04", "2026-11-30") == `return "R1" is dated before its purchase`
  expect refusal_of(`{"id": "acme"}`, `{"id": "acme", "owner": "acme"}`)
    == `company "acme" would own itself, directly or through others`
  expect refusal_of(`"amount": 25`, `"amount": -0.01`)
    == `agreement "A1" has advances that add up to less than zero`

  change = `{"company": "acme", "date": "2026-07-01"}`
  expect refusal_of(`"returns"`, `"ownership_changes": [` + "{change}, {change}" + `], "returns"`)
    == `the change of ownership of "acme" is given twice for 2026-07-01`

  mix = `"categories": ["tools"], "mix": [{"categories": ["garden"], "share": 1}], "tiers"`
  expect refusal_of(`"tiers"`, mix)
    == `agreement "A1" asks for a share of "garden", but doesn't cover it`
}

// Leaving out the advances would pay the rebate twice, and a negative purchase would be a return
// that's counted on its own date.
test "a term or an amount that would mislead is refused" with scenarios {
  expect refusal_of(`"advances": [{"quarter": 4, "amount": 25}]`, `"mix": []`)
    == `"agreements[0].advances": is needed`
  expect refusal_of(`"amount": 1000`, `"amount": -1000`)
    == `"purchases[0].amount": can't be negative`
  expect refusal_of(`"tiers"`, `"categories": [], "tiers"`)
    == `"agreements[0].categories": can't be empty`
  targets = `"growth_targets": [{"growth": 5, "rate": 1}, {"growth": 5, "rate": 2}], "tiers"`
  expect refusal_of(`"tiers"`, targets)
    == `"agreements[0].growth_targets": must go from low to high`
}

fn settle_with(change: fn(edit Agreement)) -> Statement {
  var books = on_target()
  change(edit books.agreements[0])
  settle(books)[0]
}

test "an agreement that can't be right is refused" {
  expect settle_with(terms => terms.customers = ["Acme"]) fails Refusal {
    id: "acme-2026",
    reason: :unknown(:company, "Acme"),
    ..,
  }

  expect settle_with(terms => terms.categories = ["tool"]) fails Refusal {
    reason: :unknown(:category, "tool"),
    ..,
  }

  expect settle_with(terms => terms.advances[0].amount = -150.01) fails Refusal {
    reason: :negative_advances,
    ..,
  }

  expect settle_with(
    terms => terms.advances[0].amount = Money.units(Int.max_value())
  ) fails Refusal { reason: :too_large, .. }

  impossible = GrowthTarget { growth: 922_337_203_685_477, rate: 1 }
  expect settle_with(terms => {
    terms.customers = ["acme", "bolt"]
    terms.growth_targets = [impossible]
  }) fails Refusal { reason: :too_large, .. }

  books = on_target()
  expect settle(Books { ..books, agreements: books.agreements + books.agreements }) fails Refusal {
    kind: :agreement,
    reason: :listed_twice,
    ..,
  }
}

test "a mix has to be of categories that the agreement covers" {
  garden = MixCondition { categories: ["garden"], share: 20 }
  expect settle_with(terms => terms.mix = [
    MixCondition { ..garden, categories: ["gardn"] },
  ]) fails Refusal { reason: :unknown(:category, "gardn"), .. }
  expect settle_with(terms => terms = Agreement {
    ..terms,
    categories: ["tools"],
    mix: [garden],
  }) fails Refusal { reason: :mix_not_covered("garden"), .. }
}

test "a misspelled name is refused wherever it stands in its list" {
  at = each(0..3)
  expect settle_with(terms => {
    terms.customers = ["acme", "bolt"]
    terms.customers.insert(at, "Bolt")
  }) fails Refusal { kind: :agreement, id: "acme-2026", reason: :unknown(:company, "Bolt") }

  var names: Categories = ["tools", "garden"]
  names.insert(at, "gardn")
  misspelled = Refusal(:agreement, "acme-2026", :unknown(:category, "gardn"))
  expect settle_with(terms => terms.categories = names) fails misspelled

  var mix = List.filled(2, MixCondition { categories: ["tools"], share: 20 })
  mix.insert(each(0..3), MixCondition { categories: names, share: 20 })
  expect settle_with(terms => terms.mix = mix) fails misspelled
}
