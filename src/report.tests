// The claims stop at the Statement, so these tests hold what's printed against it.
import ./money { Percent }
import ./tests/generators {
  any_books, any_books_on_any_basis, any_books_sold_often, any_books_sold_once, has_circle, many,
}
import ./tests/model
import ./true_up { Books, Category, Product, Purchase, StepFigures, explain, settle }

// These two share no formatting with the report. The generated amounts need no commas.
fn in_cents(amount: Money) -> Text {
  cents = amount.units.abs()
  "{if amount < 0 { "-" } else { "" }}{cents / 100}.{(cents % 100).zero_pad(2)}"
}

fn in_percent(value: Percent) -> Text {
  units = value.units.abs()
  var digits: Text = "{units / 10_000}.{(units % 10_000).zero_pad(4)}"
  while digits.ends_with("0") { _ = digits.pop() }
  "{if value < 0 { "-" } else { "" }}{digits.trim_suffix(".")}%"
}

// A bracket's amount is found by trying each cent. `meets` says whether that much more is enough.
fn judged(threshold: Threshold, meets: fn(Int) -> Bool) -> Text {
  spare = threshold.actual - threshold.needed
  verdict = match spare.units.sign() {
    1 => "met by {in_cents(spare)}"
    0 => "met exactly"
    else => {
      var more = 0
      while not meets(more) { more += 1 }
      bracket = " ({in_cents(Money.units(more))} more would meet it)"
      "missed by {in_cents(-spare)}{if more == -spare.units { "" } else { bracket }}"
    }
  }

  "{in_cents(threshold.needed)} {in_cents(threshold.actual)} {verdict}"
}

fn volume_lines(statement: Statement) -> List<Text> {
  var lines: List<Text> = ["Company Volume Last year"]
  for each in statement.companies {
    lines.push("{Text(each.company)} {in_cents(each.volume)} {in_cents(each.last_year_volume)}")
  }

  whole = "{in_cents(statement.volume)} {in_cents(statement.last_year_volume)}"
  like = statement.like_for_like
  compared = "{in_cents(like.volume)} {in_cents(like.last_year_volume)}"
  lines.push("Whole group {whole}")
  if compared != whole { lines.push("Like for like {compared}") }
  rise = like.volume.units - like.last_year_volume.units
  if model.rise_that_counts(rise, statement.overall_change.units) != rise {
    lines.push("Overall change {in_cents(statement.overall_change)}")
  }

  if statement.growth is some(growth) { lines.push("Growth {in_percent(growth)}") }
  lines.push("Quarter Bought Returned Volume Last year Advanced")
  for each in statement.quarters {
    amounts: List<Money> = [
      each.bought,
      each.returned,
      each.volume,
      each.last_year_volume,
      each.advanced,
    ]
    lines.push("Q{each.quarter} {amounts.map(amount => in_cents(amount)).join(" ")}")
  }

  lines
}

fn threshold_lines(statement: Statement) -> List<Text> {
  rebate = statement.rebate
  volume = statement.volume.units
  var lines: List<Text> = ["Threshold Rate Needed Actual Outcome"]
  for at, each in rebate.tiers {
    verdict = judged(each.threshold, more => volume + more >= each.threshold.needed.units)
    lines.push("Tier {at + 1} {in_percent(each.rate)} {verdict}")
  }

  before = statement.like_for_like.last_year_volume.units
  (like, overall) = (statement.like_for_like.volume.units - before, statement.overall_change.units)
  for each in rebate.growth_targets {
    verdict = each.threshold.map(threshold => judged(threshold, more => {
      before + model.rise_that_counts(like + more, overall + more) >= threshold.needed.units
    })) else "missed: no volume last year"

    lines.push("Growth of {in_percent(each.growth)} {in_percent(each.rate)} {verdict}")
  }

  for each in rebate.mix {
    names = each.categories.map(category => Text(category)).join(", ")
    rate = each.bonus.map(bonus => in_percent(bonus)) else "required"
    verdict = judged(each.threshold, more => {
      (each.threshold.actual.units + more) * 1_000_000 >= (volume + more) * each.share.units
    })

    lines.push("{in_percent(each.share)} in {names} {rate} {verdict}")
  }

  lines
}

fn settlement_lines(statement: Statement) -> List<Text> {
  rebate = statement.rebate
  owed = rebate.earned - statement.advanced
  var lines: List<Text> = [
    "For volume {in_cents(rebate.for_volume)}",
    "For growth {in_cents(rebate.for_growth)}",
    "For mix {in_cents(rebate.for_mix)}",
  ]
  if rebate.forfeited != 0 { lines.push("Forfeited on mix -{in_cents(rebate.forfeited)}") }
  lines.push("Earned {in_cents(rebate.earned)}")
  lines.push("Advanced {in_cents(statement.advanced)}")
  lines.push(match owed.units.sign() {
    1 => "Top-up {in_cents(owed)}"
    0 => "Nothing to settle 0.00"
    else => "Clawback {in_cents(-owed)}"
  })

  lines
}

test "a report has every figure of its statement, with the right sign and label" (seed: u64) {
  books = any_books(seed, many)
  if has_circle(books) { return }

  for statement in settle(books) {
    printed = render(statement).lines().map(line => line.words().list().join(" "))
    title = "Agreement {statement.agreement}, {statement.first_day} to {statement.last_day}"
    expect printed[0] == title
    expect printed[1..].filter(line => not line.is_empty())
      == volume_lines(statement) + threshold_lines(statement) + settlement_lines(statement)
  }
}

// Each threshold's outcome as it's printed, in order, for the first agreement.
fn outcomes(books: Books) -> List<Text> {
  rows = render(settle(books)[0]).cut_text("Outcome\n").1 else panic("a report has that heading")
  rows.cut_text("For volume").0.lines().filter_map(row => {
    if row.is_empty() { none } else { Text(row.cut_last_text("  ").1 else row) }
  })
}

// What a customer would read as the amount to buy. That's the bracket's, or else the margin.
fn amount_to_buy(outcome: Str) -> Money? {
  margin = try outcome.strip_prefix("missed by ")
  amount = (margin.cut('(').1 else margin).cut(' ').0
  Money.read(amount.replace(",", "")) else panic("it's an amount")
}

// The customer buys a product that's in `category` all year, so the purchase is like for like.
fn with_purchase(take books: Books, category: Category, amount: Money) -> Books {
  agreement = books.agreements[0]
  books.products.push(Product { id: "new", category })
  books.purchases.push(Purchase {
    id: "new",
    company: agreement.customers[0],
    product: "new",
    date: agreement.first_month.first_day(),
    amount,
  })

  books
}

test "buying what the report says meets a missed threshold, and a cent less doesn't" (seed: u64) {
  drawn = any_books_on_any_basis(seed)
  if has_circle(drawn) { return }

  for agreement in drawn.agreements {
    books = Books { ..drawn, agreements: [agreement] }
    covered = agreement.categories else books.categories
    first_mix = agreement.tiers.size + agreement.growth_targets.size
    for at, outcome in outcomes(books) {
      amount = amount_to_buy(outcome) else continue
      category = (agreement.mix.get(at - first_mix)?.categories else covered)[0]
      expect outcomes(with_purchase(books, category, amount))[at].starts_with("met")
      expect outcomes(with_purchase(books, category, amount - 0.01))[at].starts_with("missed")
    }
  }
}

// The test above would pass on books in which nothing is missed.
test "the books that are drawn have growth targets and mixes with a bracket, and without" {
  reports = List.filled_by(100, seed => settle(any_books_sold_often(u64(seed))).map(render))
  label = each("Growth of", "% in k")
  missed = reports.flatten()
    .join("")
    .lines()
    .filter(row => { row.contains(label) and row.contains("missed by") })

  expect 5 <= missed.count(row => row.contains("would meet it")) <= missed.size - 5
}

const step_names: List<Text> = ["Purchases", "Ownership", "Reclassifications", "Returns"]

fn headings(rebate: Rebate) -> Text {
  mixes = rebate.mix.map(each => " In " + each.categories.map(name => Text(name)).join(", "))
  "Volume Like for like Growth base Overall change" + mixes.join("")
}

fn added_up(parts: [StepFigures]) -> Text {
  var totals: List<Money> = [
    parts.sum(part => part.volume),
    parts.sum(part => part.like_for_like.volume),
    parts.sum(part => part.like_for_like.last_year_volume),
    parts.sum(part => part.overall_change),
  ]
  for at in 0..parts[0].mix.size { totals.push(parts.sum(part => part.mix[at])) }
  totals.map(total => in_cents(total)).join(" ")
}

fn turn_line(turn: Turn, rebate: Rebate) -> Text {
  name: Text = match turn.kind {
    :tier => "Tier {turn.number}"
    :growth_target => "Growth of {in_percent(rebate.growth_targets[turn.number - 1].growth)}"
    :mix => {
      mix = rebate.mix[turn.number - 1]
      "{in_percent(mix.share)} in {mix.categories.map(category => Text(category)).join(", ")}"
    }
  }

  "{name} now {if turn.is_met { "met" } else { "missed" }}"
}

fn explanation_lines(steps: [Step], rebate: Rebate) -> List<Text> {
  var lines: List<Text> = ["Step {headings(rebate)} Earned Effect"]
  var turns: List<Text> = ["Step Threshold Outcome"]
  var causes: List<Text> = ["Step Cause {headings(rebate)}"]
  for at, step in steps {
    name = step_names[at]
    lines.push("{name} {added_up([step.figures])} {in_cents(step.earned)} {in_cents(step.effect)}")
    for turn in step.turned { turns.push("{name} {turn_line(turn, rebate)}") }
    changes = step.causes.map(cause => cause.change)
    for rank, cause in step.causes {
      if rank < 5 { causes.push("{name} {cause.id} {added_up([cause.change])}") }
      if rank == 5 {
        causes.push("{name} {changes.size - 5} more {added_up(changes[5..])}")
      }
    }
  }

  if turns.size > 1 { lines += turns }
  if causes.size > 1 { lines += causes }
  lines
}

test "an explained report is the plain one, and then every figure of its steps" (seed: u64) {
  for explained in explain(any_books_sold_once(seed)) {
    report = render_explained(explained)
    plain = render(explained.statement)
    expect report.starts_with(plain)
    printed = report[plain.size..].lines().map(line => line.words().list().join(" "))
    expect printed.filter(line => not line.is_empty())
      == explanation_lines(explained.explanation, explained.statement.rebate)
  }
}
