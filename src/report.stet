// Lays a statement out for a person to read.
import printf
import unicode { Align, format_table }
import ./growth { GrowthResult }
import ./mix { MixResult }
import ./money { Amount, Money, percent }
import ./rebate { Rebate }
import ./threshold { Threshold }
import ./true_up { Cause, ExplainedStatement, Statement, Step, StepKind, Turn }

type Row = List<Text>

const causes_shown = 5  // For each step.

pub fn render(statement: Statement) -> Text {
  name = printf.replace_control_chars(statement.agreement)
  sections: List<Text> = [
    "Agreement {name}, {statement.first_day} to {statement.last_day}\n",
    table_of(company_rows(statement)),
    table_of(quarter_rows(statement)),
    format_table(threshold_rows(statement), [:left, :right, :right, :right, :left]),
    table_of(settlement_rows(statement)),
  ]
  sections.join("\n")
}

pub fn render_explained(explained: ExplainedStatement) -> Text {
  steps = explained.explanation
  rebate = explained.statement.rebate
  var sections: List<Text> = [render(explained.statement), table_of(step_rows(steps, rebate))]
  if steps.any(step => not step.turned.is_empty()) {
    sections.push(table_of(turn_rows(steps, rebate), labels: 3))
  }

  if steps.any(step => not step.causes.is_empty()) {
    sections.push(table_of(cause_rows(steps, rebate), labels: 2))
  }

  sections.join("\n")
}

// Columns of labels, and then columns of figures. No row is longer than the first.
fn table_of(rows: [Row], labels: Int = 1) -> Text {
  format_table(rows, List.filled_by(rows[0].size, at => if at < labels {
    Align.left
  } else {
    :right
  }))
}

fn company_rows(statement: Statement) -> List<Row> {
  var rows: List<Row> = [["Company", "Volume", "Last year"]]
  for each in statement.companies {
    rows.push([Text(each.company), figure(each.volume), figure(each.last_year_volume)])
  }

  rows.push(["Whole group", figure(statement.volume), figure(statement.last_year_volume)])
  like_for_like = statement.like_for_like
  if like_for_like.volume != statement.volume
      or like_for_like.last_year_volume != statement.last_year_volume {
    rows.push([
      "Like for like",
      figure(like_for_like.volume),
      figure(like_for_like.last_year_volume),
    ])
  }

  if statement.comparison().rise() != like_for_like.rise() {
    rows.push(["Overall change", figure(statement.overall_change)])
  }

  if statement.growth is some(growth) { rows.push(["Growth", percent(growth)]) }
  rows
}

fn quarter_rows(statement: Statement) -> List<Row> {
  var rows: List<Row> = [["Quarter", "Bought", "Returned", "Volume", "Last year", "Advanced"]]
  for each in statement.quarters {
    rows.push([
      "Q{each.quarter}",
      figure(each.bought),
      figure(each.returned),
      figure(each.volume),
      figure(each.last_year_volume),
      figure(each.advanced),
    ])
  }

  rows
}

fn threshold_rows(statement: Statement) -> List<Row> {
  rebate = statement.rebate
  var rows: List<Row> = [["Threshold", "Rate", "Needed", "Actual", "Outcome"]]
  for at, tier in rebate.tiers {
    rows.push(threshold_row(tier_label(at), percent(tier.rate), tier.threshold))
  }

  for target in rebate.growth_targets {
    label = growth_label(target)
    if target.threshold is some(threshold) {
      to_buy = statement.comparison().purchase_to_reach(threshold.needed)
      rows.push(threshold_row(label, percent(target.rate), threshold, to_buy))
    } else {
      rows.push([label, percent(target.rate), "", "", "missed: no volume last year"])
    }
  }

  for condition in rebate.mix {
    rate = condition.bonus.map(bonus => percent(bonus)) else "required"
    to_buy = mix.purchase_to_meet(condition.share, condition.threshold.actual, statement.volume)
    rows.push(threshold_row(mix_label(condition), rate, condition.threshold, to_buy))
  }

  rows
}

fn tier_label(at: Int) -> Text { "Tier {at + 1}" }

fn growth_label(target: GrowthResult) -> Text { "Growth of {percent(target.growth)}" }

fn mix_label(condition: MixResult) -> Text { "{percent(condition.share)} in {names_in(condition)}" }

fn names_in(condition: MixResult) -> Text {
  condition.categories.map(category => Text(category)).join(", ")
}

// `to_buy` is the least new purchase that would meet it. For a tier, that's always the margin.
fn threshold_row(label: Str, rate: Str, threshold: Threshold, to_buy: Amount? = none) -> Row {
  [label, rate, figure(threshold.needed), figure(threshold.actual), outcome(threshold, to_buy)]
}

fn outcome(threshold: Threshold, to_buy: Amount?) -> Text {
  if threshold.margin == 0 { return "met exactly" }
  if threshold.is_met { return "met by {figure(threshold.margin)}" }
  missed_by = -threshold.margin
  if to_buy is some(more) and more > missed_by {
    return "missed by {figure(missed_by)} ({figure(more)} more would meet it)"
  }

  "missed by {figure(missed_by)}"
}

fn settlement_rows(statement: Statement) -> List<Row> {
  rebate = statement.rebate
  var rows: List<Row> = [
    ["For volume", figure(rebate.for_volume)],
    ["For growth", figure(rebate.for_growth)],
    ["For mix", figure(rebate.for_mix)],
  ]
  if rebate.forfeited > 0 { rows.push(["Forfeited on mix", figure(-rebate.forfeited)]) }
  rows.push(["Earned", figure(rebate.earned)])
  rows.push(["Advanced", figure(statement.advanced)])
  rows.push([direction(statement.settlement), figure(statement.settlement.abs())])
  rows
}

fn direction(settlement: Money) -> Str {
  if settlement > 0 { "Top-up" } else if settlement < 0 { "Clawback" } else { "Nothing to settle" }
}

table step_label(kind: StepKind) -> Str {
  :purchases         => "Purchases"
  :ownership         => "Ownership"
  :reclassifications => "Reclassifications"
  :returns           => "Returns"
}

fn step_rows(steps: [Step], rebate: Rebate) -> List<Row> {
  var rows: List<Row> = [["Step"] + figure_headings(rebate) + ["Earned", "Effect"]]
  for each in steps {
    rows.push(row_of([step_label(each.step)], each.figures.amounts() + [each.earned, each.effect]))
  }

  rows
}

fn turn_rows(steps: [Step], rebate: Rebate) -> List<Row> {
  var rows: List<Row> = [["Step", "Threshold", "Outcome"]]
  for each in steps {
    for turn in each.turned {
      verdict = if turn.is_met { "now met" } else { "now missed" }
      rows.push([step_label(each.step), turn_label(turn, rebate), verdict])
    }
  }

  rows
}

fn turn_label(turn: Turn, rebate: Rebate) -> Text {
  at = turn.number - 1
  match turn.kind {
    :tier => tier_label(at)
    :growth_target => growth_label(rebate.growth_targets[at])
    :mix => mix_label(rebate.mix[at])
  }
}

fn cause_rows(steps: [Step], rebate: Rebate) -> List<Row> {
  var rows: List<Row> = [["Step", "Cause"] + figure_headings(rebate)]
  for each in steps {
    label = step_label(each.step)
    shown = each.causes.first_items(causes_shown)
    for cause in shown { rows.push(row_of([label, cause.id], cause.change.amounts())) }
    others = each.causes[shown.size..]
    if not others.is_empty() {
      rows.push(row_of([label, "{others.size} more"], totals_of(others)))
    }
  }

  rows
}

fn totals_of(causes: [Cause]) -> List<Money> {
  require not causes.is_empty()

  changes = causes.map(cause => cause.change.amounts())
  List.filled_by(changes[0].size, at => changes.sum(change => change[at]))
}

fn figure_headings(rebate: Rebate) -> Row {
  mixes = rebate.mix.map(each => Text("In {names_in(each)}"))
  ["Volume", "Like for like", "Growth base", "Overall change"] + mixes
}

fn row_of(take labels: Row, amounts: [Money]) -> Row {
  labels + amounts.map(amount => figure(amount))
}

fn figure(amount: Money) -> Text { amount.text().with_commas() }
