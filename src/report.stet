// Lays a statement out for a person to read.
import printf
import unicode { Align, format_table }
import ./money { Money, percent }
import ./rebate { Rebate }
import ./threshold { Threshold }
import ./true_up { Statement }

type Row = List<Text>

pub fn render(statement: Statement) -> Text {
  name = printf.replace_control_chars(statement.agreement)
  sections: List<Text> = [
    "Agreement {name}, {statement.first_day} to {statement.last_day}\n",
    table_of(company_rows(statement)),
    table_of(quarter_rows(statement)),
    format_table(threshold_rows(statement.rebate), [:left, :right, :right, :right, :left]),
    table_of(settlement_rows(statement)),
  ]
  sections.join("\n")
}

// A column of labels, and then columns of figures.
fn table_of(rows: [Row]) -> Text {
  format_table(rows, [:left, :right, :right, :right, :right, :right])
}

fn company_rows(statement: Statement) -> List<Row> {
  var rows: List<Row> = [["Company", "Volume", "Last year"]]
  for each in statement.companies {
    rows.push([Text(each.company), figure(each.volume), figure(each.last_year_volume)])
  }

  rows.push(["Whole group", figure(statement.volume), figure(statement.last_year_volume)])
  compared = statement.like_for_like
  if compared.volume != statement.volume
      or compared.last_year_volume != statement.last_year_volume {
    rows.push(["Like for like", figure(compared.volume), figure(compared.last_year_volume)])
  }

  if statement.growth is some(growth) { rows.push(["Growth", percent(growth)]) }
  rows
}

fn quarter_rows(statement: Statement) -> List<Row> {
  var rows: List<Row> = [["Quarter", "Bought", "Returned", "Volume", "Last year", "Advanced"]]
  for each in statement.quarters {
    rows.push([
      "Q{each.quarter}",
      figure(each.bought),
      figure(each.returned),
      figure(each.volume),
      figure(each.last_year_volume),
      figure(each.advanced),
    ])
  }

  rows
}

fn threshold_rows(rebate: Rebate) -> List<Row> {
  var rows: List<Row> = [["Threshold", "Rate", "Needed", "Actual", "Outcome"]]
  for at, tier in rebate.tiers {
    rows.push(threshold_row("Tier {at + 1}", percent(tier.rate), tier.threshold))
  }

  for target in rebate.growth_targets {
    label = "Growth of {percent(target.growth)}"
    if target.threshold is some(threshold) {
      rows.push(threshold_row(label, percent(target.rate), threshold))
    } else {
      rows.push([label, percent(target.rate), "", "", "missed: no volume last year"])
    }
  }

  for condition in rebate.mix {
    names = condition.categories.map(category => Text(category)).join(", ")
    rate = condition.bonus.map(bonus => percent(bonus)) else "required"
    rows.push(threshold_row("{percent(condition.share)} in {names}", rate, condition.threshold))
  }

  rows
}

fn threshold_row(label: Str, rate: Str, threshold: Threshold) -> Row {
  [label, rate, figure(threshold.needed), figure(threshold.actual), outcome(threshold)]
}

fn outcome(threshold: Threshold) -> Text {
  if threshold.margin == 0 { return "met exactly" }
  if threshold.is_met { return "met by {figure(threshold.margin)}" }
  "missed by {figure(-threshold.margin)}"
}

fn settlement_rows(statement: Statement) -> List<Row> {
  rebate = statement.rebate
  var rows: List<Row> = [
    ["For volume", figure(rebate.for_volume)],
    ["For growth", figure(rebate.for_growth)],
    ["For mix", figure(rebate.for_mix)],
  ]
  if rebate.forfeited > 0 { rows.push(["Forfeited on mix", figure(-rebate.forfeited)]) }
  rows.push(["Earned", figure(rebate.earned)])
  rows.push(["Advanced", figure(statement.advanced)])
  rows.push([direction(statement.settlement), figure(statement.settlement.abs())])
  rows
}

fn direction(settlement: Money) -> Str {
  if settlement > 0 { "Top-up" } else if settlement < 0 { "Clawback" } else { "Nothing to settle" }
}

fn figure(amount: Money) -> Text { amount.text().with_commas() }
