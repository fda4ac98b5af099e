// These tests run the real main on a simulated machine.
import server/scenarios { CommandResult, run_command, start_command }
import ./samples {
  bought, drills_halve, moved, orders_leave_drills, orders_move_to_bought, orders_move_to_buyer,
  returned, sold, tier_terms, tool_books, tool_terms, two_tiers, while_owned,
}
import ./true_up { Advance, Agreement, Company, MixCondition, Money, Product, Tier }

const small_books = """
  \{
    "categories": ["tools", "garden"],
    "products": [\{"id": "saw", "category": "tools"}],
    "companies": [\{"id": "acme"}],
    "purchases": [
      \{"id": "P1", "company": "acme", "product": "saw", "date": "2026-12-01", "amount": 1000}
    ],
    "returns": [\{"id": "R1", "purchase": "P1", "date": "2027-01-04", "amount": 0.50}],
    "agreements": [\{
      "id": "A1", "customers": ["acme"], "first_month": "2026-01",
      "tiers": [\{"from": 0, "rate": 1}, \{"from": 1000, "rate": 2.5}],
      "advances": [\{"quarter": 4, "amount": 25}]
    }]
  }
  """

pub const demo_books: [u8] = embed "../demo/books.json"
const demo_statements: [u8] = embed "../demo/statements.txt"
const golden_files = embed "golden/"

fn with_tool(scene: fn()) {
  scenarios.run(main, autostart: false, files: [("books.json", small_books)], scene)
}

pub fn run_on(input: Str, options: Str = "") -> CommandResult {
  var result = CommandResult {}
  with_tool(() => result = run_command(options, input: input))
  result
}

// The text of a file in src/golden.
pub fn golden(name: Str) -> Text {
  file = golden_files.first_where(each => each.0 == name) else panic("no such golden file")
  file.1.utf8_lossy()
}

// The command prints just what the golden file has.
pub fn expect_output(books: Books, file: Str, options: Str = "") {
  expect run_on(json.encode(books), options) == CommandResult { stdout: golden(file) }
}

test "the demo prints its statements" with scenarios {
  expect run_on(demo_books.utf8_lossy()) == CommandResult { stdout: demo_statements.utf8_lossy() }
}

// Runs the command on the small books with one change, and returns the words of each line.
fn lines_with(from: Str, to: Str) -> List<Text> {
  run = run_on(small_books.replace(from, to))
  run.stdout.lines().map(line => line.words().list().join(" "))
}

test "a report says when there's nothing to spare, or to settle" with scenarios {
  lines = lines_with("0.50", "0")
  expect lines.has("Tier 2 2.5% 1,000.00 1,000.00 met exactly")
  expect lines.last() == "Nothing to settle 0.00"
}

test "a report shows what a missed mix forfeits" with scenarios {
  lines = lines_with(`"tiers"`, `"mix": [{"categories": ["garden"], "share": 1}], "tiers"`)
  expect lines.has("1% in garden required 10.00 0.00 missed by 10.00 (10.10 more would meet it)")
  expect lines.last_items(4)
    == ["Forfeited on mix -10.00", "Earned 0.00", "Advanced 25.00", "Clawback 25.00"]
}

test "an id can't send control characters to the terminal" with scenarios {
  expect lines_with("A1", `A\u001b\n`)[0].starts_with("Agreement A\u{fffd}\u{fffd},")
}

test "nor can the name of a company or a category" with scenarios {
  with_mix =
    small_books.replace(`"tiers"`, `"mix": [{"categories": ["tools"], "share": 1}], "tiers"`)
  name = each("acme", "tools")
  run = run_on(with_mix.replace(name, name + `\u001b`))
  expect run.exit_code == 0 and run.stdout.contains(name) and not run.stdout.contains("\u{1b}")
}

test "the statements are printed as JSON" with scenarios {
  with_tool(() => {
    run = run_command("books.json --json")
    statement = json.parse(run.stdout).root().item(0).tree()
    expect run.exit_code == 0 and run.stderr == ""
    expect statement.at("settlement").json() == "-15.00"
    expect statement.at("rebate").at("tiers").item(1).at("threshold").json()
      == `{"actual":999.50,"needed":1000.00,"is_met":false,"margin":-0.50}`
    expect run_command("--json", input: small_books) == run
  })
}

test "the JSON holds the whole of every statement" with scenarios {
  run = run_on(demo_books.utf8_lossy(), "--json")
  expect json.decode_strict<List<Statement>>(run.stdout)
    == true_up.settle(json.decode_strict<Books>(demo_books))
}

// Runs the command on the small books with one change, and returns why it refused them.
fn refusal_of(right: Str, wrong: Str) -> Text {
  run = run_on(small_books.replace(right, wrong))
  expect run.exit_code == 1 and run.stdout == ""
  run.stderr.trim_prefix("true-up: ").trim_end()
}

test "wrong books are refused, with the place and the reason" with scenarios {
  expect refusal_of("0.50", "1000.01") == `return "R1" takes back more than is left of its purchase`
  expect refusal_of(`"returns"`, `"return"`)
    == `line 8: return isn't allowed here. Did you mean returns?`
  expect refusal_of("0.50", "0.505")
    == `"returns[0].amount": must have at most 2 digits after the point`
  expect refusal_of("0.50", "-0.50") == `"returns[0].amount": can't be negative`
  expect refusal_of("2.5", "101") == `"agreements[0].tiers[1].rate": must be from 0 to 100`
  expect refusal_of("2026-12-01", "2026-02-30")
    == `"purchases[0].date": must be a date, such as 2026-01-02`
  expect refusal_of(`"2026-01"`, `"9999-02"`)
    == `"agreements[0].first_month": must be in the years 1 to 9998`
  expect refusal_of(`"from": 0`, `"from": 1000`)
    == `"agreements[0].tiers": must go from low to high`
  expect refusal_of(`"quarter": 4`, `"quarter": 5`)
    == `"agreements[0].advances[0].quarter": must be from 1 to 4`
  expect refusal_of(`["acme"]`, "[]") == `"agreements[0].customers": can't be empty`
}

test "books that contradict themselves are refused in words" with scenarios {
  expect refusal_of(`"garden"`, `"tools"`) == `category "tools" is listed twice`
  expect refusal_of("2027-01-04", "2026-11-30") == `return "R1" is dated before its purchase`
  expect refusal_of(`{"id": "acme"}`, `{"id": "acme", "owner": "acme"}`)
    == `company "acme" would own itself, directly or through others`
  expect refusal_of(`"amount": 25`, `"amount": -0.01`)
    == `agreement "A1" has advances that add up to less than zero`

  change = `{"company": "acme", "date": "2026-07-01"}`
  expect refusal_of(`"returns"`, `"ownership_changes": [` + "{change}, {change}" + `], "returns"`)
    == `the change of ownership of "acme" is given twice for 2026-07-01`

  mix = `"categories": ["tools"], "mix": [{"categories": ["garden"], "share": 1}], "tiers"`
  expect refusal_of(`"tiers"`, mix)
    == `agreement "A1" asks for a share of "garden", but doesn't cover it`
}

// Acme bought 100,000 this year, of which 40% was hoses. Its agreement covers every category.
fn books_with(advances: List<Advance>, mix: List<MixCondition> = []) -> Books {
  var books = tool_books()
  books.purchases = [
    bought("P1", "2026-03-02", 60_000),
    bought("P2", "2026-05-04", 40_000, product: "hose"),
  ]
  books.agreements[0] = Agreement {
    ..books.agreements[0],
    categories: none,
    growth_targets: [],
    mix,
    advances,
  }

  books
}

fn expect_refusal(books: Books, reason: Str) {
  expect run_on(json.encode(books))
    == CommandResult { exit_code: 1, stderr: "true-up: agreement \"acme-2026\" {reason}\n" }
}

test "an advance that's pasted twice is refused" with scenarios {
  pasted = Advance { quarter: 1, amount: 2000 }
  expect_refusal(
    books_with([pasted, Advance { quarter: 2, amount: 500 }, pasted]),
    "lists an advance of 2000.00 for quarter 1 twice. If both were paid, ids would tell them apart",
  )
}

test "two advances with one id are refused, whatever their quarters and amounts" with scenarios {
  advances: List<Advance> = [
    Advance { id: "CN-7", quarter: 1, amount: 200 },
    Advance { id: "CN-7", quarter: 2, amount: 300 },
  ]
  expect_refusal(books_with(advances), `lists advance "CN-7" twice`)
}

test "a mix that's pasted twice is refused, however its categories are listed" with scenarios {
  first = MixCondition { categories: ["tools", "garden"], share: 25, bonus: 0.5 }
  second = MixCondition { ..first, categories: ["garden", "tools", "garden"] }
  expect_refusal(
    books_with([], [first, second]),
    `lists the mix of 25% in "garden", "tools", "garden" with a bonus of 0.5% twice`,
  )
}

test "a required mix that's pasted twice is refused too" with scenarios {
  expect_refusal(
    books_with([], List.filled(2, MixCondition { categories: ["garden"], share: 25 })),
    `lists the mix of 25% in "garden" with no bonus twice`,
  )
}

test "advances and mixes that are only alike all count, as do another agreement's" with scenarios {
  required = MixCondition { categories: ["garden"], share: 25 }
  advances: List<Advance> = [
    Advance { id: "CN-7", quarter: 1, amount: 200 },
    Advance { id: "CN-8", quarter: 1, amount: 200 },
    Advance { quarter: 1, amount: 200 },
    Advance { quarter: 2, amount: 200 },
  ]
  var books = books_with(advances, [
    required,
    MixCondition { ..required, bonus: 0.5 },
    MixCondition { ..required, share: 40, bonus: 0.5 },
  ])
  books.agreements.push(Agreement {
    ..books.agreements[0],
    id: "acme-tools",
    categories: ["tools"],
    mix: [],
    advances: [advances[0], advances[3]],
  })

  expect_output(books, "similar_lines.txt")
}

// Leaving out the advances would pay the rebate twice, and a negative purchase would be a return
// that's counted on its own date.
test "a term or an amount that would mislead is refused" with scenarios {
  expect refusal_of(`"advances": [{"quarter": 4, "amount": 25}]`, `"mix": []`)
    == `"agreements[0].advances": is needed`
  expect refusal_of(`"amount": 1000`, `"amount": -1000`)
    == `"purchases[0].amount": can't be negative`
  expect refusal_of(`"tiers"`, `"categories": [], "tiers"`)
    == `"agreements[0].categories": can't be empty`
  targets = `"growth_targets": [{"growth": 5, "rate": 1}, {"growth": 5, "rate": 2}], "tiers"`
  expect refusal_of(`"tiers"`, targets)
    == `"agreements[0].growth_targets": must go from low to high`
}

// Changes one byte of valid books, or cuts them off there.
test "damaged books are settled or refused" (position: u16, new_byte: u8?) {
  var input = copy small_books.bytes
  index = Int(position) % input.size
  if new_byte is some(byte) { input[index] = byte } else { input.truncate(index) }
  statements = true_up.settle(json.decode_strict<Books>(input)) catch _ { return }
  expect as_text(statements).starts_with("Agreement ")
}

test "a file that can't be read ends the tool with 2" with scenarios {
  with_tool(() => {
    expect run_command("x")
      == CommandResult { exit_code: 2, stderr: "true-up: \"x\": no such file or folder\n" }
  })
}

test "a reader that goes away ends the tool with 141" with scenarios {
  with_tool(() => {
    process = start_command("books.json")
    process.close_output()
    expect process.wait_for_exit(1m) == 141
  })
}

test "books are refused in the same way when an explanation is asked for" with scenarios {
  books = books_with([
    Advance { id: "CN-7", quarter: 1, amount: 200 },
    Advance { id: "CN-7", quarter: 2, amount: 300 },
  ])
  run = run_on(json.encode(books), "--explain --json")
  expect run.exit_code == 1 and run.stdout == "" and run.stderr.contains("acme-2026")
  expect run == run_on(json.encode(books), "--json")
}

test "a cause's id can't send control characters to the terminal" with scenarios {
  run = run_on(small_books.replace("R1", `R\u001b`), "--explain")
  expect run.stdout.contains("R\u{fffd}") and not run.stdout.contains("\u{1b}")
}

test "a missed mix says how much more would meet it, if any amount would" with scenarios {
  var books = books_with(
    [],
    [
      MixCondition { categories: ["garden"], share: 25, bonus: 1 },
      MixCondition { categories: ["garden"], share: 30 },
      MixCondition { categories: ["garden"], share: 10, bonus: 2 },
      MixCondition { categories: ["garden"], share: 100, bonus: 3 },
    ],
  )
  books.purchases = [
    bought("P1", "2026-03-02", 90_000),
    bought("P2", "2026-03-02", 10_000, product: "hose"),
  ]
  expect_output(books, "mix_brackets.txt")
}
