// Runs the real main on a simulated machine. The tests here are of its input, output and exit
// codes, and those in src/tests use its helpers.
import server/scenarios { CommandResult, run_command, start_command }

pub const small_books = """
  \{
    "categories": ["tools", "garden"],
    "products": [\{"id": "saw", "category": "tools"}],
    "companies": [\{"id": "acme"}],
    "purchases": [
      \{"id": "P1", "company": "acme", "product": "saw", "date": "2026-12-01", "amount": 1000}
    ],
    "returns": [\{"id": "R1", "purchase": "P1", "date": "2027-01-04", "amount": 0.50}],
    "agreements": [\{
      "id": "A1", "customers": ["acme"], "first_month": "2026-01",
      "tiers": [\{"from": 0, "rate": 1}, \{"from": 1000, "rate": 2.5}],
      "advances": [\{"quarter": 4, "amount": 25}]
    }]
  }
  """

pub const demo_books: [u8] = embed "../demo/books.json"
const demo_statements: [u8] = embed "../demo/statements.txt"
const first_run_books: [u8] = embed "../demo/small.json"
const readme: [u8] = embed "../README.md"
const golden_files = embed "tests/golden/"

fn with_tool(scene: fn()) {
  scenarios.run(main, autostart: false, files: [("books.json", small_books)], scene)
}

pub fn run_on(input: Str, options: Str = "") -> CommandResult {
  var result = CommandResult {}
  with_tool(() => result = run_command(options, input: input))
  result
}

// The text of a file in src/tests/golden.
pub fn golden(name: Str) -> Text {
  file = golden_files.first_where(each => each.0 == name) else panic("no such golden file")
  file.1.utf8_lossy()
}

// The command prints just what the golden file has.
pub fn expect_output(books: Books, file: Str, options: Str = "") {
  expect run_on(json.encode(books), options) == CommandResult { stdout: golden(file) }
}

// Runs the command on the small books with one change, and returns the words of each line.
pub fn lines_with(from: Str, to: Str) -> List<Text> {
  run = run_on(small_books.replace(from, to))
  run.stdout.lines().map(line => line.words().list().join(" "))
}

test "the demo prints its statements" with scenarios {
  expect run_on(demo_books.utf8_lossy()) == CommandResult { stdout: demo_statements.utf8_lossy() }
}

test "README.md shows its first run's books and their whole report" with scenarios {
  books = first_run_books.utf8_lossy()
  run = run_on(books)
  expect run.exit_code == 0 and run.stderr == ""
  expect readme.contains("```json\n{books}```") and readme.contains("```text\n{run.stdout}```")
}

test "a report says when there's nothing to spare, or to settle" with scenarios {
  lines = lines_with("0.50", "0")
  expect lines.has("Tier 2 2.5% 1,000.00 1,000.00 met exactly")
  expect lines.last() == "Nothing to settle 0.00"
}

test "an id can't send control characters to the terminal" with scenarios {
  expect lines_with("A1", `A\u001b\n`)[0].starts_with("Agreement A\u{fffd}\u{fffd},")
}

test "nor can the name of a company or a category" with scenarios {
  with_mix =
    small_books.replace(`"tiers"`, `"mix": [{"categories": ["tools"], "share": 1}], "tiers"`)
  name = each("acme", "tools")
  run = run_on(with_mix.replace(name, name + `\u001b`))
  expect run.exit_code == 0 and run.stdout.contains(name) and not run.stdout.contains("\u{1b}")
}

test "a cause's id can't send control characters to the terminal" with scenarios {
  run = run_on(small_books.replace("R1", `R\u001b`), "--explain")
  expect run.stdout.contains("R\u{fffd}") and not run.stdout.contains("\u{1b}")
}

test "the statements are printed as JSON" with scenarios {
  with_tool(() => {
    run = run_command("books.json --json")
    statement = json.parse(run.stdout).root().item(0).tree()
    expect run.exit_code == 0 and run.stderr == ""
    expect statement.at("settlement").json() == "-15.00"
    expect statement.at("rebate").at("tiers").item(1).at("threshold").json()
      == `{"actual":999.50,"needed":1000.00,"is_met":false,"margin":-0.50}`
    expect run_command("--json", input: small_books) == run
  })
}

test "the JSON holds the whole of every statement" with scenarios {
  run = run_on(demo_books.utf8_lossy(), "--json")
  expect json.decode_strict<List<Statement>>(run.stdout)
    == true_up.settle(json.decode_strict<Books>(demo_books))
}

// Changes one byte of valid books, or cuts them off there.
test "damaged books are settled or refused" (position: u16, new_byte: u8?) {
  var input = copy small_books.bytes
  index = Int(position) % input.size
  if new_byte is some(byte) { input[index] = byte } else { input.truncate(index) }
  statements = true_up.settle(json.decode_strict<Books>(input)) catch _ { return }
  expect as_text(statements).starts_with("Agreement ")
}

test "a file that can't be read ends the tool with 2" with scenarios {
  with_tool(() => {
    expect run_command("x")
      == CommandResult { exit_code: 2, stderr: "true-up: \"x\": no such file or folder\n" }
  })
}

test "a reader that goes away ends the tool with 141" with scenarios {
  with_tool(() => {
    process = start_command("books.json")
    process.close_output()
    expect process.wait_for_exit(1m) == 141
  })
}
