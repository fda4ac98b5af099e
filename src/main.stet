// The command that drives the library. It reads the books as JSON, and prints the statements.
import cli
import io
import json { Json }
import system
import ./refusal { Refusal }
import ./report
import ./true_up { Books, Statement }

// Settles volume rebate agreements against their advances.
data Options {
  books: cli.File?,  // the books, as JSON. Without it, standard input is read
  json: Bool,        // print the statements as JSON
  explain: Bool,     // show what ownership changes, reclassifications and returns each did
}

Options is cli.Cli { books as "BOOKS" }

// A misspelled field is refused, since skipping one such as "returns" would change the money.
fn read_books(file: cli.File?) -> Books {
  json.decode_strict<Books>(io.reader_or_stdin(file?.path()).read_all())
}

fn as_json<T: Json>(statements: List<T>) -> Text { json.pretty(json.encode(statements)) + "\n" }

fn as_text(statements: [Statement]) -> Text {
  statements.map(statement => report.render(statement)).join("\n\n")
}

fn output_for(books: Books, options: Options) -> Text {
  if options.explain {
    explained = true_up.explain(books)
    if options.json { return as_json(explained) }
    return explained.map(each => report.render_explained(each)).join("\n\n")
  }

  statements = true_up.settle(books)
  if options.json { as_json(statements) } else { as_text(statements) }
}

fn report_error(exit_code: u8, message: Str) -> u8 {
  io.report(exit_code, "true-up: {system.unquoted_line(message)}")
}

fn main() -> u8 {
  options = cli.read<Options>("true-up") catch e { return cli.report(e) }
  output = output_for(read_books(options.books), options) catch e {
    return match e {
      Refusal(refusal) => report_error(1, "{refusal}")
      json.Error(error) => report_error(1, "{error}")
      io.Error(error) => report_error(2, "{error}")
    }
  }

  io.with_stdout(add => add(output)) catch e {
    return report_error(3, "the output is incomplete: {e}")
  }

  0
}
