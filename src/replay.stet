// Finds the sales that qualify at each step of an explanation. Every agreement leaves out different
// records, so one ledger is read as of earlier days. Building one for each would take minutes.
import time { Date }
import ./agreement { Agreement }
import ./calendar { Year }
import ./causes { Movement, cents_moved }
import ./entry { Entry }
import ./ledger { Ledger }
import ./mix { MixCondition }
import ./money { Amount }
import ./sales { Purchase, Return, cents_returned }
import ./scope { Scope }
import ./spec/columns { Column, cents_added }
import ./spec/entry_figures { figure_in_entries, sales_stand_in_for_books }
import ./spec/figures { Figure, Measure, Part }
import ./spec/step_books { books_at }
import ./spec/views { is_ledger_of }
import ./true_up { Books }
import ./volume { entries_in }

// Each step says which records it has, of those that came after the agreement began.
pub table StepKind  | has_ownership: Bool | has_reclassifications: Bool | has_returns: Bool {
  purchases         | false               | false                       | false
  ownership         | true                | false                       | false
  reclassifications | true                | true                        | false
  returns           | true                | true                        | true
}

pub type Replay {
  pub readonly books: ProofOnly<Books>,
  ledger: Ledger,
  returns: Map<Text, List<Return>>,  // By the id of their purchase.
}
  claim is_ledger_of(@ledger, @books)
  claim every each in @books.returns { @returns.has(each.purchase) }
  claim every id, own in @returns { own == @books.returns.filter(each => each.purchase == id) }

pub fn Replay.new(take ledger: Ledger, books: Books) -> Replay {
  proved require is_ledger_of(ledger, books)
  claim result.books == books

  Replay {
    books: proof_only(books),
    ledger,
    returns: books.returns.group_by(each => each.purchase),
  }
}

pub fn Replay.entries(self, agreement: Agreement, step: StepKind) -> List<Entry> {
  spec books = books_at(step, @books, agreement)
  claim every year: Year {
    every part: Part {
      figure_in_entries(result, Figure { year, part })
        == Figure { year, part }.in_books(books, agreement)
    }
  }

  claim if step is :returns {
    every figure: Figure {
      figure_in_entries(result, figure) == figure.in_books(@books, agreement)
    }
  }

  scope = Scope.at_step(step, agreement, @ledger.ownership)
  entries = entries_in(@ledger, scope)
  spec measure = if step.has_returns { Measure.kept } else { Measure.kept_after(books.returns) }
  prove every year: Year {
    every part: Part {
      figure_in_entries(entries, Figure { year, part, measure })
        == Figure { year, part }.in_books(books, agreement)
    }
  } by {
    sales_stand_in_for_books(@ledger.sales, measure, books, agreement, Figure { year, part })
  }

  if step.has_returns { entries } else { @before_returns(agreement.first_day(), entries) }
}

fn Replay.before_returns(self, day: Date, take entries: List<Entry>) -> List<Entry> {
  spec measure = Measure.kept_after(@books.returns.filter(each => each.date < day))
  claim every year: Year {
    every part: Part {
      figure_in_entries(result, Figure { year, part })
        == figure_in_entries(entries, Figure { year, part, measure })
    }
  }

  entries.map(entry => {
    Entry { ..entry, kept: entry.purchase.amount - @returned_before(day, entry.purchase) }
  })
}

// What the returns that are dated on or after `day` take out of the entries.
pub fn Replay.returns_from(self, day: Date, entries: [Entry]) -> List<Movement> {
  spec early = @books.returns.filter(each => each.date < day)
  claim every column: Column {
    every mix: List<MixCondition> {
      cents_moved(result, column, mix) == column.of(mix, figure => {
        figure_in_entries(entries, Figure { ..figure, measure: :kept_after(@books.returns) })
          - figure_in_entries(entries, Figure { ..figure, measure: :kept_after(early) })
      })
    }
  }

  var movements = List<Movement>()
  for done, entry in entries {
    invariant every column: Column {
      every mix: List<MixCondition> {
        cents_moved(movements, column, mix) == entries[..done].sum(each => {
          cents_added(each, -@cents_returned_from(day, each.purchase), column, mix)
        })
      }
    }

    movements += @taken_from(entry, day)
  }

  movements
}

fn Replay.taken_from(self, entry: Entry, day: Date) -> List<Movement> {
  claim every column: Column {
    every mix: List<MixCondition> {
      cents_moved(result, column, mix)
        == cents_added(entry, -@cents_returned_from(day, entry.purchase), column, mix)
    }
  }

  own = @returns_of(entry.purchase)
  prove own.sum(each => if each.date >= day { each.amount.units } else { 0 })
    == @cents_returned_from(day, entry.purchase)
  movements = own.filter_map(each => {
    if each.date >= day { Movement { cause: each.id, entry, amount: -each.amount } } else { none }
  })

  prove every each in movements { each.entry == entry }
  prove movements.sum(each => each.amount.units) == -@cents_returned_from(day, entry.purchase)
  movements
}

spec fn Replay.cents_returned_from(self, day: Date, purchase: Purchase) -> Int {
  cents_returned(@books.returns, purchase.id)
    - cents_returned(@books.returns.filter(each => each.date < day), purchase.id)
}

fn Replay.returned_before(self, day: Date, purchase: Purchase) -> Amount {
  claim result.units == cents_returned(@books.returns.filter(each => each.date < day), purchase.id)

  @returns_of(purchase).sum(each => if each.date < day { each.amount } else { 0 })
}

fn Replay.returns_of(self, purchase: Purchase) -> [Return] {
  claim result == @books.returns.filter(each => each.purchase == purchase.id)

  @returns.get(purchase.id) else []
}
