// Finds the sales that qualify at each step of an explanation. Every agreement leaves out different
// records, so one ledger is read as of earlier days. Building one for each would take minutes.
import time { Date }
import ./agreement { Agreement }
import ./calendar { last_day }
import ./causes { Movement }
import ./ledger { Ledger }
import ./product_index { ProductIndex }
import ./sales { Return, Sale }
import ./true_up { Books }
import ./volume { Entry, Scope, entries_among }

// Each step says which records it has, of those that came after the agreement began.
pub table StepKind  | has_ownership: Bool | has_reclassifications: Bool | has_returns: Bool {
  purchases         | false               | false                       | false
  ownership         | true                | false                       | false
  reclassifications | true                | true                        | false
  returns           | true                | true                        | true
}

pub type Replay {
  ledger: Ledger,
  by_product: ProductIndex,
  returns: Map<Text, List<Return>>,  // By the id of their purchase.
}

pub fn Replay.new(take ledger: Ledger, books: Books) -> Replay {
  by_product = ProductIndex(ledger.sales, books.products, books.reclassifications)
  Replay { ledger, by_product, returns: books.returns.group_by(each => each.purchase) }
}

pub fn Replay.entries(self, agreement: Agreement, step: StepKind) -> List<Entry> {
  (first, last) = (agreement.first_month.first_day(), last_day(agreement.first_month))
  grouped_on = if step.has_ownership { last } else { first }
  scope = Scope {
    companies: @ledger.ownership.group_on(agreement.customers, grouped_on),
    first_month: agreement.first_month,
    categories: agreement.categories,
    is_frozen: not step.has_reclassifications,
  }

  entries = entries_among(@candidates(scope), @ledger, scope)
  if step.has_returns { return entries }
  entries.map(entry => Entry { ..entry, sale: @as_before(first, entry.sale) })
}

// What the returns that are dated on or after `day` take out of the entries.
pub fn Replay.returns_from(self, day: Date, entries: [Entry]) -> List<Movement> {
  var movements = List<Movement>()
  for entry in entries {
    for each in @returns_of(entry.sale) {
      if each.date >= day {
        movements.push(Movement { cause: each.id, entry, amount: -each.amount })
      }
    }
  }

  movements
}

// The ledger files a sale by its category on its own day, which is no use if categories are frozen.
fn Replay.candidates(self, scope: Scope) -> List<Int> {
  if scope.is_frozen and scope.categories is some(listed) {
    most = @ledger.count_sales(scope.companies)
    return @by_product.find(@ledger.catalog, listed, scope.first_month.first_day(), most)
      else @ledger.candidates(scope.companies, none)
  }

  @ledger.candidates(scope.companies, scope.categories)
}

// The sale with just the returns that are dated before `day`.
fn Replay.as_before(self, day: Date, sale: Sale) -> Sale {
  returned = @returns_of(sale).sum(each => if each.date < day { each.amount } else { 0 })
  Sale { ..sale, returned }
}

fn Replay.returns_of(self, sale: Sale) -> [Return] { @returns.get(sale.purchase.id) else [] }
