// The books that each step of an explanation settles. Only claims use this.
import ./agreement { Agreement }
import ./replay { StepKind }
import ./true_up { Books }

pub spec fn books_at(step: StepKind, books: Books, agreement: Agreement) -> Books {
  first = agreement.first_month.first_day()
  ownership_changes = books.ownership_changes.filter(change => change.date <= first)
  reclassifications = books.reclassifications.filter(change => change.date <= first)
  early_returns = books.returns.filter(each => each.date < first)
  match step {
    :purchases => Books { ..books, ownership_changes, reclassifications, returns: early_returns }
    :ownership => Books { ..books, reclassifications, returns: early_returns }
    :reclassifications => Books { ..books, returns: early_returns }
    :returns => books
  }
}
