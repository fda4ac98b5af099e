// The books that each step of an explanation settles.
import ../agreement { Agreement }
import ../replay { StepKind }
import ../true_up { Books }
import ./figures { Figure }

pub spec fn books_at(step: StepKind, books: Books, agreement: Agreement) -> Books {
  first = agreement.first_day()
  ownership_changes = books.ownership_changes.filter(change => change.date <= first)
  reclassifications = books.reclassifications.filter(change => change.date <= first)
  early_returns = books.returns.filter(each => each.date < first)
  match step {
    :purchases => Books { ..books, ownership_changes, reclassifications, returns: early_returns }
    :ownership => Books { ..books, reclassifications, returns: early_returns }
    :reclassifications => Books { ..books, returns: early_returns }
    :returns => books
  }
}

// The last two steps count the same purchases, so both can be read from the whole of the books.
pub proof fn last_steps_differ_by_returns(books: Books, agreement: Agreement, figure: Figure) {
  spec earlier = books_at(:reclassifications, books, agreement)

  require figure.measure is :kept

  claim Figure { ..figure, measure: :kept_after(books.returns) }.in_books(books, agreement)
    == figure.in_books(books, agreement)
  claim Figure { ..figure, measure: :kept_after(earlier.returns) }.in_books(books, agreement)
    == figure.in_books(earlier, agreement)
}
