// Promises that README.md makes about one purchase. Nothing calls these proofs, and they aren't
// leftovers: each says something of `Figure.of_record`, and the claims on `settle` say that a
// statement's figures are sums of that.
import ../agreement { Agreement }
import ../sales { Purchase, cents_returned }
import ../true_up { Books }
import ./figures { Figure, overall_change_of }
import ./register { group_is_kept }
import ./views { register_of }

// Whatever the mergers and reclassifications, the same purchase a year later adds just as much to
// this year's volume as the first did to last year's.
pub proof fn a_repeat_adds_the_same_to_both_years(
  books: Books,
  agreement: Agreement,
  first: Purchase,
  repeat: Purchase,
) {
  require repeat.company == first.company,
    repeat.product == first.product,
    repeat.amount == first.amount
  require cents_returned(books.returns, repeat.id) == cents_returned(books.returns, first.id)
  require repeat.date.year == first.date.year + 1,
    repeat.date.month == first.date.month,
    repeat.date.day == first.date.day
  claim Figure { year: :this_year }.of_record(repeat, books, agreement)
    == Figure { year: :last_year }.of_record(first, books, agreement)
}

// With `:while_owned`, no later takeover earns on a purchase, and no later sale claws it back.
pub proof fn later_changes_leave_a_purchase_alone(
  books: Books,
  agreement: Agreement,
  purchase: Purchase,
) {
  spec so_far = Books {
    ..books,
    ownership_changes: register_of(books).until(purchase.date).changes,
  }

  require agreement.group_basis is :while_owned
  require books.ownership_changes.all_distinct(each => (each.company, each.date))

  claim Figure { year: :this_year }.of_record(purchase, books, agreement)
    == Figure { year: :this_year }.of_record(purchase, so_far, agreement)

  group_is_kept(register_of(books), purchase.date, agreement.customers, purchase.date)
}

// A growth target's bracket relies on this: a like-for-like purchase adds as much to the overall
// change.
pub proof fn what_is_compared_is_overall(books: Books, agreement: Agreement, purchase: Purchase) {
  spec added = Figure { year: :this_year, part: :compared }.of_record(purchase, books, agreement)

  claim added == 0
    or added == overall_change_of(figure => figure.of_record(purchase, books, agreement))
}
