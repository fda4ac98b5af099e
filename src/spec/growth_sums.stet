// What growth is measured on, as sums of what some buyers bought and kept. These don't go through
// `Figure`, so they're a second account of the like-for-like volumes and the overall change.
import ../agreement { Agreement }
import ../calendar { Year, is_in }
import ../ids { ProductId }
import ../sales { Purchase, cents_returned }
import ../true_up { Books }
import ./members { Members }
import ./views { cover_of, members_of }

// Like for like is measured on the companies that count all year, and the overall change on the
// last day's. They only differ with `:while_owned`.
pub spec type Buyers = all_year | on_last_day

// What `buyers` bought in `year` and kept, of the products that are picked, in whatever category.
pub spec fn cents_kept(
  books: Books,
  members: Members,
  buyers: Buyers,
  year: Year,
  picks: fn(ProductId) -> Bool,
) -> Int {
  books.purchases.sum(purchase => {
    if picks(purchase.product) { kept_of(purchase, books, members, buyers, year) } else { 0 }
  })
}

spec fn kept_of(
  purchase: Purchase,
  books: Books,
  members: Members,
  buyers: Buyers,
  year: Year,
) -> Int {
  is_buyer = match buyers {
    :all_year => members.has_all_year(purchase.company)
    :on_last_day => members.has_on(purchase.company, members.agreement.last_day())
  }

  if is_buyer and is_in(year, members.agreement.first_month, purchase.date) {
    purchase.amount.units - cents_returned(books.returns, purchase.id)
  } else {
    0
  }
}

// What the companies that count all year bought in `year` and kept, of the products that are
// compared.
pub spec fn like_for_like_cents(books: Books, agreement: Agreement, year: Year) -> Int {
  cents_kept(books, members_of(books, agreement), :all_year, year, product => {
    cover_of(books, agreement).has_all_year(product)
  })
}

// How much more the last day's group bought and kept than last year, of the products that the
// agreement covers on any day.
pub spec fn overall_change_cents(books: Books, agreement: Agreement) -> Int {
  overall_cents(books, agreement, :this_year) - overall_cents(books, agreement, :last_year)
}

spec fn overall_cents(books: Books, agreement: Agreement, year: Year) -> Int {
  cents_kept(books, members_of(books, agreement), :on_last_day, year, product => {
    cover_of(books, agreement).has_some_day(product)
  })
}

// `buyers` bought and kept as much of each product as last year, on any days and through any of
// their companies.
pub spec fn is_flat(books: Books, members: Members, buyers: Buyers) -> Bool {
  every product: ProductId {
    cents_kept(books, members, buyers, :this_year, each => each == product)
      == cents_kept(books, members, buyers, :last_year, each => each == product)
  }
}
