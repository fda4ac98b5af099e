// What each figure of a statement has to be, as one sum over the purchases in the books. Only
// claims use this.
import time { Date }
import ../agreement { Agreement }
import ../calendar { FirstMonth, Year, is_in, matching_day, months_from }
import ../ids { Category, CompanyId, ProductId }
import ../ledger { Ledger }
import ../sales { Purchase, Return, are_net_of_returns, cents_returned }
import ../true_up { Books }
import ./listing { Listing }
import ./members { Members }
import ./register { Register, group_is_kept }

pub spec data Figure { year: Year, part: Part = :whole, measure: Measure = :kept }

pub spec type Part =
  | whole
  | compared
  | overall  // What the overall change is measured on. It's the only part that needn't qualify.
  | categories(List<Category>)
  | company(CompanyId)
  | quarter(Int)

pub spec type Measure =
  | bought
  | returned
  | kept
  | kept_after(List<Return>)  // What would be kept if those were the only returns.

// One pass over all the purchases, so none can count twice or be left out. The group doesn't depend
// on the figure, so both years have the same companies on the same days.
pub spec fn Figure.in_books(self, books: Books, agreement: Agreement) -> Int {
  books.purchases.sum(purchase => @of_record(purchase, books, agreement))
}

spec fn Figure.of_record(self, purchase: Purchase, books: Books, agreement: Agreement) -> Int {
  members = members_of(books, agreement)
  returned = cents_returned(books.returns, purchase.id)
  if @part is :overall {
    if not members.has_on(purchase.company, agreement.last_day()) { return 0 }
    return @of_overall(
      purchase,
      returned,
      listing_of(books),
      agreement.first_month,
      agreement.categories,
    )
  }

  day = matching_day(@year, purchase.date) else return 0
  if not members.has_on(purchase.company, day) { return 0 }
  @of_purchase(
    purchase,
    returned,
    members.has_all_year(purchase.company),
    listing_of(books),
    agreement.first_month,
    agreement.categories,
  )
}

// What a purchase by the last day's group adds to the overall part, whatever its own day's
// category.
pub spec fn Figure.of_overall(
  self,
  purchase: Purchase,
  returned: Int,
  listing: Listing,
  first_month: FirstMonth,
  covered: List<Category>?,
) -> Int {
  if not is_in(@year, first_month, purchase.date) { return 0 }
  if not is_ever_covered(purchase.product, listing, first_month, covered) { return 0 }
  @measure.of(purchase, returned)
}

// What a purchase by the group adds. Only its own date matters, and not those of its returns.
pub spec fn Figure.of_purchase(
  self,
  purchase: Purchase,
  returned: Int,
  is_member_all_year: Bool,
  listing: Listing,
  first_month: FirstMonth,
  covered: List<Category>?,
) -> Int {
  if not is_in(@year, first_month, purchase.date) { return 0 }
  day = matching_day(@year, purchase.date) else return 0
  category = listing.category_on(purchase.product, day) else return 0
  if covered is some(listed) and not listed.has(category) { return 0 }
  quarter = months_from(first_month, purchase.date).floor_mod(12) / 3 + 1
  compared = is_member_all_year and is_compared(purchase.product, listing, first_month, covered)
  @of_qualifying(purchase, returned, category, quarter, compared)
}

// Growth is measured on the products that the agreement covers on every day of its year.
pub spec fn is_compared(
  product: ProductId,
  listing: Listing,
  first_month: FirstMonth,
  covered: List<Category>?,
) -> Bool {
  every date: Date {
    if is_in(:this_year, first_month, date) { listing.is_covered_on(product, covered, date) }
  }
}

// The overall change has the products that the agreement covers on any day of its year.
pub spec fn is_ever_covered(
  product: ProductId,
  listing: Listing,
  first_month: FirstMonth,
  covered: List<Category>?,
) -> Bool {
  any date: Date {
    is_in(:this_year, first_month, date) and listing.is_covered_on(product, covered, date)
  }
}

// What a purchase adds if it qualifies in the figure's year.
pub spec fn Figure.of_qualifying(
  self,
  purchase: Purchase,
  returned: Int,
  category: Category,
  quarter: Int,
  compared: Bool,
) -> Int {
  is_in_part = match @part {
    :whole => true
    :compared => compared
    :overall => false
    :categories(listed) => listed.has(category)
    :company(id) => purchase.company == id
    :quarter(number) => quarter == number
  }

  if is_in_part { @measure.of(purchase, returned) } else { 0 }
}

pub spec fn Measure.of(self, purchase: Purchase, returned: Int) -> Int {
  match self {
    :bought => purchase.amount.units
    :returned => returned
    :kept => purchase.amount.units - returned
    :kept_after(sent_back) => purchase.amount.units - cents_returned(sent_back, purchase.id)
  }
}

// Whatever the mergers and reclassifications, the same purchase a year later adds just as much to
// this year's volume as the first did to last year's.
pub proof fn a_repeat_is_no_growth(
  books: Books,
  agreement: Agreement,
  first: Purchase,
  repeat: Purchase,
) {
  require repeat.company == first.company,
    repeat.product == first.product,
    repeat.amount == first.amount
  require cents_returned(books.returns, repeat.id) == cents_returned(books.returns, first.id)
  require repeat.date.year == first.date.year + 1,
    repeat.date.month == first.date.month,
    repeat.date.day == first.date.day
  claim Figure { year: :this_year }.of_record(repeat, books, agreement)
    == Figure { year: :last_year }.of_record(first, books, agreement)
}

// With `:while_owned`, no later takeover earns on a purchase, and no later sale claws it back.
pub proof fn later_changes_leave_a_purchase_alone(
  books: Books,
  agreement: Agreement,
  purchase: Purchase,
) {
  spec so_far = Books {
    ..books,
    ownership_changes: register_of(books).until(purchase.date).changes,
  }

  require agreement.group_basis is :while_owned
  require books.ownership_changes.all_distinct(each => (each.company, each.date))

  claim Figure { year: :this_year }.of_record(purchase, books, agreement)
    == Figure { year: :this_year }.of_record(purchase, so_far, agreement)

  group_is_kept(register_of(books), purchase.date, agreement.customers, purchase.date)
}

// A growth target's bracket relies on this: a like-for-like purchase adds as much to the overall
// change.
pub proof fn what_is_compared_is_overall(books: Books, agreement: Agreement, purchase: Purchase) {
  spec added = Figure { year: :this_year, part: :compared }.of_record(purchase, books, agreement)

  claim added == 0
    or added == overall_change_of(figure => figure.of_record(purchase, books, agreement))
}

// Like for like is measured on the companies that count all year, and the overall change on the
// last day's. They only differ with `:while_owned`.
pub spec type Buyers = all_year | on_last_day

// What `buyers` bought in `year` and kept, of the products that are picked, in whatever category.
pub spec fn cents_kept(
  books: Books,
  members: Members,
  buyers: Buyers,
  year: Year,
  picks: fn(ProductId) -> Bool,
) -> Int {
  books.purchases.sum(purchase => {
    if picks(purchase.product) { kept_of(purchase, books, members, buyers, year) } else { 0 }
  })
}

spec fn kept_of(
  purchase: Purchase,
  books: Books,
  members: Members,
  buyers: Buyers,
  year: Year,
) -> Int {
  is_buyer = match buyers {
    :all_year => members.has_all_year(purchase.company)
    :on_last_day => members.has_on(purchase.company, members.agreement.last_day())
  }

  if is_buyer and is_in(year, members.agreement.first_month, purchase.date) {
    purchase.amount.units - cents_returned(books.returns, purchase.id)
  } else {
    0
  }
}

// What the companies that count all year bought in `year` and kept, of the products that are
// compared.
pub spec fn like_for_like_cents(books: Books, agreement: Agreement, year: Year) -> Int {
  cents_kept(books, members_of(books, agreement), :all_year, year, product => {
    is_compared(product, listing_of(books), agreement.first_month, agreement.categories)
  })
}

// How much more the last day's group bought and kept than last year, of the products that the
// agreement covers on any day.
pub spec fn overall_change_cents(books: Books, agreement: Agreement) -> Int {
  overall_cents(books, agreement, :this_year) - overall_cents(books, agreement, :last_year)
}

spec fn overall_cents(books: Books, agreement: Agreement, year: Year) -> Int {
  cents_kept(books, members_of(books, agreement), :on_last_day, year, product => {
    is_ever_covered(product, listing_of(books), agreement.first_month, agreement.categories)
  })
}

// Every purchase that's compared also qualifies, in either year.
pub proof fn compared_purchases_qualify(books: Books, agreement: Agreement, year: Year) {
  claim Figure { year, part: :compared }.in_books(books, agreement)
    == like_for_like_cents(books, agreement, year)
}

pub proof fn overall_parts_give_the_change(books: Books, agreement: Agreement) {
  claim overall_change_cents(books, agreement)
    == overall_change_of(figure => figure.in_books(books, agreement))
}

// `cents` says what each figure is.
pub spec fn overall_change_of(cents: fn(Figure) -> Int) -> Int {
  cents(Figure { year: :this_year, part: :overall })
    - cents(Figure { year: :last_year, part: :overall })
}

// `buyers` bought and kept as much of each product as last year, on any days and through any of
// their companies.
pub spec fn is_flat(books: Books, members: Members, buyers: Buyers) -> Bool {
  every product: ProductId {
    cents_kept(books, members, buyers, :this_year, each => each == product)
      == cents_kept(books, members, buyers, :last_year, each => each == product)
  }
}

// Flat buying is flat for any choice of products, so long as it's the same in both years.
pub proof fn flat_for_any_products(
  books: Books,
  members: Members,
  buyers: Buyers,
  picks: fn(ProductId) -> Bool,
) {
  require is_flat(books, members, buyers)
  claim cents_kept(books, members, buyers, :this_year, picks)
    == cents_kept(books, members, buyers, :last_year, picks)

  picked = books.purchases.map(purchase => purchase.product).filter(picks)
  prove every purchase in books.purchases {
    picked.has(purchase.product) == picks(purchase.product)
  }

  flat_for_listed_products(books, members, buyers, picked)
}

proof fn flat_for_listed_products(
  books: Books,
  members: Members,
  buyers: Buyers,
  products: [ProductId],
) {
  require is_flat(books, members, buyers)
  decreases products.size
  claim cents_kept(books, members, buyers, :this_year, each => products.has(each))
    == cents_kept(books, members, buyers, :last_year, each => products.has(each))

  last = products.last() else return
  others = products[..products.size - 1]
  flat_for_listed_products(books, members, buyers, others)
  prove every year: Year {
    cents_kept(books, members, buyers, year, each => products.has(each))
      == cents_kept(books, members, buyers, year, each => others.has(each))
        + if others.has(last) {
          0
        } else {
          cents_kept(books, members, buyers, year, each => each == last)
        }
  }
}

pub spec fn register_of(books: Books) -> Register {
  Register { companies: books.companies, changes: books.ownership_changes }
}

pub spec fn members_of(books: Books, agreement: Agreement) -> Members {
  Members { register: register_of(books), agreement }
}

pub spec fn listing_of(books: Books) -> Listing {
  Listing {
    categories: books.categories,
    products: books.products,
    changes: books.reclassifications,
  }
}

pub spec fn is_ledger_of(ledger: Ledger, books: Books) -> Bool {
  ledger.ownership.register == register_of(books)
    and ledger.catalog.listing == listing_of(books)
    and are_net_of_returns(ledger.sales, books.purchases, books.returns)
}
