// What each figure of a statement has to be, as one sum over the purchases in the books.
import time { Date }
import ../agreement { Agreement }
import ../calendar { FirstMonth, Year, is_in, matching_day, months_from }
import ../ids { Category, CompanyId, ProductId }
import ../sales { Purchase, Return, cents_returned }
import ../true_up { Books }
import ./listing { Listing }
import ./views { listing_of, members_of }

pub spec data Figure { year: Year, part: Part = :whole, measure: Measure = :kept }

pub spec type Part =
  | whole
  | compared
  | overall  // What the overall change is measured on. It's the only part that needn't qualify.
  | categories(List<Category>)
  | company(CompanyId)
  | quarter(Int)

pub spec type Measure =
  | bought
  | returned
  | kept
  | kept_after(List<Return>)  // What would be kept if those were the only returns.

// One pass over all the purchases, so none can count twice or be left out. The group doesn't depend
// on the figure, so both years have the same companies on the same days.
pub spec fn Figure.in_books(self, books: Books, agreement: Agreement) -> Int {
  books.purchases.sum(purchase => @of_record(purchase, books, agreement))
}

pub spec fn Figure.of_record(self, purchase: Purchase, books: Books, agreement: Agreement) -> Int {
  members = members_of(books, agreement)
  returned = cents_returned(books.returns, purchase.id)
  if @part is :overall {
    if not members.has_on(purchase.company, agreement.last_day()) { return 0 }
    return @of_overall(
      purchase,
      returned,
      listing_of(books),
      agreement.first_month,
      agreement.categories,
    )
  }

  day = matching_day(@year, purchase.date) else return 0
  if not members.has_on(purchase.company, day) { return 0 }
  @of_purchase(
    purchase,
    returned,
    members.has_all_year(purchase.company),
    listing_of(books),
    agreement.first_month,
    agreement.categories,
  )
}

// What a purchase by the last day's group adds to the overall part, whatever its own day's
// category.
pub spec fn Figure.of_overall(
  self,
  purchase: Purchase,
  returned: Int,
  listing: Listing,
  first_month: FirstMonth,
  covered: List<Category>?,
) -> Int {
  if not is_in(@year, first_month, purchase.date) { return 0 }
  if not is_ever_covered(purchase.product, listing, first_month, covered) { return 0 }
  @measure.of(purchase, returned)
}

// What a purchase by the group adds. Only its own date matters, and not those of its returns.
pub spec fn Figure.of_purchase(
  self,
  purchase: Purchase,
  returned: Int,
  is_member_all_year: Bool,
  listing: Listing,
  first_month: FirstMonth,
  covered: List<Category>?,
) -> Int {
  if not is_in(@year, first_month, purchase.date) { return 0 }
  day = matching_day(@year, purchase.date) else return 0
  category = listing.category_on(purchase.product, day) else return 0
  if covered is some(listed) and not listed.has(category) { return 0 }
  quarter = months_from(first_month, purchase.date).floor_mod(12) / 3 + 1
  compared = is_member_all_year and is_compared(purchase.product, listing, first_month, covered)
  @of_qualifying(purchase, returned, category, quarter, compared)
}

// Growth is measured on the products that the agreement covers on every day of its year.
pub spec fn is_compared(
  product: ProductId,
  listing: Listing,
  first_month: FirstMonth,
  covered: List<Category>?,
) -> Bool {
  every date: Date {
    if is_in(:this_year, first_month, date) { listing.is_covered_on(product, covered, date) }
  }
}

// The overall change has the products that the agreement covers on any day of its year.
pub spec fn is_ever_covered(
  product: ProductId,
  listing: Listing,
  first_month: FirstMonth,
  covered: List<Category>?,
) -> Bool {
  any date: Date {
    is_in(:this_year, first_month, date) and listing.is_covered_on(product, covered, date)
  }
}

// What a purchase adds if it qualifies in the figure's year.
pub spec fn Figure.of_qualifying(
  self,
  purchase: Purchase,
  returned: Int,
  category: Category,
  quarter: Int,
  compared: Bool,
) -> Int {
  is_in_part = match @part {
    :whole => true
    :compared => compared
    :overall => false
    :categories(listed) => listed.has(category)
    :company(id) => purchase.company == id
    :quarter(number) => quarter == number
  }

  if is_in_part { @measure.of(purchase, returned) } else { 0 }
}

pub spec fn Measure.of(self, purchase: Purchase, returned: Int) -> Int {
  match self {
    :bought => purchase.amount.units
    :returned => returned
    :kept => purchase.amount.units - returned
    :kept_after(sent_back) => purchase.amount.units - cents_returned(sent_back, purchase.id)
  }
}

// `cents` says what each figure is.
pub spec fn overall_change_of(cents: fn(Figure) -> Int) -> Int {
  cents(Figure { year: :this_year, part: :overall })
    - cents(Figure { year: :last_year, part: :overall })
}
