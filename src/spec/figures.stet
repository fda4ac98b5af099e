// What each figure of a statement has to be, as one sum over the purchases in the books.
import ../agreement { Agreement }
import ../calendar { Year, is_in, matching_day, months_from }
import ../ids { Category, CompanyId }
import ../sales { Purchase, Return, cents_returned }
import ../true_up { Books }
import ./cover { Cover }
import ./members { Members }
import ./views { cover_of, members_of }

pub spec data Figure { year: Year, part: Part = :whole, measure: Measure = :kept }

pub spec type Part =
  | whole     // All that qualifies.
  | compared  // What like for like is measured on.
  | overall   // What the overall change is measured on.
  | categories(List<Category>)
  | company(CompanyId)
  | quarter(Int)

pub spec type Measure =
  | bought
  | returned
  | kept
  | kept_after(List<Return>)  // What would be kept if those were the only returns.

// One pass over all the purchases, so none can count twice or be left out. The group doesn't depend
// on the figure, so both years have the same companies on the same days.
pub spec fn Figure.in_books(self, books: Books, agreement: Agreement) -> Int {
  books.purchases.sum(purchase => @of_record(purchase, books, agreement))
}

// What one of the books' purchases adds.
pub spec fn Figure.of_record(self, purchase: Purchase, books: Books, agreement: Agreement) -> Int {
  returned = cents_returned(books.returns, purchase.id)
  @of_purchase(purchase, returned, members_of(books, agreement), cover_of(books, agreement))
}

// What a purchase adds if `returned` cents of it came back, on whatever dates.
pub spec fn Figure.of_purchase(
  self,
  purchase: Purchase,
  returned: Int,
  members: Members,
  cover: Cover,
) -> Int {
  standing = standing_in(@year, purchase, members, cover) else return 0
  if @part.has(standing) { @measure.of(purchase, returned) } else { 0 }
}

// All that decides which parts of its year a purchase is in.
pub spec data Standing {
  company: CompanyId,
  category: Category?,
  quarter: Int,
  qualifies: Bool,
  is_compared: Bool,
  is_overall: Bool,
}

// Returns none if the purchase wasn't made in `year`.
spec fn standing_in(year: Year, purchase: Purchase, members: Members, cover: Cover) -> Standing? {
  agreement = members.agreement
  (company, product) = (purchase.company, purchase.product)
  if not is_in(year, agreement.first_month, purchase.date) { return none }
  day = try matching_day(year, purchase.date)
  qualifies = members.has_on(company, day) and cover.has_on(product, day)
  Standing {
    company,
    category: cover.listing.category_on(product, day),
    quarter: months_from(agreement.first_month, purchase.date).floor_mod(12) / 3 + 1,
    qualifies,
    is_compared: qualifies and members.has_all_year(company) and cover.has_all_year(product),
    is_overall: members.has_on(company, agreement.last_day()) and cover.has_some_day(product),
  }
}

pub spec fn Part.has(self, standing: Standing) -> Bool {
  match self {
    :whole => standing.qualifies
    :compared => standing.is_compared
    :overall => standing.is_overall
    :categories(listed) => standing.qualifies and standing.category is some(own) and listed.has(own)
    :company(id) => standing.qualifies and standing.company == id
    :quarter(number) => standing.qualifies and standing.quarter == number
  }
}

pub spec fn Measure.of(self, purchase: Purchase, returned: Int) -> Int {
  match self {
    :bought => purchase.amount.units
    :returned => returned
    :kept => purchase.amount.units - returned
    :kept_after(sent_back) => purchase.amount.units - cents_returned(sent_back, purchase.id)
  }
}

// `cents` says what each figure is.
pub spec fn overall_change_of(cents: fn(Figure) -> Int) -> Int {
  cents(Figure { year: :this_year, part: :overall })
    - cents(Figure { year: :last_year, part: :overall })
}
