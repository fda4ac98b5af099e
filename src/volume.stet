// Rebuilds a customer group's qualifying volume for its year and the one before, and its overall
// change.
import time { Date }
import ./agreement { Agreement }
import ./calendar { FirstMonth, Period, Year, last_day, matching_day, period_of, spans_year }
import ./catalog { Catalog, Coverage }
import ./group { Group }
import ./growth { Comparison, LikeForLike }
import ./ids { Category, ProductId }
import ./index { sum_at }
import ./ledger { Ledger }
import ./money { Amount }
import ./sales { Purchase, Sale, are_net_of_returns }
import ./spec/figures { Figure, is_compared, is_ever_covered, overall_change_of }
import ./spec/listing { Listing, category_is_kept }
import ./spec/views { listing_of, members_of }
import ./true_up { Books }

// What an agreement covers. One scope serves both years.
pub data Scope {
  group: Group,
  first_month: FirstMonth,
  categories: List<Category>?,  // With none, every category qualifies.
  is_frozen: Bool = false,  // Whether each product keeps the category that it has on the first day.
}

// The day whose categories apply on `day`.
fn Scope.classed_on(self, day: Date) -> Date {
  if @is_frozen { @first_month.first_day() } else { day }
}

// The records about categories that count.
pub spec fn Scope.view_of(self, listing: Listing) -> Listing {
  if @is_frozen { listing.until(@first_month.first_day()) } else { listing }
}

fn Scope.category_on(self, catalog: Catalog, product: ProductId, day: Date) -> read Category? {
  from catalog, product
  claim if @first_month.first_day() <= day {
    result == @view_of(catalog.listing).category_on(product, day)
  }

  proof category_is_kept(catalog.listing, @first_month.first_day(), product, day)
  catalog.category_on(product, @classed_on(day))
}

// If categories are frozen, a product that's covered on the first day is covered all year.
proof fn covered_in_view(
  scope: Scope,
  listing: Listing,
  covered: List<Category>?,
  product: ProductId,
  last: Date,
) {
  spec first = scope.first_month.first_day()

  require listing.changes.all_distinct(each => (each.product, each.date))
  require spans_year(scope.first_month, first, last)
  require every category: Category { covered?.has(category) == scope.categories?.has(category) }

  claim is_compared(product, scope.view_of(listing), scope.first_month, scope.categories)
    == listing.is_covered_throughout(product, covered, first, scope.classed_on(last))

  claim is_ever_covered(product, scope.view_of(listing), scope.first_month, scope.categories)
    == listing.is_covered_sometime(product, covered, first, scope.classed_on(last))

  prove every date: Date {
    if first <= date {
      scope.view_of(listing).is_covered_on(product, scope.categories, date)
        == listing.is_covered_on(product, covered, scope.classed_on(date))
    }
  } by {
    category_is_kept(listing, first, product, date)
  }
}

// A sale that qualifies, or is in the overall change, or both. It's compared, for growth, if its
// product qualifies all year and its company counts all year. Otherwise an order that slipped past
// the day of a change would look like growth.
// Its records are borrowed, since one sale may be an entry of many agreements.
pub data Entry {
  purchase: read Purchase,
  returned: Amount,
  period: Period,
  category: read Category,
  qualifies: Bool,
  is_compared: Bool,
  is_overall: Bool,
} where returned <= purchase.amount and (qualifies or not is_compared)

pub fn Entry.net(self) -> Amount { @purchase.amount - @returned }

fn Scope.coverage_of(
  self,
  product: ProductId,
  catalog: Catalog,
  covered: Set<Category>?,
) -> Coverage {
  proved require every category: Category { covered?.has(category) == @categories?.has(category) }
  claim @has_coverage(product, @view_of(catalog.listing), result)

  (first, last) = (@first_month.first_day(), last_day(@first_month))
  proof covered_in_view(self, catalog.listing, covered?.keys(), product, last)
  catalog.coverage(product, covered, first, @classed_on(last))
}

spec fn Scope.has_coverage(self, product: ProductId, listing: Listing, coverage: Coverage) -> Bool {
  (coverage is :every_day) == is_compared(product, listing, @first_month, @categories)
    and (coverage is not :no_day) == is_ever_covered(product, listing, @first_month, @categories)
}

pub spec fn cents_among(sales: [Sale], listing: Listing, scope: Scope, figure: Figure) -> Int {
  sales.sum(sale => cents_of(sale, listing, scope, figure))
}

spec fn cents_of(sale: Sale, listing: Listing, scope: Scope, figure: Figure) -> Int {
  company = sale.purchase.company
  if figure.part is :overall {
    if not scope.group.has_on(company, last_day(scope.first_month)) { return 0 }
    return figure.of_overall(
      sale.purchase, sale.returned.units, listing, scope.first_month, scope.categories,
    )
  }

  day = matching_day(figure.year, sale.purchase.date) else return 0
  if not scope.group.has_on(company, day) { return 0 }
  figure.of_purchase(
    sale.purchase,
    sale.returned.units,
    not scope.group.is_part_year(company),
    listing,
    scope.first_month,
    scope.categories,
  )
}

// The sales can stand in for any books that have the same purchases.
pub proof fn sales_match_books(
  sales: [Sale],
  books: Books,
  agreement: Agreement,
  scope: Scope,
  figure: Figure,
) {
  require sales.size == books.purchases.size
  require every at, sale in sales { sale.purchase == books.purchases[at] }
  require figure.measure == :kept_after(books.returns)
    or (figure.measure is :kept and are_net_of_returns(sales, books.purchases, books.returns))
  require scope.first_month == agreement.first_month, scope.categories == agreement.categories
  require scope.group.agrees_with(members_of(books, agreement))

  claim cents_among(sales, listing_of(books), scope, figure)
    == Figure { ..figure, measure: :kept }.in_books(books, agreement)
}

// For the books that they came from, that goes for every measure.
pub proof fn sales_match_all(
  sales: [Sale],
  books: Books,
  agreement: Agreement,
  scope: Scope,
  figure: Figure,
) {
  require are_net_of_returns(sales, books.purchases, books.returns)
  require scope.first_month == agreement.first_month, scope.categories == agreement.categories
  require scope.group.agrees_with(members_of(books, agreement))

  claim cents_among(sales, listing_of(books), scope, figure) == figure.in_books(books, agreement)
}

pub spec fn figure_in(entries: [Entry], figure: Figure) -> Int {
  entries.sum(entry => entry.cents_in(figure))
}

spec fn Entry.cents_in(self, figure: Figure) -> Int {
  if @period.year != figure.year { return 0 }
  if figure.part is :overall {
    return if @is_overall { figure.measure.of(@purchase, @returned.units) } else { 0 }
  }

  if not @qualifies { return 0 }
  figure.of_qualifying(@purchase, @returned.units, @category, @period.quarter, @is_compared)
}

pub spec fn cents_in(entries: [Entry], year: Year) -> Int { figure_in(entries, Figure { year }) }

// Returns the position of each sale that adds to some figure, just once, and maybe some others.
fn candidates_in(ledger: Ledger, scope: Scope) -> List<Int> {
  spec listing = scope.view_of(ledger.catalog.listing)
  claim result.all_distinct(at => at)
  claim every at, sale in ledger.sales {
    every figure: Figure {
      result.has(at) or cents_of(sale, listing, scope, figure) == 0
    }
  }

  (first, last) = (scope.first_month.first_day(), last_day(scope.first_month))
  prove every product: ProductId {
    is_ever_covered(product, listing, scope.first_month, scope.categories)
      == ledger.catalog.listing.is_covered_sometime(
        product,
        scope.categories,
        first,
        scope.classed_on(last),
      )
  } by {
    covered_in_view(scope, ledger.catalog.listing, scope.categories, product, last)
  }

  ledger.candidates(scope.group.companies, scope.categories, first, scope.classed_on(last))
}

pub fn entries_in(ledger: Ledger, scope: Scope) -> List<Entry> {
  from ledger
  spec listing = scope.view_of(ledger.catalog.listing)
  claim every figure: Figure {
    figure_in(result, figure) == cents_among(ledger.sales, listing, scope, figure)
  }

  last = last_day(scope.first_month)
  covered = scope.categories.map(listed => Set.of(listed))
  candidates = candidates_in(ledger, scope)
  var entries = List<Entry>(), coverages = Map<ProductId, Coverage>()
  for done, position in candidates {
    invariant every figure: Figure {
      figure_in(entries, figure) == candidates[..done].sum(at => {
        if ledger.sales.get(at) is some(sale) { cents_of(sale, listing, scope, figure) } else { 0 }
      })
    }

    invariant every product, known in coverages { scope.has_coverage(product, listing, known) }

    sale = ledger.sales[position]
    company = sale.purchase.company
    product = sale.purchase.product
    if not scope.group.companies.has(company) { continue }
    period = period_of(scope.first_month, sale.purchase.date) else continue
    coverage =
      coverages.get_or_insert_by(product, () => scope.coverage_of(product, ledger.catalog, covered))
    if coverage is :no_day { continue }
    day = matching_day(period.year, sale.purchase.date)
      else panic("a day of last year has a match in this one")
    category = scope.category_on(ledger.catalog, product, day)
      else panic("a Ledger only has sales of known products")
    qualifies = (covered?.has(category) else true) and not scope.group.is_away_on(company, day)
    is_overall = not scope.group.is_away_on(company, last)
    if not qualifies and not is_overall { continue }
    entries.push(Entry {
      purchase: sale.purchase,
      returned: sale.returned,
      period,
      category,
      qualifies,
      is_compared: qualifies and coverage is :every_day and not scope.group.is_part_year(company),
      is_overall,
    })
  }

  prove every figure: Figure {
    figure_in(entries, figure) == cents_among(ledger.sales, listing, scope, figure)
  } by {
    sum_at(ledger.sales, candidates, sale => cents_of(sale, listing, scope, figure))
  }

  entries
}

// What qualifies of what was bought in `year` and kept.
pub fn volume_in(entries: [Entry], year: Year) -> Amount {
  claim result.units == cents_in(entries, year)

  kept_in(entries, year, entry => entry.qualifies)
}

pub fn comparison_in(entries: [Entry]) -> Comparison {
  claim result.like_for_like.volume.units
    == figure_in(entries, Figure { year: :this_year, part: :compared })
  claim result.like_for_like.last_year_volume.units
    == figure_in(entries, Figure { year: :last_year, part: :compared })
  claim result.like_for_like.volume.units <= cents_in(entries, :this_year)
  claim result.overall_change.units == overall_change_of(figure => figure_in(entries, figure))

  Comparison {
    like_for_like: LikeForLike {
      volume: kept_in(entries, :this_year, entry => entry.is_compared),
      last_year_volume: kept_in(entries, :last_year, entry => entry.is_compared),
    },
    overall_change: kept_in(entries, :this_year, entry => entry.is_overall)
      - kept_in(entries, :last_year, entry => entry.is_overall),
  }
}

fn kept_in(entries: [Entry], year: Year, counts: pure fn(Entry) -> Bool) -> Amount {
  entries.sum(entry => if entry.period.year == year and counts(entry) { entry.net() } else { 0 })
}
