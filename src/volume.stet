// Rebuilds the qualifying volume of a customer group, for its year and the one before.
import time { Date }
import ./agreement { Agreement }
import ./calendar { FirstMonth, Period, Year, last_day, matching_day, period_of, spans_year }
import ./catalog { Catalog, Listing, category_is_kept }
import ./figures { Figure, is_compared, is_ever_covered, listing_of, members_of }
import ./group { Group }
import ./growth { LikeForLike }
import ./ids { Category, ProductId }
import ./index { sum_at }
import ./ledger { Ledger }
import ./money { Amount }
import ./sales { Sale, are_net_of_returns }
import ./true_up { Books }

// What an agreement covers. One scope serves both years.
pub data Scope {
  group: Group,
  first_month: FirstMonth,
  categories: List<Category>?,  // With none, every category qualifies.
  is_frozen: Bool = false,  // Whether each product keeps the category that it has on the first day.
}

// The day whose categories apply on `day`.
fn Scope.classed_on(self, day: Date) -> Date {
  if @is_frozen { @first_month.first_day() } else { day }
}

// The records about categories that count.
pub spec fn Scope.view_of(self, listing: Listing) -> Listing {
  if @is_frozen { listing.until(@first_month.first_day()) } else { listing }
}

fn Scope.category_on(self, catalog: Catalog, product: ProductId, day: Date) -> read Category? {
  claim if @first_month.first_day() <= day {
    result == @view_of(catalog.listing).category_on(product, day)
  }

  proof category_is_kept(catalog.listing, @first_month.first_day(), product, day)
  catalog.category_on(product, @classed_on(day))
}

// If categories are frozen, a product that's covered on the first day is covered all year.
proof fn covered_in_view(
  scope: Scope,
  listing: Listing,
  covered: List<Category>?,
  product: ProductId,
  last: Date,
) {
  spec first = scope.first_month.first_day()

  require listing.changes.all_distinct(each => (each.product, each.date))
  require spans_year(scope.first_month, first, last)
  require every category: Category { covered?.has(category) == scope.categories?.has(category) }

  claim is_compared(product, scope.view_of(listing), scope.first_month, scope.categories)
    == every date: Date {
      if first <= date <= scope.classed_on(last) { listing.is_covered_on(product, covered, date) }
    }

  claim is_ever_covered(product, scope.view_of(listing), scope.first_month, scope.categories)
    == listing.is_covered_between(product, covered, first, scope.classed_on(last))

  prove every date: Date {
    if first <= date {
      scope.view_of(listing).is_covered_on(product, scope.categories, date)
        == listing.is_covered_on(product, covered, scope.classed_on(date))
    }
  } by {
    category_is_kept(listing, first, product, date)
  }
}

// A sale that qualifies. It's compared, for growth, if its product qualifies all year and its
// company counts all year. Otherwise an order that slipped past the day of a change would look like
// growth.
pub data Entry { sale: Sale, period: Period, category: Category, is_compared: Bool }

pub spec fn qualifying_cents(sales: [Sale], listing: Listing, scope: Scope, figure: Figure) -> Int {
  sales.sum(sale => cents_of(sale, listing, scope, figure))
}

spec fn cents_of(sale: Sale, listing: Listing, scope: Scope, figure: Figure) -> Int {
  company = sale.purchase.company
  day = matching_day(figure.year, sale.purchase.date) else return 0
  if not scope.group.has_on(company, day) { return 0 }
  figure.of_purchase(
    sale.purchase,
    sale.returned.units,
    not scope.group.is_part_year(company),
    listing,
    scope.first_month,
    scope.categories,
  )
}

// The sales can stand in for any books that have the same purchases.
pub proof fn sales_match_books(
  sales: [Sale],
  books: Books,
  agreement: Agreement,
  last: Date,
  scope: Scope,
  figure: Figure,
) {
  require sales.size == books.purchases.size
  require every at, sale in sales { sale.purchase == books.purchases[at] }
  require figure.measure == :kept_after(books.returns)
    or (figure.measure is :kept and are_net_of_returns(sales, books.purchases, books.returns))
  require scope.first_month == agreement.first_month, scope.categories == agreement.categories
  require scope.group.agrees_with(members_of(books, agreement, last))

  claim qualifying_cents(sales, listing_of(books), scope, figure)
    == Figure { ..figure, measure: :kept }.in_books(books, agreement, last)
}

// For the books that they came from, that goes for every measure.
pub proof fn sales_match_all(
  sales: [Sale],
  books: Books,
  agreement: Agreement,
  last: Date,
  scope: Scope,
  figure: Figure,
) {
  require are_net_of_returns(sales, books.purchases, books.returns)
  require scope.first_month == agreement.first_month, scope.categories == agreement.categories
  require scope.group.agrees_with(members_of(books, agreement, last))

  claim qualifying_cents(sales, listing_of(books), scope, figure)
    == figure.in_books(books, agreement, last)
}

pub spec fn figure_in(entries: [Entry], figure: Figure) -> Int {
  entries.sum(entry => {
    if entry.period.year == figure.year {
      figure.of_qualifying(
        entry.sale.purchase, entry.sale.returned.units, entry.category, entry.period.quarter,
        entry.is_compared,
      )
    } else {
      0
    }
  })
}

pub spec fn cents_in(entries: [Entry], year: Year) -> Int { figure_in(entries, Figure { year }) }

// Returns the position of each sale that adds to some figure, just once, and maybe some others.
fn candidates_in(ledger: Ledger, scope: Scope) -> List<Int> {
  spec listing = scope.view_of(ledger.catalog.listing)
  claim result.all_distinct(at => at)
  claim every at, sale in ledger.sales {
    every figure: Figure {
      result.has(at) or cents_of(sale, listing, scope, figure) == 0
    }
  }

  (first, last) = (scope.first_month.first_day(), last_day(scope.first_month))
  prove every product: ProductId {
    is_ever_covered(product, listing, scope.first_month, scope.categories)
      == ledger.catalog.listing.is_covered_between(
        product,
        scope.categories,
        first,
        scope.classed_on(last),
      )
  } by {
    covered_in_view(scope, ledger.catalog.listing, scope.categories, product, last)
  }

  ledger.candidates(scope.group.companies, scope.categories, first, scope.classed_on(last))
}

pub fn entries_in(ledger: Ledger, scope: Scope) -> List<Entry> {
  spec listing = scope.view_of(ledger.catalog.listing)
  claim every figure: Figure {
    figure_in(result, figure) == qualifying_cents(ledger.sales, listing, scope, figure)
  }

  (first, last) = (scope.first_month.first_day(), last_day(scope.first_month))
  covered = scope.categories.map(listed => Set.of(listed))
  prove every product: ProductId {
    is_compared(product, listing, scope.first_month, scope.categories) == every date: Date {
      if first <= date <= scope.classed_on(last) {
        ledger.catalog.listing.is_covered_on(product, covered?.keys(), date)
      }
    }
  } by {
    covered_in_view(scope, ledger.catalog.listing, covered?.keys(), product, last)
  }

  candidates = candidates_in(ledger, scope)
  var entries = List<Entry>(), compared = Map<ProductId, Bool>()
  for done, position in candidates {
    invariant every figure: Figure {
      figure_in(entries, figure) == candidates[..done].sum(at => {
        if ledger.sales.get(at) is some(sale) { cents_of(sale, listing, scope, figure) } else { 0 }
      })
    }

    invariant every product, answer in compared {
      answer == is_compared(product, listing, scope.first_month, scope.categories)
    }

    sale = ledger.sales[position]
    if not scope.group.companies.has(sale.purchase.company) { continue }
    period = period_of(scope.first_month, sale.purchase.date) else continue
    day = matching_day(period.year, sale.purchase.date)
      else panic("a day of last year has a match in this one")
    if scope.group.is_away_on(sale.purchase.company, day) { continue }
    category = scope.category_on(ledger.catalog, sale.purchase.product, day)
      else panic("a Ledger only has sales of known products")
    if scope.categories is some(listed) and not listed.has(category) { continue }
    is_all_year = compared.get_or_insert_by(sale.purchase.product, () => {
      ledger.catalog.is_covered_throughout(
        sale.purchase.product,
        covered,
        first,
        scope.classed_on(last),
      )
    })

    entries.push(Entry {
      sale,
      period,
      category,
      is_compared: is_all_year and not scope.group.is_part_year(sale.purchase.company),
    })
  }

  prove every figure: Figure {
    figure_in(entries, figure) == qualifying_cents(ledger.sales, listing, scope, figure)
  } by {
    sum_at(ledger.sales, candidates, sale => cents_of(sale, listing, scope, figure))
  }

  entries
}

// What was bought in `year` and kept.
pub fn volume_in(entries: [Entry], year: Year) -> Amount {
  claim result.units == cents_in(entries, year)

  entries.sum(entry => if entry.period.year == year { entry.sale.net() } else { 0 })
}

pub fn like_for_like_in(entries: [Entry]) -> LikeForLike {
  claim result.volume.units == figure_in(entries, Figure { year: :this_year, part: :compared })
  claim result.last_year_volume.units
    == figure_in(entries, Figure { year: :last_year, part: :compared })
  claim result.volume.units <= cents_in(entries, :this_year)

  LikeForLike {
    volume: compared_in(entries, :this_year),
    last_year_volume: compared_in(entries, :last_year),
  }
}

fn compared_in(entries: [Entry], year: Year) -> Amount {
  entries.sum(entry => if entry.is_compared and entry.period.year == year {
    entry.sale.net()
  } else {
    0
  })
}
