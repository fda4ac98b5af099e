// Rebuilds the qualifying volume of a customer group, for its year and the one before.
import time { Date }
import ./calendar { FirstMonth, Period, Year, last_day, matching_day, period_of }
import ./catalog { Listing }
import ./figures { Figure, is_compared }
import ./growth { LikeForLike }
import ./ids { Category, CompanyId, ProductId }
import ./index { sum_at }
import ./ledger { Ledger }
import ./money { Amount }
import ./sales { Sale }

// What an agreement covers. One scope serves both years.
pub data Scope {
  companies: Set<CompanyId>,
  first_month: FirstMonth,
  categories: List<Category>?,  // With none, every category qualifies.
  is_frozen: Bool = false,  // Whether each product keeps the category that it has on the first day.
}

// The day whose categories apply on `day`.
fn Scope.classed_on(self, day: Date) -> Date {
  if @is_frozen { @first_month.first_day() } else { day }
}

// A sale that qualifies. It's compared, for growth, if its product qualifies all year.
pub data Entry { sale: Sale, period: Period, category: Category, is_compared: Bool }

pub spec fn qualifying_cents(sales: [Sale], listing: Listing, scope: Scope, figure: Figure) -> Int {
  sales.sum(sale => cents_of(sale, listing, scope, figure))
}

spec fn cents_of(sale: Sale, listing: Listing, scope: Scope, figure: Figure) -> Int {
  if not scope.companies.has(sale.purchase.company) { return 0 }
  figure.of_purchase(
    sale.purchase, sale.returned.units, listing, scope.first_month, scope.categories,
  )
}

pub spec fn figure_in(entries: [Entry], figure: Figure) -> Int {
  entries.sum(entry => {
    if entry.period.year == figure.year {
      figure.of_qualifying(
        entry.sale.purchase, entry.sale.returned.units, entry.category, entry.period.quarter,
        entry.is_compared,
      )
    } else {
      0
    }
  })
}

pub spec fn cents_in(entries: [Entry], year: Year) -> Int { figure_in(entries, Figure { year }) }

pub fn qualifying_entries(ledger: Ledger, scope: Scope) -> List<Entry> {
  claim every figure: Figure {
    figure_in(result, figure)
      == qualifying_cents(ledger.sales, ledger.catalog.listing, scope, figure)
  }

  entries_among(ledger.candidates(scope.companies, scope.categories), ledger, scope)
}

// `candidates` has the position of each sale that might qualify.
pub fn entries_among(candidates: [Int], ledger: Ledger, scope: Scope) -> List<Entry> {
  spec listing = ledger.catalog.listing
  (first, last) = (scope.first_month.first_day(), last_day(scope.first_month))
  covered = scope.categories.map(listed => Set.of(listed))
  prove every product: ProductId {
    is_compared(product, listing, scope.first_month, scope.categories) == every date: Date {
      if first <= date <= last { listing.is_covered_on(product, covered?.keys(), date) }
    }
  }

  var entries = List<Entry>(), compared = Map<ProductId, Bool>()
  for done, position in candidates {
    invariant every figure: Figure {
      figure_in(entries, figure) == candidates[..done].sum(at => {
        if ledger.sales.get(at) is some(sale) { cents_of(sale, listing, scope, figure) } else { 0 }
      })
    }

    invariant every product, answer in compared {
      answer == is_compared(product, listing, scope.first_month, scope.categories)
    }

    sale = ledger.sales[position]
    if not scope.companies.has(sale.purchase.company) { continue }
    period = period_of(scope.first_month, sale.purchase.date) else continue
    day = matching_day(period.year, sale.purchase.date)
      else panic("a day of last year has a match in this one")
    category = ledger.catalog.category_on(sale.purchase.product, scope.classed_on(day))
      else panic("a Ledger only has sales of known products")
    if scope.categories is some(listed) and not listed.has(category) { continue }
    is_all_year = compared.get_or_insert_by(sale.purchase.product, () => {
      ledger.catalog.is_covered_throughout(
        sale.purchase.product,
        covered,
        first,
        scope.classed_on(last),
      )
    })

    entries.push(Entry { sale, period, category, is_compared: is_all_year })
  }

  prove every figure: Figure {
    figure_in(entries, figure) == qualifying_cents(ledger.sales, listing, scope, figure)
  } by {
    sum_at(ledger.sales, candidates, sale => cents_of(sale, listing, scope, figure))
  }

  entries
}

// What was bought in `year` and kept.
pub fn volume_in(entries: [Entry], year: Year) -> Amount {
  claim result.units == cents_in(entries, year)

  entries.sum(entry => if entry.period.year == year { entry.sale.net() } else { 0 })
}

pub fn like_for_like_in(entries: [Entry]) -> LikeForLike {
  claim result.volume.units == figure_in(entries, Figure { year: :this_year, part: :compared })
  claim result.last_year_volume.units
    == figure_in(entries, Figure { year: :last_year, part: :compared })
  claim result.volume.units <= cents_in(entries, :this_year)

  LikeForLike {
    volume: compared_in(entries, :this_year),
    last_year_volume: compared_in(entries, :last_year),
  }
}

fn compared_in(entries: [Entry], year: Year) -> Amount {
  entries.sum(entry => if entry.is_compared and entry.period.year == year {
    entry.sale.net()
  } else {
    0
  })
}
