// Rebuilds the qualifying volume of a customer group, for its year and the one before.
import ./calendar { FirstMonth, Period, Year, is_in, matching_day, period_of }
import ./catalog { Catalog }
import ./ids { Category, CompanyId }
import ./ledger { Ledger }
import ./money { Amount }
import ./sales { Sale }

// What an agreement covers. One scope serves both years, so they're compared like for like.
pub data Scope {
  companies: Set<CompanyId>,
  first_month: FirstMonth,
  categories: List<Category>?,  // With none, every category qualifies.
}

// A sale that qualifies.
pub data Entry { sale: Sale, period: Period, category: Category }

// Whether a sale belongs in a year's volume. Only the date of the purchase matters.
pub spec fn counts(sale: Sale, catalog: Catalog, scope: Scope, year: Year) -> Bool {
  scope.companies.has(sale.purchase.company)
    and is_in(year, scope.first_month, sale.purchase.date)
    and matching_day(year, sale.purchase.date) is some(day)
    and catalog.category_on(sale.purchase.product, day) is some(category)
    and (if scope.categories is some(listed) { listed.has(category) } else { true })
}

// One pass over all the sales in the books, so none can count twice or be left out.
pub spec fn qualifying_cents(sales: [Sale], catalog: Catalog, scope: Scope, year: Year) -> Int {
  sales.sum(sale => if counts(sale, catalog, scope, year) { net_cents(sale) } else { 0 })
}

spec fn net_cents(sale: Sale) -> Int { sale.purchase.amount.units - sale.returned.units }

pub spec fn cents_in(entries: [Entry], year: Year) -> Int {
  entries.sum(entry => if entry.period.year == year { net_cents(entry.sale) } else { 0 })
}

pub fn qualifying_entries(ledger: Ledger, scope: Scope) -> List<Entry> {
  claim every year: Year {
    cents_in(result, year) == qualifying_cents(ledger.sales, ledger.catalog, scope, year)
  }

  sales = ledger.sales_to(scope.companies)
  var entries = List<Entry>()
  for done, sale in sales {
    invariant every year: Year {
      cents_in(entries, year) == qualifying_cents(sales[..done], ledger.catalog, scope, year)
    }

    period = period_of(scope.first_month, sale.purchase.date) else continue
    day = matching_day(period.year, sale.purchase.date)
      else panic("a day of last year has a match in this one")
    category = ledger.catalog.category_on(sale.purchase.product, day)
      else panic("a Ledger only has sales of known products")
    if scope.categories is some(listed) and not listed.has(category) { continue }
    entries.push(Entry { sale, period, category })
  }

  entries
}

// What was bought in `year` and kept.
pub fn volume_in(entries: [Entry], year: Year) -> Amount {
  claim result.units == cents_in(entries, year)

  entries.sum(entry => if entry.period.year == year { entry.sale.net() } else { 0 })
}
