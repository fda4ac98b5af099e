// Classes each sale under an agreement, by the figures that it goes into.
import ./calendar { Period, matching_day, period_of }
import ./catalog { Catalog, Coverage }
import ./ids { Category, ProductId }
import ./money { Amount }
import ./sales { Purchase, Sale }
import ./scope { Scope }
import ./spec/cover { Cover }
import ./spec/entry_figures { figure_of_entry, figure_of_sale }
import ./spec/figures { Figure }

// An amount that an agreement counts, and what decides the figures that it goes into. It qualifies,
// or is in the overall change, or both.
pub data Entry {
  purchase: read Purchase,  // It's borrowed, since many agreements may count one purchase.
  kept: Amount,  // The sale's net, except at a step of an explanation that leaves returns out.
  period: Period,
  category: read Category,
  qualifies: Bool,

  // It's in the like-for-like volume if its product and its company both count all year. Otherwise
  // an order that slipped past the day of a change would look like growth.
  is_compared: Bool,
  is_overall: Bool,
} where kept <= purchase.amount and (qualifies or not is_compared)

// The coverage of each product that has been looked up under one scope.
pub type CoverageCache = Map<ProductId, Coverage>

pub spec fn is_cache_of(cache: CoverageCache, cover: Cover) -> Bool {
  every product, coverage in cache { cover.has_coverage(product, coverage) }
}

// Returns none for a sale that's in no figure. It's inline because it runs for every candidate of
// every agreement, and most may be another group's.
pub inline fn entry_for(
  sale: Sale,
  scope: Scope,
  catalog: Catalog,
  edit cache: CoverageCache,
) -> Entry? {
  from sale, catalog
  spec cover = scope.cover_in(catalog.listing)
  proved require is_cache_of(cache, cover)
  claim is_cache_of(cache, cover)
  claim every figure: Figure {
    figure_of_sale(sale, figure, scope.members, cover)
      == if result is some(entry) { figure_of_entry(entry, figure) } else { 0 }
  }

  if not scope.group.companies.has(sale.purchase.company) { return none }
  period = try period_of(scope.agreement.first_month, sale.purchase.date)
  product = sale.purchase.product
  coverage = cache.get_or_insert_by(product, () => scope.coverage_of(product, catalog))
  if coverage is :no_day { return none }
  entry = classify(sale, period, coverage, scope, catalog)
  if entry.qualifies or entry.is_overall { entry } else { none }
}

// The sale's company is in the group on some day of the year, and its product is covered on some.
fn classify(
  sale: Sale,
  period: Period,
  coverage: Coverage,
  scope: Scope,
  catalog: Catalog,
) -> Entry {
  from sale, catalog

  company = sale.purchase.company
  day = matching_day(period.year, sale.purchase.date)
    else panic("a day of last year has a match in this one")
  category = scope.category_on(catalog, sale.purchase.product, day)
    else panic("a Ledger only has sales of known products")
  qualifies = scope.covers(category) and not scope.group.is_away_on(company, day)
  Entry {
    purchase: sale.purchase,
    kept: sale.net(),
    period,
    category,
    qualifies,
    is_compared: qualifies and coverage is :every_day and not scope.group.is_part_year(company),
    is_overall: not scope.group.is_away_on(company, scope.last_day),
  }
}
