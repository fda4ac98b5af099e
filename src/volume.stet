// Rebuilds a customer group's qualifying volume for its year and the one before, and its overall
// change.
import ./calendar { Period, Year, matching_day, period_of }
import ./catalog { Catalog, Coverage }
import ./growth { Comparison, LikeForLike }
import ./ids { Category, ProductId }
import ./index { sum_at }
import ./ledger { Ledger }
import ./money { Amount }
import ./sales { Purchase }
import ./scope { Scope, cover_is_in_listing }
import ./spec/cover { Cover }
import ./spec/entry_figures { figure_in_entries, figure_in_sales, figure_of_sale }
import ./spec/figures { Figure, overall_change_of }

// A sale that qualifies, or is in the overall change, or both. It's compared, for growth, if its
// product qualifies all year and its company counts all year. Otherwise an order that slipped past
// the day of a change would look like growth.
// Its records are borrowed, since one sale may be an entry of many agreements.
pub data Entry {
  purchase: read Purchase,
  returned: Amount,
  period: Period,
  category: read Category,
  qualifies: Bool,
  is_compared: Bool,
  is_overall: Bool,
} where returned <= purchase.amount and (qualifies or not is_compared)

pub fn Entry.net(self) -> Amount { @purchase.amount - @returned }

fn coverage_of(
  product: ProductId,
  scope: Scope,
  catalog: Catalog,
  covered: Set<Category>?,
) -> Coverage {
  proved require every category: Category {
    covered?.has(category) == scope.agreement.categories?.has(category)
  }

  claim is_coverage_of(result, product, scope.cover_in(catalog.listing))

  proof cover_is_in_listing(scope, catalog.listing, covered?.keys(), product)
  catalog.coverage(
    product,
    covered,
    scope.agreement.first_day(),
    scope.classed_on(scope.agreement.last_day()),
  )
}

spec fn is_coverage_of(coverage: Coverage, product: ProductId, cover: Cover) -> Bool {
  (coverage is :every_day) == cover.has_all_year(product)
    and (coverage is not :no_day) == cover.has_some_day(product)
}

// Returns the position of each sale that adds to some figure, just once, and maybe some others.
fn candidates_in(ledger: Ledger, scope: Scope) -> List<Int> {
  spec listing = ledger.catalog.listing
  spec cover = scope.cover_in(listing)
  claim result.all_distinct(at => at)
  claim every at, sale in ledger.sales {
    every figure: Figure {
      result.has(at) or figure_of_sale(sale, figure, scope.members, cover) == 0
    }
  }

  categories = scope.agreement.categories
  (first, last) = (scope.agreement.first_day(), scope.classed_on(scope.agreement.last_day()))
  prove every product: ProductId {
    cover.has_some_day(product) == listing.is_covered_sometime(product, categories, first, last)
  } by {
    cover_is_in_listing(scope, listing, categories, product)
  }

  ledger.candidates(scope.group.companies, categories, first, last)
}

pub fn entries_in(ledger: Ledger, scope: Scope) -> List<Entry> {
  from ledger
  spec cover = scope.cover_in(ledger.catalog.listing)
  claim every figure: Figure {
    figure_in_entries(result, figure) == figure_in_sales(ledger.sales, figure, scope.members, cover)
  }

  last = scope.agreement.last_day()
  covered = scope.agreement.categories.map(listed => Set.of(listed))
  candidates = candidates_in(ledger, scope)
  var entries = List<Entry>(), coverages = Map<ProductId, Coverage>()
  for done, position in candidates {
    invariant every figure: Figure {
      figure_in_entries(entries, figure) == candidates[..done].sum(at => {
        if ledger.sales.get(at) is some(sale) {
          figure_of_sale(sale, figure, scope.members, cover)
        } else {
          0
        }
      })
    }

    invariant every product, known in coverages { is_coverage_of(known, product, cover) }

    sale = ledger.sales[position]
    company = sale.purchase.company
    product = sale.purchase.product
    if not scope.group.companies.has(company) { continue }
    period = period_of(scope.agreement.first_month, sale.purchase.date) else continue
    coverage = coverages.get_or_insert_by(
      product,
      () => coverage_of(product, scope, ledger.catalog, covered),
    )
    if coverage is :no_day { continue }
    day = matching_day(period.year, sale.purchase.date)
      else panic("a day of last year has a match in this one")
    category = scope.category_on(ledger.catalog, product, day)
      else panic("a Ledger only has sales of known products")
    qualifies = (covered?.has(category) else true) and not scope.group.is_away_on(company, day)
    is_overall = not scope.group.is_away_on(company, last)
    if not qualifies and not is_overall { continue }
    entries.push(Entry {
      purchase: sale.purchase,
      returned: sale.returned,
      period,
      category,
      qualifies,
      is_compared: qualifies and coverage is :every_day and not scope.group.is_part_year(company),
      is_overall,
    })
  }

  prove every figure: Figure {
    figure_in_entries(entries, figure)
      == figure_in_sales(ledger.sales, figure, scope.members, cover)
  } by {
    sum_at(ledger.sales, candidates, sale => figure_of_sale(sale, figure, scope.members, cover))
  }

  entries
}

// What qualifies of what was bought in `year` and kept.
pub fn volume_in(entries: [Entry], year: Year) -> Amount {
  claim result.units == figure_in_entries(entries, Figure { year })

  kept_in(entries, year, entry => entry.qualifies)
}

pub fn comparison_in(entries: [Entry]) -> Comparison {
  claim result.like_for_like.volume.units
    == figure_in_entries(entries, Figure { year: :this_year, part: :compared })
  claim result.like_for_like.last_year_volume.units
    == figure_in_entries(entries, Figure { year: :last_year, part: :compared })
  claim result.like_for_like.volume.units <= figure_in_entries(entries, Figure { year: :this_year })
  claim result.overall_change.units
    == overall_change_of(figure => figure_in_entries(entries, figure))

  Comparison {
    like_for_like: LikeForLike {
      volume: kept_in(entries, :this_year, entry => entry.is_compared),
      last_year_volume: kept_in(entries, :last_year, entry => entry.is_compared),
    },
    overall_change: kept_in(entries, :this_year, entry => entry.is_overall)
      - kept_in(entries, :last_year, entry => entry.is_overall),
  }
}

fn kept_in(entries: [Entry], year: Year, counts: pure fn(Entry) -> Bool) -> Amount {
  entries.sum(entry => if entry.period.year == year and counts(entry) { entry.net() } else { 0 })
}
