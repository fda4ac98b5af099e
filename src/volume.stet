// Rebuilds a customer group's qualifying volume for its year and the one before, and its overall
// change.
import ./calendar { Year }
import ./entry { CoverageCache, Entry, entry_for, is_cache_of }
import ./ids { ProductId }
import ./index { sum_at }
import ./ledger { Ledger }
import ./mix { MixCondition }
import ./money { Amount }
import ./scope { Scope, cover_is_in_listing }
import ./spec/columns { Column, column_in }
import ./spec/entry_figures { figure_in_entries, figure_in_sales, figure_of_sale }
import ./spec/figures { Figure }
import ./step_figures { StepFigures, figures_of }

// Returns the position of each sale that adds to some figure, just once, and maybe some others.
fn candidates_in(ledger: Ledger, scope: Scope) -> List<Int> {
  spec listing = ledger.catalog.listing
  spec cover = scope.cover_in(listing)
  claim result.all_distinct(at => at)
  claim every at, sale in ledger.sales {
    every figure: Figure {
      result.has(at) or figure_of_sale(sale, figure, scope.members, cover) == 0
    }
  }

  categories = scope.agreement.categories
  (first, last) = (scope.agreement.first_day(), scope.classed_on(scope.last_day))
  prove every product: ProductId {
    cover.has_some_day(product) == listing.is_covered_sometime(product, categories, first, last)
  } by {
    cover_is_in_listing(scope, listing, categories, product)
  }

  ledger.candidates(scope.group.companies, categories, first, last)
}

pub fn entries_in(ledger: Ledger, scope: Scope) -> List<Entry> {
  from ledger
  spec cover = scope.cover_in(ledger.catalog.listing)
  claim every figure: Figure {
    figure_in_entries(result, figure) == figure_in_sales(ledger.sales, figure, scope.members, cover)
  }

  candidates = candidates_in(ledger, scope)
  var entries = List<Entry>(), cache: CoverageCache = Map()
  for done, position in candidates {
    invariant every figure: Figure {
      figure_in_entries(entries, figure) == candidates[..done].sum(at => {
        if ledger.sales.get(at) is some(sale) {
          figure_of_sale(sale, figure, scope.members, cover)
        } else {
          0
        }
      })
    }

    invariant is_cache_of(cache, cover)

    entry = entry_for(ledger.sales[position], scope, ledger.catalog, edit cache) else continue
    entries.push(entry)
  }

  prove every figure: Figure {
    figure_in_entries(entries, figure)
      == figure_in_sales(ledger.sales, figure, scope.members, cover)
  } by {
    sum_at(ledger.sales, candidates, sale => figure_of_sale(sale, figure, scope.members, cover))
  }

  entries
}

// What qualifies of what was bought in `year` and kept.
pub fn volume_in(entries: [Entry], year: Year) -> Amount {
  claim result.units == figure_in_entries(entries, Figure { year })

  entries.sum(entry => if entry.period.year == year and entry.qualifies { entry.kept } else { 0 })
}

pub fn figures_in(entries: [Entry], mix: [MixCondition]) -> StepFigures {
  claim result.mix.size == mix.size
  claim every column: Column { result.cents_in(column) == column_in(entries, column, mix) }
  claim result.like_for_like.volume <= result.volume

  figures_of(entries, mix, entry => entry, entry => entry.kept)
}
