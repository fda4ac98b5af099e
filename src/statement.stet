// Builds one agreement's statement.
import ./agreement { Agreement }
import ./breakdown { by_company, by_quarter }
import ./calendar { spans_year }
import ./ledger { Ledger }
import ./rebate { assess, growth_shown }
import ./refusal { Refusal }
import ./scope { Scope }
import ./spec/entry_figures { figure_in_entries, sales_stand_in_for_books }
import ./spec/figures { Figure }
import ./spec/growth_lemmas { figures_are_the_sums, flat_buying_is_no_rise }
import ./spec/statements {
  has_comparison, has_exact_rebate, has_exact_thresholds, has_volumes, is_squared, lists_group,
  lists_quarters, shows_flat_buying, shows_growth, shows_only_real_change,
}
import ./spec/views { is_ledger_of, listing_of, register_of }
import ./true_up { Books, Statement }
import ./volume { entries_in, figures_in, volume_in }

pub fn statement_for(agreement: Agreement, ledger: Ledger, books: ProofOnly<Books>) -> Statement {
  proved require is_ledger_of(ledger, books)
  claim if succeeds {
    is_squared(result, agreement) and has_exact_thresholds(result, agreement)
  }

  claim if succeeds {
    spans_year(agreement.first_month, result.first_day, result.last_day)
  }

  claim if succeeds { has_exact_rebate(result, agreement) }
  claim if succeeds { result.volume > 0 or result.rebate.earned == 0 }
  claim if succeeds { shows_growth(result) }
  claim if succeeds { has_volumes(result, books, agreement) }
  claim if succeeds { has_comparison(result, books, agreement) }
  claim if succeeds { shows_flat_buying(result, books, agreement) }
  claim if succeeds { shows_only_real_change(result, books, agreement) }
  claim if succeeds { lists_group(result, books, agreement) }
  claim if succeeds { lists_quarters(result, books, agreement) }
  claim if succeeds { agreement.has_distinct_lines() }
  claim if succeeds {
    every refusal: Refusal {
      not agreement.has_fault(register_of(books), listing_of(books), refusal)
    }
  }

  claim if fails Refusal(refusal) {
    agreement.has_fault(register_of(books), listing_of(books), refusal)
      or refusal == agreement.too_large()
  }

  agreement.check_names(ledger)
  agreement.check_repeats()
  scope = Scope(agreement, ledger.ownership)
  entries = entries_in(ledger, scope)
  figures = figures_in(entries, agreement.mix)
  comparison = figures.comparison()

  // From here on, a sum over the entries is the same sum over the books.
  prove every figure: Figure {
    figure_in_entries(entries, figure) == figure.in_books(books, agreement)
  } by {
    sales_stand_in_for_books(ledger.sales, figure.measure, books, agreement, figure)
  }

  proof figures_are_the_sums(figures, books, agreement)
  proof flat_buying_is_no_rise(comparison, books, agreement)

  rebate = assess(agreement, figures)
  advanced = agreement.advanced()
  Statement {
    agreement: agreement.id,
    first_day: agreement.first_day(),
    last_day: agreement.last_day(),
    volume: figures.volume,
    last_year_volume: volume_in(entries, :last_year),
    like_for_like: comparison.like_for_like,
    overall_change: comparison.overall_change,
    growth: growth_shown(agreement, comparison),
    companies: by_company(scope.group.companies, entries),
    quarters: by_quarter(agreement, entries),
    rebate,
    advanced,
    settlement: rebate.earned - advanced,
  }
}
