// The library's entry point: `settle` takes the books, and returns a statement for each agreement.
// `explain` also says how each settlement came about.

pub module

import format { Flat }
import json { Json }
import time { Date }
import ./agreement as agreements
import ./breakdown { by_company, by_quarter }
import ./calendar { last_day, spans_year }
import ./catalog { Catalog }
import ./causes
import ./explanation { are_judged, have_causes, have_effects, have_figures, steps_for }
import ./group
import ./growth { Comparison }
import ./ids
import ./ledger { Ledger, has_wrong_name }
import ./mix
import ./money
import ./ownership { Ownership }
import ./rebate as rebates { assess, growth_shown, is_earned_exactly, is_judged_exactly }
import ./refusal as refusals { has_two, unique_ids }
import ./replay as replays { Replay }
import ./sales { net_of_returns }
import ./scope { Scope }
import ./spec/entry_figures { figure_in_entries }
import ./spec/figures { Figure }
import ./spec/growth_lemmas
import ./spec/growth_sums { Buyers, is_flat, like_for_like_cents, overall_change_cents }
import ./spec/views { cover_of, is_ledger_of, listing_of, members_of, register_of }
import ./step_figures
import ./threshold
import ./tiers
import ./turns
import ./volume { entries_in, figures_in, volume_in }

// The records and values that the books are made of.
pub type Category = ids.Category
pub type Categories = ids.Categories
pub type CompanyId = ids.CompanyId
pub type ProductId = ids.ProductId
pub type Money = money.Money
pub type Amount = money.Amount
pub type Percent = money.Percent
pub type Rate = money.Rate
pub type Product = catalog.Product
pub type Reclassification = catalog.Reclassification
pub type Company = ownership.Company
pub type OwnershipChange = ownership.OwnershipChange
pub type Purchase = sales.Purchase
pub type Return = sales.Return

// The terms of an agreement.
pub type Agreement = agreements.Agreement
pub type Customers = agreements.Customers
pub type GroupBasis = group.GroupBasis
pub type Advance = agreements.Advance
pub type FirstMonth = calendar.FirstMonth
pub type Quarter = calendar.Quarter
pub type Tier = tiers.Tier
pub type Tiers = tiers.Tiers
pub type TierBasis = tiers.TierBasis
pub type Growth = growth.Growth
pub type GrowthTarget = growth.GrowthTarget
pub type GrowthTargets = growth.GrowthTargets
pub type GrowthBasis = growth.GrowthBasis
pub type MixCondition = mix.MixCondition

// The parts of a statement.
pub type LikeForLike = growth.LikeForLike
pub type CompanyVolume = breakdown.CompanyVolume
pub type QuarterVolume = breakdown.QuarterVolume
pub type Rebate = rebates.Rebate
pub type TierResult = rebates.TierResult
pub type GrowthResult = growth.GrowthResult
pub type MixResult = mix.MixResult
pub type Threshold = threshold.Threshold

// The parts of an explanation.
pub type Step = explanation.Step
pub type StepKind = replays.StepKind
pub type StepFigures = step_figures.StepFigures
pub type ComparedFigures = step_figures.ComparedFigures
pub type Turn = turns.Turn
pub type ThresholdKind = turns.ThresholdKind
pub type Cause = causes.Cause

// Why the books were refused.
pub type Refusal = refusals.Refusal
pub type Kind = refusals.Kind
pub type Reason = refusals.Reason

// All that the finance team supplies. The records of each list may be in any order.
pub data Books {
  categories: List<Category>,
  products: List<Product>,
  reclassifications: List<Reclassification> = [],
  companies: List<Company>,
  ownership_changes: List<OwnershipChange> = [],
  purchases: List<Purchase>,
  returns: List<Return> = [],
  agreements: List<Agreement>,
}

pub data Statement {
  agreement: Text,
  first_day: Date,
  last_day: Date,
  volume: Amount,
  last_year_volume: Amount,
  like_for_like: LikeForLike,
  overall_change: Money,
  // The rise that counts, over last year's like-for-like volume if there was any.
  growth: Percent?,
  companies: List<CompanyVolume>,
  quarters: List<QuarterVolume>,
  rebate: Rebate,
  advanced: Amount,
  settlement: Money,  // A top-up is positive, and a clawback is negative.
}

internal fn Statement.comparison(self) -> Comparison {
  Comparison { like_for_like: @like_for_like, overall_change: @overall_change }
}

// The explanation has one step of each kind, in their order.
pub data ExplainedStatement { statement: Statement, explanation: List<Step> }

pub Books is Json
pub Statement is Json
pub ExplainedStatement is Json

// In JSON, the explanation is one more field at the end of the statement.
data FlatStatement { statement: Flat<Statement>, explanation: List<Step> }

pub ExplainedStatement is StandIn {
  fn stand_in(self) -> FlatStatement {
    FlatStatement { statement: Flat(@statement), explanation: @explanation }
  }

  fn from_stand_in(take flat: FlatStatement) -> ExplainedStatement? {
    ExplainedStatement { statement: flat.statement.value, explanation: flat.explanation }
  }
}

// Returns the statements in the order of the agreements, or fails with a `Refusal`.
pub fn settle(books: Books) -> List<Statement> fails Refusal {
  claim if succeeds {
    result.size == books.agreements.size and every at, statement in result {
      is_squared(statement, books.agreements[at])
        and has_exact_thresholds(statement, books.agreements[at])
        and has_exact_rebate(statement, books.agreements[at])
        and spans_year(books.agreements[at].first_month, statement.first_day, statement.last_day)
        and shows_growth(statement)
    }
  }

  claim if succeeds {
    every at, statement in result {
      has_volumes(statement, books, books.agreements[at])
        and has_comparison(statement, books, books.agreements[at])
        and lists_group(statement, books, books.agreements[at])
        and lists_quarters(statement, books, books.agreements[at])
    }
  }

  // Whatever the terms, nobody earns a rebate without buying and keeping something.
  claim if succeeds {
    every each in result { each.volume > 0 or each.rebate.earned == 0 }
  }

  // Flat buying is neither growth nor decline, whatever the mergers and reclassifications.
  claim if succeeds {
    every at, statement in result { shows_flat_buying(statement, books, books.agreements[at]) }
  }

  // Growth is only shown or paid for when purchases really grew, and decline when they really fell.
  claim if succeeds {
    every at, statement in result {
      shows_only_real_change(statement, books, books.agreements[at])
    }
  }

  // A line that was pasted twice never gets to change the money.
  claim if succeeds {
    every each in books.agreements { each.has_distinct_lines() }
  }

  // Books with any fault are refused, and a refusal is true of the record that it names. What makes
  // an agreement's figures too large is left to the tests.
  claim if succeeds {
    every refusal: Refusal { not has_fault(books, refusal) }
  }

  claim if fails Refusal(refusal) {
    has_fault(books, refusal) or any each in books.agreements { refusal == each.too_large() }
  }

  _ = unique_ids(:agreement, books.agreements, each => each.id)
  ledger = ledger_of(books)
  source: ProofOnly<Books> = proof_only(books)
  books.agreements.map(each => statement_for(each, ledger, source))
}

// Returns what `settle` does, with an explanation of each statement. It also refuses an agreement
// if an earlier step is too large.
pub fn explain(books: Books) -> List<ExplainedStatement> fails Refusal {
  claim if succeeds {
    settle(books) returns plain
      and result.size == plain.size
      and every at, each in result { each.statement == plain[at] }
  }

  claim if succeeds {
    every at, each in result { is_explained(each, books, books.agreements[at]) }
  }

  // Not a cent of a settlement is left unexplained.
  claim if succeeds {
    every each in result { adds_up(each) }
  }

  claim if fails Refusal(refusal) {
    has_fault(books, refusal) or any each in books.agreements { refusal == each.too_large() }
  }

  // All are settled first, so that a step that's too large can't hide a later agreement's fault.
  statements = settle(books)
  replay = Replay(ledger_of(books), books)
  var explained = List<ExplainedStatement>()
  for at, statement in take statements {
    explained.push(with_explanation(statement, books.agreements[at], replay))
  }

  explained
}

spec fn is_explained(explained: ExplainedStatement, books: Books, agreement: Agreement) -> Bool {
  steps = explained.explanation
  have_figures(steps, books, agreement)
    and are_judged(steps, agreement)
    and have_effects(steps, explained.statement.advanced)
    and have_causes(steps)
}

spec fn adds_up(explained: ExplainedStatement) -> Bool {
  explained.explanation.sum(step => step.effect.units) == explained.statement.settlement.units
}

fn with_explanation(
  take statement: Statement,
  agreement: Agreement,
  replay: Replay,
) -> ExplainedStatement {
  proved require is_squared(statement, agreement),
    has_exact_thresholds(statement, agreement),
    has_exact_rebate(statement, agreement)
  proved require has_volumes(statement, replay.books, agreement),
    has_comparison(statement, replay.books, agreement)
  claim if succeeds { result.statement == old statement and adds_up(result) }
  claim if succeeds { is_explained(result, replay.books, agreement) }
  claim if fails Refusal(refusal) { refusal == agreement.too_large() }

  steps = steps_for(agreement, statement.advanced, replay)
  proof explanation.ends_as_settled(
    steps,
    replay.books,
    agreement,
    statement.rebate,
    statement.comparison(),
  )
  ExplainedStatement { statement, explanation: steps }
}

fn ledger_of(books: Books) -> Ledger {
  claim if succeeds { is_ledger_of(result, books) }
  claim if succeeds {
    every refusal: Refusal { not has_trading_fault(books, refusal) }
  }

  claim if fails Refusal(refusal) { has_trading_fault(books, refusal) }

  Ledger(
    Ownership(books.companies, books.ownership_changes),
    Catalog(books.categories, books.products, books.reclassifications),
    net_of_returns(books.purchases, books.returns),
  )
}

spec fn has_fault(books: Books, refusal: Refusal) -> Bool {
  has_trading_fault(books, refusal)
    or (refusal.kind is :agreement
      and refusal.reason is :listed_twice
      and has_two(books.agreements, each => each.id == refusal.id))
    or any each in books.agreements {
      each.has_fault(register_of(books), listing_of(books), refusal)
    }
}

spec fn has_trading_fault(books: Books, refusal: Refusal) -> Bool {
  register_of(books).has_fault(refusal)
    or listing_of(books).has_fault(refusal)
    or sales.has_fault(books.purchases, books.returns, refusal)
    or any each in books.purchases {
      has_wrong_name(each, register_of(books), listing_of(books), refusal)
    }
}

// The advances plus the settlement equal the earned rebate. So nobody is asked for more than they
// were given, or is topped up by more than they earned.
spec fn is_squared(statement: Statement, agreement: Agreement) -> Bool {
  paid = agreement.advances.sum(advance => advance.amount.units)
  statement.agreement == agreement.id
    and statement.advanced.units == paid
    and paid + statement.settlement.units == statement.rebate.earned.units
    and -paid <= statement.settlement.units <= statement.rebate.earned.units
}

spec fn has_exact_thresholds(statement: Statement, agreement: Agreement) -> Bool {
  is_judged_exactly(statement.rebate, agreement, statement.volume.units, statement.comparison())
}

spec fn has_exact_rebate(statement: Statement, agreement: Agreement) -> Bool {
  is_earned_exactly(statement.rebate, agreement, statement.volume.units, statement.comparison())
}

spec fn shows_growth(statement: Statement) -> Bool {
  base = statement.like_for_like.last_year_volume.units
  shown = statement.growth else return base == 0
  base > 0 and growth.is_shown_exactly(shown, base + statement.comparison().cents_risen(), base)
}

// That goes for the last day's group, and also for the companies that count all year.
spec fn shows_flat_buying(statement: Statement, books: Books, agreement: Agreement) -> Bool {
  every buyers: Buyers {
    if is_flat(books, members_of(books, agreement), buyers) {
      shows_no_growth(statement, agreement) and shows_no_decline(statement)
    }
  }
}

spec fn shows_only_real_change(statement: Statement, books: Books, agreement: Agreement) -> Bool {
  change = overall_change_cents(books, agreement)
  (change > 0 or shows_no_growth(statement, agreement))
    and (change < 0 or shows_no_decline(statement))
}

// No growth is shown, no target that asks for growth is met, and no rise is paid on.
spec fn shows_no_growth(statement: Statement, agreement: Agreement) -> Bool {
  (statement.growth else 0) <= 0
    and (every target in statement.rebate.growth_targets {
      target.growth <= 0 or not target.is_met()
    })
    and (agreement.growth_basis is :whole_volume or statement.rebate.for_growth == 0)
}

spec fn shows_no_decline(statement: Statement) -> Bool { (statement.growth else 0) >= 0 }

// Each year's volume, and each mix's part of this year's, is what the books add up to.
spec fn has_volumes(statement: Statement, books: Books, agreement: Agreement) -> Bool {
  statement.volume.units == Figure { year: :this_year }.in_books(books, agreement)
    and statement.last_year_volume.units == Figure { year: :last_year }.in_books(books, agreement)
    and every each in statement.rebate.mix {
      part = Figure { year: :this_year, part: :categories(each.categories) }
      each.threshold.actual.units == part.in_books(books, agreement)
    }
}

spec fn has_comparison(statement: Statement, books: Books, agreement: Agreement) -> Bool {
  like_for_like = statement.like_for_like
  like_for_like.volume.units == like_for_like_cents(books, agreement, :this_year)
    and like_for_like.last_year_volume.units == like_for_like_cents(books, agreement, :last_year)
    and statement.overall_change.units == overall_change_cents(books, agreement)
}

// Just the companies of the group are listed, once each and in order, with their own volumes.
spec fn lists_group(statement: Statement, books: Books, agreement: Agreement) -> Bool {
  listed = statement.companies
  (every company: CompanyId {
    members_of(books, agreement).has_some_day(company)
      == any each in listed { each.company == company }
  })
    and (every at in 1..listed.size { listed[at - 1].company < listed[at].company })
    and every each in listed {
      each.agrees_with(figure => figure.in_books(books, agreement))
    }
}

spec fn lists_quarters(statement: Statement, books: Books, agreement: Agreement) -> Bool {
  statement.quarters.size == 4 and every at, each in statement.quarters {
    each.quarter == at + 1
      and each.advanced.units == agreement.cents_advanced_in(at + 1)
      and each.agrees_with(figure => figure.in_books(books, agreement))
  }
}

fn statement_for(agreement: Agreement, ledger: Ledger, books: ProofOnly<Books>) -> Statement {
  proved require is_ledger_of(ledger, books)
  claim if succeeds {
    is_squared(result, agreement) and has_exact_thresholds(result, agreement)
  }

  claim if succeeds {
    spans_year(agreement.first_month, result.first_day, result.last_day)
  }

  claim if succeeds { has_exact_rebate(result, agreement) }
  claim if succeeds { result.volume > 0 or result.rebate.earned == 0 }
  claim if succeeds { shows_growth(result) }
  claim if succeeds { has_volumes(result, books, agreement) }
  claim if succeeds { has_comparison(result, books, agreement) }
  claim if succeeds { shows_flat_buying(result, books, agreement) }
  claim if succeeds { shows_only_real_change(result, books, agreement) }
  claim if succeeds { lists_group(result, books, agreement) }
  claim if succeeds { lists_quarters(result, books, agreement) }
  claim if succeeds { agreement.has_distinct_lines() }
  claim if succeeds {
    every refusal: Refusal {
      not agreement.has_fault(register_of(books), listing_of(books), refusal)
    }
  }

  claim if fails Refusal(refusal) {
    agreement.has_fault(register_of(books), listing_of(books), refusal)
      or refusal == agreement.too_large()
  }

  agreement.check_names(ledger)
  agreement.check_repeats()
  scope = Scope(agreement, ledger.ownership)
  entries = entries_in(ledger, scope)

  // From here on, a sum over the entries is the same sum over the books.
  prove every figure: Figure {
    figure_in_entries(entries, figure) == figure.in_books(books, agreement)
  }

  figures = figures_in(entries, agreement.mix)
  comparison = figures.comparison()
  proof growth_lemmas.figures_are_the_sums(figures, books, agreement)
  spec members = members_of(books, agreement)
  prove if is_flat(books, members, :on_last_day) { comparison.overall_change == 0 } by {
    growth_lemmas.flat_for_any_products(
      books,
      members,
      :on_last_day,
      product => cover_of(books, agreement).has_some_day(product),
    )
  }

  prove if is_flat(books, members, :all_year) { comparison.like_for_like.rise() == 0 } by {
    growth_lemmas.flat_for_any_products(
      books,
      members,
      :all_year,
      product => cover_of(books, agreement).has_all_year(product),
    )
  }

  prove every buyers: Buyers {
    if is_flat(books, members, buyers) { comparison.cents_risen() == 0 }
  } by {
    cases buyers
  }

  rebate = assess(agreement, figures)
  advanced = agreement.advanced()
  Statement {
    agreement: agreement.id,
    first_day: agreement.first_day(),
    last_day: agreement.last_day(),
    volume: figures.volume,
    last_year_volume: volume_in(entries, :last_year),
    like_for_like: comparison.like_for_like,
    overall_change: comparison.overall_change,
    growth: growth_shown(agreement, comparison),
    companies: by_company(scope.group.companies, entries),
    quarters: by_quarter(agreement, entries),
    rebate,
    advanced,
    settlement: rebate.earned - advanced,
  }
}
