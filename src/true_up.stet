// The library's entry point: `settle` takes the books, and returns a statement for each agreement.
// `explain` also says how each settlement came about. The terms that their claims use are defined
// in src/spec.

pub module

import format { Flat }
import json { Json }
import time { Date }
import ./agreement as agreements
import ./breakdown
import ./calendar { spans_year }
import ./catalog
import ./causes
import ./explanation { with_explanation }
import ./group
import ./growth { Comparison }
import ./ids
import ./ledger { Ledger }
import ./mix
import ./money
import ./ownership
import ./rebate as rebates
import ./refusal as refusals { unique_ids }
import ./replay as replays { Replay }
import ./sales
import ./spec/explanations { adds_up, is_explained }
import ./spec/faults { has_fault }
import ./spec/statements {
  has_comparison, has_exact_rebate, has_exact_thresholds, has_volumes, is_squared, lists_group,
  lists_quarters, shows_flat_buying, shows_growth, shows_only_real_change,
}
import ./statement { statement_for }
import ./step_figures
import ./threshold
import ./tiers
import ./turns

// The records and values that the books are made of.
pub type Category = ids.Category
pub type Categories = ids.Categories
pub type CompanyId = ids.CompanyId
pub type ProductId = ids.ProductId
pub type Money = money.Money
pub type Amount = money.Amount
pub type Percent = money.Percent
pub type Rate = money.Rate
pub type Product = catalog.Product
pub type Reclassification = catalog.Reclassification
pub type Company = ownership.Company
pub type OwnershipChange = ownership.OwnershipChange
pub type Purchase = sales.Purchase
pub type Return = sales.Return

// The terms of an agreement.
pub type Agreement = agreements.Agreement
pub type Customers = agreements.Customers
pub type GroupBasis = group.GroupBasis
pub type Advance = agreements.Advance
pub type FirstMonth = calendar.FirstMonth
pub type Quarter = calendar.Quarter
pub type Tier = tiers.Tier
pub type Tiers = tiers.Tiers
pub type TierBasis = tiers.TierBasis
pub type Growth = growth.Growth
pub type GrowthTarget = growth.GrowthTarget
pub type GrowthTargets = growth.GrowthTargets
pub type GrowthBasis = growth.GrowthBasis
pub type MixCondition = mix.MixCondition

// The parts of a statement.
pub type LikeForLike = growth.LikeForLike
pub type CompanyVolume = breakdown.CompanyVolume
pub type QuarterVolume = breakdown.QuarterVolume
pub type Rebate = rebates.Rebate
pub type TierResult = rebates.TierResult
pub type GrowthResult = growth.GrowthResult
pub type MixResult = mix.MixResult
pub type Threshold = threshold.Threshold

// The parts of an explanation.
pub type Step = explanation.Step
pub type StepKind = replays.StepKind
pub type StepFigures = step_figures.StepFigures
pub type ComparedFigures = step_figures.ComparedFigures
pub type Turn = turns.Turn
pub type ThresholdKind = turns.ThresholdKind
pub type Cause = causes.Cause

// Why the books were refused.
pub type Refusal = refusals.Refusal
pub type Kind = refusals.Kind
pub type Reason = refusals.Reason

// All that the finance team supplies. The records of each list may be in any order.
pub data Books {
  categories: List<Category>,
  products: List<Product>,
  reclassifications: List<Reclassification> = [],
  companies: List<Company>,
  ownership_changes: List<OwnershipChange> = [],
  purchases: List<Purchase>,
  returns: List<Return> = [],
  agreements: List<Agreement>,
}

pub data Statement {
  agreement: Text,
  first_day: Date,
  last_day: Date,
  volume: Amount,
  last_year_volume: Amount,
  like_for_like: LikeForLike,
  overall_change: Money,
  // The rise that counts, over last year's like-for-like volume if there was any.
  growth: Percent?,
  companies: List<CompanyVolume>,
  quarters: List<QuarterVolume>,
  rebate: Rebate,
  advanced: Amount,
  settlement: Money,  // A top-up is positive, and a clawback is negative.
}

internal fn Statement.comparison(self) -> Comparison {
  Comparison { like_for_like: @like_for_like, overall_change: @overall_change }
}

// The explanation has one step of each kind, in their order.
pub data ExplainedStatement { statement: Statement, explanation: List<Step> }

pub Books is Json
pub Statement is Json
pub ExplainedStatement is Json

// In JSON, the explanation is one more field at the end of the statement.
data FlatStatement { statement: Flat<Statement>, explanation: List<Step> }

pub ExplainedStatement is StandIn {
  fn stand_in(self) -> FlatStatement {
    FlatStatement { statement: Flat(@statement), explanation: @explanation }
  }

  fn from_stand_in(take flat: FlatStatement) -> ExplainedStatement? {
    ExplainedStatement { statement: flat.statement.value, explanation: flat.explanation }
  }
}

// Returns the statements in the order of the agreements, or fails with a `Refusal`.
pub fn settle(books: Books) -> List<Statement> fails Refusal {
  claim if succeeds {
    result.size == books.agreements.size and every at, statement in result {
      is_squared(statement, books.agreements[at])
        and has_exact_thresholds(statement, books.agreements[at])
        and has_exact_rebate(statement, books.agreements[at])
        and spans_year(books.agreements[at].first_month, statement.first_day, statement.last_day)
        and shows_growth(statement)
    }
  }

  claim if succeeds {
    every at, statement in result {
      has_volumes(statement, books, books.agreements[at])
        and has_comparison(statement, books, books.agreements[at])
        and lists_group(statement, books, books.agreements[at])
        and lists_quarters(statement, books, books.agreements[at])
    }
  }

  // Whatever the terms, nobody earns a rebate without buying and keeping something.
  claim if succeeds {
    every each in result { each.volume > 0 or each.rebate.earned == 0 }
  }

  // Flat buying is neither growth nor decline, whatever the mergers and reclassifications.
  claim if succeeds {
    every at, statement in result { shows_flat_buying(statement, books, books.agreements[at]) }
  }

  // Growth is only shown or paid for when purchases really grew, and decline when they really fell.
  claim if succeeds {
    every at, statement in result {
      shows_only_real_change(statement, books, books.agreements[at])
    }
  }

  // A line that was pasted twice never gets to change the money.
  claim if succeeds {
    every each in books.agreements { each.has_distinct_lines() }
  }

  // Books with any fault are refused, and a refusal is true of the record that it names. What makes
  // an agreement's figures too large is left to the tests.
  claim if succeeds {
    every refusal: Refusal { not has_fault(books, refusal) }
  }

  claim if fails Refusal(refusal) {
    has_fault(books, refusal) or any each in books.agreements { refusal == each.too_large() }
  }

  _ = unique_ids(:agreement, books.agreements, each => each.id)
  ledger = Ledger.from_books(books)
  source: ProofOnly<Books> = proof_only(books)
  books.agreements.map(each => statement_for(each, ledger, source))
}

// Returns what `settle` does, with an explanation of each statement. It also refuses an agreement
// if an earlier step is too large.
pub fn explain(books: Books) -> List<ExplainedStatement> fails Refusal {
  claim if succeeds {
    settle(books) returns plain
      and result.size == plain.size
      and every at, each in result { each.statement == plain[at] }
  }

  claim if succeeds {
    every at, each in result { is_explained(each, books, books.agreements[at]) }
  }

  // Not a cent of a settlement is left unexplained.
  claim if succeeds {
    every each in result { adds_up(each) }
  }

  claim if fails Refusal(refusal) {
    has_fault(books, refusal) or any each in books.agreements { refusal == each.too_large() }
  }

  // All are settled first, so that a step that's too large can't hide a later agreement's fault.
  statements = settle(books)
  replay = Replay(Ledger.from_books(books), books)
  var explained = List<ExplainedStatement>()
  for at, statement in take statements {
    explained.push(with_explanation(statement, books.agreements[at], replay))
  }

  explained
}
