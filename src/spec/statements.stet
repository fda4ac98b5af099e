// What `settle` promises of each statement, in terms of the books' own records.
import ../agreement { Agreement }
import ../growth
import ../ids { CompanyId }
import ../rebate { is_earned_exactly, is_judged_exactly }
import ../true_up { Books, Statement }
import ./figures { Figure }
import ./growth_sums { Buyers, is_flat, like_for_like_cents, overall_change_cents }
import ./views { members_of }

// The advances plus the settlement equal the earned rebate. So nobody is asked for more than they
// were given, or is topped up by more than they earned.
pub spec fn is_squared(statement: Statement, agreement: Agreement) -> Bool {
  paid = agreement.advances.sum(advance => advance.amount.units)
  statement.agreement == agreement.id
    and statement.advanced.units == paid
    and paid + statement.settlement.units == statement.rebate.earned.units
    and -paid <= statement.settlement.units <= statement.rebate.earned.units
}

pub spec fn has_exact_thresholds(statement: Statement, agreement: Agreement) -> Bool {
  is_judged_exactly(statement.rebate, agreement, statement.volume.units, statement.comparison())
}

pub spec fn has_exact_rebate(statement: Statement, agreement: Agreement) -> Bool {
  is_earned_exactly(statement.rebate, agreement, statement.volume.units, statement.comparison())
}

pub spec fn shows_growth(statement: Statement) -> Bool {
  base = statement.like_for_like.last_year_volume.units
  shown = statement.growth else return base == 0
  base > 0 and growth.is_shown_exactly(shown, base + statement.comparison().cents_risen(), base)
}

// That goes for the last day's group, and also for the companies that count all year.
pub spec fn shows_flat_buying(statement: Statement, books: Books, agreement: Agreement) -> Bool {
  every buyers: Buyers {
    if is_flat(books, members_of(books, agreement), buyers) {
      shows_no_growth(statement, agreement) and shows_no_decline(statement)
    }
  }
}

pub spec fn shows_only_real_change(
  statement: Statement,
  books: Books,
  agreement: Agreement,
) -> Bool {
  change = overall_change_cents(books, agreement)
  (change > 0 or shows_no_growth(statement, agreement))
    and (change < 0 or shows_no_decline(statement))
}

// No growth is shown, no target that asks for growth is met, and no rise is paid on.
spec fn shows_no_growth(statement: Statement, agreement: Agreement) -> Bool {
  (statement.growth else 0) <= 0
    and (every target in statement.rebate.growth_targets {
      target.growth <= 0 or not target.is_met()
    })
    and (agreement.growth_basis is :whole_volume or statement.rebate.for_growth == 0)
}

spec fn shows_no_decline(statement: Statement) -> Bool { (statement.growth else 0) >= 0 }

// Each year's volume, and each mix's part of this year's, is what the books add up to.
pub spec fn has_volumes(statement: Statement, books: Books, agreement: Agreement) -> Bool {
  statement.volume.units == Figure { year: :this_year }.in_books(books, agreement)
    and statement.last_year_volume.units == Figure { year: :last_year }.in_books(books, agreement)
    and every each in statement.rebate.mix {
      part = Figure { year: :this_year, part: :categories(each.categories) }
      each.threshold.actual.units == part.in_books(books, agreement)
    }
}

pub spec fn has_comparison(statement: Statement, books: Books, agreement: Agreement) -> Bool {
  like_for_like = statement.like_for_like
  like_for_like.volume.units == like_for_like_cents(books, agreement, :this_year)
    and like_for_like.last_year_volume.units == like_for_like_cents(books, agreement, :last_year)
    and statement.overall_change.units == overall_change_cents(books, agreement)
}

// Just the companies of the group are listed, once each and in order, with their own volumes.
pub spec fn lists_group(statement: Statement, books: Books, agreement: Agreement) -> Bool {
  listed = statement.companies
  (every company: CompanyId {
    members_of(books, agreement).has_some_day(company)
      == any each in listed { each.company == company }
  })
    and (every at in 1..listed.size { listed[at - 1].company < listed[at].company })
    and every each in listed {
      each.agrees_with(figure => figure.in_books(books, agreement))
    }
}

pub spec fn lists_quarters(statement: Statement, books: Books, agreement: Agreement) -> Bool {
  statement.quarters.size == 4 and every at, each in statement.quarters {
    each.quarter == at + 1
      and each.advanced.units == agreement.cents_advanced_in(at + 1)
      and each.agrees_with(figure => figure.in_books(books, agreement))
  }
}
