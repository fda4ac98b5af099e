// Which companies an agreement counts, and on which days of its year.
import time { Date }
import ./agreement { Agreement }
import ./calendar { Span, last_day, year_from }
import ./ids { CompanyId }
import ./ownership { Ownership, Stay }

// Whether the group of the last day is used for the whole year, or each day has its own.
pub type GroupBasis = last_day | while_owned

pub data Group {
  companies: Set<CompanyId>,                      // All that count on any day.
  part_year: Map<CompanyId, List<Stay>> = Map(),  // Those of them that don't count on every day.
}

// Whether one of the group's companies is outside it on that day of the agreement's year.
pub fn Group.is_away_on(self, company: CompanyId, day: Date) -> Bool {
  @part_year.get(company) is some(stays) and not stays.any(stay => stay.span.has(day))
}

pub fn Group.is_part_year(self, company: CompanyId) -> Bool { @part_year.has(company) }

pub fn group_for(agreement: Agreement, ownership: Ownership) -> Group {
  match agreement.group_basis {
    :last_day => Group {
      companies: ownership.group_on(agreement.customers, last_day(agreement.first_month)),
    }
    :while_owned => {
      year = year_from(agreement.first_month)
      group_of(ownership.stays_in(agreement.customers, year), year)
    }
  }
}

fn group_of(stays: [Stay], year: Span) -> Group {
  var by_company = stays.group_by(stay => stay.company)
  companies = Set.of(by_company.keys())
  by_company.retain((_, own) => not fill(own, year))
  Group { companies, part_year: by_company }
}

// A company that moves within its group has several stays, with no day between them.
fn fill(stays: [Stay], year: Span) -> Bool {
  var day = year.from
  while day < year.until {
    stay = stays.first_where(each => each.span.has(day)) else return false
    day = stay.span.until
  }

  true
}
