// Which companies an agreement counts, and on which days of its year.
import time { Date }
import ./agreement { Agreement }
import ./calendar { Span, last_day, year_from }
import ./ids { CompanyId }
import ./ownership { Ownership, Stay, is_staying }
import ./spec/members { Members }

// Whether the group of the last day is used for the whole year, or each day has its own.
pub type GroupBasis = last_day | while_owned

pub data Group {
  companies: Set<CompanyId>,                      // All that count on any day.
  part_year: Map<CompanyId, List<Stay>> = Map(),  // Those of them that don't count on every day.
}

// Whether one of the group's companies is outside it on that day of the agreement's year.
pub fn Group.is_away_on(self, company: CompanyId, day: Date) -> Bool {
  @part_year.get(company) is some(stays) and not stays.any(stay => stay.span.has(day))
}

pub fn Group.is_part_year(self, company: CompanyId) -> Bool { @part_year.has(company) }

pub spec fn Group.has_on(self, company: CompanyId, day: Date) -> Bool {
  @companies.has(company) and not @is_away_on(company, day)
}

// It has just the companies that the records say, on just those days.
pub spec fn Group.agrees_with(self, members: Members) -> Bool {
  every company: CompanyId {
    @companies.has(company) == members.has_some_day(company)
      and (@companies.has(company) and not @is_part_year(company)) == members.has_all_year(company)
      and every day: Date {
        if members.is_in_year(day) { @has_on(company, day) == members.has_on(company, day) }
      }
  }
}

pub fn group_for(agreement: Agreement, ownership: Ownership) -> Group {
  claim result.agrees_with(Members { register: ownership.register, agreement })

  match agreement.group_basis {
    :last_day => Group { companies: ownership.group_on(agreement.customers, agreement.last_day()) }
    :while_owned => {
      year = year_from(agreement.first_month)
      group_of(ownership.stays_in(agreement.customers, year), year)
    }
  }
}

fn group_of(stays: [Stay], year: Span) -> Group {
  claim every company: CompanyId {
    result.companies.has(company) == any day: Date { is_staying(stays, company, day) }
  }

  claim every company: CompanyId {
    (result.companies.has(company) and not result.is_part_year(company))
      == every day: Date { not year.has(day) or is_staying(stays, company, day) }
  }

  claim every company: CompanyId {
    every day: Date {
      if year.has(day) {
        result.has_on(company, day) == is_staying(stays, company, day)
      }
    }
  }

  var by_company = stays.group_by(stay => stay.company)
  prove every company: CompanyId {
    every day: Date {
      is_staying(stays, company, day)
        == (by_company.get(company) is some(own) and any stay in own { stay.span.has(day) })
    }
  }

  prove every company, own in by_company { is_staying(stays, company, own[0].span.from) }
  companies = Set.of(by_company.keys())
  prove every company: CompanyId {
    companies.has(company) or (year.has(year.from) and not is_staying(stays, company, year.from))
  }

  prove every company, own in by_company {
    fill(own, year) == every day: Date { not year.has(day) or is_staying(stays, company, day) }
  }

  by_company.retain((_, own) => not fill(own, year))
  Group { companies, part_year: by_company }
}

// A company that moves within its group has several stays, with no day between them.
fn fill(stays: [Stay], year: Span) -> Bool {
  claim result == every date: Date {
    if year.has(date) {
      any stay in stays { stay.span.has(date) }
    }
  }

  var day = year.from
  while day < year.until {
    decreases stays.count(stay => day < stay.span.until)
    invariant year.from <= day
    invariant every date: Date {
      if year.from <= date < day {
        any stay in stays { stay.span.has(date) }
      }
    }

    stay = stays.first_where(each => each.span.has(day)) else return false
    day = stay.span.until
  }

  true
}
