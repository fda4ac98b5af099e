// What the records say about which companies an agreement counts, and when.
import time { Date }
import ../agreement { Agreement }
import ../calendar { is_in }
import ../ids { CompanyId }
import ./register { Register }

pub spec data Members { register: Register, agreement: Agreement }

// `day` is one of the agreement's year.
pub spec fn Members.has_on(self, company: CompanyId, day: Date) -> Bool {
  match @agreement.group_basis {
    :last_day => @register.is_in_group(company, @agreement.customers, @agreement.last_day())
    :while_owned => @register.is_in_group(company, @agreement.customers, day)
  }
}

// A statement lists these companies.
pub spec fn Members.has_some_day(self, company: CompanyId) -> Bool {
  match @agreement.group_basis {
    :last_day => @has_on(company, @agreement.last_day())
    :while_owned => any day: Date { @is_in_year(day) and @has_on(company, day) }
  }
}

// Growth is measured on these companies.
pub spec fn Members.has_all_year(self, company: CompanyId) -> Bool {
  match @agreement.group_basis {
    :last_day => @has_on(company, @agreement.last_day())
    :while_owned => every day: Date { not @is_in_year(day) or @has_on(company, day) }
  }
}

pub spec fn Members.is_in_year(self, day: Date) -> Bool {
  is_in(:this_year, @agreement.first_month, day)
}
