// Splits a group's volume by company and by quarter, so that a statement can be audited.
import ./calendar { Quarter }
import ./ids { CompanyId }
import ./money { Amount, Money }
import ./volume { Entry, volume_in }

pub data CompanyVolume { company: CompanyId, volume: Amount, last_year_volume: Amount }

pub data QuarterVolume {
  quarter: Quarter,
  bought: Amount,
  returned: Amount,  // What came back of this quarter's purchases, whenever it did.
  volume: Amount,
  last_year_volume: Amount,
  advanced: Money,
}

// Every company of the group is listed, in order of id, even if it bought nothing.
pub fn by_company(companies: Set<CompanyId>, entries: [Entry]) -> List<CompanyVolume> {
  accounts = entries.group_by(entry => entry.sale.purchase.company)
  companies.keys().sorted().map(company => {
    own = accounts.get(company) else []
    CompanyVolume {
      company,
      volume: volume_in(own, :this_year),
      last_year_volume: volume_in(own, :last_year),
    }
  })
}

pub fn in_quarter(quarter: Quarter, entries: [Entry], advanced: Money) -> QuarterVolume {
  both_years = entries.filter(entry => entry.period.quarter == quarter)
  this_year = both_years.filter(entry => entry.period.year is :this_year)
  QuarterVolume {
    quarter,
    bought: this_year.sum(entry => entry.sale.purchase.amount),
    returned: this_year.sum(entry => entry.sale.returned),
    volume: volume_in(both_years, :this_year),
    last_year_volume: volume_in(both_years, :last_year),
    advanced,
  }
}
