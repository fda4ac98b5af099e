// Splits a group's volume by company and by quarter, so that a statement can be audited.
import ./agreement { Agreement }
import ./calendar { Quarter, Year }
import ./entry { Entry }
import ./ids { CompanyId }
import ./money { Amount, Money }
import ./spec/entry_figures { figure_in_entries }
import ./spec/figures { Figure, Part }
import ./volume { volume_in }

pub data CompanyVolume { company: CompanyId, volume: Amount, last_year_volume: Amount }

pub data QuarterVolume {
  quarter: Quarter,
  bought: Amount,
  returned: Amount,  // What came back of this quarter's purchases, whenever it did.
  volume: Amount,
  last_year_volume: Amount,
  advanced: Money,
}

// `cents` says what each figure should be.
internal spec fn CompanyVolume.agrees_with(self, cents: fn(Figure) -> Int) -> Bool {
  part = Part.company(@company)
  @volume.units == cents(Figure { year: :this_year, part })
    and @last_year_volume.units == cents(Figure { year: :last_year, part })
}

internal spec fn QuarterVolume.agrees_with(self, cents: fn(Figure) -> Int) -> Bool {
  part = Part.quarter(@quarter)
  @bought.units == cents(Figure { year: :this_year, part, measure: :bought })
    and @returned.units == cents(Figure { year: :this_year, part, measure: :returned })
    and @volume.units == cents(Figure { year: :this_year, part })
    and @last_year_volume.units == cents(Figure { year: :last_year, part })
}

// Every company of the group is listed, in order of id, even if it bought nothing.
pub fn by_company(companies: Set<CompanyId>, entries: [Entry]) -> List<CompanyVolume> {
  claim every company: CompanyId {
    companies.has(company) == any each in result { each.company == company }
  }

  claim every at in 1..result.size { result[at - 1].company < result[at].company }
  claim every each in result {
    each.agrees_with(figure => figure_in_entries(entries, figure))
  }

  accounts = entries.group_by(entry => entry.purchase.company)
  companies.keys().sorted().map(company => {
    own = accounts.get(company) else []
    prove own == entries.filter(entry => entry.purchase.company == company)
    prove every year: Year {
      figure_in_entries(own, Figure { year })
        == figure_in_entries(entries, Figure { year, part: :company(company) })
    }

    CompanyVolume {
      company,
      volume: volume_in(own, :this_year),
      last_year_volume: volume_in(own, :last_year),
    }
  })
}

pub fn by_quarter(agreement: Agreement, entries: [Entry]) -> List<QuarterVolume> {
  claim if succeeds {
    result.size == 4 and every at, each in result {
      each.quarter == at + 1
        and each.advanced.units == agreement.cents_advanced_in(at + 1)
        and each.agrees_with(figure => figure_in_entries(entries, figure))
    }
  }

  [1, 2, 3, 4].map(quarter => in_quarter(quarter, entries, agreement.advanced_in(quarter)))
}

fn in_quarter(quarter: Quarter, entries: [Entry], advanced: Money) -> QuarterVolume {
  claim result.quarter == quarter and result.advanced == advanced
  claim result.agrees_with(figure => figure_in_entries(entries, figure))

  both_years = entries.filter(entry => entry.qualifies and entry.period.quarter == quarter)
  this_year = both_years.filter(entry => entry.period.year is :this_year)

  // The proof is found without these steps, but takes half a minute.
  spec part = Part.quarter(quarter)
  prove every year: Year {
    figure_in_entries(both_years, Figure { year })
      == figure_in_entries(entries, Figure { year, part })
  }

  prove this_year.sum(entry => entry.purchase.amount.units)
    == figure_in_entries(entries, Figure { year: :this_year, part, measure: :bought })
  prove this_year.sum(entry => entry.purchase.amount.units - entry.kept.units)
    == figure_in_entries(entries, Figure { year: :this_year, part, measure: :returned })

  QuarterVolume {
    quarter,
    bought: this_year.sum(entry => entry.purchase.amount),
    returned: this_year.sum(entry => entry.purchase.amount - entry.kept),
    volume: volume_in(both_years, :this_year),
    last_year_volume: volume_in(both_years, :last_year),
    advanced,
  }
}
