// An agreement's year, its quarters, and the year before it.
import time { Date, YearMonth }

// Any month will do, so long as the calendar has room for the years on both sides of it.
pub type FirstMonth = YearMonth where 1 <= it.year <= 9998, "must be in the years 1 to 9998"

pub type Year = this_year | last_year
pub type Quarter = Int where 1 <= it <= 4, "must be from 1 to 4"
pub data Period { year: Year, quarter: Quarter }

// One or more days in a row. `until` is the first day after them.
pub data Span { from: Date, until: Date } where from < until

pub fn Span.has(self, date: Date) -> Bool { @from <= date < @until }

pub spec fn months_from(first: YearMonth, date: Date) -> Int {
  date.year * 12 + date.month - (first.year * 12 + first.month)
}

pub spec fn is_in(year: Year, first: YearMonth, date: Date) -> Bool {
  match year {
    :this_year => 0 <= months_from(first, date) <= 11
    :last_year => -12 <= months_from(first, date) <= -1
  }
}

// The days from `first_day` to `last_day` are just those whose purchases count in the year.
pub spec fn spans_year(first: YearMonth, first_day: Date, last_day: Date) -> Bool {
  every date: Date {
    is_in(:this_year, first, date) == (first_day <= date <= last_day)
  }
}

// Returns none for a date that's in neither year.
pub fn period_of(first: FirstMonth, date: Date) -> Period? {
  claim every year: Year { is_in(year, first, date) == (result?.year == year) }
  claim if result is some(period) {
    (period.quarter - 1) * 3 <= months_from(first, date).floor_mod(12) < period.quarter * 3
  }

  match first.months_until(date.year_month()) {
    months if 0 <= months < 12 => Period { year: :this_year, quarter: months / 3 + 1 }
    months if -12 <= months < 0 => Period { year: :last_year, quarter: (months + 12) / 3 + 1 }
    else => none
  }
}

pub fn last_day(first: FirstMonth) -> Date {
  claim spans_year(first, first.first_day(), result)

  last_month = first.plus_months(11) else panic("a FirstMonth leaves room for its year")
  last_month.last_day()
}

pub fn year_from(first: FirstMonth) -> Span {
  claim every date: Date { result.has(date) == is_in(:this_year, first, date) }

  next_year = first.plus_months(12) else panic("a FirstMonth leaves room for the next year")
  Span { from: first.first_day(), until: next_year.first_day() }
}

// The day of the agreement's year that `date` stands for. 29 February stands for the 28th.
pub fn matching_day(year: Year, date: Date) -> Date? {
  claim if year is :this_year { result == date }
  claim if year is :last_year and date.year < 9999 {
    result is some(day)
      and day.year == date.year + 1
      and day.month == date.month
      and (day.day == date.day or (date.month, date.day, day.day) == (2, 29, 28))
  }

  match year {
    :this_year => date
    :last_year => date.plus_months(12)
  }
}
