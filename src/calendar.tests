import ./tests/samples { day }

const march = YearMonth { year: 2027, month: 3 }

test "a year may start in any month" {
  expect last_day(march) == day("2028-02-29")
  expect period_of(march, day("2026-02-28")) is none
  expect period_of(march, day("2026-03-01")) == Period { year: :last_year, quarter: 1 }
  expect period_of(march, day("2027-02-28")) == Period { year: :last_year, quarter: 4 }
  expect period_of(march, day("2027-05-31")) == Period { year: :this_year, quarter: 1 }
  expect period_of(march, day("2027-06-01")) == Period { year: :this_year, quarter: 2 }
  expect period_of(march, day("2028-02-29")) == Period { year: :this_year, quarter: 4 }
  expect period_of(march, day("2028-03-01")) is none
}

test "every year ends in its own fourth quarter" (first: FirstMonth) {
  expect period_of(first, last_day(first)) == Period { year: :this_year, quarter: 4 }
  expect period_of(first, last_day(first).plus_days(1) else return) is none
}

expect matching_day(:last_year, day("2024-02-29")) == day("2025-02-28")
