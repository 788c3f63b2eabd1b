// The days that a tally covers.
import calls
import time { Date }

// Both days are included.
pub data Period { first: Date, last: Date }

pub fn period_between(first: Date, last: Date) -> Period {
  claim succeeds == (first <= last)

  if last < first {
    fail calls.invalid("The last day can't be before the first.")
  }

  Period { first, last }
}

pub fn month_of(day: Date) -> Period {
  Period { first: day.year_month().first_day(), last: day.year_month().last_day() }
}
