// The plant's days and weeks.
import time { Date }

// Postgres has no year 0, and a week has to be followed by another. 1973 began on a Monday, so
// each day has its week.
pub type Day = Date where 1973 <= it.year <= 9998, "must be in the years 1973 to 9998"

// A week runs from Monday to Sunday, and is named by its Monday.
pub type Monday = Day where it.weekday() == 1, "must be a Monday"

// This is for claims. A week's own days are 0 to 6 days from its Monday.
pub spec fn days_from(first: Date, last: Date) -> Int { last.day_number() - first.day_number() }

pub fn week_of(day: Day) -> Monday {
  claim 0 <= days_from(result, day) <= 6

  Monday(day.monday())
}

expect week_of(Date { year: 1973, month: 1, day: 1 }) == Date { year: 1973, month: 1, day: 1 }
expect week_of(Date { year: 2027, month: 1, day: 3 }) == Date { year: 2026, month: 12, day: 28 }
