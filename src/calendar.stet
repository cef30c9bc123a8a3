// The plant's days and weeks.
import time { Date }

// Postgres has no year 0, and a week has to be followed by another.
pub type Day = Date where 1970 <= it.year <= 9998, "must be in the years 1970 to 9998"

// A week runs from Monday to Sunday, and is named by its Monday.
pub type Monday = Day where it.weekday() == 1, "must be a Monday"
