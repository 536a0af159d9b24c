// Catches a mistyped year, as when "27" is read as the year 27.
import calls
import time

pub const earliest_year = 2000

pub fn is_too_early(day: time.Date) -> Bool {
  // The store's rules use this too, so it's held to the year that users are promised.
  claim result == (day.year < 2000)

  day.year < earliest_year
}

// A review's night and a walk's first day are checked by this, and not by a `where` on their types,
// since rows that were saved with any year have to open.
pub fn check(day: time.Date?, field: Str) {
  if day is some(given) and is_too_early(given) {
    fail calls.invalid("Check the year.", field: field)
  }
}
