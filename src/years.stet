// Catches a mistyped year, as when "27" is read as the year 27.
import calls
import time

// This isn't a `where` on the dates' types, since rows that were saved with any year have to open.
pub fn check(day: time.Date?, field: Str) {
  if day is some(given) and given.year < 2000 {
    fail calls.invalid("Check the year.", field: field)
  }
}
