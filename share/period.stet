// The nights when a hostel is closed. A form shows the message that follows each `where`.
import time
import ./listing { Reason }
import ./years { earliest_year }

pub const max_periods = 20

pub type FullDate = time.Date where it.year >= earliest_year, "Check the year."

pub data Dates { first: FullDate, last: FullDate }
  where first <= last, "The last night can't be before the first."

pub type DayOfMonth = Int where 1 <= it <= 31, "Enter a day from 1 to 31."

// 2000 was a leap year, so 29 February is allowed.
pub data DayOfYear { day: DayOfMonth, month: time.Month }
  where day <= time.days_in_month(2000, month), "That month doesn't have so many days."

// If `last` comes before `first` in the year, it runs over New Year.
pub data Season { first: DayOfYear, last: DayOfYear }

// The first night and the last are both closed.
pub type Nights = once(Dates) | every_year(Season)

pub data Period { nights: Nights, reason: Reason }

pub data ListedPeriod { key id: Text, period: Period }

pub type Periods = List<ListedPeriod> where it.size <= max_periods

// The date on which a night begins. It isn't a Date, since a walk can run past the last of those.
pub data Night { year: Int, month: time.Month, day: time.Day }

const days_in_400_years = 146_097

// Returns the night that's `days` after the one on `first_day`. The calendar repeats every 400
// years.
pub fn night_after(first_day: time.Date, days: Size) -> Night {
  number = first_day.day_number() + days
  date = time.Date.from_day_number(number.floor_mod(days_in_400_years))
  Night {
    year: date.year + 400 * number.floor_div(days_in_400_years),
    month: date.month,
    day: date.day,
  }
}

pub fn Period.closes(self, night: Night) -> Bool {
  match @nights {
    :once(Dates { first, last }) => {
      date = (night.year, night.month, night.day)
      (first.year, first.month, first.day) <= date and date <= (last.year, last.month, last.day)
    }
    :every_year(Season { first, last }) => {
      has_begun = (first.month, first.day) <= (night.month, night.day)
      is_not_over = (night.month, night.day) <= (last.month, last.day)
      runs_over_new_year = (last.month, last.day) < (first.month, first.day)
      if runs_over_new_year { has_begun or is_not_over } else { has_begun and is_not_over }
    }
  }
}
