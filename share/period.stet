// The nights when a hostel is closed. A form shows the message that follows each `where`.
import time
import ./listing { Reason }

pub const max_periods = 20

// This catches a mistyped year, as when "27" is read as the year 27.
pub type FullDate = time.Date where it.year >= 2000, "Check the year."

pub data Dates { first: FullDate, last: FullDate }
  where first <= last, "The last night can't be before the first."

pub type DayOfMonth = Int where 1 <= it <= 31, "Enter a day from 1 to 31."

// 2000 was a leap year, so 29 February is allowed.
pub data DayOfYear { day: DayOfMonth, month: time.Month }
  where day <= time.days_in_month(2000, month), "That month doesn't have so many days."

// If `last` comes before `first` in the year, it runs over New Year.
pub data Season { first: DayOfYear, last: DayOfYear }

// The first night and the last are both closed.
pub type Nights = once(Dates) | every_year(Season)

pub data Period { nights: Nights, reason: Reason }

pub data ListedPeriod { key id: Text, period: Period }

pub type Periods = List<ListedPeriod> where it.size <= max_periods
