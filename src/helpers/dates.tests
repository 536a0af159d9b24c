// Dates and closed periods, written as text. Scenes start on 1 March 2027.
import time
import server/scenarios { wait }
import /share/period { Dates, DayOfYear, Period, Season }
import /src/spain

pub fn date(text: Str) -> time.Date { time.Date.parse(text) else panic("that isn't a date") }

pub fn once(first: Str, last: Str, reason: Str = "Repairs") -> Period {
  Period { nights: :once(Dates { first: date(first), last: date(last) }), reason }
}

// Each end is a month and a day, as in "11-01".
pub fn every_year(first: Str, last: Str, reason: Str = "Winter") -> Period {
  Period { nights: :every_year(Season { first: in_year(first), last: in_year(last) }), reason }
}

fn in_year(text: Str) -> DayOfYear {
  leap_date = date("2028-{text}")
  DayOfYear { day: leap_date.day, month: leap_date.month }
}

pub fn wait_until_march(day: Int) { wait((day - spain.today(Clock.now()).day) * 24h) }
