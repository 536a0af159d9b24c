// What the brief means by a plan. The planner's claims are written in these terms. None of this
// runs, and none of it calls the planner's helpers, so that a slip there can't hide here as well.
import ../share/period { Night, night_after, Nights }
import ../share/route { Hostel, Rating, Trip }

// Whether `to` is further on than `from`, without being past the destination.
pub spec fn is_ahead(trip: Trip, from: Hostel, to: Hostel) -> Bool {
  (from.km < to.km and to.km <= trip.destination.km)
    or (from.km > to.km and to.km >= trip.destination.km)
}

// A day moves toward the destination, is within the limit, and ends at a hostel that's rated and
// isn't marked as closed.
pub spec fn is_day(trip: Trip, from: Hostel, to: Hostel) -> Bool {
  is_ahead(trip, from, to)
    and (to.km.units - from.km.units).abs() <= trip.limit.units
    and to.closure is none
    and to.rating is not none
}

// `stops` has a hostel for each night, so the start isn't among them.
pub spec fn is_walk(trip: Trip, hostels: [Hostel], stops: [Hostel]) -> Bool {
  stops.size > 0
    and is_day(trip, trip.start, stops[0])
    and (every offset in 1..stops.size { is_day(trip, stops[offset - 1], stops[offset]) })
    and (every stop in stops { hostels.has(stop) and is_ahead(trip, trip.start, stop) })
}

// It would be a plan if no hostel had a closed period.
pub spec fn is_undated_plan(trip: Trip, hostels: [Hostel], stops: [Hostel]) -> Bool {
  is_walk(trip, hostels, stops) and stops[stops.size - 1] == trip.destination
}

pub spec fn is_plan(trip: Trip, hostels: [Hostel], stops: [Hostel]) -> Bool {
  is_undated_plan(trip, hostels, stops) and avoids_periods(trip, stops)
}

pub spec fn is_dated_walk(trip: Trip, hostels: [Hostel], stops: [Hostel]) -> Bool {
  is_walk(trip, hostels, stops) and avoids_periods(trip, stops)
}

// The first night is on the first day, and only a stop's own night matters.
pub spec fn avoids_periods(trip: Trip, stops: [Hostel]) -> Bool {
  every offset in 0..stops.size {
    not is_in_a_period(stops[offset], night_after(trip.first_day, offset))
  }
}

pub spec fn is_in_a_period(hostel: Hostel, night: Night) -> Bool {
  opaque

  claim if hostel.closure is none { result == not hostel.is_open_on(night) }

  any period in hostel.periods { is_among(night, period.nights) }
}

// A season that runs over New Year has every day but those between its last and its first.
spec fn is_among(night: Night, nights: Nights) -> Bool {
  match nights {
    :once(dates) => as_number(dates.first.year, dates.first.month, dates.first.day)
      <= as_number(night.year, night.month, night.day)
      <= as_number(dates.last.year, dates.last.month, dates.last.day)
    :every_year(season) => {
      first = as_number(0, season.first.month, season.first.day)
      last = as_number(0, season.last.month, season.last.day)
      day = as_number(0, night.month, night.day)
      if first <= last { first <= day <= last } else { not (last < day < first) }
    }
  }
}

// 31 March 2027 is 20270331.
spec fn as_number(year: Int, month: Int, day: Int) -> Int { 10_000 * year + 100 * month + day }

pub spec fn has_no_night_below(stops: [Hostel], floor: Rating) -> Bool {
  every stop in stops { stop.rating is some(rating) and rating >= floor }
}

pub spec fn has_worst_night(stops: [Hostel], worst: Rating) -> Bool {
  has_no_night_below(stops, worst) and any stop in stops { stop.rating == worst }
}
