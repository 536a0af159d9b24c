// What the brief means by a plan. The planner's claims are written in these terms. None of this
// runs, and none of it calls the planner's helpers, so that a slip there can't hide here as well.
import ../share/route { Hostel, Rating, Trip }

// Whether `to` is further on than `from`, without being past the destination.
pub spec fn is_ahead(trip: Trip, from: Hostel, to: Hostel) -> Bool {
  (from.km < to.km and to.km <= trip.destination.km)
    or (from.km > to.km and to.km >= trip.destination.km)
}

// A day moves toward the destination, is within the limit, and ends at an open and rated hostel.
pub spec fn is_day(trip: Trip, from: Hostel, to: Hostel) -> Bool {
  is_ahead(trip, from, to)
    and (to.km.units - from.km.units).abs() <= trip.limit.units
    and not to.is_closed
    and to.rating is not none
}

// `stops` has a hostel for each night, so the start isn't among them.
pub spec fn is_walk(trip: Trip, hostels: [Hostel], stops: [Hostel]) -> Bool {
  stops.size > 0
    and is_day(trip, trip.start, stops[0])
    and (every day in 1..stops.size { is_day(trip, stops[day - 1], stops[day]) })
    and (every stop in stops { hostels.has(stop) and is_ahead(trip, trip.start, stop) })
}

pub spec fn is_plan(trip: Trip, hostels: [Hostel], stops: [Hostel]) -> Bool {
  is_walk(trip, hostels, stops) and stops[stops.size - 1] == trip.destination
}

pub spec fn has_no_night_below(stops: [Hostel], floor: Rating) -> Bool {
  every stop in stops { stop.rating is some(rating) and rating >= floor }
}

pub spec fn has_worst_night(stops: [Hostel], worst: Rating) -> Bool {
  has_no_night_below(stops, worst) and any stop in stops { stop.rating == worst }
}
