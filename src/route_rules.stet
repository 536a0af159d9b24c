// What it means for the planner to be given the stored hostels, and the trip that was asked for.
// None of this runs.
import time
import ../share/route { DailyLimit, Hostel, Trip }
import ./rating_rules { is_rating_of }
import ./state { State }

pub spec fn is_as_stored(db: State, hostel: Hostel) -> Bool {
  db.hostels.row(hostel.id) is some(listing)
    and hostel.name == listing.details.name
    and hostel.town == listing.details.town
    and hostel.km == listing.details.km
    and hostel.closure == listing.closure
    and hostel.periods.value == listing.periods.map(it => it.period)
    and is_rating_of(db, hostel.id, hostel.rating)
}

pub spec fn has_distinct_ids(route: [Hostel]) -> Bool {
  every hostel in route {
    every other in route { hostel.id != other.id or hostel == other }
  }
}

// The route has every listed hostel, as it's stored, and no others.
pub spec fn is_stored_route(db: State, route: [Hostel]) -> Bool {
  has_distinct_ids(route)
    and (every hostel in route { is_as_stored(db, hostel) })
    and every id: Text {
      if db.hostels.row(id) is not none {
        any hostel in route { hostel.id == id }
      }
    }
}

pub spec fn is_asked_trip(
  trip: Trip,
  route: [Hostel],
  from: Str,
  to: Str,
  limit: DailyLimit,
  first_day: time.Date,
) -> Bool {
  route.has(trip.start)
    and trip.start.id == from
    and route.has(trip.destination)
    and trip.destination.id == to
    and trip.limit == limit
    and trip.first_day == first_day
}

pub spec fn are_listed_apart(db: State, from: Str, to: Str) -> Bool {
  db.hostels.row(from) is some(start)
    and db.hostels.row(to) is some(destination)
    and start.details.km != destination.details.km
}
