// Planning a walk, which anyone may do.
import calls
import time
import server/backend { Now }
import ../share/route { DailyLimit, Hostel, hostel_with_id, Trip }
import ../share/years
import ./advice
import ./advice { Advice }
import ./hostels
import ./later_start
import ./route_rules { are_listed_apart, has_distinct_ids, is_asked_trip, is_stored_route }
import ./spain
import ./state { State }

// A plan's address can be bookmarked or mistyped. So a question that makes no sense gets an answer
// to show under the form, and not a refusal, which would take the form's place.
pub type Answer = not_asked | unclear(Text) | advised(Advice)

// With no `first_day`, it's for setting out today.
export query answer(
  db: State,
  now: Now,
  from: Text,
  to: Text,
  limit: DailyLimit,
  first_day: time.Date?,
) -> Answer by anyone {
  // Every question that makes sense is answered.
  claim succeeds
    and (result is :advised(_))
      == (not from.is_empty()
        and not to.is_empty()
        and are_listed_apart(db, from, to)
        and (if first_day is some(day) { day.year >= 2000 }))

  // The answer is to that question, and goes by the hostels, closures and reviews that are stored.
  claim if succeeds and result is :advised(given) {
    any route: List<Hostel> {
      is_stored_route(db, route)
        and is_asked_trip(given.trip, route, from, to, limit, first_day else spain.today(now))
        and advice.is_right(given, route)
        and if given.dead_end is none {
          given.later_start is none
        } else {
          later_start.is_earliest(given.trip, route, given.later_start)
        }
    }
  }

  if first_day is some(day) and years.is_too_early(day) {
    return :unclear("Check the year. The first day can't be before {years.earliest_year}.")
  }

  if from.is_empty() or to.is_empty() { return :not_asked }
  route = hostels.along_route(db)
  trip = trip_between(route, from, to, limit, first_day else spain.today(now)) catch problem {
    return :unclear(problem.message)
  }

  :advised(advice.for_trip(trip, route, :movable))
}

pub fn trip_between(
  route: [Hostel],
  from: Str,
  to: Str,
  limit: DailyLimit,
  first_day: time.Date,
) -> Trip {
  claim if fails and has_distinct_ids(route) {
    every trip: Trip {
      if is_asked_trip(trip, route, from, to, limit, first_day) {
        trip.start.km == trip.destination.km
      }
    }
  }

  claim if succeeds {
    is_asked_trip(result, route, from, to, limit, first_day)
      and result.start.km != result.destination.km
  }

  start = hostel_with_id(route, from)
    else fail calls.invalid("The starting hostel is no longer on the list.")
  destination =
    hostel_with_id(route, to) else fail calls.invalid("The destination is no longer on the list.")
  if start.km == destination.km {
    fail calls.invalid(
      "The start and the destination are in the same place, so there's nothing to walk."
    )
  }

  Trip { start, destination, limit, first_day }
}
