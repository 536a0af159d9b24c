// How a saved walk stands today. Hostels close, move and lose their reviews after a walk is saved,
// so the nights that are still to come are checked again whenever it's read.
import time
import ../share/route { distance, Hostel, Trip }
import ./plan_rules { is_plan, is_walk }
import ./planner
import ./planner { Plan }
import ./plans
import ./route_rules { is_asked_trip }
import ./state { Walk }
import ./walk_rules { destination_of, place_after }

// `trip` is what's left to walk, if there's any and both its ends are still listed. `kept` has the
// saved stops for that, unless there are `problems` with them.
pub data Standing {
  nights_behind: Size,
  trip: Trip? = none,
  kept: Plan? = none,
  problems: List<Text> = [],
}

pub fn of(walk: Walk, route: [Hostel], today: time.Date) -> Standing {
  claim if result.kept is some(plan) {
    result.trip is some(trip) and trip.limit == walk.limit and is_plan(trip, route, plan.stops)
  }

  claim result.nights_behind == walk_rules.nights_behind(walk, today)
  claim if result.trip is some(trip) {
    result.nights_behind < walk.stop_ids.size and trip.start.km != trip.destination.km
      and is_asked_trip(trip, route, place_after(walk, result.nights_behind), destination_of(walk), walk.limit)
  }

  nights_behind = count_nights_behind(walk, today)
  ahead = walk.stop_ids[nights_behind..]
  destination_id = ahead.last() else return Standing { nights_behind }
  start_id = walk.stop_ids.get(nights_behind - 1) else walk.start_id
  trip = plans.trip_between(route, start_id, destination_id, walk.limit) catch refusal {
    return Standing { nights_behind, problems: [refusal.message] }
  }

  stops = ahead.filter_map(id => route.first_where(hostel => hostel.id == id))
  if stops.size < ahead.size or stops.last() != trip.destination {
    return Standing {
      nights_behind,
      trip,
      problems: ["One of your stops is no longer on the list."],
    }
  }

  problems = problems_with(trip, stops)
  if not problems.is_empty() { return Standing { nights_behind, trip, problems } }
  Standing { nights_behind, trip, kept: Plan { worst: planner.worst_night(stops), stops } }
}

// Tonight's stop is still ahead.
fn count_nights_behind(walk: Walk, today: time.Date) -> Size {
  first_day = walk.schedule.first_day else return 0
  time.days_between(first_day, today).clamp(0, walk.stop_ids.size)
}

fn problems_with(trip: Trip, stops: [Hostel]) -> List<Text> {
  claim if stops.size > 0 { result.is_empty() == is_walk(trip, stops, stops) }

  var problems = List<Text>()
  for day, stop in stops {
    invariant problems.is_empty() == (day == 0 or is_walk(trip, stops, stops[..day]))

    from = stops.get(day - 1) else trip.start
    if problem_with_day(trip, from, stop) is some(problem) { problems.push(problem) }
  }

  problems
}

fn problem_with_day(trip: Trip, from: Hostel, to: Hostel) -> Text? {
  place: Text = "{to.name} in {to.town}"
  if to.is_closed { return "{place} has closed." }
  if to.rating is none { return "{place} no longer has a rating." }
  if not trip.leads(from, to) {
    return "{place} is now listed at km {to.km}, which is out of order."
  }

  if distance(from, to) > trip.limit { return "The day to {place} is now {distance(from, to)} km." }
  none
}
