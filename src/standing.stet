// How a saved walk stands today. Hostels close, move and lose their reviews after a walk is saved,
// so the nights that are still to come are checked again whenever it's read. warnings.stet has the
// words for what's found.
import time
import ../share/days { Day }
import ../share/period { Night, night_after }
import ../share/route { distance, Hostel, hostel_with_id, Km, Trip }
import ./plan_rules { avoids_periods, has_worst_night }
import ./planner
import ./planner { Plan }
import ./plans
import ./route_rules { has_distinct_ids }
import ./state { Walk }
import ./walk_days { count_nights_behind, days_ahead, yesterday }
import ./walk_rules { have_ids, is_day_or_rest, is_remaining_trip, still_hold, woke_at }

// `trip` is what's left to walk, if there's any and both its ends are still listed. `kept` has the
// saved stops for that, unless there are `problems` with them.
pub data Standing {
  nights_behind: Size,
  trip: Trip? = none,
  kept: Plan? = none,
  problems: List<Problem> = [],
}

pub type Problem =
  | no_trip(Text)  // why the planner refuses what's left of the walk
  | stop_not_listed
  | closed(ClosedNight)
  | unrated(Hostel)
  | out_of_order(Hostel)
  | too_far(Hostel, Km)

// If no period closes the stop that night, it's marked as closed.
pub data ClosedNight { stop: Hostel, night: Night, period_reasons: List<Text> }

pub fn of(walk: Walk, route: [Hostel], today: time.Date) -> Standing {
  claim result.nights_behind == walk_rules.nights_behind(walk, today)
  claim if result.trip is some(trip) {
    is_remaining_trip(walk, today, route, trip) and trip.start.km != trip.destination.km
  }

  claim if result.kept is some(plan) {
    result.trip is some(trip)
      and still_hold(walk, today, route, trip, plan.stops)
      and has_worst_night(plan.stops, plan.worst)
  }

  // Stops that still hold are never taken away, and the walker is told if they don't.
  claim every trip: Trip {
    every stops: List<Hostel> {
      if has_distinct_ids(route) and still_hold(walk, today, route, trip, stops) {
        result.kept is not none
      }
    }
  }

  claim if has_distinct_ids(route) and walk_rules.meets_a_closed_door(walk, today, route) {
    not result.problems.is_empty()
  }

  claim result.problems.is_empty()
    == (result.kept is not none or result.nights_behind == walk.night_ids.size)

  nights_behind = count_nights_behind(walk, today)
  ahead = walk.night_ids[nights_behind..]
  destination_id = ahead.last() else return Standing { nights_behind }
  start_id = walk.night_ids.get(nights_behind - 1) else walk.start_id
  first_day = walk.schedule.first_day else today
  next_day = if nights_behind > 0 { today } else { first_day }
  trip = plans.trip_between(route, start_id, destination_id, walk.limit, next_day) catch refusal {
    return Standing {
      nights_behind,
      problems: [Problem.no_trip(refusal.message)]
        + closures(walk, nights_behind, route, first_day),
    }
  }

  stops = still_listed(ahead, route)
  if stops.size < ahead.size or stops.last() != trip.destination {
    return Standing {
      nights_behind,
      trip,
      problems: [Problem.stop_not_listed] + closures(walk, nights_behind, route, first_day),
    }
  }

  // Each night is the same whether it's counted from the walk's first day or from the next.
  prove every day in nights_behind + 1..=walk.night_ids.size {
    offset = day - 1 - nights_behind
    night_after(first_day, day - 1) == night_after(trip.first_day, offset)
      and stops[offset].id == walk_rules.place_after(walk, day)
  }

  problems = problems_with(trip, stops)
  if not problems.is_empty() { return Standing { nights_behind, trip, problems } }
  Standing { nights_behind, trip, kept: Plan { worst: planner.worst_night(stops), stops } }
}

fn still_listed(ids: [Text], route: [Hostel]) -> List<Hostel> {
  claim result.size <= ids.size and every stop in result { route.has(stop) }
  claim if result.size == ids.size { have_ids(result, ids) }

  // No other hostels have those ids, so no other stops could hold in their place.
  claim every other: List<Hostel> {
    if has_distinct_ids(route)
        and have_ids(other, ids)
        and (every stop in other { route.has(stop) }) {
      other == result
    }
  }

  ids.filter_map(id => hostel_with_id(route, id))
}

fn problems_with(trip: Trip, stops: [Hostel]) -> List<Problem> {
  claim result.is_empty()
    == (avoids_periods(trip, stops) and every offset in 0..stops.size {
      is_day_or_rest(trip, woke_at(trip, stops, offset), stops[offset])
    })

  var problems = List<Problem>()
  for offset, stop in stops {
    invariant problems.is_empty()
      == (avoids_periods(trip, stops[..offset])
        and every i in 0..offset { is_day_or_rest(trip, woke_at(trip, stops, i), stops[i]) })

    from = stops.get(offset - 1) else trip.start
    if problem_with_day(trip, from, stop, trip.night(offset)) is some(problem) {
      problems.push(problem)
    }
  }

  problems
}

fn problem_with_day(trip: Trip, from: Hostel, to: Hostel, night: Night) -> Problem? {
  if closed_night(to, night) is some(closed) { return :closed(closed) }
  if to.rating is none { return :unrated(to) }
  if to != from and not trip.leads(from, to) { return :out_of_order(to) }
  if distance(from, to) > trip.limit { return :too_far(to, distance(from, to)) }
  none
}

// A walk that has lost a hostel isn't checked day by day, but the walker is still told of these.
fn closures(
  walk: Walk,
  nights_behind: Size,
  route: [Hostel],
  first_day: time.Date,
) -> List<Problem> {
  days_ahead(walk, nights_behind)
    .filter_map(day => Problem.closed(try closed_stop(day, route, first_day)))
}

// What's left of a walk is measured from last night's stop, though if that was closed the walker
// may not have slept there.
pub fn closed_last_night(walk: Walk, route: [Hostel], today: time.Date) -> ClosedNight? {
  claim if has_distinct_ids(route) {
    (result is not none) == walk_rules.sets_out_from_a_closed_door(walk, today, route)
  }

  day = try yesterday(walk, count_nights_behind(walk, today))
  closed_stop(day, route, try walk.schedule.first_day)
}

fn closed_stop(day: Day, route: [Hostel], first_day: time.Date) -> ClosedNight? {
  closed_night(try hostel_with_id(route, day.hostel_id), day.night(first_day))
}

fn closed_night(stop: Hostel, night: Night) -> ClosedNight? {
  if stop.is_open_on(night) { return none }
  period_reasons = stop.periods.filter(period => period.closes(night)).map(period => period.reason)
  ClosedNight { stop, night, period_reasons }
}
