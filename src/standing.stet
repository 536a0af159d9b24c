// How a saved walk stands today. Hostels close, move and lose their reviews after a walk is saved,
// so the nights that are still to come are checked again whenever it's read.
import time
import ../share/period { Night, night_after }
import ../share/route { distance, Hostel, Trip }
import ./plan_rules { avoids_periods, has_worst_night }
import ./planner
import ./planner { Plan }
import ./plans
import ./route_rules { has_distinct_ids, is_asked_trip }
import ./state { Walk }
import ./walk_rules {
  destination_of, have_ids, is_day_or_rest, is_plan_with_rests, place_after, woke_at,
}

// `trip` is what's left to walk, if there's any and both its ends are still listed. `kept` has the
// saved stops for that, unless there are `problems` with them.
pub data Standing {
  nights_behind: Size,
  trip: Trip? = none,
  kept: Plan? = none,
  problems: List<Text> = [],
}

// This is the trip from where the walker is today to the walk's destination, with its limit.
pub spec fn is_rest_of(walk: Walk, today: time.Date, route: [Hostel], trip: Trip) -> Bool {
  behind = walk_rules.nights_behind(walk, today)
  behind < walk.night_ids.size
    and is_asked_trip(
      trip,
      route,
      place_after(walk, behind),
      destination_of(walk),
      walk.limit,
      walk_rules.next_day(walk, today),
    )
}

// These are the saved stops for the nights still to come, and they still keep the rules of a plan.
pub spec fn still_hold(
  walk: Walk,
  today: time.Date,
  route: [Hostel],
  trip: Trip,
  stops: [Hostel],
) -> Bool {
  is_rest_of(walk, today, route, trip)
    and have_ids(stops, walk.night_ids[walk_rules.nights_behind(walk, today)..])
    and is_plan_with_rests(trip, route, stops)
}

pub fn of(walk: Walk, route: [Hostel], today: time.Date) -> Standing {
  claim result.nights_behind == walk_rules.nights_behind(walk, today)
  claim if result.trip is some(trip) {
    is_rest_of(walk, today, route, trip) and trip.start.km != trip.destination.km
  }

  claim if result.kept is some(plan) {
    result.trip is some(trip)
      and still_hold(walk, today, route, trip, plan.stops)
      and has_worst_night(plan.stops, plan.worst)
  }

  // Stops that still hold are never taken away, and the walker is told if they don't.
  claim every trip: Trip {
    every stops: List<Hostel> {
      if has_distinct_ids(route) and still_hold(walk, today, route, trip, stops) {
        result.kept is not none
      }
    }
  }

  claim if has_distinct_ids(route) and walk_rules.meets_a_closed_door(walk, today, route) {
    not result.problems.is_empty()
  }

  claim result.problems.is_empty()
    == (result.kept is not none or result.nights_behind == walk.night_ids.size)

  nights_behind = count_nights_behind(walk, today)
  ahead = walk.night_ids[nights_behind..]
  destination_id = ahead.last() else return Standing { nights_behind }
  start_id = walk.night_ids.get(nights_behind - 1) else walk.start_id
  next_day = if nights_behind > 0 { today } else { walk.schedule.first_day else today }
  trip = plans.trip_between(route, start_id, destination_id, walk.limit, next_day) catch refusal {
    return Standing {
      nights_behind,
      problems: [refusal.message] + closures(ahead, route, next_day),
    }
  }

  stops = still_listed(ahead, route)
  if stops.size < ahead.size or stops.last() != trip.destination {
    return Standing {
      nights_behind,
      trip,
      problems: ["One of your stops is no longer on the list."] + closures(ahead, route, next_day),
    }
  }

  // Each night is the same whether it's counted from the walk's first day or from the next.
  spec first_day = walk.schedule.first_day else today
  prove every day in nights_behind..walk.night_ids.size {
    night_after(first_day, day) == night_after(trip.first_day, day - nights_behind)
      and stops[day - nights_behind].id == walk.night_ids[day]
  }

  problems = problems_with(trip, stops)
  if not problems.is_empty() { return Standing { nights_behind, trip, problems } }
  Standing { nights_behind, trip, kept: Plan { worst: planner.worst_night(stops), stops } }
}

fn still_listed(ids: [Text], route: [Hostel]) -> List<Hostel> {
  claim result.size <= ids.size and every stop in result { route.has(stop) }
  claim if result.size == ids.size { have_ids(result, ids) }

  // No other hostels have those ids, so no other stops could hold in their place.
  claim every other: List<Hostel> {
    if has_distinct_ids(route)
        and have_ids(other, ids)
        and (every stop in other { route.has(stop) }) {
      other == result
    }
  }

  ids.filter_map(id => route.first_where(hostel => hostel.id == id))
}

// Tonight's stop is still ahead.
pub fn count_nights_behind(walk: Walk, today: time.Date) -> Size {
  first_day = walk.schedule.first_day else return 0
  time.days_between(first_day, today).clamp(0, walk.night_ids.size)
}

fn problems_with(trip: Trip, stops: [Hostel]) -> List<Text> {
  claim result.is_empty()
    == (avoids_periods(trip, stops) and every day in 0..stops.size {
      is_day_or_rest(trip, woke_at(trip, stops, day), stops[day])
    })

  var problems = List<Text>()
  for day, stop in stops {
    invariant problems.is_empty()
      == (avoids_periods(trip, stops[..day])
        and every i in 0..day { is_day_or_rest(trip, woke_at(trip, stops, i), stops[i]) })

    from = stops.get(day - 1) else trip.start
    if problem_with_day(trip, from, stop, trip.night(day)) is some(problem) {
      if problems.last() != problem { problems.push(problem) }  // A rest day can repeat one.
    }
  }

  problems
}

fn problem_with_day(trip: Trip, from: Hostel, to: Hostel, night: Night) -> Text? {
  place: Text = "{to.name} in {to.town}"
  if not to.is_open_on(night) { return why_closed(to, night) }
  if to.rating is none { return "{place} no longer has a rating." }
  if to != from and not trip.leads(from, to) {
    return "{place} is now listed at km {to.km}, which is out of order."
  }

  if distance(from, to) > trip.limit { return "The day to {place} is now {distance(from, to)} km." }
  none
}

// A walk that has lost a hostel isn't checked day by day, but the walker is still told of these.
fn closures(night_ids: [Text], route: [Hostel], first_day: time.Date) -> List<Text> {
  var found = List<Text>()
  for day, id in night_ids {
    night = night_after(first_day, day)
    stop = route.first_where(hostel => hostel.id == id) else continue
    if not stop.is_open_on(night) { found.push(why_closed(stop, night)) }
  }

  found
}

fn why_closed(stop: Hostel, night: Night) -> Text {
  (place, date) = (Text("{stop.name} in {stop.town}"), date_text(night))
  if stop.closure is some(reason) {
    return "{place} has closed. That includes the night of {date}: {reason}"
  }

  "{place} is closed on the night of {date}: {period_reasons(stop, night).join("; ")}"
}

// The rest of a walk is measured from last night's stop, though the walker may not have slept
// there.
pub fn last_night_warning(walk: Walk, route: [Hostel], today: time.Date) -> Text? {
  claim if has_distinct_ids(route) {
    (result is not none) == walk_rules.sets_out_from_a_closed_door(walk, today, route)
  }

  (first_day, behind) = (try walk.schedule.first_day, count_nights_behind(walk, today))
  if behind == 0 or behind == walk.night_ids.size { return none }
  stop = try route.first_where(hostel => hostel.id == walk.night_ids[behind - 1])
  night = night_after(first_day, behind - 1)
  if stop.is_open_on(night) { none } else { why_it_was_closed(stop, night) }
}

// A mark has no date, so it may have been made after the walker left.
fn why_it_was_closed(stop: Hostel, night: Night) -> Text {
  var reasons = period_reasons(stop, night)
  doubt = if reasons.is_empty() { "is marked as closed, so we assume it " } else { "" }
  if stop.closure is some(reason) { reasons.push(reason) }
  "{stop.name} in {stop.town} {doubt}was closed on the night of {date_text(night)}: {reasons.join("; ")}"
}

fn period_reasons(stop: Hostel, night: Night) -> List<Text> {
  stop.periods.filter(period => period.closes(night)).map(period => period.reason)
}

fn date_text(night: Night) -> Text {
  "{night.day} {time.month_names[night.month - 1]} {night.year}"
}
