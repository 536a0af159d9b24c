// What it means for a saved walk to have the right stops, in terms of the stored rows. None of this
// runs. Days count from 1, and offsets from 0.
import time
import server/private_rows
import ../share/days { Day }
import ../share/period { night_after }
import ../share/route { DailyLimit, Hostel, Trip }
import ./plan_rules { avoids_periods, is_ahead, is_day, is_in_a_period, is_plan }
import ./planner { is_best_plan, Plan }
import ./route_rules { is_asked_trip, is_stored_route }
import ./state { State, Walk }

pub spec fn saved_walk(db: State, owner: Str, id: Str) -> Walk? {
  stored = try db.walks.row((owner, id))
  stored.read(private_rows.read_as(owner))
}

pub spec fn first_day_of(db: State, key: (Text, Text)) -> time.Date? {
  (try saved_walk(db, key.0, key.1)).schedule.first_day
}

pub spec fn have_ids(stops: [Hostel], ids: [Text]) -> Bool {
  stops.size == ids.size and every i in 0..ids.size { stops[i].id == ids[i] }
}

// It's the hostel with that id, whatever is wrong with it, unless that's no longer on the route.
pub spec fn is_as_listed(route: [Hostel], id: Str, found: Hostel?) -> Bool {
  match found {
    some(stop) => route.has(stop) and stop.id == id
    none => every hostel in route { hostel.id != id }
  }
}

// These are the stops of the best plan for that trip, by the stored hostels, closures and reviews.
pub spec fn are_best_stops(
  db: State,
  from: Str,
  to: Str,
  limit: DailyLimit,
  first_day: time.Date,
  ids: [Text],
) -> Bool {
  any route: List<Hostel> {
    is_stored_route(db, route) and any trip: Trip {
      is_asked_trip(trip, route, from, to, limit, first_day) and any plan: Plan {
        is_best_plan(trip, route, plan) and have_ids(plan.stops, ids)
      }
    }
  }
}

// The first night is spent on the first day, and the nights before today are behind the walker.
pub spec fn nights_behind(walk: Walk, today: time.Date) -> Int {
  match walk.schedule.first_day {
    none => 0
    some(first_day) => max(0, min(time.days_between(first_day, today), walk.night_ids.size))
  }
}

// The date on which what's left of the walk begins. A walk with no first day sets out today.
pub spec fn next_day(walk: Walk, today: time.Date) -> time.Date {
  if walk.schedule.first_day is some(day) and nights_behind(walk, today) == 0 { day } else { today }
}

// Where the walker is after that many nights.
pub spec fn place_after(walk: Walk, nights: Int) -> Text {
  if 0 < nights <= walk.night_ids.size { walk.night_ids[nights - 1] } else { walk.start_id }
}

pub spec fn destination_of(walk: Walk) -> Text { place_after(walk, walk.night_ids.size) }

// This is the trip from where the walker is today to the walk's destination, with its limit.
pub spec fn is_remaining_trip(walk: Walk, today: time.Date, route: [Hostel], trip: Trip) -> Bool {
  behind = nights_behind(walk, today)
  behind < walk.night_ids.size
    and is_asked_trip(
      trip,
      route,
      place_after(walk, behind),
      destination_of(walk),
      walk.limit,
      next_day(walk, today),
    )
}

// These are the saved stops for the nights still to come, and they still keep the rules of a plan.
pub spec fn still_hold(
  walk: Walk,
  today: time.Date,
  route: [Hostel],
  trip: Trip,
  stops: [Hostel],
) -> Bool {
  is_remaining_trip(walk, today, route, trip)
    and have_ids(stops, walk.night_ids[nights_behind(walk, today)..])
    and is_plan_with_rests(trip, route, stops)
}

// The walker would come to one of their stops and find it shut. This counts from the walk's own
// first day, and doesn't go by what's left to plan.
pub spec fn meets_a_closed_door(walk: Walk, today: time.Date, route: [Hostel]) -> Bool {
  first_day = walk.schedule.first_day else today
  any day in 1..=walk.night_ids.size {
    day > time.days_between(first_day, today) and is_shut_on(walk, first_day, route, day)
  }
}

// The walk has a night to come, and the walker may have found last night's stop shut.
pub spec fn sets_out_from_a_closed_door(walk: Walk, today: time.Date, route: [Hostel]) -> Bool {
  first_day = walk.schedule.first_day else return false
  yesterday = time.days_between(first_day, today)
  1 <= yesterday < walk.night_ids.size and is_shut_on(walk, first_day, route, yesterday)
}

// That day ends at a hostel that's marked as closed, or that a period closes on its night.
spec fn is_shut_on(walk: Walk, first_day: time.Date, route: [Hostel], day: Int) -> Bool {
  any hostel in route {
    hostel.id == place_after(walk, day)
      and (hostel.closure is not none or is_in_a_period(hostel, night_after(first_day, day - 1)))
  }
}

// ## Rest days

pub spec fn is_day_or_rest(trip: Trip, from: Hostel, to: Hostel) -> Bool {
  is_day(trip, from, to) or (to == from and to.closure is none and to.rating is not none)
}

pub spec fn woke_at(trip: Trip, nights: [Hostel], offset: Int) -> Hostel {
  if 0 < offset <= nights.size { nights[offset - 1] } else { trip.start }
}

// It keeps the rules of a plan, except that a day may be spent where the last one ended.
pub spec fn is_plan_with_rests(trip: Trip, route: [Hostel], nights: [Hostel]) -> Bool {
  trip.start.km != trip.destination.km
    and nights.last() == trip.destination
    and (every stop in nights { route.has(stop) })
    and (every offset in 0..nights.size {
      is_day_or_rest(trip, woke_at(trip, nights, offset), nights[offset])
    })
    and avoids_periods(trip, nights)
}

// A walk with no rest days is held to just the planner's rules.
pub proof fn is_plan_without_rests(trip: Trip, route: [Hostel], nights: [Hostel]) {
  require every offset in 0..nights.size { nights[offset] != woke_at(trip, nights, offset) }
  claim is_plan_with_rests(trip, route, nights) == is_plan(trip, route, nights)

  if is_plan_with_rests(trip, route, nights) {
    prove every offset in 0..nights.size { is_ahead(trip, trip.start, nights[offset]) } by {
      leaves_the_start(trip, nights, offset)
    }
  }
}

proof fn leaves_the_start(trip: Trip, nights: [Hostel], offset: Int) {
  require 0 <= offset < nights.size
  require every i in 0..nights.size { is_day(trip, woke_at(trip, nights, i), nights[i]) }
  claim is_ahead(trip, trip.start, nights[offset])

  if offset > 0 { leaves_the_start(trip, nights, offset - 1) }
}

// The hostels that the walker walks to, which leaves out each further night at one.
pub spec fn stops_among(start_id: Text, night_ids: [Text]) -> [Text] {
  if night_ids.is_empty() { return [] }
  (earlier, last) = (night_ids[..night_ids.size - 1], night_ids[night_ids.size - 1])
  stops = stops_among(start_id, earlier)
  if last == (earlier.last() else start_id) { stops } else { stops + [last] }
}

pub spec fn is_rest_day(walk: Walk, day: Int) -> Bool {
  2 <= day <= walk.night_ids.size and place_after(walk, day) == place_after(walk, day - 1)
}

pub spec fn is_day_of(walk: Walk, day: Day) -> Bool {
  0 <= day.number <= walk.night_ids.size
    and day.hostel_id == place_after(walk, day.number)
    and day.is_rest == is_rest_day(walk, day.number)
}

// That day is part of a stay with three rest days.
pub spec fn has_rested_enough(walk: Walk, day: Int) -> Bool {
  any arrival in day - 3..=day {
    is_rest_day(walk, arrival + 1)
      and is_rest_day(walk, arrival + 2)
      and is_rest_day(walk, arrival + 3)
  }
}

// There's no more walking after that day.
pub spec fn has_arrived(walk: Walk, day: Int) -> Bool {
  every later in day..=walk.night_ids.size { place_after(walk, later) == place_after(walk, day) }
}

// The walker has slept somewhere else since that day.
pub spec fn has_moved_on(walk: Walk, today: time.Date, day: Int) -> Bool {
  any later in day..=nights_behind(walk, today) {
    place_after(walk, later) != place_after(walk, day)
  }
}

// `rested` has one more night where that day ends, and all the nights after it are a day later.
pub spec fn repeats_night(without: [Text], rested: [Text], day: Int) -> Bool {
  1 <= day <= without.size and rested.size == without.size + 1 and every i in 0..rested.size {
    rested[i] == without[if i < day { i } else { i - 1 }]
  }
}

// The stops are the same, and so is each night that's behind the walker, with its date.
pub spec fn has_same_stops_and_past(was: Walk, walk: Walk, today: time.Date) -> Bool {
  walk == Walk { ..was, night_ids: walk.night_ids }
    and stops_among(was.start_id, walk.night_ids) == stops_among(was.start_id, was.night_ids)
    and nights_behind(walk, today) == nights_behind(was, today)
    and every day in 1..=nights_behind(was, today) {
      place_after(walk, day) == place_after(was, day)
    }
}
