// What it means for a saved walk to have the right stops, in terms of the stored rows. None of this
// runs.
import time
import server/private_rows
import ../share/period { night_after }
import ../share/route { DailyLimit, Hostel, Trip }
import ./plan_rules { is_in_a_period }
import ./planner { is_best_plan, Plan }
import ./route_rules { is_asked_trip, is_stored_route }
import ./state { State, Walk }

pub spec fn saved_walk(db: State, owner: Str, id: Str) -> Walk? {
  stored = try db.walks.row((owner, id))
  stored.read(private_rows.read_as(owner))
}

pub spec fn first_day_of(db: State, key: (Text, Text)) -> time.Date? {
  (try saved_walk(db, key.0, key.1)).schedule.first_day
}

pub spec fn have_ids(stops: [Hostel], ids: [Text]) -> Bool {
  stops.size == ids.size and every day in 0..ids.size { stops[day].id == ids[day] }
}

// Each id has its hostel, whatever is wrong with that, unless it's no longer on the route.
pub spec fn are_as_listed(route: [Hostel], ids: [Text], stops: [Hostel?]) -> Bool {
  stops.size == ids.size and every day in 0..ids.size {
    match stops[day] {
      some(stop) => route.has(stop) and stop.id == ids[day]
      none => every hostel in route { hostel.id != ids[day] }
    }
  }
}

// These are the stops of the best plan for that trip, by the stored hostels, closures and reviews.
pub spec fn are_best_stops(
  db: State,
  from: Str,
  to: Str,
  limit: DailyLimit,
  first_day: time.Date,
  ids: [Text],
) -> Bool {
  any route: List<Hostel> {
    is_stored_route(db, route) and any trip: Trip {
      is_asked_trip(trip, route, from, to, limit, first_day) and any plan: Plan {
        is_best_plan(trip, route, plan) and have_ids(plan.stops, ids)
      }
    }
  }
}

// The first night is spent on the first day, and the nights before today are behind the walker.
pub spec fn nights_behind(walk: Walk, today: time.Date) -> Int {
  match walk.schedule.first_day {
    none => 0
    some(first_day) => max(0, min(time.days_between(first_day, today), walk.night_ids.size))
  }
}

// The day on which the rest of the walk begins. A walk with no first day sets out today.
pub spec fn next_day(walk: Walk, today: time.Date) -> time.Date {
  if walk.schedule.first_day is some(day) and nights_behind(walk, today) == 0 { day } else { today }
}

// Where the walker is after that many nights.
pub spec fn place_after(walk: Walk, nights: Int) -> Text {
  if 0 < nights <= walk.night_ids.size { walk.night_ids[nights - 1] } else { walk.start_id }
}

pub spec fn destination_of(walk: Walk) -> Text { place_after(walk, walk.night_ids.size) }

// The walker would come to one of their stops and find it shut. This counts from the walk's own
// first day, and doesn't go by what's left to plan.
pub spec fn meets_a_closed_door(walk: Walk, today: time.Date, route: [Hostel]) -> Bool {
  first_day = walk.schedule.first_day else today
  any day in 0..walk.night_ids.size {
    day >= time.days_between(first_day, today) and any hostel in route {
      hostel.id == walk.night_ids[day]
        and (hostel.closure is not none or is_in_a_period(hostel, night_after(first_day, day)))
    }
  }
}
