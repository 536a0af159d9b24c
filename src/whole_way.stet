// Chooses the destination for "Going all the way?", whose link names only a town.
import time
import server/backend { Now }
import ../share/route { DailyLimit, ends_of, Hostel, Km, Trip }
import ./hostels
import ./plan_rules { has_no_night_below }
import ./planner
import ./planner { is_sound, is_unbeaten, Plan, score_of }
import ./route_rules { is_stored_route }
import ./spain
import ./spelling
import ./state { State }

// Two places on the route can have one name. A hostel that's any farther than this from the last
// that takes walkers is taken to be in the other.
const max_town_length: Km = 10

// A walk that ends any more than this short of the town's farthest hostel hasn't gone all the way.
const max_shortfall: Km = 10

// With no `first_day`, it's for setting out today.
export query destination(
  db: State,
  now: Now,
  limit: DailyLimit,
  first_day: time.Date?,
) -> Hostel? by anyone {
  claim succeeds and any route: List<Hostel> {
    is_stored_route(db, route) and match ends_of(route) {
      none => result is none
      some((start, last)) => result is some(chosen)
        and is_best_end(
          Trip { start, destination: chosen, limit, first_day: first_day else spain.today(now) },
          in_last_town(start, last, route),
          route,
        )
    }
  }

  route = hostels.along_route(db)
  (start, last) = try ends_of(route)
  trip = Trip { start, destination: last, limit, first_day: first_day else spain.today(now) }
  best_end(trip, in_last_town(start, last, route), route)
}

// The trip ends at one of the `choices`. If any of those has a plan, it has one that none beats.
spec fn is_best_end(trip: Trip, choices: [Hostel], route: [Hostel]) -> Bool {
  choices.has(trip.destination) and any best: Plan? {
    (if best is some(plan) { is_sound(trip, route, plan) }) and every other in choices {
      is_unbeaten(Trip { ..trip, destination: other }, route, best)
    }
  }
}

// Returns the hostels that the walk could end at, with the best rated first, and then the farthest.
fn in_last_town(start: Hostel, last: Hostel, route: [Hostel]) -> List<Hostel> {
  town = spelling.key(last.town)
  in_town =
    route.filter(it => (it.km - last.km).abs() <= max_town_length and spelling.key(it.town) == town)

  // This may be beyond `last`, since a closed or unrated hostel still shows where the town ends.
  farthest = in_town.map(it => it.km).max() else panic("the last hostel is in its own town")
  in_town
    .filter(it => it.takes_walkers() and it.km > start.km and farthest - it.km <= max_shortfall)
    .sorted_by(it => (it.rating?.units else 0, it.km))
    .reversed()
}

// Of choices whose plans tie, or that have none, the first wins.
fn best_end(trip: Trip, choices: [Hostel], route: [Hostel]) -> Hostel {
  claim is_best_end(Trip { ..trip, destination: result }, choices, route)

  // A plan by way of a hostel that's below the best worst night so far can't win.
  var chosen = choices[0], best: Plan? = none, good_enough: List<Hostel> = route
  for done, end in choices {
    invariant choices.has(chosen)
    invariant if best is some(plan) { is_sound(Trip { ..trip, destination: chosen }, route, plan) }
    invariant every hostel in good_enough { route.has(hostel) }
    invariant every hostel in route {
      good_enough.has(hostel)
        or (best is some(plan) and not has_no_night_below([hostel], plan.worst))
    }

    invariant every other in choices[..done] {
      is_unbeaten(Trip { ..trip, destination: other }, route, best)
    }

    plan = planner.best_plan(Trip { ..trip, destination: end }, good_enough) else continue
    if best is some(rival) and not score_of(plan).is_better_than(score_of(rival)) { continue }
    good_enough = route.filter(it => it.rating is some(rating) and rating >= plan.worst)
    (chosen, best) = (end, plan)
  }

  chosen
}
