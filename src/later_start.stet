// Finds the earliest later first day that gives a plan. Planning each day in turn would be slow, so
// this goes back through the nights once, keeping the beds from which the walk can be finished.
part proofs/later_start

import time
import ../share/route { distance, Hostel, Km, Rating, Trip }
import ../share/period { night_after }
import ./plan_rules { is_day, is_in_a_period, is_plan }
import ./planner
import ./planner { is_best_plan, Plan }
import ./proofs/line { from_start, is_in_order }

pub data LaterStart { first_day: time.Date, worst: Rating, days: Int }

const max_delay = 365

// What's offered is that day's best plan. If any day up to 365 later has a plan, one is offered,
// and it's no later.
pub spec fn is_earliest(trip: Trip, hostels: [Hostel], found: LaterStart?) -> Bool {
  (if found is some(later) {
    1 <= time.days_between(trip.first_day, later.first_day) <= 365 and any plan: Plan {
      is_best_plan(Trip { ..trip, first_day: later.first_day }, hostels, plan)
        and plan.worst == later.worst
        and plan.stops.size == later.days
    }
  })
    and every first_day: time.Date {
      every stops: List<Hostel> {
        if 1 <= time.days_between(trip.first_day, first_day) <= 365
            and is_plan(Trip { ..trip, first_day }, hostels, stops) {
          found is some(later) and time.days_between(later.first_day, first_day) >= 0
        }
      }
    }
}

pub fn find(trip: Trip, hostels: [Hostel]) -> LaterStart? {
  claim is_earliest(trip, hostels, result)

  line = trip.passes(hostels)
  delay = least_delay(trip, line)
  proof misses_no_day(trip, hostels, line, delay)
  first_day = try trip.first_day.plus_days(try delay)
  plan = planner.best_plan(Trip { ..trip, first_day }, hostels)
    else panic("the walk can be finished from one of that night's beds")
  LaterStart { first_day, worst: plan.worst, days: plan.stops.size }
}

fn least_delay(trip: Trip, line: [Hostel]) -> Int? {
  proved require is_in_order(trip, line)
  claim is_least_from(trip, line, 1, result)

  var beds = List.filled(line.size, false), least: Int? = none

  // No walk has more nights than there are hostels on the way.
  for offset in reverse 1..max_delay + line.size {
    invariant has_every_bed(trip, line, offset, beds) and is_least_from(trip, line, offset, least)

    beds = night_before(trip, line, beds, offset)
    if offset <= max_delay
        and beds.find(true) is some(at)
        and distance(trip.start, line[at]) <= trip.limit {
      least = offset
    }
  }

  least
}

// Says of each hostel in the line whether the walker can sleep there on the night at `offset`,
// and finish the walk. `next_beds` says that for the night after.
fn night_before(trip: Trip, line: [Hostel], next_beds: [Bool], offset: Size) -> List<Bool> {
  proved require is_in_order(trip, line) and has_every_bed(trip, line, offset + 1, next_beds)
  claim has_every_bed(trip, line, offset, result)

  night = trip.night(offset)
  var beds = List.filled(line.size, false)

  // How far from the start the nearest of the next beds is, and the nearest in another town.
  var nearest: Km? = none, onward: Km? = none
  for at in reverse 0..line.size {
    invariant beds.size == line.size
    invariant every done in at..line.size {
      if can_finish(trip, line, offset, line[done]) { beds[done] }
    }

    invariant are_nearest(trip, line, next_beds, at, nearest, onward)

    here = distance(trip.start, line[at])
    if nearest is some(there) and there > here { onward = there }
    can_go_on =
      line[at] == trip.destination or (onward is some(there) and there - here <= trip.limit)
    beds[at] = can_go_on and line[at].takes_walkers_on(night)
    if next_beds[at] { nearest = here }
  }

  beds
}
