// Finds the earliest later first day that gives a plan. Planning each day in turn would be slow, so
// this goes back through the nights once, keeping the beds from which the walk can be finished.
import time
import ../share/route { distance, Hostel, Km, Rating, Trip }
import ./planner

pub data LaterStart { first_day: time.Date, worst: Rating, days: Int }

const max_delay = 365

pub fn find(trip: Trip, hostels: [Hostel]) -> LaterStart? {
  first_day = try trip.first_day.plus_days(try least_delay(trip, trip.passes(hostels)))
  plan = planner.best_plan(Trip { ..trip, first_day }, hostels)
    else panic("the walk can be finished from one of that night's beds")
  LaterStart { first_day, worst: plan.worst, days: plan.stops.size }
}

fn least_delay(trip: Trip, line: [Hostel]) -> Int? {
  var beds = List.filled(line.size, false), least: Int? = none

  // No walk has more nights than there are hostels on the way.
  for day in reverse 1..max_delay + line.size {
    beds = night_before(trip, line, beds, day)
    if day <= max_delay
        and beds.find(true) is some(at)
        and distance(trip.start, line[at]) <= trip.limit {
      least = day
    }
  }

  least
}

// Says of each hostel in the line whether the walker can sleep there on that day's night, and
// finish the walk. `next_beds` says that for the night after.
fn night_before(trip: Trip, line: [Hostel], next_beds: [Bool], day: Size) -> List<Bool> {
  night = trip.night(day)
  var beds = List.filled(line.size, false)

  // How far from the start the nearest of the next beds is, and the nearest in another town.
  var nearest: Km? = none, onward: Km? = none
  for at in reverse 0..line.size {
    here = distance(trip.start, line[at])
    if nearest is some(there) and there > here { onward = there }
    can_finish =
      line[at] == trip.destination or (onward is some(there) and there - here <= trip.limit)
    beds[at] = can_finish and line[at].takes_walkers_on(night)
    if next_beds[at] { nearest = here }
  }

  beds
}
