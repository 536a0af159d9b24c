// Finds how far the dates let a walker get. It doesn't choose between ways, so a night takes one
// pass over the hostels, however many are within a day of each other.
import ../share/route { distance, Hostel, Km, Trip }
import ./plan_rules { avoids_periods, is_ahead, is_walk }

// The walker can't sleep anywhere between `end` and the destination's town.
pub spec fn is_dead_end(trip: Trip, hostels: [Hostel], end: Hostel) -> Bool {
  (end == trip.start or (hostels.has(end) and is_ahead(trip, trip.start, end)))
    and end.km != trip.destination.km
    and every stops: List<Hostel> {
      if is_walk(trip, hostels, stops) and avoids_periods(trip, stops) {
        every stop in stops {
          stop.km == trip.destination.km or not is_ahead(trip, end, stop)
        }
      }
    }
}

// Returns the destination if there's a plan. Otherwise it's the farthest hostel short of there
// where the walker could sleep, or else the start.
pub fn farthest(trip: Trip, hostels: [Hostel]) -> Hostel {
  line = trip.passes(hostels)
  var best = trip.start, places: List<Km> = [0], day: Size = 0
  while not places.is_empty() {
    beds = beds_after(trip, line, places, day)
    for at in beds {
      if line[at] == trip.destination { return trip.destination }
    }

    if beds.last_where(at => line[at].km != trip.destination.km) is some(at)
        and trip.leads(best, line[at]) {
      best = line[at]
    }

    places = beds.map(at => distance(trip.start, line[at]))
    day += 1
  }

  best
}

// Returns the positions in the line where the walker can sleep after that day's walk. `places` has
// how far from the start they may be that morning, in order.
fn beds_after(trip: Trip, line: [Hostel], places: [Km], day: Size) -> List<Size> {
  night = trip.night(day)
  var beds = List<Size>(), behind = 0
  for at, hostel in line {
    here = distance(trip.start, hostel)
    while behind < places.size and places[behind] < here { behind += 1 }
    if behind > 0 and here - places[behind - 1] <= trip.limit and hostel.takes_walkers_on(night) {
      beds.push(at)
    }
  }

  beds
}

pub fn has_plan(trip: Trip, hostels: [Hostel]) -> Bool {
  farthest(trip, hostels) == trip.destination
}
