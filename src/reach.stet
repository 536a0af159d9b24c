// Finds how far the dates let a walker get. It doesn't choose between ways, so a night takes one
// pass over the hostels, however many are within a day of each other.
part proofs/reach

import ../share/route { distance, Hostel, Km, Trip }
import ./plan_rules { is_ahead, is_dated_walk, is_plan }
import ./proofs/line { can_sleep, from_start, has_a_walk, is_in_order, sleeps_at_each_stop }

// `end` is the start, or somewhere short of the destination that the walker can sleep. They can't
// sleep anywhere between there and the destination's town.
pub spec fn is_dead_end(trip: Trip, hostels: [Hostel], end: Hostel) -> Bool {
  (end == trip.start or any stops: List<Hostel> {
    is_dated_walk(trip, hostels, stops) and stops[stops.size - 1] == end
  })
    and end.km != trip.destination.km
    and every stops: List<Hostel> {
      if is_dated_walk(trip, hostels, stops) {
        every stop in stops {
          stop.km == trip.destination.km or not is_ahead(trip, end, stop)
        }
      }
    }
}

// Returns the destination if there's a plan. Otherwise it's the farthest hostel short of there
// where the walker could sleep, or else the start.
pub fn farthest(trip: Trip, hostels: [Hostel]) -> Hostel {
  require trip.start.km != trip.destination.km
  claim (result == trip.destination) == any stops: List<Hostel> { is_plan(trip, hostels, stops) }
  claim result == trip.destination or is_dead_end(trip, hostels, result)

  line = trip.passes(hostels)
  var best = trip.start, places: List<Km> = [0], offset: Size = 0
  while not places.is_empty() {
    invariant are_places(trip, line, offset, places)
    invariant is_farthest_so_far(trip, line, offset, best)

    beds = beds_after(trip, line, places, offset)
    for at in beds {
      if line[at] == trip.destination {
        proof has_a_walk(trip, line, offset, line[at])
        return trip.destination
      }
    }

    if beds.last_where(at => line[at].km != trip.destination.km) is some(at)
        and trip.leads(best, line[at]) {
      best = line[at]
    }

    places = beds.map(at => distance(trip.start, line[at]))
    offset += 1
  }

  proof is_the_end(trip, hostels, line, offset, best)
  best
}

// Returns the positions in the line where the walker can sleep on the night at `offset`.
// `places` has how far from the start they may be that morning, in order.
fn beds_after(trip: Trip, line: [Hostel], places: [Km], offset: Size) -> List<Size> {
  proved require is_in_order(trip, line) and are_places(trip, line, offset, places)
  claim are_beds(trip, line, offset, line.size, result)

  night = trip.night(offset)
  var beds = List<Size>(), behind = 0
  for at, hostel in line {
    invariant are_beds(trip, line, offset, at, beds)
    invariant 0 <= behind <= places.size
    invariant behind == 0 or (at > 0 and places[behind - 1].units < from_start(trip, line[at - 1]))

    here = distance(trip.start, hostel)
    while behind < places.size and places[behind] < here {
      invariant 0 <= behind <= places.size and (behind == 0 or places[behind - 1] < here)

      behind += 1
    }

    proof nearest_place_decides(trip, line, offset, places, behind, hostel)
    if behind > 0 and here - places[behind - 1] <= trip.limit and hostel.takes_walkers_on(night) {
      beds.push(at)
    }
  }

  beds
}

pub fn has_plan(trip: Trip, hostels: [Hostel]) -> Bool {
  require trip.start.km != trip.destination.km
  claim result == any stops: List<Hostel> { is_plan(trip, hostels, stops) }

  farthest(trip, hostels) == trip.destination
}
