// Finds the stretches that are too long to walk in a day, and have nowhere to sleep.
part proofs/gaps

import ../share/route { distance, Hostel, Trip }
import ./plan_rules { is_ahead, is_plan, is_walk }

pub data Gap { from: Hostel, to: Hostel }

// A gap is part of the trip, is longer than the limit, and has no open and rated hostel inside it.
pub spec fn is_gap(trip: Trip, hostels: [Hostel], gap: Gap) -> Bool {
  (gap.from == trip.start or is_ahead(trip, trip.start, gap.from))
    and is_ahead(trip, gap.from, gap.to)
    and (gap.to.km.units - gap.from.km.units).abs() > trip.limit.units
    and every hostel in hostels {
      if is_ahead(trip, gap.from, hostel) and is_ahead(trip, hostel, gap.to) {
        hostel.is_closed or hostel.rating is none
      }
    }
}

pub fn find(trip: Trip, hostels: [Hostel]) -> List<Gap> {
  require trip.start.km != trip.destination.km
  claim every gap in result { is_gap(trip, hostels, gap) }

  // If there's no gap, only the destination itself can prevent a plan.
  claim if result.is_empty()
      and hostels.has(trip.destination)
      and trip.destination.takes_walkers() {
    any stops: List<Hostel> { is_plan(trip, hostels, stops) }
  }

  line = trip.passes(hostels)
  var gaps = List<Gap>(), from = trip.start
  spec var walk: [Hostel] = []  // It stops in every town that has a bed.
  for done, to in line {
    invariant every gap in gaps { is_gap(trip, hostels, gap) }
    invariant is_last_bed(trip, line, done, from)
    invariant walk.size <= distance(trip.start, from).units
    invariant if gaps.is_empty() { reaches(trip, hostels, walk, from) }

    if not to.takes_walkers() or to.km == from.km or to.km == trip.destination.km { continue }
    if distance(from, to) > trip.limit { gaps.push(Gap { from, to }) }
    from = to
    spec walk = walk + [to]
  }

  if distance(from, trip.destination) > trip.limit { gaps.push(Gap { from, to: trip.destination }) }
  prove if gaps.is_empty() and hostels.has(trip.destination) and trip.destination.takes_walkers() {
    is_plan(trip, hostels, walk + [trip.destination])
  }

  gaps
}
