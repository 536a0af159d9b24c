// Finds the stretches that are too long to walk in a day, and have nowhere to sleep.
part proofs/gaps

import ../share/route { distance, Hostel, Trip }
import ./plan_rules { is_ahead, is_undated_plan, is_walk }

pub data Gap { from: Hostel, to: Hostel }

// A gap runs from the start or a bed, to a bed or the destination, so it can't be shown shorter
// than it is. It's part of the trip, is longer than the limit, and has no bed inside it.
pub spec fn is_gap(trip: Trip, hostels: [Hostel], gap: Gap) -> Bool {
  (gap.from == trip.start or (is_bed(hostels, gap.from) and is_ahead(trip, trip.start, gap.from)))
    and (gap.to == trip.destination or is_bed(hostels, gap.to))
    and is_ahead(trip, gap.from, gap.to)
    and (gap.to.km.units - gap.from.km.units).abs() > trip.limit.units
    and every hostel in hostels {
      if is_ahead(trip, gap.from, hostel) and is_ahead(trip, hostel, gap.to) {
        hostel.closure is not none or hostel.rating is none
      }
    }
}

spec fn is_bed(hostels: [Hostel], hostel: Hostel) -> Bool {
  hostels.has(hostel) and hostel.closure is none and hostel.rating is not none
}

// Every gap is named once, in the order that the walker would come to them. A town can have several
// beds, and any of them may stand for it.
pub spec fn are_all_gaps(trip: Trip, hostels: [Hostel], gaps: [Gap]) -> Bool {
  (every gap in gaps { is_gap(trip, hostels, gap) })
    and (every gap: Gap {
      if is_gap(trip, hostels, gap) { is_named(gaps, gap) }
    })
    and every i in 1..gaps.size { is_ahead(trip, gaps[i - 1].from, gaps[i].from) }
}

spec fn is_named(gaps: [Gap], gap: Gap) -> Bool {
  any named in gaps { named.from.km == gap.from.km and named.to.km == gap.to.km }
}

// No walker is told that a stretch is in their way if some plan gets across it.
pub proof fn gap_prevents_plan(trip: Trip, hostels: [Hostel], gap: Gap, stops: [Hostel]) {
  require is_gap(trip, hostels, gap)
  claim not is_undated_plan(trip, hostels, stops)

  if is_undated_plan(trip, hostels, stops) {
    stays_behind(trip, hostels, gap, stops, stops.size - 1)
  }
}

pub fn find(trip: Trip, hostels: [Hostel]) -> List<Gap> {
  require trip.start.km != trip.destination.km
  claim are_all_gaps(trip, hostels, result)

  // If there's no gap, only the destination itself can prevent a plan.
  claim if result.is_empty()
      and hostels.has(trip.destination)
      and trip.destination.takes_walkers() {
    any stops: List<Hostel> { is_undated_plan(trip, hostels, stops) }
  }

  line = trip.passes(hostels)
  var gaps = List<Gap>(), from = trip.start
  spec var walk: [Hostel] = []  // It stops in every town that has a bed.
  for done, to in line {
    invariant every gap in gaps { is_gap(trip, hostels, gap) }
    invariant is_last_bed(trip, line, done, from)
    invariant from == trip.start or is_bed(hostels, from)
    invariant every gap: Gap {
      if is_gap(trip, hostels, gap) and is_ahead(trip, gap.from, from) { is_named(gaps, gap) }
    }

    invariant every gap in gaps { is_ahead(trip, gap.from, from) }
    invariant every i in 1..gaps.size { is_ahead(trip, gaps[i - 1].from, gaps[i].from) }
    invariant walk.size <= distance(trip.start, from).units
    invariant if gaps.is_empty() { reaches(trip, hostels, walk, from) }

    if not to.takes_walkers() or to.km == from.km or to.km == trip.destination.km { continue }
    if distance(from, to) > trip.limit { gaps.push(Gap { from, to }) }
    from = to
    spec walk = walk + [to]
  }

  if distance(from, trip.destination) > trip.limit { gaps.push(Gap { from, to: trip.destination }) }
  prove if gaps.is_empty() and hostels.has(trip.destination) and trip.destination.takes_walkers() {
    is_undated_plan(trip, hostels, walk + [trip.destination])
  }

  gaps
}
