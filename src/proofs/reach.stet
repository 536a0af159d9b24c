// What the loops in reach.stet know as they go.
part of reach

// These are how far from the start the walker can be on the morning at that offset, in order.
spec fn are_places(trip: Trip, line: [Hostel], offset: Size, places: [Km]) -> Bool {
  if offset == 0 { return places.size == 1 and places[0] == 0 }
  (every j in 0..places.size {
    every i in 0..j { places[i] <= places[j] }
  })
    and (every place in places {
      any bed in line {
        can_sleep(trip, line, offset - 1, bed) and from_start(trip, bed) == place.units
      }
    })
    and every bed in line {
      if can_sleep(trip, line, offset - 1, bed) {
        any place in places { from_start(trip, bed) == place.units }
      }
    }
}

// These are the positions before `done` where the walker can sleep at that offset, in order.
spec fn are_beds(trip: Trip, line: [Hostel], offset: Size, done: Int, beds: [Size]) -> Bool {
  (every j in 0..beds.size {
    every i in 0..j { beds[i] < beds[j] }
  })
    and (every at in beds { at < done and can_sleep(trip, line, offset, line[at]) })
    and every at in 0..done {
      if can_sleep(trip, line, offset, line[at]) { beds.has(at) }
    }
}

spec fn is_farthest_so_far(trip: Trip, line: [Hostel], days: Size, best: Hostel) -> Bool {
  best.km != trip.destination.km
    and (best == trip.start
      or (line.has(best) and any offset in 0..days { can_sleep(trip, line, offset, best) }))
    and every offset in 0..days {
      every bed in line {
        if can_sleep(trip, line, offset, bed) { is_no_farther(trip, bed, best) }
      }
    }
}

spec fn is_no_farther(trip: Trip, bed: Hostel, best: Hostel) -> Bool {
  bed != trip.destination
    and (bed.km == trip.destination.km or from_start(trip, bed) <= from_start(trip, best))
}

// If any place is within a day behind a hostel, the nearest one is.
proof fn nearest_place_decides(
  trip: Trip,
  line: [Hostel],
  offset: Size,
  places: [Km],
  behind: Int,
  hostel: Hostel,
) {
  require is_in_order(trip, line) and are_places(trip, line, offset, places) and line.has(hostel)
  require 0 <= behind <= places.size
  require behind == 0 or places[behind - 1].units < from_start(trip, hostel)
  require behind == places.size or places[behind].units >= from_start(trip, hostel)
  claim can_sleep(trip, line, offset, hostel)
    == (behind > 0
      and from_start(trip, hostel) - places[behind - 1].units <= trip.limit.units
      and hostel.takes_walkers_on(trip.night(offset)))
}

// Once there's a night with nowhere to sleep, no walk goes on beyond it.
proof fn is_the_end(trip: Trip, hostels: [Hostel], line: [Hostel], days: Size, best: Hostel) {
  require is_in_order(trip, line) and every hostel in line { hostels.has(hostel) }
  require every hostel in hostels {
    if is_ahead(trip, trip.start, hostel) { line.has(hostel) }
  }

  require are_places(trip, line, days, []) and is_farthest_so_far(trip, line, days, best)
  claim is_dead_end(trip, hostels, best)
  claim every stops: List<Hostel> { not is_plan(trip, hostels, stops) }

  prove every stops: List<Hostel> {
    if is_dated_walk(trip, hostels, stops) {
      every offset in 0..stops.size { is_no_farther(trip, stops[offset], best) }
    }
  } by {
    prove is_dated_walk(trip, line, stops)
    prove every offset in 0..stops.size {
      line.has(stops[offset]) and can_sleep(trip, line, offset, stops[offset])
    } by {
      sleeps_at_each_stop(trip, line, stops, offset)
    }

    prove stops.size < days
  }

  prove every offset in 0..days {
    if line.has(best) and can_sleep(trip, line, offset, best) {
      any stops: List<Hostel> {
        is_dated_walk(trip, hostels, stops) and stops[stops.size - 1] == best
      }
    }
  } by {
    has_a_walk(trip, line, offset, best)
  }
}
