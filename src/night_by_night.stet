// Finds the quickest way that the closed periods allow. The quickest way to a hostel may be too
// early for the next, so this keeps the best way to each hostel for each night.
part proofs/night_by_night

import ../share/period { Night, night_after }
import ../share/route { distance, Hostel, Trip }
import ./fewest_days { Way }
import ./plan_rules { avoids_periods, is_day, is_plan, is_walk }
import ./proofs/line { can_sleep, is_in_order, sleeps_at_each_stop }
import ./reach

// Returns the stops, or none if the destination can't be reached by way of `hostels`.
pub fn find(trip: Trip, hostels: [Hostel]) -> List<Hostel>? {
  claim if result is some(stops) { is_plan(trip, hostels, stops) }
  claim every other: List<Hostel> {
    if is_plan(trip, hostels, other) { result is some(stops) and stops.size <= other.size }
  }

  line = trip.passes(hostels)
  last = try line.find(trip.destination)

  // This search is at its slowest when there's nothing to find.
  if not reach.has_plan(trip, hostels) { return none }

  // It's enough to find the first night on which the walker can sleep at the destination.
  prove every other: List<Hostel> {
    if is_plan(trip, hostels, other) {
      every offset in 0..other.size {
        line.has(other[offset]) and can_sleep(trip, line, offset, other[offset])
      }
    }
  } by {
    prove is_walk(trip, line, other)
    prove every offset in 0..other.size { can_sleep(trip, line, offset, other[offset]) } by {
      sleeps_at_each_stop(trip, line, other, offset)
    }
  }

  var nights = List<List<Way?>>()
  loop {
    invariant are_nights(trip, line, nights)
    invariant every other: List<Hostel> {
      if is_plan(trip, hostels, other) { other.size > nights.size }
    }

    offset = nights.size
    nights.push(next_night(trip, line, nights))
    if nights[offset][last] is not none { return stops_to(trip, line, nights, offset, last) }

    // A plan that's any longer has to stop somewhere tonight.
    prove every other: List<Hostel> {
      if is_plan(trip, hostels, other) {
        other.size > offset + 1
          and line.find(other[offset]) is some(at)
          and nights[offset][at] is not none
      }
    }

    if nights[offset].all(way => way is none) { return none }
  }
}

// Returns the best way to each hostel in the line, to sleep there on the night after `nights`.
fn next_night(trip: Trip, line: [Hostel], nights: [List<Way?>]) -> List<Way?> {
  proved require is_in_order(trip, line) and are_nights(trip, line, nights)
  claim is_night(trip, line, nights.size, result)

  night = trip.night(nights.size)
  var ways = List<Way?>()
  for done in 0..line.size {
    invariant ways.size == done
    invariant every at in 0..done { is_right_at(trip, line, nights.size, at, ways[at]) }

    ways.push(best_way_to(trip, line, nights, done, night))
  }

  ways
}

fn best_way_to(trip: Trip, line: [Hostel], nights: [List<Way?>], at: Size, night: Night) -> Way? {
  proved require is_in_order(trip, line) and are_nights(trip, line, nights)
  proved require at < line.size and night == night_after(trip.first_day, nights.size)
  claim is_right_at(trip, line, nights.size, at, result)

  hostel = line[at]
  if not hostel.takes_walkers_on(night) { return none }
  last_night = nights.last() else {
    if distance(trip.start, hostel) > trip.limit { return none }
    return Way {}.then(trip.start, hostel, none)
  }

  fewest_days.best_way_from(trip, line, last_night[..at])
}

fn stops_to(
  trip: Trip,
  line: [Hostel],
  nights: [List<Way?>],
  offset: Size,
  at: Size,
) -> List<Hostel> {
  proved require is_in_order(trip, line) and are_nights(trip, line, nights)
  proved require offset < nights.size and at < line.size
  claim is_walk(trip, line, result) and avoids_periods(trip, result)
  claim result.size == offset + 1 and result[offset] == line[at]

  way = nights[offset][at] else panic("a way only goes through hostels that can be reached")
  var stops: List<Hostel> = if way.previous is some(previous) {
    // allow(may-not-terminate): each call goes back a day, and a route has 20,000 tenths of a km.
    stops_to(trip, line, nights, offset - 1, previous)
  } else {
    []
  }

  stops.push(line[at])
  stops
}
