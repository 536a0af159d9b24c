// Finds the quickest way that the closed periods allow. The quickest way to a hostel may be too
// early for the next, so this keeps the best way to each hostel for each night.
import ../share/route { distance, Hostel, Trip }
import ./fewest_days { Way }
import ./plan_rules { is_plan }
import ./reach

// Returns the stops, or none if the destination can't be reached by way of `hostels`.
pub fn find(trip: Trip, hostels: [Hostel]) -> List<Hostel>? {
  claim if result is some(stops) { is_plan(trip, hostels, stops) }
  claim every other: List<Hostel> {
    if is_plan(trip, hostels, other) { result is some(stops) and stops.size <= other.size }
  }

  // This search is at its slowest when there's nothing to find.
  if not reach.has_plan(trip, hostels) { return none }

  line = trip.passes(hostels)
  last = try line.find(trip.destination)
  var nights = List<List<Way?>>()
  loop {
    ways = next_night(trip, line, nights)
    if ways.all(way => way is none) { return none }
    nights.push(ways)
    if nights[nights.size - 1][last] is not none {
      return stops_to(trip, line, nights, nights.size - 1, last)
    }
  }
}

// Returns the best way to each hostel in the line, to sleep there on the night after `nights`.
fn next_night(trip: Trip, line: [Hostel], nights: [List<Way?>]) -> List<Way?> {
  night = trip.night(nights.size)
  var ways = List<Way?>()
  for at, hostel in line {
    way = best_way_to(trip, line, nights, at)
    ways.push(if way is not none and hostel.takes_walkers_on(night) { way } else { none })
  }

  ways
}

fn best_way_to(trip: Trip, line: [Hostel], nights: [List<Way?>], at: Size) -> Way? {
  hostel = line[at]
  last_night = nights.last() else {
    if distance(trip.start, hostel) > trip.limit { return none }
    return Way {}.then(trip.start, hostel, none)
  }

  fewest_days.best_way_from(trip, line, last_night[..at])
}

fn stops_to(trip: Trip, line: [Hostel], nights: [List<Way?>], day: Size, at: Size) -> List<Hostel> {
  way = nights[day][at] else panic("a way only goes through hostels that can be reached")
  var stops: List<Hostel> = if way.previous is some(previous) {
    // allow(may-not-terminate): each call goes back a day, and a route has 20,000 tenths of a km.
    stops_to(trip, line, nights, day - 1, previous)
  } else {
    []
  }

  stops.push(line[at])
  stops
}
