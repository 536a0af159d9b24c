// Finds the quickest way through a list of hostels, as if they had no closed periods. It settles
// the best way to each in turn, from the best ways to those that are within a day's walk behind it.
part proofs/fewest_days

import ../share/route { distance, Hostel, Trip }
import ./plan_rules { is_day, is_undated_plan, is_walk }
import ./proofs/line { is_in_order }

// A way to reach one hostel. `previous` is the position of the stop before it, unless that's the
// start. `strain` adds up the square of each day's distance, which is least when they're even.
pub data Way { days: Size = 0, rating_total: Int = 0, strain: Int = 0, previous: Size? = none }

pub fn Way.then(self, from: Hostel, to: Hostel, previous: Size?) -> Way {
  length = distance(from, to).units
  Way {
    days: @days + 1,
    rating_total: @rating_total + (to.rating?.units else 0),
    strain: @strain + length * length,
    previous,
  }
}

fn Way.beats(self, other: Way) -> Bool {
  if @days != other.days { return @days < other.days }
  if @rating_total != other.rating_total { return @rating_total > other.rating_total }
  @strain < other.strain
}

// Returns the stops, or none if the destination can't be reached by way of `hostels`.
pub fn find(trip: Trip, hostels: [Hostel]) -> List<Hostel>? {
  claim if result is some(stops) { is_undated_plan(trip, hostels, stops) }
  claim every other: List<Hostel> {
    if is_undated_plan(trip, hostels, other) { result is some(stops) and stops.size <= other.size }
  }

  line = trip.passes(hostels)
  last = try line.find(trip.destination)
  ways = best_ways(trip, line)

  // The search has kept up with any other plan, day by day.
  prove every other: List<Hostel> {
    if is_undated_plan(trip, hostels, other) { ways[last] is some(way) and way.days <= other.size }
  } by {
    keeps_up(trip, line, ways, other, other.size - 1, last)
  }

  if ways[last] is none { none } else { stops_to(trip, line, ways, last) }
}

fn best_ways(trip: Trip, line: [Hostel]) -> List<Way?> {
  proved require is_in_order(trip, line)
  claim result.size == line.size and are_best(trip, line, result)

  var ways = List<Way?>()
  for done in 0..line.size {
    invariant ways.size == done and are_best(trip, line, ways)

    ways.push(best_way_to_next(trip, line, ways))
  }

  ways
}

// Returns the best way to the next hostel in the line. `ways` has the best way to each of the
// hostels before this one.
fn best_way_to_next(trip: Trip, line: [Hostel], ways: [Way?]) -> Way? {
  proved require is_in_order(trip, line) and ways.size < line.size
  claim is_best(trip, line, ways, ways.size, result)

  hostel = line[ways.size]
  if not hostel.takes_walkers() { return none }
  if distance(trip.start, hostel) <= trip.limit { return Way {}.then(trip.start, hostel, none) }
  best_way_from(trip, line, ways)
}

// Returns the best way to the next hostel in the line that's one day on from one of `ways`.
pub fn best_way_from(trip: Trip, line: [Hostel], ways: [Way?]) -> Way? {
  proved require is_in_order(trip, line) and ways.size < line.size
  proved require line[ways.size].takes_walkers()
  claim if result is some(way) {
    way.previous is not none and is_real(trip, line, ways, ways.size, way)
  }

  claim every from in 0..ways.size { is_no_slower(trip, line, ways, from, ways.size, result) }

  hostel = line[ways.size]
  var best: Way? = none
  for earlier in reverse 0..ways.size {
    from = line[earlier]
    if distance(from, hostel) > trip.limit { break }
    if ways[earlier] is some(so_far) and trip.leads(from, hostel) {
      way = so_far.then(from, hostel, earlier)
      if best is not some(rival) or way.beats(rival) { best = way }
    }
  }

  best
}

fn stops_to(trip: Trip, line: [Hostel], ways: [Way?], last: Size) -> List<Hostel> {
  proved require is_in_order(trip, line) and are_best(trip, line, ways) and last < ways.size
  claim is_walk(trip, line, result) and result[result.size - 1] == line[last]
  claim ways[last] is some(found) and result.size == found.days

  way = ways[last] else panic("a way only goes through hostels that can be reached")
  var stops: List<Hostel> = if way.previous is some(previous) {
    // allow(may-not-terminate): each call goes back a day, and a route has 20,000 tenths of a km.
    stops_to(trip, line, ways, previous)
  } else {
    []
  }

  stops.push(line[last])
  stops
}
