// What the searches know of the line, which is the hostels on the way, in the walker's order.
import /share/period { night_after }
import /share/route { Hostel, Trip }
import /src/plan_rules { is_ahead, is_dated_walk, is_day, is_in_a_period }

// Each hostel is on the way, and none comes before one that's nearer to the start.
pub spec fn is_in_order(trip: Trip, line: [Hostel]) -> Bool {
  (every hostel in line { is_ahead(trip, trip.start, hostel) }) and every j in 0..line.size {
    every i in 0..j { from_start(trip, line[i]) <= from_start(trip, line[j]) }
  }
}

pub spec fn from_start(trip: Trip, hostel: Hostel) -> Int {
  (hostel.km.units - trip.start.km.units).abs()
}

// The walker can be at this hostel on the night at that offset, and sleep there.
pub spec fn can_sleep(trip: Trip, line: [Hostel], offset: Size, hostel: Hostel) -> Bool {
  claim if result {
    is_ahead(trip, trip.start, hostel) and offset < from_start(trip, hostel)
  }

  if is_in_a_period(hostel, night_after(trip.first_day, offset)) { return false }
  if offset == 0 { return is_day(trip, trip.start, hostel) }
  any from in line {
    can_sleep(trip, line, offset - 1, from) and is_day(trip, from, hostel)
  }
}

// By induction on the walk's days.
pub proof fn sleeps_at_each_stop(trip: Trip, line: [Hostel], walk: [Hostel], offset: Size) {
  require is_dated_walk(trip, line, walk) and offset < walk.size
  claim can_sleep(trip, line, offset, walk[offset])

  if offset > 0 { sleeps_at_each_stop(trip, line, walk, offset - 1) }
}

pub proof fn has_a_walk(trip: Trip, line: [Hostel], offset: Size, hostel: Hostel) {
  require is_in_order(trip, line) and line.has(hostel) and can_sleep(trip, line, offset, hostel)
  claim any walk: List<Hostel> { ends_at(trip, line, walk, offset, hostel) }

  if offset == 0 {
    prove ends_at(trip, line, [hostel], offset, hostel)
  } else if line.first_where(
    it => can_sleep(trip, line, offset - 1, it) and is_day(trip, it, hostel)
  ) is some(from) {
    has_a_walk(trip, line, offset - 1, from)
    prove every walk: List<Hostel> {
      if ends_at(trip, line, walk, offset - 1, from) {
        ends_at(trip, line, walk + [hostel], offset, hostel)
      }
    }
  }
}

pub spec fn ends_at(
  trip: Trip,
  line: [Hostel],
  walk: [Hostel],
  offset: Size,
  hostel: Hostel,
) -> Bool {
  is_dated_walk(trip, line, walk) and walk.size == offset + 1 and walk[offset] == hostel
}
