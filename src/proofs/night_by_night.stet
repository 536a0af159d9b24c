// Why the search in night_by_night.stet finds a plan if there is one, and none is quicker.
part of night_by_night

// `way` reaches `line[at]` at that offset, from the start or from a hostel of the night before.
spec fn is_real(trip: Trip, line: [Hostel], offset: Size, at: Int, way: Way) -> Bool {
  match way.previous {
    none => offset == 0 and is_day(trip, trip.start, line[at])
    some(previous) => offset > 0
      and previous < at
      and can_sleep(trip, line, offset - 1, line[previous])
      and is_day(trip, line[previous], line[at])
  }
}

spec fn is_right_at(trip: Trip, line: [Hostel], offset: Size, at: Int, way: Way?) -> Bool {
  (way is not none) == can_sleep(trip, line, offset, line[at])
    and if way is some(found) { is_real(trip, line, offset, at, found) }
}

spec fn is_night(trip: Trip, line: [Hostel], offset: Size, ways: [Way?]) -> Bool {
  ways.size == line.size
    and every at in 0..line.size { is_right_at(trip, line, offset, at, ways[at]) }
}

spec fn are_nights(trip: Trip, line: [Hostel], nights: [List<Way?>]) -> Bool {
  every offset in 0..nights.size { is_night(trip, line, offset, nights[offset]) }
}
