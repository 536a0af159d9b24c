// Why the search in night_by_night.stet finds a plan if there is one, and none is quicker.
part of night_by_night

// `way` reaches `line[at]` on that day, from the start or from one of the night before's hostels.
spec fn is_real(trip: Trip, line: [Hostel], day: Size, at: Int, way: Way) -> Bool {
  match way.previous {
    none => day == 0 and is_day(trip, trip.start, line[at])
    some(previous) => day > 0
      and previous < at
      and can_sleep(trip, line, day - 1, line[previous])
      and is_day(trip, line[previous], line[at])
  }
}

spec fn is_right_at(trip: Trip, line: [Hostel], day: Size, at: Int, way: Way?) -> Bool {
  (way is not none) == can_sleep(trip, line, day, line[at])
    and if way is some(found) { is_real(trip, line, day, at, found) }
}

spec fn is_night(trip: Trip, line: [Hostel], day: Size, ways: [Way?]) -> Bool {
  ways.size == line.size and every at in 0..line.size { is_right_at(trip, line, day, at, ways[at]) }
}

spec fn are_nights(trip: Trip, line: [Hostel], nights: [List<Way?>]) -> Bool {
  every day in 0..nights.size { is_night(trip, line, day, nights[day]) }
}
