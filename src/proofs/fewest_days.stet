// Why the search in fewest_days.stet finds a plan if there is one, and none is quicker.
part of fewest_days

// `way` reaches `line[at]` by one more day, from the start or from an earlier hostel.
spec fn is_real(trip: Trip, line: [Hostel], ways: [Way?], at: Int, way: Way) -> Bool {
  match way.previous {
    none => is_day(trip, trip.start, line[at]) and way.days == 1
    some(previous) => previous < at
      and ways[previous] is some(so_far)
      and is_day(trip, line[previous], line[at])
      and way.days == so_far.days + 1
  }
}

// It's no quicker to reach `line[at]` from `line[from]` than by `way`.
spec fn is_no_slower(
  trip: Trip,
  line: [Hostel],
  ways: [Way?],
  from: Int,
  at: Int,
  way: Way?,
) -> Bool {
  if ways[from] is some(so_far) and is_day(trip, line[from], line[at]) {
    way is some(found) and found.days <= so_far.days + 1
  } else {
    true
  }
}

spec fn is_best(trip: Trip, line: [Hostel], ways: [Way?], at: Int, way: Way?) -> Bool {
  (if way is some(found) { is_real(trip, line, ways, at, found) })
    and (if is_day(trip, trip.start, line[at]) { way is some(found) and found.days == 1 })
    and every from in 0..at { is_no_slower(trip, line, ways, from, at, way) }
}

spec fn are_best(trip: Trip, line: [Hostel], ways: [Way?]) -> Bool {
  ways.size <= line.size and every at in 0..ways.size { is_best(trip, line, ways, at, ways[at]) }
}

// The way to each of a walk's stops is as quick as that walk, by induction on its days.
proof fn keeps_up(trip: Trip, line: [Hostel], ways: [Way?], walk: [Hostel], offset: Int, at: Int) {
  require is_in_order(trip, line) and are_best(trip, line, ways) and ways.size == line.size
  require is_walk(trip, line, walk)
  require 0 <= offset < walk.size and 0 <= at < line.size and line[at] == walk[offset]
  claim ways[at] is some(way) and way.days <= offset + 1

  if offset > 0 and line.find(walk[offset - 1]) is some(from) {
    keeps_up(trip, line, ways, walk, offset - 1, from)

    // The day before ended earlier in the line, so the search tried going on from there.
    prove from < at
  }
}
