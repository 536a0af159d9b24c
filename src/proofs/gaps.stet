// What the loop in gaps.stet knows as it goes.
part of gaps

// `from` is the start or the farthest bed among the first `done` hostels, short of the destination.
spec fn is_last_bed(trip: Trip, line: [Hostel], done: Int, from: Hostel) -> Bool {
  (from == trip.start or is_ahead(trip, trip.start, from))
    and from.km != trip.destination.km
    and (every i in done..line.size { line[i].km == from.km or is_ahead(trip, from, line[i]) })
    and every i in 0..done {
      if line[i].takes_walkers() and line[i].km != trip.destination.km {
        not is_ahead(trip, from, line[i])
      }
    }
}

spec fn reaches(trip: Trip, hostels: [Hostel], walk: [Hostel], to: Hostel) -> Bool {
  if walk.is_empty() { return to == trip.start }
  is_walk(trip, hostels, walk) and walk[walk.size - 1] == to
}

// No day of a walk ends beyond the near end of a gap, by induction on its days.
proof fn stays_behind(trip: Trip, hostels: [Hostel], gap: Gap, walk: [Hostel], offset: Int) {
  require is_gap(trip, hostels, gap) and is_walk(trip, hostels, walk) and 0 <= offset < walk.size
  claim not is_ahead(trip, gap.from, walk[offset])

  if offset > 0 { stays_behind(trip, hostels, gap, walk, offset - 1) }
}
