// Why the search in later_start.stet misses no first day that has a plan.
part of later_start

// The walker can sleep at this hostel at that offset, and finish within the nights searched.
spec fn can_finish(trip: Trip, line: [Hostel], offset: Int, hostel: Hostel) -> Bool {
  if not (0 <= offset < max_delay + line.size) { return false }
  hostel.takes_walkers()
    and not is_in_a_period(hostel, night_after(trip.first_day, offset))
    and (hostel == trip.destination or any next in line {
      is_day(trip, hostel, next) and can_finish(trip, line, offset + 1, next)
    })
}

spec fn has_every_bed(trip: Trip, line: [Hostel], offset: Int, beds: [Bool]) -> Bool {
  beds.size == line.size and every at in 0..line.size {
    if can_finish(trip, line, offset, line[at]) { beds[at] }
  }
}

// None of the beds from `done` on is before `nearest`, and none beyond that town is before
// `onward`.
spec fn are_nearest(
  trip: Trip,
  line: [Hostel],
  beds: [Bool],
  done: Int,
  nearest: Km?,
  onward: Km?,
) -> Bool {
  (if nearest is some(km) {
    done < line.size and km.units >= from_start(trip, line[done])
  })
    and every at in done..line.size {
      if beds[at] {
        there = from_start(trip, line[at])
        nearest is some(km)
          and km.units <= there
          and (there == km.units
            or km.units > from_start(trip, line[done])
            or (onward is some(next) and next.units <= there))
      }
    }
}

spec fn is_least_from(trip: Trip, line: [Hostel], first: Int, least: Int?) -> Bool {
  (if least is some(delay) { first <= delay <= max_delay }) and every offset in first..=max_delay {
    every hostel in line {
      if is_day(trip, trip.start, hostel) and can_finish(trip, line, offset, hostel) {
        least is some(delay) and delay <= offset
      }
    }
  }
}

// Each stop is later in the line than the one before.
proof fn fits_in_line(trip: Trip, line: [Hostel], stops: [Hostel], offset: Size) {
  require is_in_order(trip, line) and plan_rules.is_walk(trip, line, stops) and offset < stops.size
  claim line.find(stops[offset]) is some(at) and offset <= at

  if offset > 0 { fits_in_line(trip, line, stops, offset - 1) }
}

// By induction, back from the plan's last night.
proof fn finishes(
  trip: Trip,
  line: [Hostel],
  first_day: time.Date,
  stops: [Hostel],
  delay: Size,
  offset: Size,
) {
  require delay == time.days_between(trip.first_day, first_day) and delay <= max_delay
  require is_plan(Trip { ..trip, first_day }, line, stops) and offset < stops.size <= line.size
  claim can_finish(trip, line, delay + offset, stops[offset])

  prove night_after(trip.first_day, delay + offset) == night_after(first_day, offset)

  if offset + 1 < stops.size {
    finishes(trip, line, first_day, stops, delay, offset + 1)
    prove line.has(stops[offset + 1]) and is_day(trip, stops[offset], stops[offset + 1])
  }
}

proof fn misses_no_day(trip: Trip, hostels: [Hostel], line: [Hostel], least: Int?) {
  require is_in_order(trip, line) and is_least_from(trip, line, 1, least)
  require every hostel in hostels {
    if plan_rules.is_ahead(trip, trip.start, hostel) { line.has(hostel) }
  }

  claim every first_day: time.Date {
    every stops: List<Hostel> {
      days = time.days_between(trip.first_day, first_day)
      if 1 <= days <= max_delay and is_plan(Trip { ..trip, first_day }, hostels, stops) {
        least is some(delay) and delay <= days
      }
    }
  } by {
    prove is_plan(Trip { ..trip, first_day }, line, stops)
    fits_in_line(trip, line, stops, stops.size - 1)
    finishes(trip, line, first_day, stops, time.days_between(trip.first_day, first_day), 0)
    prove line.has(stops[0]) and is_day(trip, trip.start, stops[0])
  }
}
