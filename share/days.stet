// A walk's days, as both the server and the page see them. They're numbered from 1 at the start of
// the whole walk. What counts from 0 is never called a day, but an offset or a position.
import time
import ./period { Night, night_after }
import ./route { distance, Hostel, Km, Trip }

// `hostel_id` is where it ends. Day 0 stands for the start.
pub data Day { key number: Int, hostel_id: Text, is_rest: Bool = false }

// A rest day ends where it began.
pub fn Day.between(number: Int, from_id: Str, to_id: Str) -> Day {
  Day { number, hostel_id: to_id, is_rest: from_id == to_id }
}

pub fn Day.night(self, first_day: time.Date) -> Night { night_after(first_day, @number - 1) }

// A day of a plan, with where it ends and how far that is.
pub data Stage { day: Day, stop: Hostel, length: Km }

// `stops` has the hostel for each night of the trip, which comes after the walk's `nights_behind`.
pub fn stages_of(trip: Trip, stops: [Hostel], nights_behind: Int) -> List<Stage> {
  List.filled_by(stops.size, i => {
    (from, stop) = (stops.get(i - 1) else trip.start, stops[i])
    day = Day.between(nights_behind + i + 1, from.id, stop.id)
    Stage { day, stop, length: distance(from, stop) }
  })
}
