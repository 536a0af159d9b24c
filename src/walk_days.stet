// Reads a saved walk's nights as numbered days.
import time
import ../share/days { Day }
import ./state { Walk }
import ./walk_rules { is_day_of, is_rest_day }

// Tonight's stop is still ahead.
pub fn count_nights_behind(walk: Walk, today: time.Date) -> Size {
  first_day = walk.schedule.first_day else return 0
  time.days_between(first_day, today).clamp(0, walk.night_ids.size)
}

pub fn day_of(walk: Walk, number: Int) -> Day {
  claim result.number == number and is_day_of(walk, result)

  match number {
    0 => Day { number, hostel_id: walk.start_id }
    1 => Day { number, hostel_id: walk.night_ids[0] }
    else => Day.between(number, walk.night_ids[number - 2], walk.night_ids[number - 1])
  }
}

pub fn days_ahead(walk: Walk, nights_behind: Size) -> List<Day> {
  claim result.size == walk.night_ids.size - nights_behind
    and every i, day in result { day.number == nights_behind + i + 1 and is_day_of(walk, day) }

  List.filled_by(walk.night_ids.size - nights_behind, i => day_of(walk, nights_behind + i + 1))
}

// There's none until the first night is behind the walker, or once the last one is.
pub fn yesterday(walk: Walk, nights_behind: Size) -> Day? {
  if 0 < nights_behind < walk.night_ids.size { day_of(walk, nights_behind) } else { none }
}

// The numbers of the day when the walker comes to a stop, and of the last that ends there.
pub data Stay { first: Int, last: Int }

pub fn stay_on(walk: Walk, day: Int) -> Stay {
  require 1 <= day <= walk.night_ids.size
  claim 1 <= result.first <= day <= result.last <= walk.night_ids.size
  claim every i in result.first - 1..result.last { walk.night_ids[i] == walk.night_ids[day - 1] }
  claim not is_rest_day(walk, result.first) and not is_rest_day(walk, result.last + 1)

  ids = walk.night_ids
  var first = day, last = day
  while first > 1 and ids[first - 2] == ids[day - 1] { first -= 1 }
  while last < ids.size and ids[last] == ids[day - 1] { last += 1 }
  Stay { first, last }
}
