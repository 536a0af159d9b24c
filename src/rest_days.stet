// Adding a rest day to a saved walk, and removing one.
import calls { Seen }
import server/backend { Tx, User }
import server/private_rows { Private }
import ./access
import ./spain
import ./standing { count_nights_behind }
import ./state { State, Walk }

const max_rest_days = 3

// A day of a walk, and the hostel where it ends. They count from 1, and day 0 is the start.
pub data Day { key number: Int, hostel_id: Text, is_rest: Bool = false }

pub fn day_of(walk: Walk, number: Int) -> Day {
  if number == 0 { return Day { number, hostel_id: walk.start_id } }
  hostel_id = walk.night_ids[number - 1]
  Day { number, hostel_id, is_rest: walk.night_ids.get(number - 2) == hostel_id }
}

// The numbers of the day when the walker comes to a stop, and of the last that ends there.
pub data Stay { first: Int, last: Int }

pub fn stay_on(walk: Walk, day: Int) -> Stay {
  ids = walk.night_ids
  var first = day, last = day
  while first > 1 and ids[first - 2] == ids[day - 1] { first -= 1 }
  while last < ids.size and ids[last] == ids[day - 1] { last += 1 }
  Stay { first, last }
}

const walk_changed = "This walk has changed since you saw it. Have another look."

fn as_seen(walk: Walk, seen: Seen<Day>) -> Day {
  if not (0 <= seen.value.number <= walk.night_ids.size) { fail calls.invalid(walk_changed) }
  day = day_of(walk, seen.value.number)
  seen.check_unchanged(day, message: walk_changed)
  day
}

// Adds a night at the hostel where `after` ends.
export mutation add(user: User, edit db: State, edit tx: Tx, id: Text, after: Seen<Day>) {
  var walk = access.own_walk(db, user, id)
  day = as_seen(walk, after)
  if day.number == 0 {
    fail calls.invalid("You can't rest at the start, since the walk has no night there.")
  }

  if day.number == walk.night_ids.size {
    fail calls.invalid("You can't rest at the destination, since the walk ends there.")
  }

  stay = stay_on(walk, day.number)
  if stay.last < count_nights_behind(walk, spain.today(tx.now)) {
    fail calls.invalid("You've moved on from that stop, so it's too late to rest there.")
  }

  if stay.last - stay.first >= max_rest_days {
    fail calls.invalid("That stop already has {max_rest_days} rest days, which is the most.")
  }

  walk.night_ids.insert(stay.last, day.hostel_id)
  db.walks.put((user.id, id), Private(user.id, walk))
}

export mutation remove(user: User, edit db: State, edit tx: Tx, id: Text, rest: Seen<Day>) {
  var walk = access.own_walk(db, user, id)
  day = as_seen(walk, rest)
  if not day.is_rest { fail calls.invalid("That isn't a rest day.") }
  if day.number <= count_nights_behind(walk, spain.today(tx.now)) {
    fail calls.invalid("That rest day is behind you, so it can't be removed.")
  }

  _ = walk.night_ids.remove(day.number - 1)
  db.walks.put((user.id, id), Private(user.id, walk))
}

// A new plan drops the rest days that aren't behind the walker, so they have to have been told.
pub fn check_told_of(walk: Walk, nights_behind: Size, dropped: [Day]) {
  ahead =
    List.filled_by(walk.night_ids.size - nights_behind, i => day_of(walk, nights_behind + i + 1))
  if ahead.filter(day => day.is_rest) != dropped { fail calls.invalid(walk_changed) }
}
