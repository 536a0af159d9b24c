// Adding a rest day to a saved walk, and removing one.
part proofs/rest_days

import calls { Seen }
import time
import server/backend { Tx, User }
import server/private_rows { Private }
import ../share/days { Day }
import ./access
import ./spain
import ./state { State, Walk }
import ./walk_days { count_nights_behind, day_of, days_ahead, stay_on }
import ./walk_rules {
  has_arrived, has_moved_on, has_rested_enough, has_same_stops_and_past, is_day_of, is_rest_day,
  repeats_night, saved_walk, stops_among,
}

const max_rest_days = 3

const walk_changed = "This walk has changed since you saw it. Have another look."

fn as_seen(walk: Walk, seen: Seen<Day>) -> Day {
  if not (0 <= seen.value.number <= walk.night_ids.size) { fail calls.invalid(walk_changed) }
  day = day_of(walk, seen.value.number)
  seen.check_unchanged(day, message: walk_changed)
  day
}

spec fn may_rest_after(walk: Walk, today: time.Date, day: Day) -> Bool {
  is_day_of(walk, day)
    and day.number > 0
    and not has_arrived(walk, day.number)
    and not has_moved_on(walk, today, day.number)
    and not has_rested_enough(walk, day.number)
}

// Adds a night at the hostel where `after` ends.
export mutation add(user: User, edit db: State, edit tx: Tx, id: Text, after: Seen<Day>) {
  spec today = spain.today(old tx.now)
  claim succeeds
    == (saved_walk(old db, user.id, id) is some(was) and may_rest_after(was, today, after.value))
  claim if succeeds {
    saved_walk(old db, user.id, id) is some(was)
      and saved_walk(db, user.id, id) is some(saved)
      and repeats_night(was.night_ids, saved.night_ids, after.value.number)
      and has_same_stops_and_past(was, saved, today)
  }

  claim db.walks.differs_only_at(old db.walks, (user.id, id))

  var walk = access.own_walk(db, user, id)
  day = as_seen(walk, after)
  if day.number == 0 {
    fail calls.invalid("You can't rest at the start, since the walk has no night there.")
  }

  stay = stay_on(walk, day.number)
  if stay.last == walk.night_ids.size {
    fail calls.invalid("You can't rest at the destination, since the walk ends there.")
  }

  if stay.last < count_nights_behind(walk, spain.today(tx.now)) {
    fail calls.invalid("You've moved on from that stop, so it's too late to rest there.")
  }

  if stay.last - stay.first >= max_rest_days {
    fail calls.invalid("That stop already has {max_rest_days} rest days, which is the most.")
  }

  spec without = walk
  walk.night_ids.insert(stay.last, day.hostel_id)
  proof keeps_stops_and_past(without, walk, stay.last, today)
  db.walks.put((user.id, id), Private(user.id, walk))
}

export mutation remove(user: User, edit db: State, edit tx: Tx, id: Text, rest: Seen<Day>) {
  spec today = spain.today(old tx.now)
  claim succeeds
    == (saved_walk(old db, user.id, id) is some(was)
      and is_day_of(was, rest.value)
      and rest.value.is_rest
      and rest.value.number > walk_rules.nights_behind(was, today))
  claim if succeeds {
    saved_walk(old db, user.id, id) is some(was)
      and saved_walk(db, user.id, id) is some(saved)
      and repeats_night(saved.night_ids, was.night_ids, rest.value.number - 1)
      and has_same_stops_and_past(was, saved, today)
  }

  claim db.walks.differs_only_at(old db.walks, (user.id, id))

  var walk = access.own_walk(db, user, id)
  day = as_seen(walk, rest)
  if not day.is_rest { fail calls.invalid("That isn't a rest day.") }
  if day.number <= count_nights_behind(walk, spain.today(tx.now)) {
    fail calls.invalid("That rest day is behind you, so it can't be removed.")
  }

  spec rested = walk
  _ = walk.night_ids.remove(day.number - 1)
  proof keeps_stops_and_past(walk, rested, day.number - 1, today)
  db.walks.put((user.id, id), Private(user.id, walk))
}

pub spec fn has_each_rest_after(walk: Walk, nights: Int, days: [Day]) -> Bool {
  every number in nights + 1..=walk.night_ids.size {
    if is_rest_day(walk, number) {
      any day in days { day.number == number and is_day_of(walk, day) }
    }
  }
}

// A new plan drops the rest days that aren't behind the walker, so they have to have been told.
pub fn check_told_of(walk: Walk, nights_behind: Size, dropped: [Day]) {
  claim if succeeds { has_each_rest_after(walk, nights_behind, dropped) }

  rests = days_ahead(walk, nights_behind).filter(day => day.is_rest)
  if rests != dropped { fail calls.invalid(walk_changed) }
}
