// A walker's saved walks, which nobody else can see.
import calls { Edit, Seen }
import time
import server/backend { Now, Tx, User }
import server/private_rows { Private }
import ../share/days { Day, stages_of }
import ../share/route { DailyLimit, Hostel, hostel_with_id, Trip }
import ../share/years
import ./access
import ./advice
import ./advice { Advice }
import ./hostels
import ./plan_rules { has_worst_night }
import ./planner
import ./planner { Plan, Score, score_of }
import ./plans
import ./rest_days
import ./route_rules { has_distinct_ids, is_stored_route }
import ./spain
import ./standing
import ./standing { Standing }
import ./state { Schedule, State, Walk }
import ./walk_days
import ./walk_days { Stay }
import ./walk_rules {
  are_best_stops, destination_of, have_ids, is_as_listed, is_day_of, is_remaining_trip,
  nights_behind, place_after, saved_walk, still_hold, stops_among,
}
import ./warnings

pub data Summary {
  key id: Text,
  title: Text,
  limit: DailyLimit,
  schedule: Schedule,
  days: Int,
  nights_behind: Int,
  problems: List<Text>,
}

// A stay whose first night is behind the walker. `reviewed_night` is from their review of that
// hostel, which may be of another stay.
pub data PastStay { days: Stay, hostel: Hostel, reviewed_night: time.Date? }

// `hostel` is none if the stop is no longer listed.
pub data DayAhead { day: Day, hostel: Hostel? }

// `yesterday` is only given while the walk is under way. The last four are for the days that are
// left. `kept` has their stops as a plan if they still are one, and `advice` is what planning those
// days afresh gives.
pub data Detail {
  summary: Summary,
  today: time.Date,
  past_nights: List<PastStay>,
  yesterday: Day?,
  last_night_warning: Text?,
  days_ahead: List<DayAhead>,
  kept: Plan?,
  advice: Advice?,
  has_better_plan: Bool,
}

// A walk with nights to come has no problems just if its stops still hold.
spec fn is_summary_of(walk: Walk, today: time.Date, route: [Hostel], summary: Summary) -> Bool {
  holds = any trip: Trip {
    any stops: List<Hostel> { still_hold(walk, today, route, trip, stops) }
  }

  summary.nights_behind == nights_behind(walk, today)
    and summary.days == walk.night_ids.size
    and summary.problems.is_empty() == (summary.nights_behind == summary.days or holds)
    and if walk_rules.meets_a_closed_door(walk, today, route) { not summary.problems.is_empty() }
}

spec fn is_detail_of(walk: Walk, today: time.Date, route: [Hostel], shown: Detail) -> Bool {
  is_summary_of(walk, today, route, shown.summary)
    and (shown.last_night_warning is not none)
      == walk_rules.sets_out_from_a_closed_door(walk, today, route)
    and has_days_of(walk, nights_behind(walk, today), route, shown)
    and (if shown.advice is some(fresh) {
      is_remaining_trip(walk, today, route, fresh.trip)
        and advice.is_right(fresh, route)
        and fresh.later_start is none
    })
    and shown.has_better_plan
      == (shown.kept is some(kept) and shown.advice is some(fresh) and is_better(fresh, kept))
    and match shown.kept {
      none =>
        shown.summary.nights_behind == shown.summary.days or not shown.summary.problems.is_empty()
      some(plan) => shown.advice is some(fresh)
        and still_hold(walk, today, route, fresh.trip, plan.stops)
        and has_worst_night(plan.stops, plan.worst)
    }
}

// It has yesterday and each later day, as they're saved, and each stop ahead as it's listed.
spec fn has_days_of(walk: Walk, behind: Int, route: [Hostel], shown: Detail) -> Bool {
  (shown.yesterday is not none) == (0 < behind < walk.night_ids.size)
    and (if shown.yesterday is some(day) { day.number == behind and is_day_of(walk, day) })
    and shown.days_ahead.size == walk.night_ids.size - behind
    and every i, ahead in shown.days_ahead {
      ahead.day.number == behind + i + 1
        and is_day_of(walk, ahead.day)
        and is_as_listed(route, ahead.day.hostel_id, ahead.hostel)
    }
}

// Its plan has other stops, and a better worst night, or the same in fewer walking days.
spec fn is_better(fresh: Advice, kept: Plan) -> Bool {
  stops = stops_among(fresh.trip.start.id, kept.stops.map(stop => stop.id))
  fresh.plan is some(best)
    and not have_ids(best.stops, stops)
    and (best.worst > kept.worst or (best.worst == kept.worst and best.stops.size < stops.size))
}

// Each of them is checked against the route whenever the list is shown.
const max_walks = 50

// The one that was saved last comes first.
export query list(user: User, db: State, now: Now) -> List<Summary> {
  claim if succeeds {
    any route: List<Hostel> {
      is_stored_route(db, route) and every summary in result {
        saved_walk(db, user.id, summary.id) is some(walk)
          and is_summary_of(walk, spain.today(now), route, summary)
      }
    }
  }

  (route, today) = (hostels.along_route(db), spain.today(now))
  access.own_walk_ids(db, user).reversed().map(id => summary_of(db, user, id, route, today))
}

fn summary_of(db: State, user: User, id: Str, route: [Hostel], today: time.Date) -> Summary {
  claim if succeeds and has_distinct_ids(route) {
    result.id == id
      and saved_walk(db, user.id, id) is some(walk)
      and is_summary_of(walk, today, route, result)
  }

  walk = access.own_walk(db, user, id)
  summarize(id, walk, standing.of(walk, route, today))
}

export query detail(user: User, db: State, now: Now, id: Text) -> Detail {
  claim succeeds == (saved_walk(db, user.id, id) is not none)
  claim if succeeds {
    saved_walk(db, user.id, id) is some(walk) and any route: List<Hostel> {
      is_stored_route(db, route) and is_detail_of(walk, spain.today(now), route, result)
    }
  }

  (walk, route) = (access.own_walk(db, user, id), hostels.along_route(db))
  today = spain.today(now)
  current = standing.of(walk, route, today)
  fresh = current.trip.map(trip => advice.for_trip(trip, route, :fixed))
  Detail {
    summary: summarize(id, walk, current),
    today,
    past_nights: past_stays(db, user, walk, current.nights_behind),
    yesterday: walk_days.yesterday(walk, current.nights_behind),
    last_night_warning: standing.closed_last_night(walk, route, today)
      .map(closed => warnings.about_closed_night(closed, :past)),
    days_ahead: look_up(route, walk_days.days_ahead(walk, current.nights_behind)),
    kept: current.kept,
    has_better_plan: current.kept is some(kept)
      and fresh is some(given)
      and is_worth_switching(given, kept, current.nights_behind),
    advice: fresh,
  }
}

// A rest day can wait for a hostel to open, so the saved stops may be better than any plan.
fn is_worth_switching(fresh: Advice, kept: Plan, nights_behind: Size) -> Bool {
  claim result == is_better(fresh, kept)

  best = fresh.plan else return false
  var walked_to = List<Text>()
  for done, stage in stages_of(fresh.trip, kept.stops, nights_behind) {
    invariant walked_to == stops_among(fresh.trip.start.id, kept.stops.map(it => it.id)[..done])

    if not stage.day.is_rest { walked_to.push(stage.stop.id) }
  }

  // Leaving out tonight's rest doesn't make another plan of the same stops.
  if best.stops.map(stop => stop.id) == walked_to { return false }
  score_of(best).is_better_than(Score { worst: kept.worst, walking_days: walked_to.size })
}

fn look_up(route: [Hostel], days: [Day]) -> List<DayAhead> {
  claim result.size == days.size and every i, ahead in result {
    ahead.day == days[i] and is_as_listed(route, ahead.day.hostel_id, ahead.hostel)
  }

  days.map(day => DayAhead { day, hostel: hostel_with_id(route, day.hostel_id) })
}

fn summarize(id: Str, walk: Walk, current: Standing) -> Summary {
  Summary {
    id,
    title: walk.title,
    limit: walk.limit,
    schedule: walk.schedule,
    days: walk.night_ids.size,
    nights_behind: current.nights_behind,
    problems: warnings.about_problems(current.problems),
  }
}

fn past_stays(db: State, user: User, walk: Walk, nights_behind: Size) -> List<PastStay> {
  var stays = List<PastStay>()
  for number in 1..=nights_behind {
    day = walk_days.day_of(walk, number)
    if day.is_rest { continue }
    hostel = hostels.find(db, day.hostel_id) else continue
    stays.push(PastStay {
      days: walk_days.stay_on(walk, number),
      hostel,
      reviewed_night: access.own_review(db, user, day.hostel_id)?.verdict.night,
    })
  }

  stays
}

// `stops` are the ids of those that the walker was shown. Returns the walk's id.
export mutation save(
  user: User,
  edit db: State,
  edit tx: Tx,
  from: Text,
  to: Text,
  limit: DailyLimit,
  stops: Seen<List<Text>>,
  first_day: time.Date?,
) -> Text {
  // What's saved is what was asked for and shown, and is the best plan by what's stored.
  claim if succeeds {
    saved_walk(db, user.id, result) is some(walk)
      and walk.start_id == from
      and walk.limit == limit
      and walk.schedule.first_day == first_day
      and walk.night_ids == stops.value
      and are_best_stops(
        old db,
        from,
        to,
        limit,
        first_day else spain.today(old tx.now),
        walk.night_ids,
      )
  }

  claim if succeeds {
    saved_walk(old db, user.id, result) is none
      and db.walks.differs_only_at(old db.walks, (user.id, result))
  }

  years.check(first_day, "first_day")
  if access.own_walk_ids(db, user).size >= max_walks {
    fail calls.invalid("You have {max_walks} saved walks. Delete one to make room for this.")
  }

  route = hostels.along_route(db)
  trip = plans.trip_between(route, from, to, limit, first_day else spain.today(tx.now))
  walk = Walk {
    title: "{trip.start.town} to {trip.destination.town}",
    start_id: from,
    night_ids: best_stops(trip, route, stops),
    limit,
    schedule: Schedule { first_day },
  }

  id = tx.new_id()
  db.walks.insert((user.id, id), Private(user.id, walk))
  id
}

// Replaces the nights that are still to come with the best plan for them. The walker was shown
// `stops`, with the first of them on day `from_day` of the walk, and told of the rest days that are
// `dropped`.
export mutation replan(
  user: User,
  edit db: State,
  edit tx: Tx,
  id: Text,
  from_day: Int,
  stops: Seen<List<Text>>,
  dropped: List<Day> = [],
) {
  // Each stop is saved for the day that it was shown for, since the walker may have booked that.
  claim if succeeds {
    saved_walk(db, user.id, id) is some(walk)
      and every i, stop_id in stops.value { walk.night_ids.get(from_day - 1 + i) == stop_id }
  }

  // No rest day is dropped that the walker wasn't told of.
  claim if succeeds {
    saved_walk(old db, user.id, id) is some(was)
      and rest_days.has_each_rest_after(was, nights_behind(was, spain.today(old tx.now)), dropped)
  }

  // The nights that are behind the walker stay, and the others are the best from where they are
  // now.
  claim if succeeds {
    saved_walk(old db, user.id, id) is some(was)
      and saved_walk(db, user.id, id) is some(walk)
      and walk == Walk { ..was, night_ids: walk.night_ids }
      and is_replanned(old db, was, spain.today(old tx.now), stops.value, walk.night_ids)
  }

  claim db.walks.differs_only_at(old db.walks, (user.id, id))

  (walk, route) = (access.own_walk(db, user, id), hostels.along_route(db))
  current = standing.of(walk, route, spain.today(tx.now))
  trip = current.trip else fail calls.invalid("There's nothing left of this walk to plan.")
  if from_day != current.nights_behind + 1 { fail calls.invalid(plan_changed) }
  rest_days.check_told_of(walk, current.nights_behind, dropped)
  night_ids = walk.night_ids[..current.nights_behind] + best_stops(trip, route, stops)
  prove is_replanned(db, walk, spain.today(tx.now), stops.value, night_ids)
  db.walks.put((user.id, id), Private(user.id, Walk { ..walk, night_ids }))
}

spec fn is_replanned(db: State, was: Walk, today: time.Date, ahead: [Text], ids: [Text]) -> Bool {
  behind = nights_behind(was, today)
  ids == was.night_ids[..behind] + ahead
    and are_best_stops(
      db,
      place_after(was, behind),
      destination_of(was),
      was.limit,
      walk_rules.next_day(was, today),
      ahead,
    )
}

const plan_changed = "The plan has changed since you saw it. Have another look before you save it."

// The server plans again, and doesn't take the browser's word for the stops.
fn best_stops(trip: Trip, route: [Hostel], seen: Seen<List<Text>>) -> List<Text> {
  claim if succeeds {
    result == seen.value and any plan: Plan {
      planner.is_best_plan(trip, route, plan) and have_ids(plan.stops, result)
    }
  }

  plan = planner.best_plan(trip, route) else fail calls.invalid(plan_changed)
  stop_ids = plan.stops.map(stop => stop.id)
  seen.check_unchanged(stop_ids, message: plan_changed)
  stop_ids
}

export mutation reschedule(
  user: User,
  edit db: State,
  id: Text,
  change: Edit<Schedule>,
) -> Schedule {
  // Only the dates change, since beds may have been booked.
  claim if succeeds {
    saved_walk(old db, user.id, id) is some(was)
      and saved_walk(db, user.id, id) == Walk { ..was, schedule: result }
  }

  claim db.walks.differs_only_at(old db.walks, (user.id, id))

  walk = access.own_walk(db, user, id)
  schedule = change.over(walk.schedule)
  if schedule != walk.schedule { years.check(schedule.first_day, "first_day") }
  db.walks.put((user.id, id), Private(user.id, Walk { ..walk, schedule }))
  schedule
}

export mutation delete(user: User, edit db: State, id: Text) {
  claim if succeeds { db.walks.row((user.id, id)) is none }
  claim db.walks.differs_only_at(old db.walks, (user.id, id))

  _ = access.own_walk(db, user, id)
  db.walks.remove((user.id, id))
}
