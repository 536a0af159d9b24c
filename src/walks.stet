// A walker's saved walks, which nobody else can see.
import calls { Edit, Seen }
import time
import server/backend { Now, Tx, User }
import server/private_rows { Private }
import ../share/route { DailyLimit, Hostel, Trip }
import ./access
import ./advice
import ./advice { Advice }
import ./hostels
import ./planner
import ./planner { Plan }
import ./plans
import ./spain
import ./standing
import ./standing { Standing }
import ./state { Schedule, State, Walk }

pub data Summary {
  key id: Text,
  title: Text,
  limit: DailyLimit,
  schedule: Schedule,
  days: Int,
  nights_behind: Int,
  problems: List<Text>,
}

pub data PastNight { day: Int, hostel: Hostel, is_reviewed: Bool }

// `kept` and `advice` are for the days that are left. `advice` is what planning those afresh gives.
pub data Detail { summary: Summary, past_nights: List<PastNight>, kept: Plan?, advice: Advice? }

// Each of them is checked against the route whenever the list is shown.
const max_walks = 50

// The one that was saved last comes first.
export query list(user: User, db: State, now: Now) -> List<Summary> {
  (route, today) = (hostels.along_route(db), spain.today(now))
  access.own_walk_ids(db, user).reversed().map(id => {
    walk = access.own_walk(db, user, id)
    summarize(id, walk, standing.of(walk, route, today))
  })
}

export query detail(user: User, db: State, now: Now, id: Text) -> Detail {
  (walk, route) = (access.own_walk(db, user, id), hostels.along_route(db))
  current = standing.of(walk, route, spain.today(now))
  Detail {
    summary: summarize(id, walk, current),
    past_nights: past_nights(db, user, walk.stop_ids[..current.nights_behind]),
    kept: current.kept,
    advice: current.trip.map(trip => advice.for_trip(trip, route)),
  }
}

fn summarize(id: Str, walk: Walk, current: Standing) -> Summary {
  Summary {
    id,
    title: walk.title,
    limit: walk.limit,
    schedule: walk.schedule,
    days: walk.stop_ids.size,
    nights_behind: current.nights_behind,
    problems: current.problems,
  }
}

fn past_nights(db: State, user: User, stop_ids: [Text]) -> List<PastNight> {
  var nights = List<PastNight>()
  for i, id in stop_ids {
    hostel = hostels.find(db, id) else continue
    nights.push(PastNight {
      day: i + 1,
      hostel,
      is_reviewed: access.own_review(db, user, id) is not none,
    })
  }

  nights
}

// `stops` are the ids of those that the walker was shown. Returns the walk's id.
export mutation save(
  user: User,
  edit db: State,
  edit tx: Tx,
  from: Text,
  to: Text,
  limit: DailyLimit,
  stops: Seen<List<Text>>,
  first_day: time.Date?,
) -> Text {
  if access.own_walk_ids(db, user).size >= max_walks {
    fail calls.invalid("You have {max_walks} saved walks. Delete one to make room for this.")
  }

  route = hostels.along_route(db)
  trip = plans.trip_between(route, from, to, limit)
  walk = Walk {
    title: "{trip.start.town} to {trip.destination.town}",
    start_id: from,
    stop_ids: best_stops(trip, route, stops),
    limit,
    schedule: Schedule { first_day },
  }

  id = tx.new_id()
  db.walks.insert((user.id, id), Private(user.id, walk))
  id
}

// Replaces the nights that are still to come with the best plan for them.
export mutation replan(user: User, edit db: State, edit tx: Tx, id: Text, stops: Seen<List<Text>>) {
  (walk, route) = (access.own_walk(db, user, id), hostels.along_route(db))
  current = standing.of(walk, route, spain.today(tx.now))
  trip = current.trip else fail calls.invalid("There's nothing left of this walk to plan.")
  stop_ids = walk.stop_ids[..current.nights_behind] + best_stops(trip, route, stops)
  db.walks.put((user.id, id), Private(user.id, Walk { ..walk, stop_ids }))
}

// The server plans again, and doesn't take the browser's word for the stops.
fn best_stops(trip: Trip, route: [Hostel], seen: Seen<List<Text>>) -> List<Text> {
  changed = "The plan has changed since you saw it. Have another look before you save it."
  plan = planner.best_plan(trip, route) else fail calls.invalid(changed)
  stop_ids = plan.stops.map(stop => stop.id)
  seen.check_unchanged(stop_ids, message: changed)
  stop_ids
}

export mutation reschedule(
  user: User,
  edit db: State,
  id: Text,
  change: Edit<Schedule>,
) -> Schedule {
  walk = access.own_walk(db, user, id)
  schedule = change.over(walk.schedule)
  db.walks.put((user.id, id), Private(user.id, Walk { ..walk, schedule }))
  schedule
}

export mutation delete(user: User, edit db: State, id: Text) {
  _ = access.own_walk(db, user, id)
  db.walks.remove((user.id, id))
}
