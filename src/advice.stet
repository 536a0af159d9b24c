// All that a walker is told about a trip: its plan or what prevents one, and what they could
// change.
import ../share/route { DailyLimit, distance, Hostel, Km, Rating, Trip }
import ./gaps
import ./gaps { Gap }
import ./later_start
import ./later_start { LaterStart }
import ./plan_rules { is_undated_plan }
import ./planner
import ./planner { Plan }
import ./reach

// What a longer daily limit would give.
pub data Offer { limit: DailyLimit, worst: Rating, days: Int }

// `passes` has every hostel on the way. If there's no plan, there are `gaps`, or the destination is
// marked as closed or is unrated, and `other_destinations` has the nearest ones that aren't. Or
// else only closed periods are in the way, and the walker can't get beyond the `dead_end`.
pub data Advice {
  trip: Trip,
  passes: List<Hostel>,
  plan: Plan?,
  gaps: List<Gap>,
  dead_end: Hostel?,
  offers: List<Offer>,
  other_destinations: List<Hostel>,
  later_start: LaterStart?,
}

// At a dead end, a walker whose first day is `movable` is offered a later one. A saved walk's is
// `fixed`.
pub type FirstDay = fixed | movable

const max_suggestions = 3
const max_limit: DailyLimit = 100

// Nobody who asks for 20 km a day wants to hear what 45 would do for their sleep.
const max_extra: Km = 10

// It has the best plan or everything that prevents one, and never both.
pub spec fn is_right(advice: Advice, hostels: [Hostel]) -> Bool {
  (trip, destination) = (advice.trip, advice.trip.destination)
  has_none_on_any_date =
    not advice.gaps.is_empty() or destination.closure is not none or destination.rating is none
  planner.is_best_plan(trip, hostels, advice.plan)
    and gaps.are_all_gaps(trip, hostels, advice.gaps)
    and (advice.plan is none) == (has_none_on_any_date or advice.dead_end is not none)
    and has_none_on_any_date
      == (every stops: List<Hostel> { not is_undated_plan(trip, hostels, stops) })
    and if advice.dead_end is some(end) {
      not has_none_on_any_date and reach.is_dead_end(trip, hostels, end)
    }
}

pub fn for_trip(trip: Trip, hostels: [Hostel], first_day: FirstDay) -> Advice {
  require trip.start.km != trip.destination.km and hostels.has(trip.destination)
  claim result.plan == planner.best_plan(trip, hostels)
  claim result.trip == trip and is_right(result, hostels)
  claim if result.dead_end is not none and first_day is :movable {
    later_start.is_earliest(trip, hostels, result.later_start)
  } else {
    result.later_start is none
  }

  plan = planner.best_plan(trip, hostels)
  stretches = gaps.find(trip, hostels)

  // No plan gets across a gap, so if one is named there's no plan.
  prove every stops: List<Hostel> {
    if stretches.size > 0 { not is_undated_plan(trip, hostels, stops) }
  } by {
    gaps.gap_prevents_plan(trip, hostels, stretches[0], stops)
  }

  is_only_periods = plan is none and stretches.is_empty() and trip.destination.takes_walkers()
  offers_later_start = is_only_periods and first_day is :movable
  Advice {
    trip,
    passes: trip.passes(hostels),
    gaps: stretches,
    dead_end: if is_only_periods { reach.farthest(trip, hostels) } else { none },
    offers: offers(trip, hostels, plan),
    other_destinations: other_destinations(trip, hostels),
    later_start: if offers_later_start { later_start.find(trip, hostels) } else { none },
    plan,
  }
}

// Each offer has the shortest limit that does better than the one before it.
fn offers(trip: Trip, hostels: [Hostel], plan: Plan?) -> List<Offer> {
  var found = List<Offer>()
  var worst: Rating = plan?.worst else 0
  while found.size < max_suggestions {
    offer = first_offer_above(worst, trip, hostels) else break
    is_only_way = plan is none and found.is_empty()
    if offer.limit > trip.limit + max_extra and not is_only_way { break }
    worst = offer.worst
    found.push(offer)
  }

  found
}

// To sleep only at hostels that are above `floor`, the walker has to cross the longest gap that
// those leave. That's enough, unless closed periods get in the way.
fn first_offer_above(floor: Rating, trip: Trip, hostels: [Hostel]) -> Offer? {
  better = planner.better_than(hostels, floor)
  if not better.has(trip.destination) or not trip.destination.takes_walkers() { return none }
  longest = gaps.find(trip, better).map(gap => distance(gap.from, gap.to)).max()
  least = try DailyLimit.of(longest else trip.limit)
  offer_for(least, trip, better)
    else offer_for(try shortest_above(least, trip, better), trip, better)
}

fn offer_for(limit: DailyLimit, trip: Trip, hostels: [Hostel]) -> Offer? {
  plan = try planner.best_plan(Trip { ..trip, limit }, hostels)
  Offer { limit, worst: plan.worst, days: plan.stops.size }
}

// A longer limit allows every plan that a shorter one does, so this can search by halves.
fn shortest_above(too_short: DailyLimit, trip: Trip, hostels: [Hostel]) -> DailyLimit? {
  var low = too_short, high = max_limit
  if not reach.has_plan(Trip { ..trip, limit: high }, hostels) { return none }
  while high - low > 0.1 {
    limit: DailyLimit = Km.units((low.units + high.units) / 2)
    if reach.has_plan(Trip { ..trip, limit }, hostels) { high = limit } else { low = limit }
  }

  high
}

fn other_destinations(trip: Trip, hostels: [Hostel]) -> List<Hostel> {
  if trip.destination.takes_walkers() { return [] }
  is_forward = trip.destination.km > trip.start.km
  var nearest = hostels.filter(hostel => {
    hostel.takes_walkers()
      and if is_forward { hostel.km > trip.start.km } else { hostel.km < trip.start.km }
  })

  nearest.sort_by(hostel => distance(hostel, trip.destination))
  nearest.truncate(max_suggestions)
  nearest
}
