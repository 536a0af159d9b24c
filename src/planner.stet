// Chooses the stops whose worst night is best.
import ../share/route { Hostel, Rating, Trip }
import ./fewest_days
import ./night_by_night
import ./plan_rules { avoids_periods, has_no_night_below, has_worst_night, is_plan }

// `stops` has the hostel for each night, and ends with the destination. Only a saved walk's can
// have one twice running, for a rest day.
pub data Plan { stops: List<Hostel>, worst: Rating }

// What plans are compared by.
pub data Score { worst: Rating, walking_days: Int }

// A better worst night wins, and then fewer days.
pub fn Score.is_better_than(self, other: Score) -> Bool {
  @worst > other.worst or (@worst == other.worst and @walking_days < other.walking_days)
}

// For a plan of the planner's own, which has no rest days.
pub fn score_of(plan: Plan) -> Score { Score { worst: plan.worst, walking_days: plan.stops.size } }

pub spec fn is_best_plan(trip: Trip, hostels: [Hostel], found: Plan?) -> Bool {
  (if found is some(plan) { is_sound(trip, hostels, plan) }) and is_unbeaten(trip, hostels, found)
}

pub spec fn is_sound(trip: Trip, hostels: [Hostel], plan: Plan) -> Bool {
  is_plan(trip, hostels, plan.stops) and has_worst_night(plan.stops, plan.worst)
}

// If there's any plan, one is found. No other has a better worst night, or ties in fewer days.
pub spec fn is_unbeaten(trip: Trip, hostels: [Hostel], found: Plan?) -> Bool {
  every other: List<Hostel> {
    if is_plan(trip, hostels, other) {
      found is some(plan)
        and (any stop in other { stop.rating is some(rating) and rating <= plan.worst })
        and (if has_no_night_below(other, plan.worst) { plan.stops.size <= other.size })
    }
  }
}

// Starts from the quickest plan of all, and keeps asking for the quickest one that avoids every
// hostel as bad as its worst night. The last one that's found is the answer.
pub fn best_plan(trip: Trip, hostels: [Hostel]) -> Plan? {
  claim if result is some(plan) { is_sound(trip, hostels, plan) }
  claim is_unbeaten(trip, hostels, result)

  var best = try quickest(trip, hostels)
  loop {
    invariant is_sound(trip, hostels, best)

    // No plan that sleeps as well as the best so far is quicker.
    invariant every other: List<Hostel> {
      if is_plan(trip, hostels, other) and has_no_night_below(other, best.worst) {
        best.stops.size <= other.size
      }
    }

    best = quickest(trip, better_than(hostels, best.worst)) else return best
  }
}

pub fn better_than(hostels: [Hostel], floor: Rating) -> List<Hostel> {
  claim every hostel in result {
    hostels.has(hostel) and hostel.rating is some(rating) and rating > floor
  }

  claim every hostel in hostels {
    if hostel.rating is some(rating) and rating > floor { result.has(hostel) }
  }

  hostels.filter(hostel => hostel.rating is some(rating) and rating > floor)
}

// Periods only take choices away. So if the quickest way without them is open on all its nights,
// it's the answer, and there's no need for the slower search by dates.
fn quickest(trip: Trip, hostels: [Hostel]) -> Plan? {
  claim if result is some(plan) { is_sound(trip, hostels, plan) }
  claim every other: List<Hostel> {
    if is_plan(trip, hostels, other) { result is some(plan) and plan.stops.size <= other.size }
  }

  // The dates change nothing where no hostel has a period, not even a tie.
  claim if every hostel in hostels { hostel.periods.is_empty() } {
    result?.stops == fewest_days.find(trip, hostels)
  }

  undated = try fewest_days.find(trip, hostels)
  stops = if is_open_each_night(trip, undated) {
    undated
  } else {
    try night_by_night.find(trip, hostels)
  }

  Plan { worst: worst_night(stops), stops }
}

fn is_open_each_night(trip: Trip, stops: [Hostel]) -> Bool {
  claim if every stop in stops { stop.closure is none } { result == avoids_periods(trip, stops) }

  for offset, stop in stops {
    if not stop.is_open_on(trip.night(offset)) { return false }
  }

  true
}

pub fn worst_night(stops: [Hostel]) -> Rating {
  claim if every stop in stops { stop.rating is not none } { has_worst_night(stops, result) }

  stops.filter_map(stop => stop.rating).min() else panic("a plan has a night, and it's rated")
}
