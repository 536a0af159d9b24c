// A slow model of the planner, which tries every choice of stops. It shares no code with the
// searches that it checks.
import /share/route { Hostel, Trip }

// This is only right for a drawn route, in May 2027.
fn is_shut(stop: Hostel, day_in_may: Int) -> Bool {
  stop.is_marked_closed() or stop.periods.any(period => match period.nights {
    :once(dates) => dates.first.day <= day_in_may <= dates.last.day
    :every_year(season) => season.first.day <= day_in_may <= season.last.day
  })
}

// Plans compare by this, and the least is best. It's none if the stops aren't a plan.
pub fn rank(trip: Trip, stops: [Hostel]) -> (Int, Int, Int, Int)? {
  direction = if trip.destination.km > trip.start.km { 1 } else { -1 }
  var at = trip.start.km.units, worst = 500, total = 0, strain = 0
  for offset, stop in stops {
    length = (stop.km.units - at) * direction
    if length <= 0 or length > trip.limit.units or is_shut(stop, trip.first_day.day + offset) {
      return none
    }

    rating = (try stop.rating).units
    (at, worst, total, strain) =
      (stop.km.units, min(worst, rating), total + rating, strain + length * length)
  }

  if stops.last() != trip.destination { return none }
  (-worst, stops.size, -total, strain)
}

pub fn best_rank(trip: Trip, hostels: [Hostel]) -> (Int, Int, Int, Int)? {
  in_order = hostels.sorted_by(it => (it.km - trip.start.km).abs())
  var choices: List<List<Hostel>> = [[]]
  for next in in_order { choices.append(choices.map(stops => stops + [next])) }
  choices.filter_map(stops => rank(trip, stops)).min()
}

// Whether any choice of stops is a plan.
pub fn can_walk(trip: Trip, hostels: [Hostel]) -> Bool { best_rank(trip, hostels) is not none }
