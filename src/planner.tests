import ../share/route { DailyLimit, Km, Marker }

pub fn hostel(name: Str, km: Marker, rating: Rating?, is_closed: Bool = false) -> Hostel {
  Hostel { id: name, name, town: "Town", km, is_closed, rating }
}

// The trip from the first of these hostels to the last.
pub fn whole_trip(hostels: [Hostel], limit: DailyLimit) -> Trip {
  Trip { start: hostels[0], destination: hostels[hostels.size - 1], limit }
}

fn stops_for(hostels: [Hostel], limit: DailyLimit) -> Text {
  plan = best_plan(whole_trip(hostels, limit), hostels) else return "no plan"
  plan.stops.map(stop => stop.name).join(" ")
}

test "a better worst night is worth an extra day, in either direction" {
  hostels = [
    hostel("a", 0, 5), hostel("b", 12, 4), hostel("c", 20, 2), hostel("d", 28, 4),
    hostel("e", 40, 5),
  ]
  expect stops_for(hostels, 20) == "b d e"
  expect stops_for(hostels.reversed(), 20) == "d b a"
}

test "it's the worst night that counts, and not the average" {
  hostels = [
    hostel("a", 0, 5), hostel("b", 14, 3.4), hostel("c", 20, 5), hostel("d", 33, 3.4),
    hostel("e", 40, 3.2), hostel("f", 53, 5),
  ]
  expect stops_for(hostels, 20) == "c d f"
}

test "once a bad night can't be avoided, no day is added to avoid another as bad" {
  hostels = [
    hostel("a", 0, 5), hostel("b", 20, 2), hostel("c", 32, 5), hostel("d", 40, 2),
    hostel("e", 48, 5), hostel("f", 60, 5),
  ]
  expect stops_for(hostels, 20) == "b d f"
}

test "a day may be exactly the limit, and not a tenth more" {
  hostels = [hostel("a", 0.1, 5), hostel("b", 20.4, 5)]
  expect stops_for(hostels, 20.3) == "b"
  expect stops_for(hostels, 20.2) == "no plan"
}

test "the start may be closed or unrated, but no night may, even the last" {
  unusable = each(hostel("x", 10, 5, is_closed: true), hostel("x", 10, none))
  expect stops_for([unusable, hostel("b", 20, 3)], 10) == "b"
  expect stops_for([hostel("a", 0, 5), unusable, hostel("b", 20, 3)], 10) == "no plan"
  expect stops_for([hostel("a", 0, 5), unusable], 10) == "no plan"
}

test "a full tie goes to the better beds, and then to the more even days" {
  ends = (hostel("a", 0, 3), hostel("z", 30, 3))
  expect stops_for([ends.0, hostel("b", 11, 5), hostel("c", 15, 4), ends.1], 20) == "b z"
  expect stops_for([ends.0, hostel("b", 11, 4), hostel("c", 15, 4), hostel("d", 19, 4), ends.1], 20)
    == "c z"
}

// ## Against trying every choice of stops

// Few places and few ratings make for many ties, and for towns with several hostels.
type Place = Int where 0 <= it <= 12
type Grade = Int where 0 <= it <= 5
pub type Reach = Int where 1 <= it <= 7

// A grade of 0 is unrated, and 1 is closed.
pub data Sketch { place: Place, grade: Grade }

pub fn drawn_route(sketches: [Sketch]) -> List<Hostel> {
  List.filled_by(sketches.size, i => {
    Sketch { place, grade } = sketches[i]
    rating: Rating? = if grade == 0 { none } else if grade == 1 { 5 } else { Rating(grade) }
    hostel("{i}", Km(place), rating, is_closed: grade == 1)
  })
}

// Plans compare by this, and the least is best. It's none if the stops aren't a plan.
fn rank(trip: Trip, stops: [Hostel]) -> (Int, Int, Int, Int)? {
  direction = if trip.destination.km > trip.start.km { 1 } else { -1 }
  var at = trip.start.km.units, worst = 500, total = 0, strain = 0
  for stop in stops {
    length = (stop.km.units - at) * direction
    if length <= 0 or length > trip.limit.units or stop.is_closed { return none }
    rating = (try stop.rating).units
    (at, worst, total, strain) =
      (stop.km.units, min(worst, rating), total + rating, strain + length * length)
  }

  if stops.last() != trip.destination { return none }
  (-worst, stops.size, -total, strain)
}

fn best_rank(trip: Trip, hostels: [Hostel]) -> (Int, Int, Int, Int)? {
  in_order = hostels.sorted_by(it => (it.km - trip.start.km).abs())
  var choices: List<List<Hostel>> = [[]]
  for next in in_order { choices.append(choices.map(stops => stops + [next])) }
  choices.filter_map(stops => rank(trip, stops)).min()
}

test "no choice of stops beats the planner's" (sketches: [Sketch; 8], reach: Reach) {
  hostels = drawn_route(sketches)
  for destination in hostels {
    trip = Trip { start: hostels[0], destination, limit: Km(reach) }
    if destination.km == trip.start.km { continue }
    plan = best_plan(trip, hostels)
    expected = best_rank(trip, hostels)
    expect (plan is none) == (expected is none)
    if plan is some(found) {
      expect rank(trip, found.stops) == expected and expected?.0 == -found.worst.units
    }
  }
}
