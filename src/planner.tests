import ../share/route { DailyLimit, Km }
import ./helpers/dates { date, every_year, once }
import ./helpers/drawn_routes {
  dated_route, DatedSketch, drawn_route, hostel, may_day, Reach, Sketch, whole_trip,
}
import ./helpers/every_choice { best_rank, rank }

fn stops_for(hostels: [Hostel], limit: DailyLimit) -> Text {
  plan = best_plan(whole_trip(hostels, limit), hostels) else return "no plan"
  plan.stops.map(stop => stop.name).join(" ")
}

test "a better worst night is worth an extra day, in either direction" {
  hostels = [
    hostel("a", 0, 5), hostel("b", 12, 4), hostel("c", 20, 2), hostel("d", 28, 4),
    hostel("e", 40, 5),
  ]
  expect stops_for(hostels, 20) == "b d e"
  expect stops_for(hostels.reversed(), 20) == "d b a"
}

test "it's the worst night that counts, and not the average" {
  hostels = [
    hostel("a", 0, 5), hostel("b", 14, 3.4), hostel("c", 20, 5), hostel("d", 33, 3.4),
    hostel("e", 40, 3.2), hostel("f", 53, 5),
  ]
  expect stops_for(hostels, 20) == "c d f"
}

test "once a bad night can't be avoided, no day is added to avoid another as bad" {
  hostels = [
    hostel("a", 0, 5), hostel("b", 20, 2), hostel("c", 32, 5), hostel("d", 40, 2),
    hostel("e", 48, 5), hostel("f", 60, 5),
  ]
  expect stops_for(hostels, 20) == "b d f"
}

test "a day may be exactly the limit, and not a tenth more" {
  hostels = [hostel("a", 0.1, 5), hostel("b", 20.4, 5)]
  expect stops_for(hostels, 20.3) == "b"
  expect stops_for(hostels, 20.2) == "no plan"
}

test "the start may be closed or unrated, but no night may, even the last" {
  unusable = each(hostel("x", 10, 5, is_marked_closed: true), hostel("x", 10, none))
  expect stops_for([unusable, hostel("b", 20, 3)], 10) == "b"
  expect stops_for([hostel("a", 0, 5), unusable, hostel("b", 20, 3)], 10) == "no plan"
  expect stops_for([hostel("a", 0, 5), unusable], 10) == "no plan"
}

test "a full tie goes to the better beds, and then to the more even days" {
  ends = (hostel("a", 0, 3), hostel("z", 30, 3))
  expect stops_for([ends.0, hostel("b", 11, 5), hostel("c", 15, 4), ends.1], 20) == "b z"
  expect stops_for([ends.0, hostel("b", 11, 4), hostel("c", 15, 4), hostel("d", 19, 4), ends.1], 20)
    == "c z"
}

test "a walk takes more, shorter days to reach a hostel after it opens, but never waits" {
  opening_after = each("01", "02", "03")
  hostels = [
    hostel("a", 0, 5),
    hostel("b", 5, 5),
    hostel("c", 10, 5),
    hostel("next to c", 10, 4),
    Hostel {
      ..hostel("d", 15, 5),
      periods: Frozen.of([once("2027-04-01", "2027-05-{opening_after}")]),
    },
  ]
  expect stops_for(hostels, 20) == match opening_after {
    "01" => "c d"
    "02" => "b c d"
    else => "no plan"
  }
}

test "a night after the year 9999 is still closed by a yearly period" {
  closed_in_winter = Hostel {
    ..hostel("c", 20, 5),
    periods: Frozen.of([every_year("01-01", "01-01")]),
  }

  hostels = [hostel("a", 0, 5), hostel("b", 10, 5), closed_in_winter]
  trip = Trip { ..whole_trip(hostels, 10), first_day: date("9999-12-31") }
  expect best_plan(trip, hostels) is none
  expect best_plan(Trip { ..trip, first_day: date("9999-12-30") }, hostels) is not none
}

// ## Against trying every choice of stops

test "no choice of stops beats the planner's" (sketches: [Sketch; 8], reach: Reach) {
  check_against_every_choice(drawn_route(sketches), reach)
}

test "nor does any that the dates allow" (sketches: [DatedSketch; 8], reach: Reach) {
  check_against_every_choice(dated_route(sketches), reach)
}

test "the two searches choose the same stops if there are no periods" (
  sketches: [Sketch; 8],
  reach: Reach,
) {
  hostels = drawn_route(sketches)
  trip = whole_trip(hostels, Km(reach))
  expect night_by_night.find(trip, hostels) == fewest_days.find(trip, hostels)
}

fn check_against_every_choice(hostels: [Hostel], reach: Reach) {
  for destination in hostels {
    trip = Trip { start: hostels[0], destination, limit: Km(reach), first_day: may_day() }
    if destination.km == trip.start.km { continue }
    plan = best_plan(trip, hostels)
    expected = best_rank(trip, hostels)
    expect (plan is none) == (expected is none)
    if plan is some(found) {
      expect rank(trip, found.stops) == expected and expected?.0 == -found.worst.units
    }
  }
}
