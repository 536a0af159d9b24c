import ./helpers/dates { date, once }
import ./helpers/drawn_routes { dated_route, DatedSketch, hostel, Reach, whole_trip }
import ./helpers/every_choice { can_walk }

test "the later first day is the first on which any choice of stops is a plan" (
  sketches: [DatedSketch; 8],
  limit: Reach,
) {
  hostels = dated_route(sketches)
  trip = whole_trip(hostels, Km(limit))
  if trip.start.km == trip.destination.km { return }

  // The drawn periods are all over by 7 May.
  later_days = date("2027-05-02").through(date("2027-05-07"))
  expect find(trip, hostels)?.first_day
    == later_days.first_where(first_day => can_walk(Trip { ..trip, first_day }, hostels))
}

fn first_day_if_closed(first_day: Str, until: Str) -> time.Date? {
  closed = Hostel { ..hostel("c", 20, 5), periods: Frozen.of([once("2027-01-01", until)]) }
  hostels = [hostel("a", 0, 5), hostel("b", 10, 5), closed]
  find(Trip { ..whole_trip(hostels, 20), first_day: date(first_day) }, hostels)?.first_day
}

test "a first day is offered up to 365 days later, even if its last night is after that" {
  expect first_day_if_closed("2027-05-01", "2028-04-30") == date("2028-04-30")
  expect first_day_if_closed("2027-05-01", "2028-05-01") is none
}

test "no first day is offered past the end of the calendar" {
  expect first_day_if_closed("9999-12-30", "9999-12-31") == date("9999-12-31")
  expect first_day_if_closed("9999-12-31", "9999-12-31") is none
}
