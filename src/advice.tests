import ./helpers/drawn_routes {
  dated_route, DatedSketch, drawn_route, hostel, may_day, Reach, Sketch, whole_trip,
}

fn advice_for(hostels: [Hostel], limit: DailyLimit) -> Advice {
  for_trip(whole_trip(hostels, limit), hostels, :fixed)
}

fn gap_names(advice: Advice) -> List<Text> {
  advice.gaps.map(gap => "{gap.from.name}-{gap.to.name}")
}

test "every stretch that prevents a plan is named, with the limit that would cross them all" {
  hostels = [
    hostel("a", 0, 4),
    hostel("b", 21, 4),
    hostel("c", 30, 3),
    hostel("shut", 40, 5, is_marked_closed: true),
    hostel("new", 50, none),
    hostel("d", 65.5, 4),
  ]
  advice = advice_for(hostels, 20)
  expect advice.plan is none and gap_names(advice) == ["a-b", "c-d"]
  expect advice.offers == [Offer { limit: 35.5, worst: 3, days: 2 }]
  expect gap_names(advice_for(hostels.reversed(), 21)) == ["d-c"]
}

test "no limit is offered that's more than anyone may ask for" {
  advice = advice_for([hostel("a", 0, 4), hostel("b", 100.1, 4)], 100)
  expect gap_names(advice) == ["a-b"] and advice.offers.is_empty()
}

test "a closed destination gets the nearest open ones on that side of the start" {
  hostels = [
    hostel("behind", 9, 5),
    hostel("a", 10, 4),
    hostel("shut", 12, 5, is_marked_closed: true),
    hostel("new", 13, none),
    hostel("b", 16, 2),
    hostel("c", 17, 4),
  ]
  advice = for_trip(
    Trip { start: hostels[1], destination: hostels[2], limit: 20, first_day: may_day() },
    hostels,
    :fixed,
  )
  expect advice.plan is none and advice.gaps.is_empty() and advice.offers.is_empty()
  expect advice.other_destinations.map(it => it.name) == ["b", "c"]
}

test "a better night is offered only while it's within ten more kilometres" {
  hostels = [hostel("a", 0, 5), hostel("b", 20, 2), hostel("c", 30, 3), hostel("d", 40, 5)]
  expect advice_for(hostels, 20).offers == [Offer { limit: 30, worst: 3, days: 2 }]
}

test "an offer is what its limit gives, and a tenth less gives nothing better" (
  sketches: [Sketch; 8],
  reach: Reach,
) {
  hostels = drawn_route(sketches)
  trip = whole_trip(hostels, Km(reach))
  if trip.start.km == trip.destination.km { return }
  advice = for_trip(trip, hostels, :fixed)
  expect (advice.plan is none)
    == (not advice.gaps.is_empty() or not trip.destination.takes_walkers())

  var worst = advice.plan?.worst
  for offer in advice.offers {
    plan =
      planner.best_plan(Trip { ..trip, limit: offer.limit }, hostels) else panic("it has no plan")
    expect plan.worst == offer.worst
      and plan.stops.size == offer.days
      and plan.worst > (worst else 0)
    expect planner.best_plan(Trip { ..trip, limit: offer.limit - 0.1 }, hostels)?.worst == worst
    worst = offer.worst
  }
}

test "the offers are the limits at which the dates first allow a better night" (
  sketches: [DatedSketch; 8],
  reach: Reach,
) {
  hostels = dated_route(sketches)
  trip = whole_trip(hostels, Km(reach))
  if trip.start.km == trip.destination.km { return }

  // The hostels are whole kilometres apart, and no more than 12.
  var expected = List<Offer>(), worst = planner.best_plan(trip, hostels)?.worst
  for km in reach + 1..=12 {
    plan = planner.best_plan(Trip { ..trip, limit: Km(km) }, hostels) else continue
    if plan.worst == worst or (km > reach + 10 and worst is not none) { continue }
    expected.push(Offer { limit: Km(km), worst: plan.worst, days: plan.stops.size })
    worst = plan.worst
  }

  expect for_trip(trip, hostels, :fixed).offers == expected
}
