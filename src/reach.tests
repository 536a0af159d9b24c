import ./helpers/drawn_routes { dated_route, DatedSketch, Reach, whole_trip }
import ./helpers/every_choice { can_walk }

test "the farthest bed is the farthest that would have a plan of its own" (
  sketches: [DatedSketch; 8],
  limit: Reach,
) {
  hostels = dated_route(sketches)
  trip = whole_trip(hostels, Km(limit))
  if trip.start.km == trip.destination.km { return }
  beds = trip.passes(hostels).filter(bed => can_walk(Trip { ..trip, destination: bed }, hostels))
  found = farthest(trip, hostels)
  if beds.has(trip.destination) {
    expect found == trip.destination
  } else {
    expect found.km == (beds.last_where(bed => bed.km != trip.destination.km) else trip.start).km
    expect beds.has(found) or found == trip.start
  }
}
