// The routes that scenes are played on. The admin lists each hostel, and Rita gives it its one
// review.
import calls { Seen }
import server/scenarios { TestClient }
import /share/review { Stars }
import /share/route { Marker }
import /src/hostels
import ./accounts { joined, signed_in }
import ./dates { every_year }
import ./listings { add_hostel, add_period, seen_entry }
import ./reviewing { delete_review, rate }

pub data Route { admin: TestClient, rita: TestClient, ids: Map<Text, Text> = Map() }

// Each hostel has a name, a kilometre, and stars unless it's unrated.
pub fn route_of(hostels: [(Str, Marker, Stars?)]) -> Route {
  var route = Route { admin: signed_in("admin"), rita: joined("rita") }
  for (name, km, stars) in hostels { route.list(name, km, stars) }
  route
}

pub fn Route.list(edit self, name: Str, km: Marker, stars: Stars?, town: Text? = none) {
  id = add_hostel(@admin, name, km, town: town)
  if stars is some(given) { rate(@rita, id, given) }
  @ids[name] = id
}

// Its review has to go first.
pub fn Route.remove(self, name: Str) {
  delete_review(@rita, @id(name))
  @admin.send(Server.hostels.remove(seen_entry(@id(name))))
}

// The quickest walk at 20 km a day stops at the Cave, and the best one takes a day more, by the
// Barn and the Dome.
pub fn small_route() -> Route {
  route_of([("Abbey", 10, 1), ("Barn", 22.5, 4), ("Cave", 30, 2), ("Dome", 38, 3), ("End", 50, 5)])
}

// The best walk is by the Bridge at 20 km a day, and by the Mill and the Tower at 15.
pub fn gate_route() -> Route {
  route_of([
    ("Gate", 0, none), ("Mill", 10, 4), ("Bridge", 20, 5), ("Tower", 25, 3), ("Abbey", 40, 5),
  ])
}

// The same, with the Bridge closed every winter.
pub fn winter_route() -> Route {
  route = gate_route()
  add_period(route.admin, route.id("Bridge"), every_year("11-01", "03-31", "Winter"))
  route
}

pub fn Route.id(self, name: Str) -> Text { @ids.get(name) else panic("it isn't on the route") }

pub fn Route.address(self, from: Str, to: Str, limit: Str) -> Text {
  "/?from={@id(from)}&to={@id(to)}&limit={limit}"
}

pub fn Route.dated(
  self,
  first_day: Str,
  from: Str = "Gate",
  to: Str = "Abbey",
  limit: Str = "20",
) -> Text {
  "{@address(from, to, limit)}&first_day={first_day}"
}

// These stops, as a page that showed them would send them back.
pub fn Route.seen(self, names: [Str]) -> Seen<List<Text>> { Seen.of(names.map(name => @id(name))) }
