// Saving a walk, giving it rest days, and reading it back as its owner.
import calls { Seen }
import test_tabs { BrowserTab }
import time
import server/scenarios { TestClient }
import /share/days { Day }
import /share/route { DailyLimit }
import /src/rest_days
import /src/walks { Detail }
import ./accounts { joined }
import ./dates { date }
import ./routes { Route }

pub data SavedWalk { route: Route, walker: TestClient, id: Text }

// `names` has the start, and then each stop.
pub fn save_walk(
  walker: TestClient,
  route: Route,
  names: [Str],
  limit: DailyLimit,
  first_day: time.Date?,
) -> SavedWalk {
  (from, to) = (route.id(names[0]), route.id(names[names.size - 1]))
  id = walker.send(Server.walks.save(from, to, limit, route.seen(names[1..]), first_day))
  SavedWalk { route, walker, id }
}

// The best walk along `small_route` at 20 km a day.
pub fn small_walk(walker: TestClient, route: Route, first_day: time.Date? = none) -> SavedWalk {
  save_walk(walker, route, ["Abbey", "Barn", "Dome", "End"], 20, first_day)
}

// Ann's walk along `gate_route` or `winter_route`, with its first night on 10 March.
pub fn march_walk(route: Route) -> SavedWalk {
  save_walk(joined("ann"), route, ["Gate", "Mill", "Tower", "Abbey"], 15, date("2027-03-10"))
}

pub fn SavedWalk.rest_after(self, number: Int, name: Str, is_rest: Bool = false) {
  day = Day { number, hostel_id: @route.id(name), is_rest }
  @walker.send(Server.rest_days.add(@id, Seen.of(day)))
}

pub fn SavedWalk.remove_rest(self, number: Int, name: Str, is_rest: Bool = true) {
  day = Day { number, hostel_id: @route.id(name), is_rest }
  @walker.send(Server.rest_days.remove(@id, Seen.of(day)))
}

pub fn SavedWalk.detail(self) -> Detail { @walker.send(Server.walks.detail(@id)) }

// Names the hostel for each night that's left, unless the stops no longer hold.
pub fn SavedWalk.kept_stops(self) -> Text {
  kept = @detail().kept else return "none"
  kept.stops.map(stop => stop.name).join(" ")
}

pub fn SavedWalk.open(self) -> BrowserTab { @walker.open_tab("/walks/{@id}") }
