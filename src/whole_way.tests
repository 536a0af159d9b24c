import test_tabs { BrowserTab, css, open_tab }
import server/scenarios { wait }
import ../share/review { Stars }
import ../share/route { Hostel, Km, Marker, Rating }
import ./helpers/dates { once }
import ./helpers/drawn_routes { hostel }
import ./helpers/listings { add_period, close_hostel }
import ./helpers/reviewing { rate }
import ./helpers/routes { Route, route_of }
import ./helpers/screens { plan_shown }
import ./main { play }
import ./plans

// It has no hostel in Santiago yet.
fn route_from_sarria() -> Route {
  var route = route_of([("Mill", 14, 5), ("Cave", 22, 1), ("Bridge", 30, 5)])
  route.list("Gate", 0, none, town: "Sarria")
  route
}

fn follow_link(address: Str) -> BrowserTab {
  tab = open_tab(address)
  tab.click("Plan Sarria to Santiago")
  tab
}

test "the link ends at the better hostel, whichever was listed first, and a walker's pick stays"
    with scenarios, test_tabs {
  names = each(["Abbey", "Shed"], ["Shed", "Abbey"])
  play(() => {
    var route = route_from_sarria()
    for name in names {
      route.list(name, 45, if name == "Abbey" { 5 } else { 1 }, town: "Santiago")
    }

    tab = follow_link("/")
    expect plan_shown(tab) == "Mill Bridge Abbey, 5.0 ★"

    tab.type("Walk to", "shed")
    tab.press("enter")
    tab.click("Plan my walk")
    expect plan_shown(tab) == "Cave Shed, 1.0 ★"
  })
}

test "the link's destination goes by its first day and its limit" with scenarios, test_tabs {
  play(() => {
    var route = route_from_sarria()
    route.list("Abbey", 45, 5, town: "Santiago")
    route.list("Shed", 45, 1, town: "Santiago")
    route.list("Inn", 44, 3, town: "Santiago")
    add_period(route.admin, route.id("Abbey"), once("2027-03-01", "2027-03-31"))
    expect plan_shown(follow_link("/")) == "Mill Bridge Inn, 3.0 ★"
    expect plan_shown(follow_link("/?first_day=2027-04-01")) == "Mill Bridge Abbey, 5.0 ★"

    tab = follow_link("/?limit=10")
    expect plan_shown(tab) == "no plan" and tab.address() == route.address("Gate", "Abbey", "10.0")
  })
}

test "a link that's on the screen follows a closure" with scenarios, test_tabs {
  play(() => {
    var route = route_from_sarria()
    route.list("Abbey", 45, 5, town: "Santiago")
    route.list("Shed", 45, 1, town: "Santiago")
    tab = open_tab("/")
    close_hostel(route.admin, route.id("Abbey"))
    wait(5s)
    tab.click("Plan Sarria to Santiago")
    expect plan_shown(tab) == "Cave Shed, 1.0 ★"
  })
}

test "there's no link until a hostel is rated, and it then goes that far"
    with scenarios, test_tabs {
  play(() => {
    route = route_of([
      ("Gate", 0, none), ("Mill", 10, none), ("Bridge", 20, none), ("Tower", 25, none),
      ("Abbey", 40, none),
    ])
    tab = open_tab("/")
    expect tab.is_visible("Plan my walk") and not tab.has_text(css("main"), "Going all the way?")
    rate(route.rita, route.id("Mill"), 4)
    wait(5s)
    tab.click("Plan Gateton to Millton")
    expect tab.address() == route.address("Gate", "Mill", "25.0")
  })
}

// ## Which hostels it chooses from

fn in_town(town: Str, name: Str, km: Marker, rating: Rating?) -> Hostel {
  Hostel { ..hostel(name, km, rating), town }
}

fn choices_on(route: [Hostel]) -> Text {
  (start, last) = ends_of(route) else return "no link"
  in_last_town(start, last, route).map(it => it.name).join(" ")
}

test "the last town is one name in any spelling, up to 10 km from its farthest hostel" {
  route = [
    in_town("Sarria", "Gate", 0, none),
    in_town("León", "Namesake", 34.9, 5),
    in_town("leon", "Edge", 35, 4),
    in_town("Monte", "Outside", 40, 5),
    in_town("LEÓN", "Twin", 44, 4),
    in_town("León", "Shed", 45, 1),
  ]
  expect choices_on(route) == "Twin Edge Shed"
  expect choices_on(route + [in_town("León", "New", 55, none)]) == "Shed"
  expect choices_on(route + [in_town("León", "Far namesake", 55.1, none)]) == "Twin Edge Shed"
}

test "a route that's all in one town doesn't end where it starts" {
  route = [in_town("León", "Gate", 0, 5), in_town("León", "Next door", 0, 5)]
  expect choices_on([]) == "no link" and choices_on(route) == "no link"
  expect choices_on(route + [in_town("León", "Shed", 3, 1)]) == "Shed"
}

// ## Against asking for each hostel in the last town

type Closure = never_closed | marked | in_march
type Place = Int where 33 <= it <= 55
type Reach = Int where 14 <= it <= 32
data Sketch { km: Place, stars: Stars?, closure: Closure }

// The least is best. It's the same for every hostel that's marked as closed.
fn rank(route: Route, end: Hostel, limit: Reach) -> (Int, Int, Int) {
  question = Server.plans.answer(route.id("Gate"), end.id, Km(limit), none)
  :advised(advice) = route.rita.send(question) else panic("it makes sense")
  rating = if end.is_marked_closed() { 0 } else { end.rating?.units else 0 }
  plan = advice.plan else return (0, 0, -rating)
  (-plan.worst.units, plan.stops.size, -rating)
}

test "no hostel near the end of the last town would be a better destination than the link's" (
  sketches: [Sketch; 4],
  limit: Reach,
) with scenarios, test_tabs {
  set_time_limit(2m)
  play(() => {
    var route = route_from_sarria()
    route.list("Shed", 45, 2, town: "Santiago")
    for i, sketch in sketches {
      route.list("{i}", Km(sketch.km), sketch.stars, town: "Santiago")
      match sketch.closure {
        :never_closed => {}
        :marked => close_hostel(route.admin, route.id("{i}"))
        :in_march => add_period(route.admin, route.id("{i}"), once("2027-03-01", "2027-03-31"))
      }
    }

    listed = route.rita.send(Server.hostels.list())
    near_the_end = listed.filter(it => it.km >= listed[listed.size - 1].km - 10)
    address = follow_link("/?limit={limit}").address()
    chosen = near_the_end.filter(it => address == route.address("Gate", it.name, "{limit}.0"))
    expect chosen.size == 1
    expect rank(route, chosen[0], limit) == near_the_end.map(it => rank(route, it, limit)).min()
  })
}
