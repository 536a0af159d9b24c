import test_tabs { BrowserTab, css, open_tab, role }
import server/scenarios { wait }
import ../share/route { Km }
import ./helpers/accounts { joined, sign_in_by_form, signed_in }
import ./helpers/dates { every_year, once }
import ./helpers/listings { add_period, change_period, close_hostel, seen_entry }
import ./helpers/reviewing { hide_newest, rate, rate_again, rating_of }
import ./helpers/routes { gate_route, small_route, winter_route }
import ./helpers/screens { plan_at, plan_shown, stops_shown }
import ./main { play }

fn choose(tab: BrowserTab, label: Str, typed: Str) {
  tab.type(label, typed)
  tab.press("enter")
}

test "a visitor plans a walk, and reads each day of it" with scenarios, test_tabs {
  play(() => {
    tab = open_tab("/")
    expect tab.has_text(css("main"), "haven't listed any hostels yet")
    _ = small_route()
    wait(5s)
    choose(tab, "Start from", "abbey")
    choose(tab, "Walk to", "endton")
    tab.type("Most km in a day", "20")
    tab.click("Plan my walk")
    expect tab.texts(css(".stats dd")) == ["3.0 ★", "3", "40.0 km", "15.5 km"]
    expect tab.texts(css(".itinerary li")) == [
      "Day 1 Mon, Mar 1 Barn Barnton · km 22.5 12.5 km 4.0",
      "Day 2 Tue, Mar 2 Dome Dometon · km 38.0 15.5 km 3.0 Worst night",
      "Day 3 Wed, Mar 3 End Endton · km 50.0 12.0 km 5.0",
    ]

    expect tab.texts(css(".offer")) == ["Up to 27.5 km a day Worst night 4.0, in 2 days"]
    tab.click(css(".offer"))
    expect stops_shown(tab) == ["Barn", "End"] and tab.value("Most km in a day") == "27.5"
    tab.back()
    expect tab.value("Most km in a day") == "20.0"
      and tab.value("Walk to") == "Endton, End (km 50.0, 5.0 ★)"
  })
}

test "README.md's example goes from an empty app to its plan" with scenarios, test_tabs {
  play(() => {
    tab = open_tab("/")
    tab.click("Sign in or join")
    sign_in_by_form(tab, "admin", "a-password")
    tab.click("Hostels")
    tab.click("Paste a list")
    tab.type(
      "Name, town, km from the start",
      """
        Gate, Sarria, 0
        Mill, Ferreiros, 14
        Cave, Portomarín, 22
        Bridge, Gonzar, 30
        Abbey, Palas de Rei, 45
        """,
    )
    tab.click("Add them all")
    for (name, stars) in [
      ("Mill", "4 stars"), ("Cave", "1 star"), ("Bridge", "5 stars"), ("Abbey", "5 stars"),
    ] {
      tab.click(name)
      tab.click(role(:radio, stars))
      tab.click("Post review")
      tab.click("Hostels")
    }

    tab.click("Plan")
    choose(tab, "Start from", "Gate")
    choose(tab, "Walk to", "Abbey")
    expect tab.value("Most km in a day") == "25.0"
    tab.click("Plan my walk")
    expect plan_shown(tab) == "Mill Bridge Abbey, 4.0 ★"
    expect tab.texts(css(".itinerary .length")) == ["14.0 km", "16.0 km", "15.0 km"]
    expect tab.texts(css(".itinerary .rating")) == ["4.0", "5.0", "5.0"]
  })
}

test "the picker finds a town before a hostel of that name, with or without accents"
    with scenarios, test_tabs {
  play(() => {
    lines = "Casa León, Burgos, 282\nMunicipal, Sahagún, 405\nBenedictinas, León, 460"
    _ = signed_in("admin").send(Server.hostels.add_pasted(lines))
    tab = open_tab("/")
    tab.type("Walk to", "leon")
    expect tab.texts(role(:option))
      == ["León, Benedictinas (km 460.0, unrated)", "Burgos, Casa León (km 282.0, unrated)"]
  })
}

test "a plan that's open follows closures and hidden reviews, until a stretch prevents it"
    with scenarios, test_tabs {
  play(() => {
    route = small_route()
    tab = open_tab(route.address("Abbey", "End", "20"))
    close_hostel(route.admin, route.id("Dome"))
    wait(5s)
    expect stops_shown(tab) == ["Cave", "End"]

    rate_again(route.rita, route.id("Cave"), 1)
    hide_newest(route.admin)
    wait(5s)
    expect stops_shown(tab).is_empty()
    expect tab.texts(css(".obstacle h3")) == ["Barnton to Endton: 27.5 km"]
    expect tab.has_text(css(".obstacle"), "That's 7.5 km over your limit, from km 22.5 to km 50.0.")
    expect tab.texts(css(".obstacle li"))
      == ["Cave Caveton · km 30.0 unrated", "Dome Dometon · km 38.0 closed"]
    tab.click(css(".offer"))
    expect stops_shown(tab) == ["Barn", "End"]
  })
}

test "a walker whose destination is closed is offered the nearest that isn't"
    with scenarios, test_tabs {
  play(() => {
    route = small_route()
    close_hostel(route.admin, route.id("End"))
    tab = open_tab(route.address("Abbey", "End", "20"))
    expect tab.texts(css(".obstacle h3")) == ["Your destination is closed"]
    tab.click("End at Dome")
    expect stops_shown(tab) == ["Barn", "Dome"]
    expect tab.has_text(css(".offers"), "Not with this destination")
  })
}

test "the whole route is offered as far as its last open hostel" with scenarios, test_tabs {
  play(() => {
    route = small_route()
    close_hostel(route.admin, route.id("End"))
    tab = open_tab("/")
    tab.click("Plan Abbeyton to Dometon")
    expect stops_shown(tab) == ["Barn", "Dome"]
  })
}

test "a walk back along the route has its days in that order" with scenarios, test_tabs {
  play(() => {
    tab = open_tab(small_route().address("End", "Barn", "16"))
    expect stops_shown(tab) == ["Dome", "Barn"]
      and tab.texts(css(".length")) == ["12.0 km", "15.5 km"]
  })
}

test "a question that makes no sense is explained, and the form stays" with scenarios, test_tabs {
  play(() => {
    route = small_route()
    tab = open_tab(route.address("Barn", "Barn", "20"))
    expect tab.has_text(css(".alert"), "in the same place")
    tab.visit("/?from=gone&to={route.id("End")}")
    expect tab.has_text(css(".alert"), "The starting hostel is no longer on the list.")
    choose(tab, "Start from", "barn")
    tab.type("Most km in a day", "0")
    tab.click("Plan my walk")
    expect tab.is_visible("Enter a distance from 1 to 100 km.")
  })
}

test "a limit that's mistyped in the address isn't taken for 25 km" with scenarios, test_tabs {
  play(() => {
    tab = open_tab(small_route().address("Abbey", "End", "12,5"))
    expect stops_shown(tab).is_empty()
    expect tab.has_text(css(".alert"), "The daily limit in this address can't be used.")
    tab.type("Most km in a day", "15.5")
    tab.click("Plan my walk")
    expect stops_shown(tab) == ["Barn", "Dome", "End"]
  })
}

test "an address is answered for the limit that it gives, or not at all" with scenarios, test_tabs {
  set_time_limit(2m)
  play(() => {
    route = small_route()
    tab = open_tab("/")
    for whole in [-5, 0, 1, 15, 27, 100, 101] {
      for (ending, tenths) in [
        ("", some(0)), (".5", 5), (",5", none), (".25", none), ("km", none),
      ] {
        tab.visit(route.address("Abbey", "End", "{whole}{ending}"))
        limit = tenths.map(extra => 10 * whole + extra) else 0
        is_valid = 10 <= limit <= 1_000
        expect tab.count(css(".trip-title")) == if is_valid { 1 } else { 0 }
        expect tab.count(css(".alert.warning")) == if is_valid { 0 } else { 1 }
        expect tab.value("Most km in a day") == if is_valid { "{Km.units(limit)}" } else { "" }
        expect tab.texts(css(".length")).join(" ") == match limit {
          125..=154 => "12.5 km 7.5 km 8.0 km 12.0 km"
          155..=274 => "12.5 km 15.5 km 12.0 km"
          275..=399 => "12.5 km 27.5 km"
          400..=1_000 => "40.0 km"
          else => ""
        }
      }
    }

    tab.visit("/?from={route.id("Abbey")}&to={route.id("End")}")
    expect tab.value("Most km in a day") == "25.0" and stops_shown(tab) == ["Barn", "Dome", "End"]
  })
}

// Five stars is 16 pixels down, and each star less is 34 more.
test "the chart puts each night and each gap where it belongs" with scenarios, test_tabs {
  play(() => {
    route = small_route()
    tab = open_tab(route.address("Abbey", "End", "20"))
    expect tab.count(css(".dot")) == 4 and tab.count(css(".stop")) == 3
    expect places(tab, ".stop", 3) == ["31.25% 50", "70.00% 84", "100.00% 16"]
    expect tab.attribute(css(".stop:nth-of-type(2)"), "data-tip") == "Day 2: Dome, Dometon (3.0 ★)"
    expect ["x1", "y1", "x2", "y2"].map(
      end => tab.attribute(css(".leg:last-of-type"), end) else "?"
    ) == ["70.00%", "84", "100.00%", "16"]
    expect tab.attribute(css(".floor"), "y1") == "84"
    expect tab.texts(css(".mark")) == ["km 10", "km 20", "km 30", "km 40", "km 50"]

    close_hostel(route.admin, route.id("Cave"))
    tab.visit(route.address("End", "Abbey", "15"))
    expect tab.attribute(css(".gap"), "x") == "30.00%"
      and tab.attribute(css(".gap"), "width") == "38.75%"
    expect tab.attribute(css(".unusable"), "cx") == "50.00%"
      and tab.attribute(css(".unusable"), "cy") == "180"
  })
}

test "the chart's legend explains each color of dot" with scenarios, test_tabs {
  play(() => {
    tab = open_tab(small_route().address("Abbey", "End", "20"))
    for (tone, words, dots) in [
      ("good", "Rated 4 or more", 2), ("fair", "3 to under 4", 1), ("poor", "Under 3", 1),
    ] {
      expect tab.texts(css(".legend span:has(.{tone})")) == [words]
      expect tab.count(css(".dot.{tone}")) == dots
    }
  })
}

fn places(tab: BrowserTab, selector: Str, count: Size) -> List<Text> {
  List.filled_by(count, i => {
    circle = css("{selector}:nth-of-type({i + 1})")
    "{tab.attribute(circle, "cx") else "?"} {tab.attribute(circle, "cy") else "?"}"
  })
}

// ## Dated plans

test "a plan only stops at a hostel in its season, and an offer keeps the first day"
    with scenarios, test_tabs {
  play(() => {
    (route, tab) = (winter_route(), open_tab("/"))
    for day in ["2027-04-01", "2027-10-31"] {
      expect plan_at(tab, route.dated(day)) == "Bridge Abbey, 5.0 ★"
    }

    for day in ["2027-03-30", "2027-11-01"] {
      expect plan_at(tab, route.dated(day)) == "Mill Tower Abbey, 3.0 ★"
      expect tab.texts(css(".offer")) == ["Up to 30.0 km a day Worst night 4.0, in 2 days"]
      tab.click(css(".offer"))
      expect tab.address() == route.dated(day, limit: "30.0")
        and stops_shown(tab) == ["Mill", "Abbey"]
    }
  })
}

test "each stop has to be open on its own night, and the start needn't be"
    with scenarios, test_tabs {
  play(() => {
    route = winter_route()
    tab = open_tab(route.address("Gate", "Abbey", "20"))
    tab.type("First day, if not today", "2027-03-31")
    tab.click("Plan my walk")
    expect tab.address() == route.dated("2027-03-31", limit: "20.0")
    expect tab.is_visible("Setting out on Mar 31, 2027")
    expect tab.texts(css(".itinerary li")) == [
      "Day 1 Wed, Mar 31 Mill Millton · km 10.0 10.0 km 4.0 Worst night",
      "Day 2 Thu, Apr 1 Bridge Bridgeton · km 20.0 10.0 km 5.0",
      "Day 3 Fri, Apr 2 Abbey Abbeyton · km 40.0 20.0 km 5.0",
    ]

    expect plan_at(tab, route.dated("2027-03-31", from: "Abbey", to: "Mill")) == "Tower Mill, 3.0 ★"
    expect plan_at(tab, route.dated("2027-04-01", from: "Abbey", to: "Mill"))
      == "Bridge Mill, 4.0 ★"
    expect plan_at(tab, route.dated("2027-03-15", from: "Bridge")) == "Abbey, 5.0 ★"
  })
}

test "29 February is closed just if a period takes it in" with scenarios, test_tabs {
  play(() => {
    (route, tab) = (winter_route(), open_tab("/"))
    add_period(route.admin, route.id("Mill"), every_year("12-01", "02-28"))
    expect plan_at(tab, route.dated("2028-02-29", to: "Mill")) == "Mill, 4.0 ★"
    expect plan_at(tab, route.dated("2028-02-28", to: "Mill")) == "no plan"
    change_period(route.admin, route.id("Mill"), every_year("12-01", "02-29"))
    expect plan_at(tab, route.dated("2028-02-29", to: "Mill")) == "no plan"
    for day in ["2027-03-01", "2028-03-01"] {
      expect plan_at(tab, route.dated(day, to: "Mill")) == "Mill, 4.0 ★"
    }
  })
}

test "a hostel that's marked as closed is closed in its season too" with scenarios, test_tabs {
  play(() => {
    (route, tab) = (winter_route(), open_tab("/"))
    close_hostel(route.admin, route.id("Bridge"))
    expect plan_at(tab, route.dated("2027-06-01")) == "Mill Tower Abbey, 3.0 ★"
    route.admin.send(Server.hostels.reopen(seen_entry(route.id("Bridge"))))
    expect plan_at(tab, route.dated("2027-06-02")) == "Bridge Abbey, 5.0 ★"
  })
}

test "a review of a hostel that's marked as closed counts once it's reopened"
    with scenarios, test_tabs {
  play(() => {
    (route, tab) = (gate_route(), open_tab("/"))
    (bridge, address) = (route.id("Bridge"), route.address("Gate", "Abbey", "20"))
    close_hostel(route.admin, bridge)
    rate(joined("ann"), bridge, 4)
    expect rating_of(bridge) == 4.5 and plan_at(tab, address) == "Mill Tower Abbey, 3.0 ★"
    route.admin.send(Server.hostels.reopen(seen_entry(bridge)))
    wait(5s)
    expect plan_shown(tab) == "Bridge Abbey, 4.5 ★"
  })
}

test "with no first day, a plan is for setting out today in Spain, and says so"
    with scenarios, test_tabs {
  play(() => {
    (route, tab) = (winter_route(), open_tab("/"))
    expect plan_at(tab, route.address("Gate", "Abbey", "20")) == "Mill Tower Abbey, 3.0 ★"
    expect tab.is_visible("Setting out today, Mar 1, 2027")
    tab.click(css(".offer"))
    expect tab.address() == route.address("Gate", "Abbey", "30.0")

    change_period(route.admin, route.id("Bridge"), once("2027-03-01", "2027-03-01"))
    wait(14h)
    expect plan_at(tab, route.address("Gate", "Abbey", "20")) == "Bridge Abbey, 5.0 ★"
    expect tab.is_visible("Setting out today, Mar 2, 2027")
  })
}

test "a first day that can't be read, or is before 2000, gets a warning and no plan"
    with scenarios, test_tabs {
  play(() => {
    (route, tab) = (winter_route(), open_tab("/"))
    for (day, warning) in [
      ("soon", "can't be read"), ("2027-02-29", "can't be read"), ("1/4/2027", "can't be read"),
      ("0027-04-01", "Check the year."), ("1999-12-31", "Check the year."),
    ] {
      expect plan_at(tab, route.dated(day)) == "no plan" and tab.count(css(".trip-title")) == 0
      expect tab.has_text(css(".alert.warning"), warning)
    }

    expect plan_at(tab, route.dated("2000-01-01")) == "Mill Tower Abbey, 3.0 ★"
    tab.type("First day, if not today", "0027-04-01")
    tab.click("Plan my walk")
    expect stops_shown(tab).is_empty() and tab.has_text(css(".alert.warning"), "Check the year.")
  })
}

test "the whole route and another destination are offered for the same first day"
    with scenarios, test_tabs {
  play(() => {
    route = winter_route()
    tab = open_tab("/?limit=20&first_day=2027-06-01")
    tab.click("Plan Gateton to Abbeyton")
    close_hostel(route.admin, route.id("Abbey"))
    wait(5s)
    tab.click("End at Tower")
    expect tab.address() == route.dated("2027-06-01", to: "Tower", limit: "20.0")
  })
}

// ## When the dates prevent a plan

test "a walker who's stopped by closed periods is shown how far they can get, and why"
    with scenarios, test_tabs {
  play(() => {
    (route, tab) = (winter_route(), open_tab("/"))
    add_period(route.admin, route.id("Tower"), once("2027-03-10", "2027-03-20", "Repairs"))
    expect plan_at(tab, route.dated("2027-03-08")) == "Mill Tower Abbey, 3.0 ★"
    expect plan_at(tab, route.dated("2027-03-09")) == "no plan"
    expect tab.texts(css(".obstacle h3")) == ["You can get as far as Millton"]
    expect tab.texts(css(".obstacle li")) == [
      "Bridge Bridgeton · km 20.0 Closed Nov 1 to Mar 31, every year: Winter 5.0",
      "Tower Towerton · km 25.0 Closed Mar 10, 2027 to Mar 20, 2027: Repairs 3.0",
    ]

    expect tab.texts(css(".offer")) == [
      "Set out on Mar 20, 2027 Worst night 3.0, in 3 days",
      "Up to 25.0 km a day Worst night 3.0, in 2 days",
      "Up to 30.0 km a day Worst night 4.0, in 2 days",
    ]

    close_hostel(route.admin, route.id("Mill"))
    wait(5s)
    expect tab.texts(css(".obstacle h3")) == ["You can't get beyond your start, in Gateton"]
    expect tab.texts(css(".closure")) == [
      "Closed until it's reopened: Closed for the winter",
      "Closed Nov 1 to Mar 31, every year: Winter",
    ]
  })
}

test "what would prevent a plan on any date is shown without the periods"
    with scenarios, test_tabs {
  play(() => {
    (route, tab) = (winter_route(), open_tab("/"))
    for day in ["2027-06-01", "2027-03-09"] {
      expect plan_at(tab, route.dated(day, limit: "12")) == "no plan"
      expect tab.texts(css(".obstacle h3")) == ["Towerton to Abbeyton: 15.0 km"]
      expect tab.count(css(".later-start")) == 0
    }
  })
}

test "a destination that's closed for a few nights is reached slowly, or not at all"
    with scenarios, test_tabs {
  play(() => {
    (route, tab) = (winter_route(), open_tab("/"))
    add_period(route.admin, route.id("Abbey"), once("2027-06-01", "2027-06-02", "Retreat"))
    expect plan_at(tab, route.dated("2027-06-01")) == "Mill Bridge Abbey, 4.0 ★"
    change_period(route.admin, route.id("Abbey"), once("2027-06-01", "2027-06-10", "Retreat"))
    wait(5s)
    expect stops_shown(tab).is_empty()
    expect tab.texts(css(".obstacle h3")) == ["You can get as far as Towerton"]
    expect tab.texts(css(".closure")) == ["Closed Jun 1, 2027 to Jun 10, 2027: Retreat"]
    expect tab.texts(css(".offer")) == ["Set out on Jun 8, 2027 Worst night 3.0, in 4 days"]
    tab.click(css(".offer"))
    expect stops_shown(tab) == ["Mill", "Bridge", "Tower", "Abbey"]

    change_period(route.admin, route.id("Abbey"), every_year("01-01", "12-31"))
    expect plan_at(tab, route.dated("2027-06-01")) == "no plan"
    expect tab.is_visible("No first day within a year gives a plan.")
  })
}
