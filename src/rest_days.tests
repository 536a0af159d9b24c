import tasks
import test_tabs { BrowserTab, css }
import time
import server/scenarios { kill, start, wait }
import ./helpers/accounts { joined, signed_in }
import ./helpers/dates { date, every_year, once, wait_until_march }
import ./helpers/listings { add_period, close_hostel, move_hostel }
import ./helpers/reviewing { delete_review, rate, rate_again }
import ./helpers/routes { gate_route }
import ./helpers/saved_walks { march_walk, save_walk }
import ./helpers/screens { days_shown, still_best, stops_shown }
import ./main { play }
import ./walk_days { Stay }

test "a stop can have three rest days, and the start and the destination none" with scenarios {
  play(() => {
    walk = march_walk(gate_route())
    for _ in 0..3 { walk.rest_after(1, "Mill") }
    walk.rest_after(5, "Tower")
    for day in 1..=4 {
      expect walk.rest_after(day, "Mill", is_rest: day > 1) fails e
        and e.message == "That stop already has 3 rest days, which is the most."
    }

    expect walk.rest_after(0, "Gate") fails e and e.message.contains("can't rest at the start")
    expect walk.rest_after(7, "Abbey") fails e
      and e.message.contains("can't rest at the destination")
    kill()
    start([])
    expect walk.kept_stops() == "Mill Mill Mill Mill Tower Tower Abbey"

    wait_until_march(14)
    expect walk.rest_after(1, "Mill") fails e and e.message.contains("already has 3 rest days")
  })
}

test "a day that the walk doesn't have is refused, and a walking day isn't removed" with scenarios {
  play(() => {
    walk = march_walk(gate_route())
    for (day, name) in [(2, "Bridge"), (2, "Mill"), (4, "Abbey"), (-1, "Gate")] {
      expect walk.rest_after(day, name) fails e and e.message == walk_changed
      expect walk.remove_rest(day, name) fails e and e.message == walk_changed
    }

    expect walk.remove_rest(2, "Tower") fails e and e.message == walk_changed
    expect walk.remove_rest(2, "Tower", is_rest: false) fails e
      and e.message == "That isn't a rest day."
    expect walk.kept_stops() == "Mill Tower Abbey"
  })
}

test "a walker can rest where they slept last night, and can't change what's behind them"
    with scenarios {
  play(() => {
    walk = march_walk(gate_route())
    wait_until_march(11)
    walk.rest_after(1, "Mill")
    expect walk.kept_stops() == "Mill Tower Abbey"
    walk.remove_rest(2, "Mill")
    expect walk.kept_stops() == "Tower Abbey"
    walk.rest_after(1, "Mill")

    wait_until_march(12)
    expect walk.remove_rest(2, "Mill") fails e and e.message.contains("is behind you")
    walk.rest_after(1, "Mill")
    expect walk.kept_stops() == "Mill Tower Abbey" and walk.detail().summary.nights_behind == 2

    wait_until_march(14)
    expect walk.rest_after(1, "Mill") fails e and e.message.contains("too late to rest there")
    wait_until_march(20)
    expect walk.rest_after(4, "Tower") fails e and e.message.contains("too late to rest there")
  })
}

test "a rest day's night is checked, and so are the nights that it moves" with scenarios {
  play(() => {
    walk = march_walk(gate_route())
    add_period(walk.route.admin, walk.route.id("Mill"), once("2027-03-11", "2027-03-11"))
    add_period(walk.route.admin, walk.route.id("Abbey"), once("2027-03-13", "2027-03-13"))
    expect walk.detail().summary.problems.is_empty()
    walk.rest_after(1, "Mill")
    for today in [1, 11] {
      wait_until_march(today)
      expect walk.kept_stops() == "none"
        and walk.detail().summary.problems == [
          "Mill in Millton is closed on the night of 11 March 2027: Repairs",
          "Abbey in Abbeyton is closed on the night of 13 March 2027: Repairs",
        ]
    }

    wait_until_march(12)
    walk.rest_after(3, "Tower")
    expect walk.kept_stops() == "Tower Tower Abbey"
  })
}

test "a walker is told once that a stay is unrated, and of each night that's closed"
    with scenarios {
  play(() => {
    walk = march_walk(gate_route())
    for _ in 0..2 { walk.rest_after(1, "Mill") }
    delete_review(walk.route.rita, walk.route.id("Mill"))
    for today in [1, 11] {
      wait_until_march(today)
      expect walk.detail().summary.problems == ["Mill in Millton no longer has a rating."]
    }

    close_hostel(signed_in("admin"), walk.route.id("Mill"))
    expect walk.detail().summary.problems == [11, 12].map(day => {
      Text(
        "Mill in Millton has closed. That includes the night of {day} March 2027: Closed for the winter"
      )
    })
  })
}

test "of two presses at once, one gets the third rest day, and one removes it" with scenarios {
  play(() => {
    walk = march_walk(gate_route())
    for _ in 0..2 { walk.rest_after(1, "Mill") }
    arrival = Day { number: 1, hostel_id: walk.route.id("Mill") }
    third = Seen.of(Day { ..arrival, number: 4, is_rest: true })
    tabs = [signed_in("ann"), signed_in("ann")]
    simulate(only: [], () => {
      added =
        tasks.map_index(2, i => tabs[i].post_call(Server.rest_days.add(walk.id, Seen.of(arrival))))
      expect added.count(reply => reply.status() == 200) == 1
      expect walk.kept_stops() == "Mill Mill Mill Mill Tower Abbey"
      removed = tasks.map_index(2, i => tabs[i].post_call(Server.rest_days.remove(walk.id, third)))
      expect removed.count(reply => reply.status() == 200) == 1
      expect walk.kept_stops() == "Mill Mill Mill Tower Abbey"
    })
  })
}

// ## Through the page

test "a rest day is a day of its own, and removing it leaves the walk as it was"
    with scenarios, test_tabs {
  play(() => {
    walk = march_walk(gate_route())
    (tab, before) = (walk.open(), walk.detail())
    expect tab.texts(css(".rest-button")) == ["Rest a day here", "Rest a day here"]
    tab.set_network(:lost_reply(1))
    tab.click("Rest a day here, after day 1")
    wait(45s)
    expect days_shown(tab) == [
      "Day 1 Wed, Mar 10: Mill: 10.0 km",
      "Day 2 Thu, Mar 11: Mill: Rest day",
      "Day 3 Fri, Mar 12: Tower: 15.0 km",
      "Day 4 Sat, Mar 13: Abbey: 15.0 km",
    ]

    expect tab.has_text(css("main hgroup"), "4 days of up to 15.0 km")
    expect tab.texts(css(".stats dd")) == ["3.0 ★", "4", "40.0 km", "15.0 km"]
    expect tab.texts(css(".stop-number")) == ["1", "3", "4"]
    expect tab.is_visible(still_best)
    tab.visit(walk.route.dated("2027-03-10", limit: "15"))
    expect tab.texts(css(".stats dd"))[1] == "3" and tab.count(css(".rest-button")) == 0
    tab.click("My walks")
    expect tab.is_visible("4 days of up to 15.0 km, from Mar 10, 2027")

    tab.click("Gateton to Abbeyton")
    tab.click("Remove rest day, day 2")
    expect walk.detail() == before and days_shown(tab).size == 3
  })
}

test "a fourth rest day is refused, and a new first day keeps the others"
    with scenarios, test_tabs {
  play(() => {
    tab = march_walk(gate_route()).open()
    for day in [1, 1, 1, 5, 1] { tab.click("Rest a day here, after day {day}") }
    expect tab.has_text(css("body"), "That stop already has 3 rest days, which is the most.")
    expect days_shown(tab)[3..] == [
      "Day 4 Sat, Mar 13: Mill: Rest day",
      "Day 5 Sun, Mar 14: Tower: 15.0 km",
      "Day 6 Mon, Mar 15: Tower: Rest day",
      "Day 7 Tue, Mar 16: Abbey: 15.0 km",
    ]

    tab.click("Set dates")
    expect not tab.has_text(css("dialog"), "rest day")
    tab.type("First day of walking", "2027-03-20")
    tab.click("Save")
    expect days_shown(tab).last() == "Day 7 Fri, Mar 26: Abbey: 15.0 km"
  })
}

test "rest days can be added and removed among stops that no longer work"
    with scenarios, test_tabs {
  play(() => {
    walk = march_walk(gate_route())
    add_period(walk.route.admin, walk.route.id("Tower"), once("2027-03-12", "2027-03-12"))
    tab = walk.open()
    tab.click("Rest a day here, after day 1")
    expect tab.texts(css(".saved-stops li")) == [
      "Day 1 Wed, Mar 10 Mill Millton · km 10.0 Rest a day here 4.0 ★",
      "Day 2 Thu, Mar 11 Mill Millton · km 10.0 Rest day Remove rest day 4.0 ★",
      "Day 3 Fri, Mar 12 Tower Towerton · km 25.0 Rest a day here closed",
      "Day 4 Sat, Mar 13 Abbey Abbeyton · km 40.0 5.0 ★",
    ]

    expect tab.count(css(".itinerary .rest-button")) == 0  // That's a new plan, and isn't hers yet.
    tab.click("Rest a day here, after day 1")
    expect tab.count(css(".problems")) == 0
    for _ in 0..2 { tab.click("Remove rest day, day 2") }
    expect walk.kept_stops() == "Mill Tower Abbey"
  })
}

test "a walker stays on where they slept last night, and then once more" with scenarios, test_tabs {
  play(() => {
    walk = march_walk(gate_route())
    wait_until_march(11)
    tab = walk.open()
    tab.click("Rest a day here, after day 1")
    expect days_shown(tab)[..2]
      == ["Day 2 Thu, Mar 11: Mill: Rest day", "Day 3 Fri, Mar 12: Tower: 15.0 km"]
    expect night_to_rate(tab, "Mill") == "2027-03-10"
    tab.click("Remove rest day, day 2")
    expect days_shown(tab)[0] == "Day 2 Thu, Mar 11: Tower: 15.0 km"
    tab.click("Rest a day here, after day 1")

    wait_until_march(12)
    tab.reload()
    expect not tab.has_text(css("main"), "Remove rest day")
    tab.click("Rest a day here, after day 2")
    expect days_shown(tab)[..2]
      == ["Day 3 Fri, Mar 12: Mill: Rest day", "Day 4 Sat, Mar 13: Tower: 15.0 km"]
    tab.close()

    wait_until_march(15)
    expect walk.open().count(css(".rest-button")) == 0  // Last night was at the destination.
  })
}

fn night_to_rate(tab: BrowserTab, name: Str) -> Text {
  tab.click("Rate {name}")
  night = tab.value("Day you arrived")
  tab.back()
  night
}

test "a stay is listed once, and is rated for its latest night" with scenarios, test_tabs {
  play(() => {
    walk = march_walk(gate_route())
    walk.rest_after(1, "Mill")
    wait_until_march(13)
    tab = walk.open()
    expect tab.texts(css(".past-nights li"))
      == ["Mill Millton · km 10.0 Rate", "Tower Towerton · km 25.0 Rest a day here Rate"]
    expect night_to_rate(tab, "Mill") == "2027-03-11"
      and night_to_rate(tab, "Tower") == "2027-03-12"
  })
}

test "a stay is rated just if the walker's review is of one of its nights"
    with scenarios, test_tabs {
  (today, reviewed, status) = each(
    (13, "09", "Rated for Mar 9, 2027"),
    (13, "10", "Rated"),
    (13, "11", "Rated"),
    (13, "12", "Rated for Mar 12, 2027"),
    (11, "11", "Rated"),
  )
  play(() => {
    walk = march_walk(gate_route())
    walk.rest_after(1, "Mill")
    wait_until_march(today)
    rate(walk.walker, walk.route.id("Mill"), 4, night: "2027-03-{reviewed}")
    expect walk.open().texts(css(".past-nights .status")).join(", ") == status
  })
}

test "a page that's been open since yesterday can't add a rest day too late"
    with scenarios, test_tabs {
  play(() => {
    walk = march_walk(gate_route())
    walk.rest_after(1, "Mill")
    wait((time.parse("2027-03-12T22:59:50Z") else never) - Clock.now())
    tab = walk.open()
    tab.set_network(:offline)  // or it would follow the date, and lose the button
    wait(15s)
    tab.click("Rest a day here, after day 2")
    tab.set_network(:ok)
    wait(5s)
    expect tab.has_text(
      css("body"),
      "You've moved on from that stop, so it's too late to rest there.",
    )
    expect walk.detail().summary.days == 4
  })
}

test "a walk back along the route can have a rest day, and is checked with it"
    with scenarios, test_tabs {
  play(() => {
    route = gate_route()
    walk = save_walk(joined("ann"), route, ["Abbey", "Tower", "Mill"], 15, date("2027-03-10"))
    walk.rest_after(1, "Tower")
    tab = walk.open()
    expect stops_shown(tab) == ["Tower", "Tower", "Mill"] and tab.count(css(".problems")) == 0

    add_period(route.admin, route.id("Mill"), once("2027-03-12", "2027-03-12", "Fiesta"))
    wait(5s)
    expect tab.texts(css(".problems li"))
      == ["Mill in Millton is closed on the night of 12 March 2027: Fiesta"]
    expect stops_shown(tab) == ["Tower", "Mill"]
  })
}

test "a rest day can move a night into the next year's closed period" with scenarios, test_tabs {
  play(() => {
    route = gate_route()
    add_period(route.admin, route.id("Tower"), every_year("01-01", "01-06"))
    walk =
      save_walk(joined("ann"), route, ["Gate", "Mill", "Tower", "Abbey"], 15, date("2027-12-30"))
    tab = walk.open()
    expect tab.count(css(".problems")) == 0
    tab.click("Rest a day here, after day 1")
    expect tab.texts(css(".problems li"))
      == ["Tower in Towerton is closed on the night of 1 January 2028: Winter"]
  })
}

// ## New plans

test "a plan that ties is offered only if it has fewer walking days" with scenarios, test_tabs {
  play(() => {
    var walk = march_walk(gate_route())
    for _ in 0..2 { walk.rest_after(1, "Mill") }
    walk.route.list("Inn", 12, 5)
    expect walk.detail().advice?.plan?.stops[0].name == "Inn"
    expect walk.open().is_visible(still_best)

    move_hostel(walk.route.admin, walk.route.id("Gate"), 10)
    move_hostel(walk.route.admin, walk.route.id("Mill"), 11)
    expect walk.open().is_visible("Its worst night is 3.0, and it takes 2 days.")
  })
}

test "stops that only a rest day makes possible are still the best" with scenarios, test_tabs {
  play(() => {
    var walk = march_walk(gate_route())
    add_period(walk.route.admin, walk.route.id("Tower"), once("2027-03-01", "2027-03-13"))
    for _ in 0..3 { walk.rest_after(1, "Mill") }
    expect walk.detail().advice?.plan is none and walk.open().is_visible(still_best)
    walk.route.list("Shed", 25, 1)
    expect walk.detail().advice?.plan?.worst == 1 and walk.open().is_visible(still_best)
  })
}

test "tonight's rest can be the worst night, but the same stops aren't offered without it"
    with scenarios, test_tabs {
  play(() => {
    var walk = march_walk(gate_route())
    walk.rest_after(1, "Mill")
    rate_again(walk.route.rita, walk.route.id("Mill"), 2)
    wait_until_march(11)
    tab = walk.open()
    expect tab.texts(css(".stats dd")) == ["2.0 ★", "3", "30.0 km", "15.0 km"]
    expect tab.is_visible(still_best)
    walk.route.list("Farm", 25, 4)
    expect walk.open().is_visible("Its worst night is 4.0, and it takes 2 days.")
  })
}

test "switching keeps the rest days behind the walker, and drops the others"
    with scenarios, test_tabs {
  play(() => {
    var walk = march_walk(gate_route())
    walk.rest_after(1, "Mill")
    walk.rest_after(3, "Tower")
    wait_until_march(12)
    walk.route.list("Farm", 25, 5)
    tab = walk.open()
    expect tab.is_visible("Its worst night is 5.0, and it takes 2 days.")
    expect tab.is_visible("Switching to the new plan drops your rest day at Tower.")
    tab.click("Switch to it")
    expect tab.has_text(css("main hgroup"), "4 days of up to 15.0 km, from Mar 10, 2027")
    expect days_shown(tab)
      == ["Day 3 Fri, Mar 12: Farm: 15.0 km", "Day 4 Sat, Mar 13: Abbey: 15.0 km"]
    expect walk.detail().past_nights.map(stay => stay.days) == [Stay { first: 1, last: 2 }]
    expect night_to_rate(tab, "Mill") == "2027-03-11"
  })
}

test "a plan in place of stops that no longer work drops today's rest too"
    with scenarios, test_tabs {
  play(() => {
    walk = march_walk(gate_route())
    walk.rest_after(2, "Tower")
    for _ in 0..3 { walk.rest_after(1, "Mill") }
    close_hostel(walk.route.admin, walk.route.id("Mill"))
    wait_until_march(12)
    tab = walk.open()
    expect tab.is_visible("Switching to the new plan drops your 3 rest days at Mill and Tower.")
    tab.click("Use the new plan")
    expect days_shown(tab)
      == ["Day 3 Fri, Mar 12: Tower: 15.0 km", "Day 4 Sat, Mar 13: Abbey: 15.0 km"]
  })
}

test "a switch is refused if it would drop a rest day that the walker wasn't told of"
    with scenarios, test_tabs {
  play(() => {
    var walk = march_walk(gate_route())
    walk.route.list("Farm", 25, 5)
    tab = walk.open()
    expect tab.count(css(".dropped-rests")) == 0
    tab.set_network(:late_request(2s))
    tab.click("Switch to it")
    walk.rest_after(1, "Mill")
    wait(10s)
    expect tab.has_text(css("body"), walk_changed) and walk.kept_stops() == "Mill Mill Tower Abbey"

    tab.set_network(:ok)
    tab.click("Switch to it")
    expect walk.kept_stops() == "Mill Farm Abbey"
  })
}

test "a stay at a hostel that's been removed is still listed, and so is the rest day it would drop"
    with scenarios, test_tabs {
  play(() => {
    var walk = march_walk(gate_route())
    walk.rest_after(2, "Tower")
    walk.route.list("Farm", 25, 2)
    walk.route.remove("Tower")
    tab = walk.open()
    expect tab.texts(css(".saved-stops li")) == [
      "Day 1 Wed, Mar 10 Mill Millton · km 10.0 Rest a day here 4.0 ★",
      "Day 2 Thu, Mar 11 A hostel that's no longer on the list Rest a day here",
      "Day 3 Fri, Mar 12 A hostel that's no longer on the list Rest day Remove rest day",
      "Day 4 Sat, Mar 13 Abbey Abbeyton · km 40.0 5.0 ★",
    ]

    expect stops_shown(tab) == ["Mill", "Farm", "Abbey"]
    expect tab.is_visible(
      "Switching to the new plan drops your rest day at a hostel that's no longer listed."
    )
  })
}
