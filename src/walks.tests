import test_tabs { BrowserTab, css, in_row, open_tab, role }
import server/scenarios { TestClient, anonymous, kill, start, wait }
import ./helpers/accounts { joined, sign_in_by_form, signed_in }
import ./helpers/dates { date, every_year, once, wait_until_march }
import ./helpers/listings { add_period, change_period, close_hostel, move_hostel, seen_entry }
import ./helpers/reviewing { delete_review, rate, rate_again }
import ./helpers/routes { gate_route, Route, small_route, winter_route }
import ./helpers/saved_walks { march_walk, save_walk, small_walk }
import ./helpers/screens { days_shown, still_best, stops_shown }
import ./main { play }

fn problems(walker: TestClient) -> List<Text> { walker.send(Server.walks.list())[0].problems }

test "a saved walk outlasts a restart, and keeps its stops until the walker takes better ones"
    with scenarios {
  play(() => {
    (route, ann) = (small_route(), joined("ann"))
    walk = small_walk(ann, route)
    kill()
    start([])
    rate_again(route.rita, route.id("Cave"), 5)
    expect walk.kept_stops() == "Barn Dome End" and problems(ann).is_empty()
    ann.send(Server.walks.replan(walk.id, 1, route.seen(["Cave", "End"])))
    expect walk.kept_stops() == "Cave End"
  })
}

test "stops that no longer keep the rules aren't given as a plan, and the walker is told why"
    with scenarios {
  play(() => {
    (route, ann) = (small_route(), joined("ann"))
    (walk, dome) = (small_walk(ann, route), route.id("Dome"))
    move_hostel(route.admin, dome, 42.6)
    expect problems(ann) == ["The day to Dome in Dometon is now 20.1 km."]
      and walk.kept_stops() == "none"
    move_hostel(route.admin, dome, 22.5)
    expect problems(ann)[0] == "Dome in Dometon is now listed at km 22.5, which is out of order."
    move_hostel(route.admin, dome, 42.5)
    expect walk.kept_stops() == "Barn Dome End"

    delete_review(route.rita, dome)
    expect problems(ann) == ["Dome in Dometon no longer has a rating."]
    close_hostel(route.admin, dome)
    expect problems(ann) == [
      "Dome in Dometon has closed. That includes the night of 2 March 2027: Closed for the winter",
    ]
    route.admin.send(Server.hostels.remove(seen_entry(dome)))
    expect problems(ann) == ["One of your stops is no longer on the list."]

    delete_review(route.rita, route.id("End"))
    route.admin.send(Server.hostels.remove(seen_entry(route.id("End"))))
    expect problems(ann) == ["The destination is no longer on the list."]
    expect ann.send(Server.walks.replan(walk.id, 1, route.seen([]))) fails e and e.kind is :invalid
  })
}

test "a night that's behind the walker is neither checked nor planned again" with scenarios {
  play(() => {
    (route, ann) = (small_route(), joined("ann"))
    walk = small_walk(ann, route, first_day: date("2027-03-01"))
    close_hostel(route.admin, route.id("Barn"))
    expect problems(ann) == [
      "Barn in Barnton has closed. That includes the night of 1 March 2027: Closed for the winter",
    ]
    wait(15h)
    expect walk.kept_stops() == "Dome End"

    close_hostel(route.admin, route.id("Dome"))
    ann.send(Server.walks.replan(walk.id, 2, route.seen(["Cave", "End"])))
    detail = walk.detail()
    expect detail.past_nights.map(night => night.hostel.name) == ["Barn"]
      and detail.summary.days == 3
    expect walk.kept_stops() == "Cave End"
  })
}

test "a walk may be dated long ago or far ahead" with scenarios {
  play(() => {
    (route, ann) = (small_route(), joined("ann"))
    for (first_day, behind) in [
      ("2000-01-01", 3), ("2027-02-26", 3), ("2027-02-27", 2), ("9999-12-31", 0),
    ] {
      detail = small_walk(ann, route, first_day: date(first_day)).detail()
      expect detail.summary.nights_behind == behind and (detail.kept is none) == (behind == 3)
    }
  })
}

test "only the plan that's best now can be saved" with scenarios {
  play(() => {
    (route, ann) = (small_route(), joined("ann"))
    expect save_walk(ann, route, ["Abbey", "End"], 20, none) fails e
      and e.message.contains("The plan has changed")
    for name in ["Dome", "Cave"] {
      close_hostel(route.admin, route.id(name))
      expect small_walk(ann, route) fails e and e.message.contains("The plan has changed")
    }
  })
}

test "not even an admin can see, change or delete someone else's walk" with scenarios {
  play(() => {
    (route, ann) = (small_route(), joined("ann"))
    walk = small_walk(ann, route)
    expect small_walk(anonymous(), route) fails e and e.kind is :signed_out
    for other in [route.admin, route.rita] {
      expect other.send(Server.walks.list()).is_empty()
      expect other.send(Server.walks.detail(walk.id)) fails e and e.kind is :not_found
      expect other.send(Server.walks.delete(walk.id)) fails e and e.kind is :not_found
      expect other.send(Server.walks.replan(walk.id, 1, route.seen([]))) fails e
        and e.kind is :not_found
      expect other.send(Server.walks.reschedule(walk.id, Edit.of(Schedule {}, Schedule {}))) fails e
        and e.kind is :not_found
    }
  })
}

test "a walker who has fifty walks is asked to delete one" with scenarios {
  play(() => {
    (route, ann) = (small_route(), joined("ann"))
    saved = List.filled_by(50, _ => small_walk(ann, route))
    expect small_walk(ann, route) fails e and e.message.contains("Delete one")
    ann.send(Server.walks.delete(saved[0].id))
    _ = small_walk(ann, route)
  })
}

// ## Through the page

test "a visitor signs in, saves a walk, sets out, and rates the first night"
    with scenarios, test_tabs {
  play(() => {
    (route, _) = (small_route(), joined("ann"))
    tab = open_tab(route.address("Abbey", "End", "20"))
    tab.click("Sign in to save this walk")
    sign_in_by_form(tab, "ann", "a-password")
    tab.type("First day, if not today", "2027-03-05")
    tab.click("Plan my walk")
    tab.click("Save this walk")
    expect tab.is_visible("Its first day is Mar 5, 2027.")
    tab.click("Save")
    expect tab.texts(css("main hgroup"))
      == ["Abbeyton to Endton 3 days of up to 20.0 km, from Mar 5, 2027"]
    expect tab.texts(css("li .day small")) == ["Fri, Mar 5", "Sat, Mar 6", "Sun, Mar 7"]
    expect tab.is_visible("These stops are still the best there are.")

    tab.click("Set dates")
    tab.type("First day of walking", "2027-02-28")
    tab.click("Save")
    expect stops_shown(tab) == ["Dome", "End"] and tab.texts(css(".stop-number")) == ["2", "3"]
    expect tab.texts(css(".stats dd")) == ["3.0 ★", "2", "27.5 km", "15.5 km"]
    expect tab.texts(css("li .day small")) == ["Mon, Mar 1", "Tue, Mar 2"]
    tab.click("Rate Barn")
    expect tab.value("Day you arrived") == "2027-02-28"
    tab.click(role(:radio, "5 stars"))
    tab.click("Post review")
    tab.click("My walks")
    expect tab.texts(css(".status")) == ["On day 2"]
    tab.click("Abbeyton to Endton")
    expect tab.texts(css(".past-nights li")) == ["Barn Barnton · km 22.5 Rest a day here Rated"]

    tab.click("Delete walk")
    tab.click("Delete it")
    expect tab.is_visible("You haven't saved a walk yet.")
  })
}

test "a first day before 2000 is refused, in a new walk or a moved one" with scenarios, test_tabs {
  play(() => {
    (route, ann) = (small_route(), joined("ann"))
    (tab, beside_field) =
      (ann.open_tab(route.address("Abbey", "End", "20")), css("label + .field-error"))
    for first_day in ["0027-05-01", "1999-12-31"] {
      expect small_walk(ann, route, date(first_day)) fails e
        and (e.field, e.message) == ("first_day", "Check the year.")
    }

    tab.click("Save this walk")
    tab.click("Save")
    tab.click("Set dates")
    for first_day in ["0027-05-01", "1999-12-31"] {
      tab.type("First day of walking", first_day)
      tab.click("Save")
      expect tab.texts(beside_field) == ["Check the year."]
    }

    expect ann.send(Server.walks.list()).map(walk => walk.schedule) == [Schedule {}]
    tab.type("First day of walking", "2000-01-01")
    tab.click("Save")
    expect ann.send(Server.walks.list())[0].schedule.first_day == date("2000-01-01")
  })
}

test "a walker whose stop closes takes a new plan, and later a better one"
    with scenarios, test_tabs {
  play(() => {
    (route, ann) = (small_route(), joined("ann"))
    _ = small_walk(ann, route)
    close_hostel(route.admin, route.id("Dome"))
    tab = ann.open_tab("/walks")
    expect tab.texts(css(".status")) == ["Needs new stops"]
    tab.click("Abbeyton to Endton")
    expect tab.texts(css(".problems li")) == [
      "Dome in Dometon has closed. That includes the night of 2 March 2027: Closed for the winter",
    ] and stops_shown(tab) == ["Cave", "End"]
    tab.click("Use the new plan")
    expect tab.count(css(".problems")) == 0

    route.admin.send(Server.hostels.reopen(seen_entry(route.id("Dome"))))
    wait(5s)
    expect stops_shown(tab) == ["Cave", "End"]
    expect tab.is_visible("Its worst night is 3.0, and it takes 3 days.")
    tab.click("Switch to it")
    expect stops_shown(tab) == ["Barn", "Dome", "End"]

    for name in ["Cave", "Dome"] { close_hostel(route.admin, route.id(name)) }
    wait(5s)
    expect stops_shown(tab).is_empty() and tab.is_visible("Barnton to Endton: 27.5 km")
  })
}

test "a save that a closure overtakes is refused, and a lost reply saves it once"
    with scenarios, test_tabs {
  play(() => {
    (route, ann) = (small_route(), joined("ann"))
    tab = ann.open_tab(route.address("Abbey", "End", "20"))
    tab.click("Save this walk")
    tab.set_network(:late_request(2s))
    tab.click("Save")
    close_hostel(route.admin, route.id("Dome"))
    wait(10s)
    expect tab.has_text(css("dialog"), "The plan has changed")
      and ann.send(Server.walks.list()).is_empty()

    tab.set_network(:lost_reply(1))
    tab.click("Save")
    wait(45s)
    expect ann.send(Server.walks.list()).map(walk => walk.days) == [2]
  })
}

test "a new plan that midnight overtakes isn't saved a day late" with scenarios, test_tabs {
  play(() => {
    (route, ann) = (small_route(), joined("ann"))
    walk = small_walk(ann, route, first_day: date("2027-03-01"))
    close_hostel(route.admin, route.id("Dome"))
    wait((time.parse("2027-03-01T22:59:57Z") else never) - Clock.now())
    tab = walk.open()
    expect stops_shown(tab) == ["Cave", "End"]
    tab.set_network(:offline)
    tab.click("Use the new plan")
    wait(5s)
    tab.set_network(:ok)
    wait(20s)
    expect walk.kept_stops() == "none" and tab.has_text(css("body"), "The plan has changed")

    tab.click("Use the new plan")
    expect walk.kept_stops() == "Cave End"
  })
}

test "the list says how each walk stands, with the newest first" with scenarios, test_tabs {
  play(() => {
    (route, ann) = (small_route(), joined("ann"))
    for first_day in ["2027-02-26", "2027-02-27", "2027-03-01"] {
      _ = small_walk(ann, route, first_day: date(first_day))
    }

    tab = ann.open_tab("/walks")
    expect tab.texts(css(".status")) == ["Every stop is open", "On day 3", "Finished"]
    tab.click(in_row("Finished", "Abbeyton to Endton"))
    expect tab.texts(css(".past-nights .place a")) == ["Barn", "Dome", "End"]
      and stops_shown(tab).is_empty()
  })
}

test "a review from an earlier pilgrimage doesn't make last night rated" with scenarios, test_tabs {
  play(() => {
    (route, ann) = (small_route(), joined("ann"))
    rate(ann, route.id("Barn"), 4, night: "2021-06-01")
    tab = small_walk(ann, route, first_day: date("2027-02-28")).open()
    expect tab.texts(css(".past-nights .status")) == ["Rated for Jun 1, 2021"]
  })
}

test "a night is shown as rated just if the walker's own review is of that night"
    with scenarios, test_tabs {
  reviewed_day = each(24..=28)
  play(() => {
    (route, ann) = (small_route(), joined("ann"))
    for name in ["Barn", "End"] {
      rate(ann, route.id(name), 5, night: "2027-02-{reviewed_day}")
    }

    tab = small_walk(ann, route, first_day: date("2027-02-25")).open()
    rated = [25, 27].map(day => {
      if day == reviewed_day { Text("Rated") } else { "Rated for Feb {reviewed_day}, 2027" }
    })

    expect tab.texts(css(".past-nights li > :last-child")) == [rated[0], "Rate", rated[1]]
  })
}

test "a plan that sleeps as well in fewer days is offered too" with scenarios, test_tabs {
  play(() => {
    (route, ann) = (small_route(), joined("ann"))
    walk = small_walk(ann, route)
    rate_again(route.rita, route.id("Cave"), 3)
    expect walk.open().is_visible("Its worst night is 3.0, and it takes 2 days.")
  })
}

test "a walker whose destination closes can still see where they've booked"
    with scenarios, test_tabs {
  play(() => {
    (route, ann) = (small_route(), joined("ann"))
    walk = small_walk(ann, route, first_day: date("2027-03-05"))
    close_hostel(route.admin, route.id("End"))
    expect walk.open().texts(css(".saved-stops li")) == [
      "Day 1 Fri, Mar 5 Barn Barnton · km 22.5 Rest a day here 4.0 ★",
      "Day 2 Sat, Mar 6 Dome Dometon · km 38.0 Rest a day here 3.0 ★",
      "Day 3 Sun, Mar 7 End Endton · km 50.0 closed",
    ]
  })
}

type Mishap = closes | loses_its_rating | moves_to_the_end | is_removed

fn Route.suffer(self, name: Str, mishap: Mishap) {
  id = @id(name)
  match mishap {
    :closes => close_hostel(@admin, id)
    :loses_its_rating => delete_review(@rita, id)
    :moves_to_the_end => move_hostel(@admin, id, 50)
    :is_removed => @remove(name)
  }
}

test "whatever happens to a hostel, a walk's page shows every saved stop that's still listed"
    with scenarios, test_tabs {
  set_time_limit(2m)
  (name, mishap) = (each("Abbey", "Barn", "Dome", "End"), each(Mishap.all))
  play(() => {
    (route, ann) = (small_route(), joined("ann"))
    saved = ["2027-03-05", "2027-02-28", "2027-02-27"].map(day => small_walk(ann, route, date(day)))
    route.suffer(name, mishap)
    still_listed = ["Barn", "Dome", "End"].filter(stop => stop != name or mishap is not :is_removed)
    for walk in saved {
      tab = walk.open()
      is_sound = tab.count(css(".problems")) == 0
      ahead = if is_sound { stops_shown(tab) } else { tab.texts(css(".saved-stops .place a")) }
      expect (tab.texts(css(".past-nights .place a")) + ahead).join(" ") == still_listed.join(" ")
    }
  })
}

// ## Closed periods

fn set_first_day(tab: BrowserTab, day: Str) {
  tab.click("Set dates")
  tab.type("First day of walking", day)
  tab.click("Save")
}

test "a walk keeps its stops when it's moved, and they're checked on the new dates"
    with scenarios, test_tabs {
  play(() => {
    route = winter_route()
    tab = joined("ann").open_tab(route.dated("2027-04-01"))
    tab.click("Save this walk")
    tab.click("Save")
    expect tab.has_text(css("main hgroup"), "from Apr 1, 2027") and tab.count(css(".problems")) == 0

    set_first_day(tab, "2027-03-31")
    expect tab.texts(css(".problems li"))
      == ["Bridge in Bridgeton is closed on the night of 31 March 2027: Winter"]
    expect tab.texts(css(".saved-stops li")) == [
      "Day 1 Wed, Mar 31 Bridge Bridgeton · km 20.0 Rest a day here closed",
      "Day 2 Thu, Apr 1 Abbey Abbeyton · km 40.0 5.0 ★",
    ]

    expect stops_shown(tab) == ["Mill", "Bridge", "Abbey"]
    set_first_day(tab, "2027-04-01")
    expect tab.count(css(".problems")) == 0 and stops_shown(tab) == ["Bridge", "Abbey"]
  })
}

test "a walker whose stop is closed on its own night takes a new plan for the remaining dates"
    with scenarios, test_tabs {
  play(() => {
    route = winter_route()
    walk = save_walk(joined("ann"), route, ["Gate", "Bridge", "Abbey"], 20, date("2027-04-01"))
    abbey = route.id("Abbey")
    add_period(route.admin, abbey, once("2027-04-03", "2027-04-05"))
    expect problems(signed_in("ann")).is_empty()

    wait(32 * 24h)
    change_period(signed_in("admin"), abbey, once("2027-04-02", "2027-04-02"))
    tab = signed_in("ann").open_tab("/walks")
    expect tab.texts(css(".status")) == ["Needs new stops"]
    tab.visit("/walks/{walk.id}")
    expect tab.texts(css(".problems li"))
      == ["Abbey in Abbeyton is closed on the night of 2 April 2027: Repairs"]
    expect stops_shown(tab) == ["Tower", "Abbey"]
    expect tab.texts(css(".itinerary .day small")) == ["Fri, Apr 2", "Sat, Apr 3"]
    tab.click("Use the new plan")
    expect tab.count(css(".problems")) == 0 and stops_shown(tab) == ["Tower", "Abbey"]
    expect tab.texts(css(".past-nights .place a")) == ["Bridge"]
  })
}

test "a walk that the dates prevent is shown why, and is offered limits but no later first day"
    with scenarios, test_tabs {
  play(() => {
    (route, ann) = (small_route(), joined("ann"))
    walk = small_walk(ann, route, first_day: date("2027-02-28"))
    for name in ["Cave", "Dome"] {
      add_period(route.admin, route.id(name), every_year("03-01", "03-09"))
    }

    add_period(route.admin, route.id("Dome"), once("2027-02-01", "2027-03-01"))
    tab = walk.open()
    expect tab.texts(css(".problems li"))
      == ["Dome in Dometon is closed on the night of 1 March 2027: Winter; Repairs"]
    expect tab.is_visible("You can't get beyond your start, in Barnton")
    expect tab.texts(css(".offer")) == ["Up to 27.5 km a day Worst night 5.0, in 1 day"]
    expect walk.detail().advice?.later_start is none
    tab.click(css(".offer"))
    expect tab.address() == route.dated("2027-03-01", from: "Barn", to: "End", limit: "27.5")
  })
}

test "a closed night is told even if the walk has also lost a hostel" with scenarios {
  lost = each("Abbey", "Barn", "End")
  play(() => {
    (route, ann) = (small_route(), joined("ann"))
    _ = small_walk(ann, route, first_day: date("2027-05-01"))
    route.suffer(lost, :is_removed)
    add_period(route.admin, route.id("Dome"), once("2027-05-02", "2027-05-02"))
    expect problems(ann)[1..] == ["Dome in Dometon is closed on the night of 2 May 2027: Repairs"]
  })
}

test "stops can't be saved for dates that they weren't planned for" with scenarios {
  play(() => {
    (route, ann) = (winter_route(), joined("ann"))
    for first_day in [some(date("2027-03-31")), none] {
      expect save_walk(ann, route, ["Gate", "Bridge", "Abbey"], 20, first_day) fails e
        and e.message.contains("The plan has changed")
    }
  })
}

// ## When last night's stop was closed

test "a walker whose stop was closed last night is told so, and can plan from where they are"
    with scenarios, test_tabs {
  play(() => {
    route = winter_route()
    walk = march_walk(route)
    add_period(route.admin, route.id("Tower"), once("2027-03-11", "2027-03-20", "Roof repairs"))
    wait_until_march(12)
    tab = walk.open()
    expect not tab.is_visible(still_best)
    expect tab.texts(css(".last-night > p")) == [
      "Tower in Towerton was closed on the night of 11 March 2027: Roof repairs",
      "Today's distance is measured from there, so it may be wrong if you slept somewhere else.",
    ]

    expect days_shown(tab) == ["Day 3 Fri, Mar 12: Abbey: 15.0 km"]
    tab.click("Plan from where you slept")
    expect ["Start from", "Walk to", "Most km in a day"].map(label => tab.value(label))
      == ["", "Abbeyton, Abbey (km 40.0, 5.0 ★)", "15.0"]
    tab.close()

    wait_until_march(13)
    finished = walk.open()
    expect finished.texts(css(".past-nights .place a")) == ["Mill", "Tower", "Abbey"]
    expect not finished.has_text(css("main"), "closed")
  })
}

test "a period that began after last night isn't mentioned, but a mark is"
    with scenarios, test_tabs {
  play(() => {
    route = winter_route()
    walk = march_walk(route)
    add_period(route.admin, route.id("Tower"), once("2027-03-12", "2027-03-20", "Roof repairs"))
    wait_until_march(12)
    tab = walk.open()
    expect tab.is_visible(still_best) and not tab.has_text(css("main"), "Roof repairs")

    close_hostel(route.admin, route.id("Tower"), reason: "Flood")
    wait(5s)
    expect not tab.is_visible(still_best)
    expect tab.texts(css(".last-night > p"))[0]
      == "Tower in Towerton is marked as closed, so we assume it was closed on the night of 11 March 2027: Flood"
  })
}

test "last night's warning isn't in the list of walks, and goes when the hostel is reopened"
    with scenarios, test_tabs {
  play(() => {
    walk = march_walk(gate_route())
    (admin, tower) = (walk.route.admin, walk.route.id("Tower"))
    wait_until_march(12)
    close_hostel(admin, tower)
    tab = walk.open()
    expect tab.is_visible("Where did you sleep last night?")
    expect walk.walker.open_tab("/walks").texts(css(".status")) == ["On day 3"]

    admin.send(Server.hostels.reopen(seen_entry(tower)))
    wait(5s)
    expect not tab.is_visible("Where did you sleep last night?") and tab.is_visible(still_best)
  })
}

test "last night's warning leaves the other warnings and offers as they are"
    with scenarios, test_tabs {
  play(() => {
    (route, ann) = (small_route(), joined("ann"))
    tab = small_walk(ann, route, first_day: date("2027-02-28")).open()
    add_period(route.admin, route.id("Barn"), once("2027-02-28", "2027-02-28"))
    close_hostel(route.admin, route.id("Barn"), reason: "Flood")
    warning = "Barn in Barnton was closed on the night of 28 February 2027: Repairs; Flood"
    rate_again(route.rita, route.id("Cave"), 5)
    wait(5s)
    expect tab.is_visible(warning) and stops_shown(tab) == ["Dome", "End"]
    expect tab.is_visible("Its worst night is 5.0, and it takes 2 days.")

    route.suffer("Dome", :loses_its_rating)
    wait(5s)
    expect tab.is_visible(warning) and tab.is_visible("Use the new plan")
    expect tab.texts(css(".problems li")) == ["Dome in Dometon no longer has a rating."]

    route.suffer("End", :is_removed)
    wait(5s)
    expect tab.is_visible(warning)
    expect tab.texts(css(".problems li")) == ["The destination is no longer on the list."]
  })
}

// Today is 1 March, so last night was 28 February.
table Closing      | takes_in_last_night: Bool {
  marked           | true
  just_last_night  | true
  every_winter     | true
  until_day_before | false
  from_tonight     | false
}

fn Route.close(self, name: Str, closing: Closing) {
  add_period(@admin, @id(name), match closing {
    :marked => return close_hostel(@admin, @id(name), reason: "Flood")
    :just_last_night => once("2027-02-28", "2027-02-28", "Flood")
    :every_winter => every_year("12-01", "02-29", "Flood")
    :until_day_before => once("2027-02-01", "2027-02-27", "Flood")
    :from_tonight => once("2027-03-01", "2027-03-31", "Flood")
  })
}

test "on any day of a walk, its page warns just if today sets out from a stop that was closed"
    with scenarios, test_tabs {
  set_time_limit(2m)
  (name, closing) = (each("Abbey", "Barn", "Dome", "End"), each(Closing.all))
  play(() => {
    (route, ann) = (small_route(), joined("ann"))
    walk = small_walk(ann, route)
    walk.rest_after(1, "Barn")
    route.close(name, closing)
    tab = walk.open()
    expect tab.count(css(".last-night")) == 0
    for (first_day, last_stop) in [
      ("03-01", ""), ("02-28", "Barn"), ("02-27", "Barn"), ("02-26", "Dome"), ("02-25", ""),
    ] {
      set_first_day(tab, "2027-{first_day}")
      if name == last_stop and closing.takes_in_last_night {
        expect tab.has_text(css(".last-night"), "{name} in {name}ton")
        expect tab.has_text(css(".last-night"), "closed on the night of 28 February 2027: Flood")
        expect not tab.is_visible(still_best)
      } else {
        expect tab.count(css(".last-night")) == 0
      }
    }
  })
}
