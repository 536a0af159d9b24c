import calls { Edit, Seen }
import json
import server/access_test { Customer }
import server/scenarios { Reply, TestClient, anonymous }
import server/two_worlds
import ../share/days { Day }
import ../share/review { Verdict }
import ../share/route { Km }
import ./helpers/accounts { id_of, invited, joined, signed_in }
import ./helpers/dates { date, every_year, once }
import ./helpers/listings { add_hostel, add_period, change_period, seen_entry }
import ./helpers/reviewing { hide_newest, own_verdict, rate, rate_again }
import ./hostels
import ./main { play }
import ./my_reviews
import ./people
import ./periods
import ./plans
import ./rest_days
import ./state { Schedule }
import ./walks

// This fails if a user can see or change what's another's, or use what's only for staff. It finds
// each export by itself, so what's meant to be shared has to be listed here.
test "each route keeps users apart" with scenarios {
  set_time_limit(5m)
  access_test.run(play, set_up_users, [
    :shared("/_calls/account/join"),
    :shared("/_calls/reset/*"),
    :shared("/_calls/hostels/list"),
    :shared("/_calls/hostels/entry"),
    :shared("/_calls/reviews/of_hostel"),
    :shared("/_calls/my_reviews/latest_night"),
    :shared("/_calls/plans/answer"),
    :shared("/_calls/whole_way/destination"),
    :shared_input("/_calls/my_reviews/*", "hostel_id"),  // Anyone may review any hostel.
    :shared_input("/_calls/walks/save", "from"),         // Anyone may walk between any two.
    :shared_input("/_calls/walks/save", "to"),
  ])
}

// The search below can't make up arguments for these, so each outsider calls them in the scene.
// They plan and save a walk between two of the scene's hostels, since that goes by the stored
// reviews.
fn call_the_rest(outsiders: [TestClient], from: Str, to: Str) {
  for i, outsider in outsiders {
    _ = outsider.post_call(Server.plans.answer(from, to, 10, none))
    _ = outsider.post_call(Server.walks.save(from, to, 10, Seen.of([to]), none))
    _ = outsider.post_call(Server.hostels.add_pasted("Inn {i}, Far away, 1999"))
    _ = outsider.post_call(Server.people.withdraw("nobody"))
    winter = every_year("11-01", "02-29")
    _ = outsider.post_call(Server.periods.update(to, "none", Edit.of(winter, winter)))
  }

  _ = invited("guest")  // A visitor then sets a password by a mailed link.
}

// The first test lets a `:shared` route send anything. Each of the others plays a scene twice,
// changing only a secret, and fails if any route then sends an outsider something different.
test "only staff can tell what a member's email address is" with scenarios {
  set_time_limit(5m)
  two_worlds.run(play, worlds => {
    (admin, (bo, _)) = (signed_in("admin"), invited("bo"))
    (mill, barn) = (add_hostel(admin, "Mill", 12), add_hostel(admin, "Barn", 20))
    rate(bo, mill, 4)
    _ = worlds.secretly_either(
      owner: admin,
      outsiders: [bo, anonymous()],
      () => admin.post_call(Server.people.invite("Ann", "ann@example.com", :walker)),
      () => admin.post_call(Server.people.invite("Ann", "amy@example.com", :walker)),
    )
    call_the_rest([bo, anonymous()], barn, mill)
  })
}

test "only its author can tell which night of the month a review is of" with scenarios {
  set_time_limit(5m)
  two_worlds.run(play, worlds => {
    (admin, ann, bo) = (signed_in("admin"), joined("ann"), joined("bo"))
    (mill, barn) = (add_hostel(admin, "Mill", 12), add_hostel(admin, "Barn", 20))

    // Hers is before this in one world, and after in the other.
    rate(bo, mill, 4, night: "2027-02-10")
    _ = worlds.secretly_either(
      owner: ann,
      outsiders: [admin, bo, anonymous()],
      () => ann.post_call(Server.my_reviews.add(mill, Verdict {
        stars: 3,
        night: date("2027-02-09"),
      })),
      () => ann.post_call(Server.my_reviews.add(mill, Verdict {
        stars: 3,
        night: date("2027-02-11"),
      })),
    )
    call_the_rest([admin, bo, anonymous()], barn, mill)
  })
}

test "only its author and volunteers can tell what a hidden review says" with scenarios {
  set_time_limit(5m)
  two_worlds.run(play, worlds => {
    (admin, ann, bo) = (signed_in("admin"), joined("ann"), joined("bo"))
    (mill, barn) = (add_hostel(admin, "Mill", 12), add_hostel(admin, "Barn", 20))
    rate(bo, mill, 4)
    rate(ann, mill, 3)
    hide_newest(admin)
    was = own_verdict(ann, mill)
    _ = worlds.secretly_either(
      owner: ann,
      outsiders: [bo, anonymous()],
      () => ann.post_call(Server.my_reviews.update(mill, Edit.of(was, Verdict {
        ..was,
        stars: 1,
        comment: "Fleas",
      }))),
      () => ann.post_call(Server.my_reviews.update(mill, Edit.of(was, Verdict {
        ..was,
        stars: 5,
        comment: "Roses",
      }))),
    )
    call_the_rest([bo, anonymous()], barn, mill)
  })
}

// Ann's walk is between the Mill and the Barn, and nobody else may learn anything about it.
data Setting { ann: TestClient, outsiders: List<TestClient>, mill: Text, cave: Text, barn: Text }

fn walk_setting() -> Setting {
  (admin, ann, bo) = (signed_in("admin"), joined("ann"), joined("bo"))
  (mill, cave) = (add_hostel(admin, "Mill", 12), add_hostel(admin, "Cave", 16))
  barn = add_hostel(admin, "Barn", 20)
  for hostel in [mill, cave, barn] { rate(bo, hostel, 4) }
  Setting { ann, outsiders: [admin, bo, anonymous()], mill, cave, barn }
}

fn Setting.save_outward(self, walker: TestClient) -> Reply {
  walker.post_call(Server.walks.save(@mill, @barn, 10, Seen.of([@barn]), date("2027-05-01")))
}

fn Setting.save_return(self, walker: TestClient) -> Reply {
  walker.post_call(Server.walks.save(@barn, @mill, 5, Seen.of([@cave, @mill]), date("2027-06-02")))
}

fn Setting.rest_at_cave(self, walker: TestClient, id: Str) -> Reply {
  walker.post_call(Server.rest_days.add(id, Seen.of(Day { number: 1, hostel_id: @cave })))
}

fn Setting.remove_rest(self, walker: TestClient, id: Str) -> Reply {
  rest = Day { number: 2, hostel_id: @cave, is_rest: true }
  walker.post_call(Server.rest_days.remove(id, Seen.of(rest)))
}

fn move_walk(walker: TestClient, id: Str, from: Str, to: Str) -> Reply {
  change = Edit.of(Schedule { first_day: date(from) }, Schedule { first_day: date(to) })
  walker.post_call(Server.walks.reschedule(id, change))
}

fn walk_id(saved: Reply) -> Text {
  json.decode<Text>(saved.body) catch _ { panic("it wasn't saved") }
}

// The search can't make up arguments that have to agree. So each outsider saves the walks that Ann
// may have, moves theirs to the dates that she may have, and tries each guess on hers.
fn Setting.guess_at(self, anns_id: Str) {
  for outsider in @outsiders {
    (outward, back) = (@save_outward(outsider), @save_return(outsider))
    if outward.status() != 401 {
      expect move_walk(outsider, walk_id(outward), "2027-05-01", "2027-06-02").status() == 200
      expect move_walk(outsider, walk_id(back), "2027-06-02", "2027-07-03").status() == 200
      outsider.send(Server.walks.replan(walk_id(outward), 1, Seen.of([@barn])))
      expect @rest_at_cave(outsider, walk_id(back)).status() == 200
      expect @remove_rest(outsider, walk_id(back)).status() == 200
    }

    for day in ["2027-05-01", "2027-06-02", "2027-07-03"] {
      _ = move_walk(outsider, anns_id, day, day)
    }

    _ = outsider.post_call(Server.walks.replan(anns_id, 1, Seen.of([@barn])))
    _ = outsider.post_call(Server.walks.replan(anns_id, 1, Seen.of([@cave, @mill])))
    _ = @rest_at_cave(outsider, anns_id)
    _ = @remove_rest(outsider, anns_id)
    _ = outsider.post_call(Server.walks.delete(anns_id))
  }

  call_the_rest(@outsiders, @cave, @barn)
}

test "only its owner can tell that a walk has been saved" with scenarios {
  set_time_limit(5m)
  two_worlds.run(play, worlds => {
    scene = walk_setting()
    saved = worlds.secretly(
      owner: scene.ann,
      outsiders: scene.outsiders,
      () => scene.save_outward(scene.ann),
    )
    scene.guess_at(walk_id(saved))
  })
}

test "only its owner can tell where or when a saved walk goes" with scenarios {
  set_time_limit(5m)
  two_worlds.run(play, worlds => {
    scene = walk_setting()
    saved = worlds.secretly_either(
      owner: scene.ann,
      outsiders: scene.outsiders,
      () => scene.save_outward(scene.ann),
      () => scene.save_return(scene.ann),
    )
    scene.guess_at(walk_id(saved))
  })
}

test "only its owner can tell which dates a walk has been moved to" with scenarios {
  set_time_limit(5m)
  two_worlds.run(play, worlds => {
    scene = walk_setting()
    id = walk_id(scene.save_outward(scene.ann))
    _ = worlds.secretly_either(
      owner: scene.ann,
      outsiders: scene.outsiders,
      () => move_walk(scene.ann, id, "2027-05-01", "2027-06-02"),
      () => move_walk(scene.ann, id, "2027-05-01", "2027-07-03"),
    )
    scene.guess_at(id)
  })
}

// List what a lower role may use after `except`, so that a route that's added later is refused too.
const only_for_admins = """
  /_calls/people/* except /_calls/people/list /_calls/people/invite /_calls/people/withdraw
  /_calls/people/set_disabled
  """

// This is called for each of two users, on one server. If the test can't make an export work, it
// prints a line to add here, and a release waits for that.
fn set_up_users(name: Str) -> Customer {
  (user, signed_out, admin) = (joined(name), joined("old-{name}"), signed_in("admin"))
  expect signed_out.post("/_calls/sign_out", "").status() == 204
  ((clerk, _), (leaver, leaver_id)) =
    (invited("clerk-{name}", :volunteer), invited("left-{name}", :volunteer))

  // Hostels belong to everyone. So that they aren't taken for a user's own data, they don't have
  // the user's name, and each user's walk is on a stretch of its own.
  km = Km(100 * admin.send(Server.hostels.list()).size)
  (barn, hostel) = (add_hostel(admin, "Barn {km}", km), add_hostel(admin, "Mill {km}", km + 8))
  rate(user, hostel, 3, comment: "{name} slept well")
  rate_again(user, hostel, 4, comment: "{name} slept very well")
  walk = user.send(Server.walks.save(barn, hostel, 10, Seen.of([hostel]), none))
  user.send(Server.walks.replan(walk, 1, Seen.of([hostel])))
  farm = add_hostel(admin, "Farm {km}", km + 16)
  rate(user, farm, 3)
  longer = user.send(Server.walks.save(barn, farm, 10, Seen.of([hostel, farm]), none))
  arrival = Day { number: 1, hostel_id: hostel }
  rests = [2, 3].map(number => Day { ..arrival, number, is_rest: true })
  for _ in rests { user.send(Server.rest_days.add(longer, Seen.of(arrival))) }
  user.send(Server.walks.replan(longer, 1, Seen.of([hostel, farm]), dropped: rests))
  for _ in rests { user.send(Server.rest_days.add(longer, Seen.of(arrival))) }
  user.send(Server.rest_days.remove(longer, Seen.of(rests[0])))
  admin.send(Server.people.invite("Guest", "guest-{name}@example.com", :walker))
  admin.send(Server.people.withdraw(id_of(admin, "guest-{name}")))
  _ = admin.send(Server.hostels.add_pasted("Inn {km}, Far away, 1999"))
  (winter, repairs) = (every_year("11-01", "02-29"), once("2027-05-01", "2027-05-04"))
  for period in [winter, repairs] { add_period(admin, barn, period) }
  for period in [winter, repairs, repairs, winter] { change_period(admin, barn, period) }
  admin.send(Server.hostels.remove(seen_entry(add_hostel(admin, "Hut {km}", km))))
  Customer {
    people: [user],
    staff: [copy admin, copy clerk],  // They may see every user's data.
    staff_only: [
      "/_calls/people/*",
      "/_calls/moderation/*",
      "/_calls/periods/*",
      "/_calls/hostels/* except /_calls/hostels/list /_calls/hostels/entry",
    ],
    refused: [(signed_out, "/_calls/account/my_name"), (clerk, only_for_admins)],
    leavers: [(leaver, admin.new_call(Server.people.set_disabled(leaver_id, true)))],
  }
}
