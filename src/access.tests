import calls { Edit, Seen }
import server/access_test { Customer }
import server/scenarios { anonymous }
import server/two_worlds
import ../share/review { Verdict }
import ../share/route { Km }
import ./account { joined, signed_in }
import ./hostels { add_hostel }
import ./main { play }
import ./moderation { hide_newest }
import ./my_reviews { date, own_verdict, rate, rate_again }
import ./people { id_of, invited }
import ./walks

// This fails if a user can see or change what's another's, or use what's only for staff. It finds
// each export by itself, so keep it when you replace the example. If the app is meant to share
// something, list that here.
test "each route keeps users apart" with scenarios {
  set_time_limit(5m)
  access_test.run(play, set_up_users, [
    :shared("/_calls/account/join"),
    :shared("/_calls/reset/*"),
    :shared("/_calls/hostels/list"),
    :shared("/_calls/hostels/entry"),
    :shared("/_calls/reviews/of_hostel"),
    :shared("/_calls/my_reviews/latest_night"),
    :shared("/_calls/plans/answer"),
    :shared_input("/_calls/my_reviews/*", "hostel_id"),  // Anyone may review any hostel.
    :shared_input("/_calls/walks/save", "from"),         // Anyone may walk between any two.
    :shared_input("/_calls/walks/save", "to"),
  ])
}

// The test above lets a `:shared` route send anything. This one plays a scene twice, changing only
// a secret, and fails if any route then sends an outsider something different. Copy it for each
// thing that your app hides, such as a private title or a bid.
test "only staff can tell what a member's email address is" with scenarios {
  set_time_limit(5m)
  two_worlds.run(play, worlds => {
    (admin, (bo, _)) = (signed_in("admin"), invited("bo"))
    _ = worlds.secretly_either(
      owner: admin,
      outsiders: [bo, anonymous()],
      () => admin.post_call(Server.people.invite("Ann", "ann@example.com", :walker)),
      () => admin.post_call(Server.people.invite("Ann", "amy@example.com", :walker)),
    )
  })
}

test "only its author can tell which night of the month a review is of" with scenarios {
  set_time_limit(5m)
  two_worlds.run(play, worlds => {
    (admin, ann, bo) = (signed_in("admin"), joined("ann"), joined("bo"))
    mill = add_hostel(admin, "Mill", 12)

    // Hers is before this in one world, and after in the other.
    rate(bo, mill, 4, night: "2027-02-10")
    _ = worlds.secretly_either(
      owner: ann,
      outsiders: [admin, bo, anonymous()],
      () => ann.post_call(Server.my_reviews.add(mill, Verdict {
        stars: 3,
        night: date("2027-02-09"),
      })),
      () => ann.post_call(Server.my_reviews.add(mill, Verdict {
        stars: 3,
        night: date("2027-02-11"),
      })),
    )
  })
}

test "only its author and volunteers can tell what a hidden review says" with scenarios {
  set_time_limit(5m)
  two_worlds.run(play, worlds => {
    (admin, ann, bo) = (signed_in("admin"), joined("ann"), joined("bo"))
    mill = add_hostel(admin, "Mill", 12)
    rate(ann, mill, 3)
    hide_newest(admin)
    was = own_verdict(ann, mill)
    _ = worlds.secretly_either(
      owner: ann,
      outsiders: [bo, anonymous()],
      () => ann.post_call(Server.my_reviews.update(mill, Edit.of(was, Verdict {
        ..was,
        stars: 1,
        comment: "Fleas",
      }))),
      () => ann.post_call(Server.my_reviews.update(mill, Edit.of(was, Verdict {
        ..was,
        stars: 5,
        comment: "Roses",
      }))),
    )
  })
}

test "only its owner can tell where or when a saved walk goes" with scenarios {
  set_time_limit(5m)
  two_worlds.run(play, worlds => {
    (admin, ann, bo) = (signed_in("admin"), joined("ann"), joined("bo"))
    (mill, barn) = (add_hostel(admin, "Mill", 12), add_hostel(admin, "Barn", 20))
    for hostel in [mill, barn] { rate(bo, hostel, 4) }
    _ = worlds.secretly_either(
      owner: ann,
      outsiders: [admin, bo, anonymous()],
      () => ann.post_call(Server.walks.save(mill, barn, 10, Seen.of([barn]), date("2027-05-01"))),
      () => ann.post_call(Server.walks.save(barn, mill, 15, Seen.of([mill]), date("2027-06-02"))),
    )
  })
}

// List what a lower role may use after `except`, so that a route that's added later is refused too.
const only_for_admins = """
  /_calls/people/* except /_calls/people/list /_calls/people/invite /_calls/people/withdraw
  /_calls/people/set_disabled
  """

// This is called for each of two users, on one server. If the test can't make an export work, it
// prints a line to add here, and a release waits for that.
fn set_up_users(name: Str) -> Customer {
  (user, signed_out, admin) = (joined(name), joined("old-{name}"), signed_in("admin"))
  expect signed_out.post("/_calls/sign_out", "").status() == 204
  ((clerk, _), (leaver, leaver_id)) =
    (invited("clerk-{name}", :volunteer), invited("left-{name}", :volunteer))

  // Hostels belong to everyone. So that they aren't taken for a user's own data, they don't have
  // the user's name, and each user's walk is on a stretch of its own.
  km = Km(100 * admin.send(Server.hostels.list()).size)
  (barn, hostel) = (add_hostel(admin, "Barn {km}", km), add_hostel(admin, "Mill {km}", km + 8))
  rate(user, hostel, 3, comment: "{name} slept well")
  rate_again(user, hostel, 4, comment: "{name} slept very well")
  walk = user.send(Server.walks.save(barn, hostel, 10, Seen.of([hostel]), none))
  user.send(Server.walks.replan(walk, Seen.of([hostel])))
  admin.send(Server.people.invite("Guest", "guest-{name}@example.com", :walker))
  admin.send(Server.people.withdraw(id_of(admin, "guest-{name}")))
  _ = admin.send(Server.hostels.add_pasted("Inn {km}, Far away, 1999"))
  Customer {
    people: [user],
    staff: [copy admin, copy clerk],  // They may see every user's data.
    staff_only: [
      "/_calls/people/*",
      "/_calls/moderation/*",
      "/_calls/hostels/* except /_calls/hostels/list /_calls/hostels/entry",
    ],
    refused: [(signed_out, "/_calls/account/my_name"), (clerk, only_for_admins)],
    leavers: [(leaver, admin.new_call(Server.people.set_disabled(leaver_id, true)))],
  }
}
