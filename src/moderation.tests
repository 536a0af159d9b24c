import calls { Edit }
import tasks
import test_tabs { css, open_tab }
import server/scenarios { TestClient, anonymous, checkpoint, wait }
import ../share/review { Verdict }
import ./helpers/accounts { id_of, invited, joined, mailed_code, signed_in }
import ./helpers/listings { add_hostel, seen_entry }
import ./helpers/reviewing {
  delete_review, hide_newest, newest_review, own_verdict, rate, rate_again, rating_of,
}
import ./main { play }
import ./my_reviews
import ./people
import ./reset

test "an older review takes a hidden one's place among the five" with scenarios {
  play(() => {
    admin = signed_in("admin")
    mill = add_hostel(admin, "Mill", 1)
    rate(admin, mill, 3)
    for name in ["ann", "bo", "cy", "di"] { rate(joined(name), mill, 5) }
    ed = joined("ed")
    rate(ed, mill, 1, comment: "Awful")
    written = own_verdict(ed, mill)
    expect rating_of(mill) == 4.2
    hide_newest(admin)
    expect rating_of(mill) == 4.6
    admin.send(Server.moderation.restore(newest_review(admin)))
    expect rating_of(mill) == 4.2 and own_verdict(ed, mill) == written
  })
}

test "a hidden review stays hidden if it's edited, or deleted and written again" with scenarios {
  play(() => {
    (admin, ann) = (signed_in("admin"), joined("ann"))
    mill = add_hostel(admin, "Mill", 1)
    rate(ann, mill, 1)
    hide_newest(admin)
    rate_again(ann, mill, 2)
    expect rating_of(mill) is none
    delete_review(ann, mill)
    expect admin.send(Server.moderation.queue(:hidden, 1)).reviews.is_empty()
    rate(ann, mill, 1)
    expect rating_of(mill) is none
    expect admin.send(Server.moderation.queue(:edited, 1)).reviews.size == 1
  })
}

test "a walker can't hide or restore, and a volunteer can't for their own review" with scenarios {
  play(() => {
    (admin, ann, (vera, _)) = (signed_in("admin"), joined("ann"), invited("vera", :volunteer))
    rate(vera, add_hostel(admin, "Mill", 1), 5)
    hide_newest(admin)
    seen = newest_review(vera)
    for caller in [ann, vera] {
      expect caller.send(Server.moderation.restore(seen)) fails e and e.kind is :forbidden
      expect caller.send(Server.moderation.hide(seen, "No")) fails e and e.kind is :forbidden
    }
  })
}

test "a review isn't hidden or restored if it has changed since it was read" with scenarios {
  play(() => {
    (admin, ann) = (signed_in("admin"), joined("ann"))
    mill = add_hostel(admin, "Mill", 1)
    rate(ann, mill, 1, comment: "Rude")
    rude = newest_review(admin)
    rate_again(ann, mill, 1, comment: "Polite")
    expect admin.send(Server.moderation.hide(rude, "Rude")) fails e
      and e.code == "changed_elsewhere"

    hide_newest(admin)
    polite = newest_review(admin)
    rate_again(ann, mill, 1, comment: "Ruder")
    expect admin.send(Server.moderation.restore(polite)) fails e and e.code == "changed_elsewhere"
    delete_review(ann, mill)
    expect admin.send(Server.moderation.restore(polite)) fails e and e.kind is :not_found
  })
}

test "only another volunteer can remove a hostel where one's own review is hidden"
    with scenarios, test_tabs {
  role = each(Role.volunteer, :admin)
  play(() => {
    ((vera, _), (vic, _)) = (invited("vera", role), invited("vic", :volunteer))
    mill = add_hostel(vic, "Mill", 1)
    rate(vera, mill, 5)
    hide_newest(vic)
    delete_review(vera, mill)
    tab = vera.open_tab("/hostels/{mill}")
    tab.click("Remove")
    tab.click("Remove it")
    expect tab.has_text(css("body"), "another volunteer has to remove it")

    rate(vera, mill, 5)
    expect hidden_shelf(vic) == ["Mill: It names a guest, by vic"] and rating_of(mill) is none
    expect vera.send(Server.hostels.remove(seen_entry(mill))) fails e and e.kind is :forbidden
    delete_review(vera, mill)
    vera.send(Server.hostels.remove(seen_entry(add_hostel(vera, "Barn", 2))))
    vic.send(Server.hostels.remove(seen_entry(mill)))
    expect anonymous().send(Server.hostels.list()).is_empty()
  })
}

test "a volunteer whose review has been restored can remove its hostel" with scenarios {
  play(() => {
    (admin, (vera, _)) = (signed_in("admin"), invited("vera", :volunteer))
    mill = add_hostel(admin, "Mill", 1)
    rate(vera, mill, 5)
    hide_newest(admin)
    admin.send(Server.moderation.restore(newest_review(admin)))
    delete_review(vera, mill)
    vera.send(Server.hostels.remove(seen_entry(mill)))
    expect anonymous().send(Server.hostels.list()).is_empty()
  })
}

test "a restore that races an edit either lands first or is refused" with scenarios {
  play(() => {
    simulate(only: [], () => {
      (admin, ann) = (signed_in("admin"), joined("ann"))
      mill = add_hostel(admin, "Mill", 1)
      rate(ann, mill, 3, comment: "Polite")
      hide_newest(admin)
      (seen, was) = (newest_review(admin), own_verdict(ann, mill))
      replies = tasks.map_index(2, i => {
        if i == 0 { return admin.post_call(Server.moderation.restore(seen)) }
        ann.post_call(Server.my_reviews.update(mill, Edit.of(was, Verdict {
          ..was,
          comment: "Rude",
        })))
      })

      expect own_verdict(ann, mill).comment == "Rude"
      expect (rating_of(mill) is none) == replies[0].contains("changed_elsewhere")
    })
  })
}

// ## Hiding all by one walker

// Each hidden review's hostel, reason and volunteer, with the newest review first.
fn hidden_shelf(volunteer: TestClient) -> List<Text> {
  volunteer.send(Server.moderation.queue(:hidden, 1)).reviews.map(listed => {
    hidden = listed.review.hidden else panic("it isn't hidden")
    "{listed.hostel}: {hidden.reason}, by {hidden.volunteer else "nobody"}"
  })
}

test "all of a disabled walker's reviews are hidden at once, and restored singly" with scenarios {
  play(() => {
    ((vera, _), (vic, _)) = (invited("vera", :volunteer), invited("vic", :volunteer))
    (ann, (bob, bob_id)) = (joined("ann"), invited("bob"))
    ids = ["Mill", "Bridge", "Tower"].map(name => add_hostel(vera, name, 1))
    rate(ann, ids[0], 5)
    rate(ann, ids[1], 4)
    for id in ids { rate(bob, id, 1, comment: "Awful") }
    written = ids.map(id => own_verdict(bob, id))
    vic.send(Server.moderation.hide(newest_review(vic), "Abusive"))
    vera.send(Server.people.set_disabled(bob_id, true))
    expect ids.map(id => rating_of(id)) == [3, 2.5, none]

    expect vera.send(Server.moderation.count_unhidden(bob_id)) == 2
    expect vera.send(Server.moderation.hide_all(bob_id, "Spam")) == 2
    expect ids.map(id => rating_of(id)) == [5, 4, none]
    expect hidden_shelf(vic)
      == ["Tower: Abusive, by vic", "Bridge: Spam, by vera", "Mill: Spam, by vera"]
    hidden = vic.send(Server.moderation.queue(:hidden, 1))
    expect hidden.edited_count == 0

    vic.send(Server.moderation.restore(Seen.of(hidden.reviews[1].review)))
    expect ids.map(id => rating_of(id)) == [5, 2.5, none]
    vera.send(Server.people.set_disabled(bob_id, false))
    bob_again = signed_in("bob")
    expect ids.map(id => own_verdict(bob_again, id)) == written
  })
}

test "hiding all goes by the account and not its name, and spares a later review" with scenarios {
  play(() => {
    (admin, (bob, bob_id)) = (signed_in("admin"), invited("bob"))
    since = checkpoint()
    admin.send(Server.people.invite("bob", "namesake@example.com", :walker))
    anonymous().send(Server.reset.set_password(mailed_code("namesake", since), "a-password"))
    (mill, bridge) = (add_hostel(admin, "Mill", 1), add_hostel(admin, "Bridge", 2))
    rate(bob, mill, 1)
    rate(signed_in("namesake"), mill, 4)
    expect admin.send(Server.moderation.hide_all(bob_id, "Spam")) == 1
    rate(bob, bridge, 2)
    expect (rating_of(mill), rating_of(bridge)) == (4, 2)
    expect anonymous().send(Server.reviews.of_hostel(bridge, 1)).counted.size == 1
  })
}

test "only another volunteer can hide all of someone's reviews, or count them" with scenarios {
  play(() => {
    (admin, ann, (vera, vera_id)) = (signed_in("admin"), joined("ann"), invited("vera", :volunteer))
    mill = add_hostel(admin, "Mill", 1)
    for author in [admin, ann, vera] { rate(author, mill, 3) }
    for (caller, author_id, kind) in [
      (vera, vera_id, calls.CallErrorKind.forbidden),
      (admin, id_of(admin, "admin"), calls.CallErrorKind.forbidden),
      (ann, vera_id, calls.CallErrorKind.forbidden),
      (ann, id_of(admin, "ann"), calls.CallErrorKind.forbidden),
      (anonymous(), vera_id, calls.CallErrorKind.signed_out),
    ] {
      expect caller.send(Server.moderation.hide_all(author_id, "Spam")) fails e and e.kind == kind
      expect caller.send(Server.moderation.count_unhidden(author_id)) fails e and e.kind == kind
    }

    expect hidden_shelf(admin).is_empty()
  })
}

test "two volunteers who hide all as the walker writes another hide each review once"
    with scenarios {
  play(() => {
    simulate(only: [], () => {
      (admin, (vera, _), (bob, bob_id)) =
        (signed_in("admin"), invited("vera", :volunteer), invited("bob"))
      (mill, barn) = (add_hostel(admin, "Mill", 1), add_hostel(admin, "Barn", 2))
      rate(bob, mill, 1)
      again = Server.my_reviews.add(barn, own_verdict(bob, mill))
      replies = tasks.map_index(3, i => match i {
        0 => admin.post_call(Server.moderation.hide_all(bob_id, "First"))
        1 => vera.post_call(Server.moderation.hide_all(bob_id, "Second"))
        else => bob.post_call(again)
      })

      expect replies.all(reply => reply.status() == 200) and rating_of(mill) is none
      for i, reason in ["First", "Second"] {
        expect replies[i].body.to_int() == hidden_shelf(admin).count(it => it.contains(reason))
      }
    })
  })
}

// ## Through the page

test "a volunteer hides a review, its author mends it, and it's restored"
    with scenarios, test_tabs {
  play(() => {
    (ann, (vera, _)) = (joined("ann"), invited("vera", :volunteer))
    mill = add_hostel(vera, "Mill", 1)
    rate(ann, mill, 2, comment: "Hans snores")
    desk = vera.open_tab("/moderation")
    desk.click("Hide ann's review")
    desk.type("Why? Its author will see this.", "It names a guest")
    desk.click("Hide the review")
    expect desk.has_text(css(".review"), "Hidden by vera: It names a guest")

    street = open_tab("/hostels/{mill}", browser: "street")
    expect street.texts(css(".rating")) == ["Unrated"]
      and not street.received_text().contains("snores")
    hers = ann.open_tab("/my-reviews")
    expect hers.has_text(css("article"), "Hidden by a volunteer: It names a guest")
    hers.click("Mill")
    expect hers.has_text(css(".others"), "Hidden by a volunteer: It names a guest")
    expect not hers.is_visible("Restore ann's review")

    rate_again(ann, mill, 2, comment: "Hans snores a bit")
    wait(5s)
    desk.click("Edited since hidden 1")
    desk.click("Keep ann's review hidden")
    expect desk.is_visible("No hidden review is waiting for a second look.")
    rate_again(ann, mill, 2, comment: "Thin walls")
    wait(5s)
    desk.click("Restore ann's review")
    wait(5s)
    expect street.texts(css(".rating")) == ["2.0"] and street.is_visible("Thin walls")
  })
}

test "each shelf has its own reviews, with the newest first" with scenarios, test_tabs {
  play(() => {
    (admin, ann) = (signed_in("admin"), joined("ann"))
    for name in ["Mill", "Barn", "Cave"] {
      rate(ann, add_hostel(admin, name, 1), 3)
      if name == "Barn" { hide_newest(admin) }
    }

    desk = admin.open_tab("/moderation")
    expect desk.texts(css(".moderated a")) == ["Cave, Caveton", "Barn, Barnton", "Mill, Millton"]
    desk.click("Hidden")
    expect desk.texts(css(".moderated a")) == ["Barn, Barnton"]
  })
}

test "a volunteer is told how many of a walker's reviews will go, and hides them all"
    with scenarios, test_tabs {
  play(() => {
    (admin, bob, (vera, _)) = (signed_in("admin"), joined("bob"), invited("vera", :volunteer))
    ids = ["Mill", "Bridge", "Tower", "Cave"].map(name => add_hostel(admin, name, 1))
    rate(vera, ids[0], 5)
    for id in ids[..3] { rate(bob, id, 1) }
    hide_newest(admin)
    desk = vera.open_tab("/hostels/{ids[0]}")
    expect not desk.is_visible("Hide all by this walker, vera")
    for tab in [
      joined("ann").open_tab("/hostels/{ids[0]}"),
      open_tab("/hostels/{ids[0]}", browser: "street"),
    ] {
      expect tab.count(css(".review")) == 2 and not tab.screen().contains("Hide all")
    }

    desk.click("Hide all by this walker, bob")
    expect desk.has_text(css("dialog"), "This hides 2 reviews")
    desk.type("Why? The walker will see this.", "Spam")
    desk.click("Hide them all")
    expect desk.is_visible("Hid 2 reviews.") and desk.count(css("dialog")) == 0
    expect desk.texts(css(".rating")) == ["5.0"]
    expect desk.has_text(css(".others"), "Hidden by vera: Spam")

    // It's offered on a hidden review too, and the count follows what the walker writes.
    desk.click("Hide all by this walker, bob")
    expect desk.is_visible("All of their reviews are already hidden.")
      and desk.is_disabled("Hide them all")
    rate(bob, ids[3], 1)
    wait(5s)
    expect desk.has_text(css("dialog"), "This hides 1 review.")
  })
}

test "hiding all takes a review that's written before it arrives, and a lost reply doesn't repeat it"
    with scenarios, test_tabs {
  play(() => {
    (admin, bob) = (signed_in("admin"), joined("bob"))
    ids = ["Mill", "Bridge", "Tower"].map(name => add_hostel(admin, name, 1))
    rate(bob, ids[0], 1)
    desk = admin.open_tab("/hostels/{ids[0]}")
    desk.click("Hide all by this walker, bob")
    desk.type("Why? The walker will see this.", "Spam")
    rate(bob, ids[1], 1)
    desk.set_network(:lost_reply(1))
    desk.click("Hide them all")
    rate(bob, ids[2], 1)
    wait(45s)
    expect ids.map(id => rating_of(id)) == [none, none, 1]
  })
}
