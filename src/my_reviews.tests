import tasks
import server/scenarios { anonymous, wait }
import ./helpers/accounts { joined, signed_in }
import ./helpers/dates { date }
import ./helpers/listings { add_hostel, seen_entry }
import ./helpers/reviewing { delete_review, own_verdict, rate, rate_again, rating_of }
import ./main { play }

test "a rating is the average of the five latest nights, whenever they were written"
    with scenarios {
  play(() => {
    admin = signed_in("admin")
    (mill, barn) = (add_hostel(admin, "Mill", 1), add_hostel(admin, "Barn", 2))
    ann = joined("ann")
    rate(ann, mill, 5, night: "2027-02-25")
    rate(admin, barn, 2)
    expect rating_of(mill) == 5
    for name in ["bo", "cy", "di", "ed"] { rate(joined(name), mill, 4) }
    rate(admin, mill, 1, night: "2026-05-01")
    expect rating_of(mill) == 4.2 and rating_of(barn) == 2

    delete_review(ann, mill)
    expect rating_of(mill) == 3.4
    delete_review(admin, barn)
    expect rating_of(barn) is none
  })
}

test "on one night the review written last is latest, and only a new night moves one up"
    with scenarios {
  play(() => {
    admin = signed_in("admin")
    mill = add_hostel(admin, "Mill", 1)
    rate(admin, mill, 2)
    for name in ["ann", "bo", "cy", "di", "ed"] { rate(joined(name), mill, 5) }
    expect rating_of(mill) == 5
    rate_again(admin, mill, 1)
    expect rating_of(mill) == 5
    rate_again(admin, mill, 1, night: "2027-02-21")
    expect rating_of(mill) == 4.2
  })
}

test "of three reviews that one walker sends at once, only one is saved" with scenarios {
  play(() => {
    simulate(only: [], () => {
      (mill, ann) = (add_hostel(signed_in("admin"), "Mill", 1), joined("ann"))
      replies = tasks.map_index(3, i => {
        ann.post_call(Server.my_reviews.add(mill, Verdict {
          stars: i + 1,
          night: date("2027-02-20"),
        }))
      })

      expect replies.count(reply => reply.contains("already reviewed this hostel")) == 2
      saved = replies.find_where(reply => reply.status() == 200) else never
      expect rating_of(mill)?.units == 100 * (saved + 1)
    })
  })
}

test "a night can't be reviewed until its day has begun in Spain" with scenarios {
  play(() => {
    (mill, ann) = (add_hostel(signed_in("admin"), "Mill", 1), joined("ann"))
    expect rate(ann, mill, 3, night: each("2027-03-02", "9999-12-31")) fails e
      and e.message.contains("hasn't come yet")
    rate(ann, mill, 3, night: "2027-03-01")
    expect rate_again(ann, mill, 3, night: "2027-03-02") fails e and e.kind is :invalid
    wait(14h)
    rate_again(ann, mill, 3, night: "2027-03-02")
  })
}

test "a night before 2000 is refused, in a new review or a changed one" with scenarios {
  play(() => {
    (mill, ann) = (add_hostel(signed_in("admin"), "Mill", 1), joined("ann"))
    mistyped = ["0027-01-05", "1999-12-31"]
    for night in mistyped {
      expect rate(ann, mill, 1, night: night) fails e and e.message == "Check the year."
    }

    rate(ann, mill, 1, night: "2000-01-01")
    for night in mistyped {
      expect rate_again(ann, mill, 1, night: night) fails e and e.message == "Check the year."
    }

    expect own_verdict(ann, mill).night == date("2000-01-01")
  })
}

test "an admin who tries to change or delete a walker's review changes nothing" with scenarios {
  play(() => {
    (admin, ann) = (signed_in("admin"), joined("ann"))
    mill = add_hostel(admin, "Mill", 1)
    rate(ann, mill, 1)
    hers = own_verdict(ann, mill)
    rewrite = Server.my_reviews.update(mill, Edit.of(hers, Verdict { ..hers, stars: 5 }))
    expect admin.send(rewrite) fails e and e.kind is :not_found
    admin.send(Server.my_reviews.delete(mill, Seen.of(hers)))
    expect admin.send(Server.hostels.remove(seen_entry(mill))) fails e
      and e.message.contains("Mark it as closed instead")
    expect own_verdict(ann, mill) == hers
  })
}

test "a visitor can't review, and nobody can review a hostel that was removed" with scenarios {
  play(() => {
    admin = signed_in("admin")
    mill = add_hostel(admin, "Mill", 1)
    expect rate(anonymous(), mill, 3) fails e and e.kind is :signed_out
    admin.send(Server.hostels.remove(seen_entry(mill)))
    expect rate(admin, mill, 3) fails e and e.message == "That hostel isn't on the list."
  })
}
