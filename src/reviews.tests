import test_tabs { css, open_tab, role }
import server/scenarios { TestClient, anonymous, wait }
import ../share/review { Verdict }
import ./helpers/accounts { joined, sign_in_by_form, signed_in }
import ./helpers/dates { date }
import ./helpers/listings { add_hostel }
import ./helpers/reviewing { hide_newest, own_verdict, rate, rate_again, rating_of }
import ./main { play }
import ./my_reviews

test "a walker rates a night, changes their mind, and deletes the review"
    with scenarios, test_tabs {
  play(() => {
    tab = joined("ann").open_tab("/hostels/{add_hostel(signed_in("admin"), "Mill", 1)}")
    expect tab.texts(css(".rating")) == ["Unrated"] and tab.value("Day you arrived") == "2027-03-01"
    expect tab.has_text(css("aside"), "someone who's determined could work it out")
    tab.click(role(:radio, "4 stars"))
    tab.type("What should the next walker know?", "Hot showers")
    tab.type("Day you arrived", "2027-03-05")
    tab.click("Post review")
    expect tab.is_visible("That night hasn't come yet. Choose the day that you arrived.")
    tab.type("Day you arrived", "0027-02-14")
    tab.click("Post review")
    expect tab.texts(css("label:has([type=date]) + .field-error")) == ["Check the year."]
    tab.type("Day you arrived", "2027-02-14")
    tab.click("Post review")
    expect tab.texts(css(".rating")) == ["4.0"] and not tab.is_visible("Post review")

    tab.click("Change review")
    tab.click(role(:radio, "2 stars"))
    tab.type("Day you arrived", "1999-12-31")
    tab.click("Save review")
    expect tab.texts(css("label:has([type=date]) + .field-error")) == ["Check the year."]
    tab.type("Day you arrived", "2027-02-14")
    tab.click("Save review")
    expect tab.texts(css(".rating")) == ["2.0"]
    tab.click("My reviews")
    expect tab.texts(css("article")) == ["Mill Millton · km 1.0 Night of Feb 14, 2027 Hot showers"]
    expect tab.name_of(css(".stars")) == "2 stars"

    tab.click("Mill")
    tab.click("Delete review")
    tab.click("Delete it")
    expect tab.texts(css(".rating")) == ["Unrated"]
  })
}

test "a visitor sees which five reviews make up a rating" with scenarios, test_tabs {
  play(() => {
    admin = signed_in("admin")
    mill = add_hostel(admin, "Mill", 1)
    for (name, day) in [("ann", 13), ("bo", 11), ("cy", 15), ("di", 12)] {
      rate(joined(name), mill, if name == "ann" { 5 } else { 4 }, night: "2027-02-{day}")
    }

    tab = open_tab("/hostels")
    expect tab.texts(css("tbody .rating")) == ["4.25"]
    tab.click("Mill")
    rate(admin, mill, 1, night: "2026-12-31")
    rate(joined("ed"), mill, 2, night: "2027-01-31")
    wait(5s)
    expect tab.texts(css(".rating")) == ["3.8"]
    expect tab.texts(css(".counted .byline")) == [
      "di February 2027", "cy February 2027", "bo February 2027", "ann February 2027",
      "ed January 2027",
    ]
    expect tab.texts(css(".others .byline")) == ["Admin December 2026"]
  })
}

// Returns the authors of the reviews that count, and then of the others.
fn authors_shown(reader: TestClient, hostel_id: Str) -> Text {
  found = reader.send(Server.reviews.of_hostel(hostel_id, 1))
  [found.counted, found.others].map(list => list.map(it => it.author).join(" ")).join(" | ")
}

type Shelf = counted | older | hidden

test "dating a review either side of another's doesn't show which night that was" with scenarios {
  shelf = each(Shelf.counted, :older, :hidden)
  play(() => {
    (admin, ann, bo) = (signed_in("admin"), joined("ann"), joined("bo"))
    mill = add_hostel(admin, "Mill", 1)
    rate(ann, mill, 3, night: "2026-05-10")
    if shelf is :hidden { hide_newest(admin) }
    rate(bo, mill, 3, night: "2026-05-01")
    if shelf is :hidden { hide_newest(admin) }
    if shelf is :older {
      for name in ["cy", "di", "ed", "flo", "gil"] { rate(joined(name), mill, 4) }
    }

    for night in ["2026-05-09", "2026-05-10", "2026-05-11"] {
      rate_again(bo, mill, 3, night: night)
      expect authors_shown(admin, mill) == match shelf {
        :counted => "bo ann | "
        :older => "gil flo ed di cy | bo ann"
        :hidden => " | bo ann"
      }
    }
  })
}

// README.md gives this as the limit of what's kept secret.
test "the night does decide which of two reviews is the fifth latest, and anyone can see that"
    with scenarios {
  play(() => {
    (mill, bo) = (add_hostel(signed_in("admin"), "Mill", 1), joined("bo"))
    rate(joined("ann"), mill, 5, night: "2026-05-10")
    for name in ["cy", "di", "ed", "flo"] { rate(joined(name), mill, 5) }
    rate(bo, mill, 1, night: "2026-05-09")
    expect rating_of(mill) == 5 and authors_shown(anonymous(), mill) == "flo ed di cy ann | bo"
    rate_again(bo, mill, 1, night: "2026-05-10")
    expect rating_of(mill) == 4.2 and authors_shown(anonymous(), mill) == "flo ed di cy bo | ann"
  })
}

test "the pages of older reviews have each of them once" with scenarios {
  play(() => {
    mill = add_hostel(signed_in("admin"), "Mill", 1)
    for n in 1..=27 {
      rate(joined("walker{n}"), mill, 3, comment: "{n}")
      wait(5m)  // The server limits how quickly accounts can be made.
    }

    for (page, newest, oldest) in [(1, 22, 3), (2, 2, 1), (99, 2, 1), (-1, 22, 3)] {
      found = anonymous().send(Server.reviews.of_hostel(mill, page))
      expect found.position.page_count == 2 and found.others.size == newest - oldest + 1
      expect found.others[0].comment == "{newest}" and found.others.last()?.comment == "{oldest}"
    }
  })
}

test "a review is posted once, whatever the network does" with scenarios, test_tabs {
  play(() => {
    tab = joined("ann").open_tab("/hostels/{add_hostel(signed_in("admin"), "Mill", 1)}")
    tab.click(role(:radio, "5 stars"))
    tab.set_network(each(:lost_request(1), :lost_reply(1), :repeat(5s)))
    tab.click("Post review")
    wait(45s)
    expect tab.count(css(".review")) == 1 and not tab.has_text(css("body"), "already reviewed")
  })
}

test "a change from the phone isn't overwritten until the walker says so"
    with scenarios, test_tabs {
  play(() => {
    (mill, ann) = (add_hostel(signed_in("admin"), "Mill", 1), joined("ann"))
    rate(ann, mill, 3, comment: "Fine")
    laptop = ann.open_tab("/hostels/{mill}")
    laptop.click("Change review")
    laptop.type("What should the next walker know?", "Noisy")
    rate_again(ann, mill, 3, comment: "Quiet")
    laptop.click("Save review")
    expect own_verdict(ann, mill).comment == "Quiet"
    laptop.click("Keep mine")
    laptop.click("Save review")
    expect own_verdict(ann, mill).comment == "Noisy"
  })
}

test "a review with no stars isn't posted" with scenarios, test_tabs {
  play(() => {
    tab = joined("ann").open_tab("/hostels/{add_hostel(signed_in("admin"), "Mill", 1)}")
    tab.click("Post review")
    expect tab.count(css(".star-picker .field-error")) == 1 and tab.count(css(".review")) == 0
  })
}

test "a walker whose session ends as they write signs in again and carries on"
    with scenarios, test_tabs {
  play(() => {
    (mill, ann) = (add_hostel(signed_in("admin"), "Mill", 1), joined("ann"))
    tab = ann.open_tab("/hostels/{mill}")
    tab.click(role(:radio, "4 stars"))
    tab.type("What should the next walker know?", "Hot showers")
    signed_in("ann").send(Server.account.change_password("a-password", "another-password"))
    wait(1m)
    sign_in_by_form(tab, "ann", "another-password")
    tab.click("Post review")
    expect tab.has_text(css(".review"), "Hot showers")
  })
}

test "a review is saved once, even if the server crashes or its disk fails" with scenarios {
  play(() => {
    (mill, ann) = (add_hostel(signed_in("admin"), "Mill", 1), joined("ann"))
    same_call = ann.with_header("idempotency-key", "first-review")
    review = Server.my_reviews.add(mill, Verdict { stars: 4, night: date("2027-02-20") })
    _ = simulate(() => same_call.post_call(review))
    same_call.send(review)
    expect anonymous().send(Server.reviews.of_hostel(mill, 1)).counted.map(it => it.stars) == [4]
  })
}

test "a walker's own list has only their reviews, with the latest night first"
    with scenarios, test_tabs {
  play(() => {
    (admin, ann) = (signed_in("admin"), joined("ann"))
    tab = ann.open_tab("/my-reviews")
    expect tab.is_visible("You haven't rated a night yet.")
    for (name, day) in [("Mill", 12), ("Barn", 14), ("Cave", 10)] {
      rate(ann, add_hostel(admin, name, 1), 3, night: "2027-02-{day}")
    }

    rate(admin, add_hostel(admin, "Dome", 1), 3)
    wait(5s)
    expect tab.texts(css("article h2")) == ["Barn", "Mill", "Cave"]
  })
}
