// Opens stores that earlier releases wrote.
import test_tabs { css }
import server/scenarios { anonymous, checkpoint, wait }
import ./helpers/accounts { mailed_code, signed_in }
import ./helpers/dates { date, every_year }
import ./helpers/listings { add_period, close_hostel, edit_hostel, seen_entry }
import ./helpers/reviewing { delete_review, own_verdict, rate }
import ./helpers/screens { days_shown }
import ./hostels
import ./main { play_on }
import ./reset

// From the first release, with rows that can no longer be entered. It has "Santa María" in "León",
// "Santa Maria" in "Leon", and a hostel whose name and town are each a zero-width space. The admin
// has a review of the second for the night of 0027-01-05, and a walk to it from 0027-05-01.
const first_release_head: [u8] = embed "../test/old_data/state.0"
const first_release_journal: [u8] = embed "../test/old_data/state.1"
const first_release_end: [u8] = embed "../test/old_data/state.end"

// From the last release without closed periods. It has the hostels of `gate_route`, and the admin's
// walk by the Bridge to the Abbey, with no first day.
const before_periods_head: [u8] = embed "../test/undated_walk/state.0"
const before_periods_journal: [u8] = embed "../test/undated_walk/state.1"
const before_periods_end: [u8] = embed "../test/undated_walk/state.end"

// From the last release without rest days. It has the same hostels, and the admin's walk by the
// Mill and the Tower to the Abbey, with no first day.
const before_rest_days_head: [u8] = embed "../test/walk_before_rests/state.0"
const before_rest_days_journal: [u8] = embed "../test/walk_before_rests/state.1"
const before_rest_days_end: [u8] = embed "../test/walk_before_rests/state.end"

type OldStore = first_release | before_periods | before_rest_days

table parts_of(store: OldStore) -> ([u8], [u8], [u8]) {
  :first_release    => (first_release_head, first_release_journal, first_release_end)
  :before_periods   => (before_periods_head, before_periods_journal, before_periods_end)
  :before_rest_days => (before_rest_days_head, before_rest_days_journal, before_rest_days_end)
}

fn play_on_store(store: OldStore, scene: fn()) {
  (head, journal, end) = parts_of(store)
  files: [(Str, [u8])] = [
    ("data/state.0", head),
    ("data/state.1", journal),
    ("data/state.end", end),
  ]
  play_on(files, () => {
    // A scene can't match a real password's hash, so the admin sets theirs again.
    since = checkpoint()
    anonymous().send(Server.reset.send_link("admin@example.com"))
    anonymous().send(Server.reset.set_password(mailed_code("admin", since), "a-password"))
    scene()
  })
}

fn hostel_at(km: Int) -> Text {
  anonymous().send(Server.hostels.list()).first_where(it => it.km.units == 10 * km)?.id
    else panic("it isn't listed")
}

test "every old hostel stays, and can be reviewed, edited, closed and renamed" with scenarios {
  play_on_store(:first_release, () => {
    admin = signed_in("admin")
    listed = admin.send(Server.hostels.list())
    expect listed.map(it => "{it.name}/{it.town}")
      == ["Santa María/León", "Santa Maria/Leon", "\u{200b}/\u{200b}"]
    delete_review(admin, hostel_at(20))
    for hostel in listed {
      rate(admin, hostel.id, 4)
      edit_hostel(admin, hostel.id, (edit it) => { it.phone = "987 000 000" })
      close_hostel(admin, hostel.id)
    }

    for hostel in listed {
      edit_hostel(admin, hostel.id, (edit it) => { it.name = "Km {hostel.km}" })
      details = seen_entry(hostel.id).value.details
      expect (details.name, details.phone) == ("Km {hostel.km}", "987 000 000")
    }
  })
}

test "an old hostel can't be given a new name that's taken or invisible" with scenarios {
  play_on_store(:first_release, () => {
    admin = signed_in("admin")
    expect edit_hostel(admin, hostel_at(20), (edit it) => {
      (it.name, it.town) = ("Santa María", "León")
    }) fails e and e.message == "Santa María is already listed in León."

    expect edit_hostel(admin, hostel_at(30), (edit it) => { it.name = "\u{200d}" }) fails e
      and e.message == "The name has nothing visible in it."
  })
}

test "a review of the year 27 opens, and can be corrected" with scenarios, test_tabs {
  play_on_store(:first_release, () => {
    admin = signed_in("admin")
    tab = admin.open_tab("/hostels/{hostel_at(20)}")
    tab.click("Change review")
    expect tab.value("Day you arrived") == "0027-01-05"
    tab.type("What should the next walker know?", "Bedbugs in bunk 3")
    tab.click("Save review")
    expect own_verdict(admin, hostel_at(20)).comment == "Bedbugs in bunk 3"

    tab.click("Change review")
    tab.type("Day you arrived", "2027-01-05")
    tab.click("Save review")
    expect own_verdict(admin, hostel_at(20)).night == date("2027-01-05")
  })
}

test "a walk of the year 27 opens, and can be corrected or deleted" with scenarios, test_tabs {
  is_corrected = each(true, false)
  play_on_store(:first_release, () => {
    tab = signed_in("admin").open_tab("/walks")
    expect tab.texts(css(".status")) == ["Finished"]
    tab.click("León to Leon")
    if is_corrected {
      tab.click("Set dates")
      tab.type("First day of walking", "2027-05-01")
      tab.click("Save")
      tab.click("My walks")
      expect tab.texts(css(".status")) == ["Every stop is open"]
    } else {
      tab.click("Delete walk")
      tab.click("Delete it")
      expect tab.is_visible("You haven't saved a walk yet.")
    }
  })
}

test "an old walk with no first day is checked as if it set out today" with scenarios, test_tabs {
  play_on_store(:before_periods, () => {
    add_period(signed_in("admin"), hostel_at(20), every_year("11-01", "03-31"))
    tab = signed_in("admin").open_tab("/walks")
    tab.click("Gateton to Abbeyton")
    expect tab.has_text(css("main hgroup"), "checked as if you set out today")
    expect tab.texts(css(".problems li"))
      == ["Bridge in Bridgeton is closed on the night of 1 March 2027: Winter"]
    tab.click("Hostels")
    expect tab.texts(css("tbody .status")) == ["Open", "Open", "Closed tonight", "Open", "Open"]
    tab.close()

    wait(31 * 24h)
    later_tab = signed_in("admin").open_tab("/walks")
    later_tab.click("Gateton to Abbeyton")
    expect later_tab.count(css(".problems, .past-nights")) == 0
    expect later_tab.texts(css(".itinerary .day small")) == ["Thu, Apr 1", "Fri, Apr 2"]
    later_tab.click("Hostels")
    expect later_tab.texts(css("tbody .status")).all(status => status == "Open")
  })
}

test "an old walk with no first day can have a rest day" with scenarios, test_tabs {
  play_on_store(:before_rest_days, () => {
    tab = signed_in("admin").open_tab("/walks")
    tab.click("Gateton to Abbeyton")
    expect tab.has_text(css("main hgroup"), "3 days of up to 15.0 km")
    tab.click("Rest a day here, after day 2")
    expect days_shown(tab) == [
      "Day 1 Mon, Mar 1: Mill: 10.0 km",
      "Day 2 Tue, Mar 2: Tower: 15.0 km",
      "Day 3 Wed, Mar 3: Tower: Rest day",
      "Day 4 Thu, Mar 4: Abbey: 15.0 km",
    ]
  })
}
