import tasks
import server/scenarios { TestClient, anonymous, kill, start }
import ../share/period { Dates, DayOfYear, Season }
import ./account { joined, signed_in }
import ./hostels { add_hostel, close_hostel, edit_hostel, seen_entry }
import ./main { play }
import ./my_reviews { date }
import ./people { invited }

pub fn once(first: Str, last: Str, reason: Str = "Repairs") -> Period {
  Period { nights: :once(Dates { first: date(first), last: date(last) }), reason }
}

// Each end is a month and a day, as in "11-01".
pub fn every_year(first: Str, last: Str, reason: Str = "Winter") -> Period {
  Period { nights: :every_year(Season { first: in_year(first), last: in_year(last) }), reason }
}

fn in_year(text: Str) -> DayOfYear {
  leap_date = date("2028-{text}")
  DayOfYear { day: leap_date.day, month: leap_date.month }
}

pub fn add_period(volunteer: TestClient, hostel_id: Str, period: Period) {
  _ = volunteer.send(Server.periods.add(hostel_id, period))
}

// Changes the hostel's first period.
pub fn change_period(volunteer: TestClient, hostel_id: Str, period: Period) {
  was = seen_entry(hostel_id).value.periods[0]
  _ = volunteer.send(Server.periods.update(hostel_id, was.id, Edit.of(was.period, period)))
}

fn delete_period(volunteer: TestClient, hostel_id: Str) {
  volunteer.send(Server.periods.delete(hostel_id, Seen.of(seen_entry(hostel_id).value.periods[0])))
}

// This asks as a visitor.
fn periods_of(hostel_id: Str) -> List<Period> {
  seen_entry(hostel_id).value.periods.map(it => it.period)
}

test "periods may overlap, are changed and deleted singly, and outlast a restart" with scenarios {
  play(() => {
    admin = signed_in("admin")
    mill = add_hostel(admin, "Mill", 10)
    (winter, repairs) = (every_year("11-01", "02-29"), once("2027-12-05", "2027-12-05"))
    for period in [winter, winter, repairs] { add_period(admin, mill, period) }
    change_period(admin, mill, once("2000-01-01", "9999-12-31"))
    kill()
    start([])
    expect periods_of(mill) == [once("2000-01-01", "9999-12-31"), winter, repairs]
    delete_period(admin, mill)
    expect periods_of(mill) == [winter, repairs]
  })
}

test "closing, reopening or editing a hostel leaves its periods alone" with scenarios {
  play(() => {
    (admin, winter) = (signed_in("admin"), every_year("11-01", "03-31"))
    bridge = add_hostel(admin, "Bridge", 20)
    add_period(admin, bridge, winter)
    close_hostel(admin, bridge)
    expect periods_of(bridge) == [winter]
    admin.send(Server.hostels.reopen(seen_entry(bridge)))
    edit_hostel(admin, bridge, (edit it) => { it.phone = "987 000 000" })
    expect periods_of(bridge) == [winter]
  })
}

test "a walker or a visitor can read a period, but can't add, change or delete one" with scenarios {
  play(() => {
    (admin, winter) = (signed_in("admin"), every_year("11-01", "03-31"))
    bridge = add_hostel(admin, "Bridge", 20)
    add_period(admin, bridge, winter)
    for (caller, kind) in [
      (joined("ann"), calls.CallErrorKind.forbidden),
      (anonymous(), calls.CallErrorKind.signed_out),
    ] {
      expect add_period(caller, bridge, winter) fails e and e.kind == kind
      expect change_period(caller, bridge, every_year("01-01", "01-02")) fails e and e.kind == kind
      expect delete_period(caller, bridge) fails e and e.kind == kind
      expect caller.send(Server.hostels.entry(bridge)).periods.map(it => it.period) == [winter]
    }
  })
}

test "the server refuses a period that the form wouldn't send" with scenarios {
  play(() => {
    admin = signed_in("admin")
    mill = add_hostel(admin, "Mill", 10)
    add_period(admin, mill, once("2027-05-05", "2027-05-06"))
    for (period, good, bad, why) in [
      (once("2027-05-05", "2027-05-06"), "05-06", "05-04", "can't be before the first"),
      (once("2027-05-01", "2027-05-04"), "2027-05-01", "0027-05-01", "Check the year."),
      (once("2000-01-01", "2027-05-04"), "2000-01-01", "1999-12-31", "Check the year."),
      (every_year("02-29", "03-31"), ":29", ":30", "doesn't have so many days"),
      (every_year("11-01", "03-31"), "Winter", " ", "Give a reason"),
    ] {
      call = admin.new_call(Server.periods.add(mill, period))
      reply = admin.post(call.path, call.body.utf8_lossy().replace(good, bad))
      expect reply.status() == 400 and reply.contains(why)
    }

    expect periods_of(mill).size == 1
  })
}

test "a period isn't changed or deleted from a screen that's out of date" with scenarios {
  play(() => {
    admin = signed_in("admin")
    mill = add_hostel(admin, "Mill", 10)
    add_period(admin, mill, once("2027-05-01", "2027-05-04"))
    stale = seen_entry(mill).value.periods[0]
    late_edit =
      Server.periods.update(mill, stale.id, Edit.of(stale.period, every_year("01-01", "01-02")))
    change_period(admin, mill, once("2027-05-01", "2027-05-09"))
    expect admin.send(late_edit) fails e and e.code == "changed_elsewhere"
    expect admin.send(Server.periods.delete(mill, Seen.of(stale))) fails e
      and e.code == "changed_elsewhere"
    delete_period(admin, mill)
    expect admin.send(late_edit) fails e and e.message == "That period has been deleted."
    expect periods_of(mill).is_empty()
  })
}

test "a twenty-first period is refused, even if two volunteers race for the twentieth"
    with scenarios {
  set_time_limit(2m)
  play(() => {
    volunteers = [signed_in("admin"), invited("vera", :volunteer).0]
    (mill, winter) = (add_hostel(volunteers[0], "Mill", 10), every_year("11-01", "03-31"))
    for _ in 0..19 { add_period(volunteers[0], mill, winter) }
    simulate(only: [], () => {
      replies = tasks.map_index(2, i => volunteers[i].post_call(Server.periods.add(mill, winter)))
      expect replies.count(reply => reply.status() == 200) == 1
      expect replies.count(reply => reply.contains("This hostel has 20 closed periods.")) == 1
      expect periods_of(mill).size == 20
    })
  })
}
