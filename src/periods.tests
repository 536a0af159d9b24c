import tasks
import test_tabs { BrowserTab, css, open_tab }
import time
import server/scenarios { TestClient, anonymous, kill, start, wait }
import ../share/period { Night, night_after }
import ./helpers/accounts { invited, joined, signed_in }
import ./helpers/dates { date, every_year, once }
import ./helpers/listings {
  add_hostel, add_period, change_period, close_hostel, edit_hostel, seen_entry,
}
import ./main { play }

fn delete_period(volunteer: TestClient, hostel_id: Str) {
  volunteer.send(Server.periods.delete(hostel_id, Seen.of(seen_entry(hostel_id).value.periods[0])))
}

// This asks as a visitor.
fn periods_of(hostel_id: Str) -> List<Period> {
  seen_entry(hostel_id).value.periods.map(it => it.period)
}

test "periods may overlap, are changed and deleted singly, and outlast a restart" with scenarios {
  play(() => {
    admin = signed_in("admin")
    mill = add_hostel(admin, "Mill", 10)
    (winter, repairs) = (every_year("11-01", "02-29"), once("2027-12-05", "2027-12-05"))
    for period in [winter, winter, repairs] { add_period(admin, mill, period) }
    change_period(admin, mill, once("2000-01-01", "9999-12-31"))
    kill()
    start([])
    expect periods_of(mill) == [once("2000-01-01", "9999-12-31"), winter, repairs]
    delete_period(admin, mill)
    expect periods_of(mill) == [winter, repairs]
  })
}

test "closing, reopening or editing a hostel leaves its periods alone" with scenarios {
  play(() => {
    (admin, winter) = (signed_in("admin"), every_year("11-01", "03-31"))
    bridge = add_hostel(admin, "Bridge", 20)
    add_period(admin, bridge, winter)
    close_hostel(admin, bridge)
    expect periods_of(bridge) == [winter]
    admin.send(Server.hostels.reopen(seen_entry(bridge)))
    edit_hostel(admin, bridge, (edit it) => { it.phone = "987 000 000" })
    expect periods_of(bridge) == [winter]
  })
}

test "a walker or a visitor can read a period, but can't add, change or delete one" with scenarios {
  play(() => {
    (admin, winter) = (signed_in("admin"), every_year("11-01", "03-31"))
    bridge = add_hostel(admin, "Bridge", 20)
    add_period(admin, bridge, winter)
    for (caller, kind) in [
      (joined("ann"), calls.CallErrorKind.forbidden),
      (anonymous(), calls.CallErrorKind.signed_out),
    ] {
      expect add_period(caller, bridge, winter) fails e and e.kind == kind
      expect change_period(caller, bridge, every_year("01-01", "01-02")) fails e and e.kind == kind
      expect delete_period(caller, bridge) fails e and e.kind == kind
      expect caller.send(Server.hostels.entry(bridge)).periods.map(it => it.period) == [winter]
    }
  })
}

test "the server refuses a period that the form wouldn't send" with scenarios {
  play(() => {
    admin = signed_in("admin")
    mill = add_hostel(admin, "Mill", 10)
    add_period(admin, mill, once("2027-05-05", "2027-05-06"))
    for (period, good, bad, why) in [
      (once("2027-05-05", "2027-05-06"), "05-06", "05-04", "can't be before the first"),
      (once("2027-05-01", "2027-05-04"), "2027-05-01", "0027-05-01", "Check the year."),
      (once("2000-01-01", "2027-05-04"), "2000-01-01", "1999-12-31", "Check the year."),
      (every_year("02-29", "03-31"), ":29", ":30", "doesn't have so many days"),
      (every_year("11-01", "03-31"), "Winter", " ", "Give a reason"),
    ] {
      call = admin.new_call(Server.periods.add(mill, period))
      reply = admin.post(call.path, call.body.utf8_lossy().replace(good, bad))
      expect reply.status() == 400 and reply.contains(why)
    }

    expect periods_of(mill).size == 1
  })
}

test "a period isn't changed or deleted from a screen that's out of date" with scenarios {
  play(() => {
    admin = signed_in("admin")
    mill = add_hostel(admin, "Mill", 10)
    add_period(admin, mill, once("2027-05-01", "2027-05-04"))
    stale = seen_entry(mill).value.periods[0]
    late_edit =
      Server.periods.update(mill, stale.id, Edit.of(stale.period, every_year("01-01", "01-02")))
    change_period(admin, mill, once("2027-05-01", "2027-05-09"))
    expect admin.send(late_edit) fails e and e.code == "changed_elsewhere"
    expect admin.send(Server.periods.delete(mill, Seen.of(stale))) fails e
      and e.code == "changed_elsewhere"
    delete_period(admin, mill)
    expect admin.send(late_edit) fails e and e.message == "That period has been deleted."
    expect periods_of(mill).is_empty()
  })
}

test "a twenty-first period is refused, even if two volunteers race for the twentieth"
    with scenarios {
  set_time_limit(2m)
  play(() => {
    volunteers = [signed_in("admin"), invited("vera", :volunteer).0]
    (mill, winter) = (add_hostel(volunteers[0], "Mill", 10), every_year("11-01", "03-31"))
    for _ in 0..19 { add_period(volunteers[0], mill, winter) }
    simulate(only: [], () => {
      replies = tasks.map_index(2, i => volunteers[i].post_call(Server.periods.add(mill, winter)))
      expect replies.count(reply => reply.status() == 200) == 1
      expect replies.count(reply => reply.contains("This hostel has 20 closed periods.")) == 1
      expect periods_of(mill).size == 20
    })
  })
}

// ## Which nights are closed

fn closes(period: Period, night: Str) -> Bool { period.closes(night_after(date(night), 0)) }

test "nights are counted as the calendar counts days, and go on past its end" (
  number: time.DayNumber,
  days: u16,
) {
  first_day = time.Date.from_day_number(number)
  if first_day.plus_days(days) is some(day) {
    expect night_after(first_day, days) == Night { year: day.year, month: day.month, day: day.day }
  }

  expect night_after(date("9999-12-31"), 60) == Night { year: 10_000, month: 2, day: 29 }
}

test "a period that happens once closes both its ends, and no other year" {
  repairs = once("2027-12-30", "2028-01-02")
  closed = date("2026-01-01").through(date("2029-12-31")).filter(it => closes(repairs, "{it}"))
  expect closed.map(it => Text("{it}")) == ["2027-12-30", "2027-12-31", "2028-01-01", "2028-01-02"]
}

test "a yearly period closes the days that are met by going from its first to its last" {
  ends = ["01-01", "02-28", "02-29", "03-01", "03-31", "11-01", "12-31"]
  (first, last) = (each(ends), each(ends))
  var at = date("2028-{first}"), met: List<Text> = [first]
  while met.last() != last {
    at = if at == date("2028-12-31") { date("2028-01-01") } else { at.plus_days(1) else never }
    met.push("{at.month.zero_pad(2)}-{at.day.zero_pad(2)}")
  }

  for night in date("2027-01-01").through(date("2028-12-31")) {
    expect closes(every_year(first, last), "{night}")
      == met.has("{night.month.zero_pad(2)}-{night.day.zero_pad(2)}")
  }
}

// ## Through the page

fn periods_shown(tab: BrowserTab) -> List<Text> { tab.texts(css(".periods li > div:first-child")) }

fn type_season(tab: BrowserTab, first_day: Str, first_month: Str, last_day: Str, last_month: Str) {
  tab.click("Every year")
  tab.type("First night: day", first_day)
  tab.type("First night: month", first_month)
  tab.type("Last night: day", last_day)
  tab.type("Last night: month", last_month)
}

test "a volunteer adds, changes and deletes a period, and others only read it"
    with scenarios, test_tabs {
  play(() => {
    admin = signed_in("admin")
    address: Text = "/hostels/{add_hostel(admin, "Bridge", 20)}"
    tab = admin.open_tab(address)
    tab.click("Add a period")
    type_season(tab, "1", "November", "29", "February")
    tab.type("Reason", "Winter")
    tab.click("Add the period")
    for reader in [joined("ann"), anonymous()] {
      other_tab = reader.open_tab(address)
      expect periods_shown(other_tab) == ["Nov 1 to Feb 29, every year Winter"]
      expect other_tab.count(css(".periods button")) == 0
    }

    tab.click("Change Nov 1 to Feb 29, every year")
    expect tab.value("Last night: day") == "29"
    tab.click("Once")
    tab.type("First night", "2027-03-10")
    tab.type("Last night", "2027-03-20")
    tab.type("Reason", "Repairs")
    tab.click("Save")
    expect periods_shown(tab) == ["Mar 10, 2027 to Mar 20, 2027 Repairs"]

    tab.click("Delete Mar 10, 2027 to Mar 20, 2027")
    tab.click("Delete it")
    expect periods_shown(tab).is_empty()
  })
}

test "the form says what's wrong with a period" with scenarios, test_tabs {
  play(() => {
    admin = signed_in("admin")
    mill = add_hostel(admin, "Mill", 10)
    (tab, errors) = (admin.open_tab("/hostels/{mill}"), css(".field-error, .form-error"))
    tab.click("Add a period")
    tab.click("Once")
    tab.type("Reason", "Repairs")
    for (first, last, why) in [
      ("2027-05-05", "2027-05-04", "The last night can't be before the first."),
      ("0027-05-01", "2027-05-04", "Check the year."),
      ("2027-05-01", "0027-05-04", "Check the year."),
    ] {
      tab.type("First night", first)
      tab.type("Last night", last)
      tab.click("Add the period")
      expect tab.texts(errors) == [why]
    }

    type_season(tab, "30", "February", "31", "March")
    tab.click("Add the period")
    expect tab.texts(errors) == ["That month doesn't have so many days."]
    tab.type("First night: day", "29")
    tab.type("Reason", " ")
    tab.click("Add the period")
    expect tab.texts(errors) == ["Give a reason, in up to 200 characters."]
    expect periods_of(mill).is_empty()
  })
}

test "the list marks a hostel that's closed tonight, by the date in Spain"
    with scenarios, test_tabs {
  play(() => {
    admin = signed_in("admin")
    add_period(admin, add_hostel(admin, "Mill", 10), once("2027-03-02", "2027-03-02"))
    add_period(admin, add_hostel(admin, "Bridge", 20), every_year("11-01", "03-01"))
    close_hostel(admin, add_hostel(admin, "Tower", 25))
    expect open_tab("/hostels").texts(css("tbody .status")) == ["Open", "Closed tonight", "Closed"]
    wait(14h)
    expect open_tab("/hostels").texts(css("tbody .status")) == ["Closed tonight", "Open", "Closed"]
  })
}
