import test_tabs { css, open_tab }
import server/scenarios { TestClient, anonymous, kill, start, wait }
import ./helpers/accounts { invited, join_by_form, joined, signed_in }
import ./helpers/listings { add_hostel, close_hostel, edit_hostel, move_hostel, seen_entry }
import ./main { play }

test "a hostel is added once, even if it's sent again after the server is killed" with scenarios {
  play(() => {
    same_call = signed_in("admin").with_header("idempotency-key", "k1")
    id = add_hostel(same_call, "Mill", 12.5)
    kill()
    start([])
    expect add_hostel(same_call, "Mill", 12.5) == id
    expect anonymous().send(Server.hostels.list()).map(hostel => hostel.id) == [id]
  })
}

test "a town can't have two hostels of one name, but two towns can" with scenarios {
  play(() => {
    admin = signed_in("admin")
    _ = admin.send(Server.hostels.add(Details { name: "Municipal", town: "León", km: 463 }))
    _ = admin.send(Server.hostels.add(Details { name: "Municipal", town: "Burgos", km: 285 }))
    again = Server.hostels.add(Details { name: "municipal ", town: "LEÓN", km: 464 })
    expect admin.send(again) fails e and e.message.contains("is already listed in")
  })
}

test "accents, spaces and invisible characters don't make another hostel" with scenarios {
  play(() => {
    admin = signed_in("admin")
    _ = add_hostel(admin, "Santa María", 1, town: "León")
    for (name, town) in [
      ("Santa Maria", "Leon"),
      ("Santa  María", "León"),
      ("Santa\u{a0}María", "León"),
      ("Santa María\u{200b}", "León"),
    ] {
      expect add_hostel(admin, name, 1, town: town) fails e
        and e.message.contains("is already listed in")
    }

    _ = add_hostel(admin, "Santa Marta", 1, town: "León")
    _ = add_hostel(admin, "Santa María", 1, town: "Carrión")
    expect add_hostel(admin, "\u{200b}", 1, town: "León") fails e and e.field == "name"
  })
}

test "a pasted list can't have one hostel in two spellings" with scenarios {
  play(() => {
    admin = signed_in("admin")
    expect admin.send(Server.hostels.add_pasted("La Peña, Grañón, 1\nLA PENA, Granon, 2")) fails e
      and e.message == "Nothing was added, because of line 2. LA PENA is already listed in Granon."
    expect admin.send(Server.hostels.list()).is_empty()
  })
}

test "neither a walker nor a visitor can change the list" with scenarios {
  play(() => {
    mill = add_hostel(signed_in("admin"), "Mill", 1)
    for (caller, kind) in [
      (joined("ann"), calls.CallErrorKind.forbidden),
      (anonymous(), calls.CallErrorKind.signed_out),
    ] {
      expect add_hostel(caller, "Barn", 2) fails e and e.kind == kind
      expect caller.send(Server.hostels.add_pasted("Barn, Lorca, 2")) fails e and e.kind == kind
      expect move_hostel(caller, mill, 2) fails e and e.kind == kind
      expect close_hostel(caller, mill) fails e and e.kind == kind
      expect caller.send(Server.hostels.reopen(seen_entry(mill))) fails e and e.kind == kind
      expect caller.send(Server.hostels.remove(seen_entry(mill))) fails e and e.kind == kind
    }
  })
}

test "a hostel isn't reopened or removed from a screen that's out of date" with scenarios {
  play(() => {
    admin = signed_in("admin")
    mill = add_hostel(admin, "Mill", 1)
    close_hostel(admin, mill)
    stale = seen_entry(mill)
    admin.send(Server.hostels.close(stale, "Burned down"))
    expect admin.send(Server.hostels.reopen(stale)) fails e and e.code == "changed_elsewhere"
    expect admin.send(Server.hostels.remove(stale)) fails e and e.code == "changed_elsewhere"
  })
}

test "editing a closed hostel doesn't reopen it" with scenarios {
  play(() => {
    admin = signed_in("admin")
    mill = add_hostel(admin, "Mill", 1)
    close_hostel(admin, mill)
    move_hostel(admin, mill, 2)
    expect admin.send(Server.hostels.list()).map(it => (it.km, it.is_marked_closed()))
      == [(2, true)]
  })
}

// ## Names that are built from a known answer

// What can be typed in a name, and what a reader takes it for.
table Piece       | typed: Str | read: Str {
  a               | "a"        | "a"
  capital_a       | "A"        | "a"
  accented_a      | "á"        | "a"
  capital_grave_a | "À"        | "a"
  a_then_accent   | "a\u{301}" | "a"
  n               | "n"        | "n"
  enye            | "ñ"        | "n"
  capital_enye    | "Ñ"        | "n"
  n_then_tilde    | "N\u{303}" | "n"
  cedilla         | "ç"        | "c"
  diaeresis       | "ü"        | "u"
  digit           | "2"        | "2"
  hyphen          | "-"        | "-"
  space           | " "        | " "
  tab             | "\t"       | " "
  line_break      | "\n"       | " "
  no_break_space  | "\u{a0}"   | " "
  thin_space      | "\u{2009}" | " "
  braille_blank   | "\u{2800}" | " "
  zero_width      | "\u{200b}" | ""
  joiner          | "\u{200d}" | ""
  soft_hyphen     | "\u{ad}"   | ""
  direction_mark  | "\u{200e}" | ""
  byte_order_mark | "\u{feff}" | ""
  selector        | "\u{fe0f}" | ""
  hangul_filler   | "\u{3164}" | ""
  annotation_mark | "\u{fff9}" | ""
  control         | "\u{7f}"   | ""
}

fn as_typed(pieces: [Piece]) -> Text { pieces.map(piece => piece.typed).join("") }

fn as_read(pieces: [Piece]) -> Text {
  letters = pieces.map(piece => piece.read).join("")
  letters.words().list().join(" ")
}

test "a name and a town are compared as they read" (name: [Piece; 6], town: [Piece; 6]) {
  (whole_name, whole_town) = (name[..] + [Piece.a], [Piece.a] + town[..])
  details = Details { name: as_typed(whole_name), town: as_typed(whole_town), km: 1 }
  expect state.name_in_town(details) == (as_read(whole_town), as_read(whole_name))
}

type Way = adding | editing | pasting

// Returns why the hostel was refused, or else its name and town as they're then listed.
fn enter(volunteer: TestClient, way: Way, name: Str, town: Str) -> Text {
  spare = add_hostel(volunteer, "Spare", 1)
  refusal: Text? = {
    match way {
      :adding => { _ = add_hostel(volunteer, name, 1, town: town) }
      :editing => edit_hostel(volunteer, spare, (edit it) => { (it.name, it.town) = (name, town) })
      :pasting => {
        _ = volunteer.send(Server.hostels.add_pasted("{name};{town};1"))
      }
    }

    none
  } catch refused {
    some(refused.message)
  }

  entered = volunteer.send(Server.hostels.list()).filter(hostel => hostel.km == 1)
  for hostel in entered { volunteer.send(Server.hostels.remove(seen_entry(hostel.id))) }
  refusal else entered.filter(it => it.name != "Spare").map(it => "{it.name}/{it.town}").join(" ")
}

test "however a hostel is entered, it's refused just if it reads as another or as nothing"
    with scenarios {
  set_time_limit(2m)
  way = each(Way.all)
  play(() => {
    admin = signed_in("admin")
    _ = admin.send(Server.hostels.add(Details { name: "Pena Alta", town: "Pena Alta", km: 9 }))
    for piece in [Piece.n, :capital_enye, :n_then_tilde, :digit, :hyphen] {
      spelling: Text = "Pe{piece.typed}a\u{a0} Al\u{200b}ta"
      for (name, town) in [(spelling, Text("Pena Alta")), ("Pena Alta", spelling)] {
        outcome = enter(admin, way, name, town)
        expect if piece.read == "n" {
          outcome.contains("is already listed")
        } else {
          outcome == "{name}/{town}"
        }
      }
    }

    for piece in Piece.all {
      // A tab or a line break would split a pasted line.
      if not piece.read.is_blank() or piece is :tab | :line_break { continue }
      blank: Text = "\u{200b}{piece.typed}\u{200b}"
      expect enter(admin, way, blank, "León").ends_with("The name has nothing visible in it.")
      expect enter(admin, way, "Mill", blank).ends_with("The town has nothing visible in it.")
    }
  })
}

// ## Through the page

test "a visitor sees the hostels in the order of the route" with scenarios, test_tabs {
  play(() => {
    tab = open_tab("/hostels")
    expect tab.has_text(css("main"), "No hostels have been listed yet.")
    admin = signed_in("admin")
    _ = add_hostel(admin, "Abbey", 100)
    _ = add_hostel(admin, "Mill", 9.5)
    tab.reload()
    expect tab.texts(css("tbody tr"))
      == ["Mill Millton 9.5 Unrated Open", "Abbey Abbeyton 100.0 Unrated Open"]
  })
}

test "a visitor joins without leaving the screen, and a sign-out clears every tab"
    with scenarios, test_tabs {
  play(() => {
    tab = open_tab("/hostels")
    tab.click("Sign in or join")
    join_by_form(tab, "ann")
    expect tab.address() == "/hostels" and tab.is_visible("Account menu")
    other_tab = open_tab("/hostels")
    other_tab.click("Account menu")
    other_tab.click("Sign out")
    expect tab.is_visible("Sign in or join")
  })
}

test "a volunteer lists a hostel, closes it, reopens it and removes it" with scenarios, test_tabs {
  play(() => {
    tab = invited("vera", :volunteer).0.open_tab("/hostels")
    tab.click("Add a hostel")
    tab.type("Name", "Casa Nieves")
    tab.type("Town", "Cirauqui")
    tab.type("Km from the start", "2500")
    tab.type("Beds", "28")
    tab.click("Add to the list")
    expect tab.is_visible("Enter a distance from 0 to 2,000 km.")
    tab.type("Km from the start", "98.6")
    tab.click("Add to the list")
    expect tab.texts(css("main hgroup")) == ["Casa Nieves Cirauqui · km 98.6 · 28 beds"]

    tab.click("Mark as closed")
    tab.type("Why is it closed?", "New roof")
    tab.click("Close the hostel")
    expect tab.has_text(css(".alert"), "New roof")
    tab.click("Reopen")
    expect tab.count(css(".alert")) == 0

    tab.click("Remove")
    tab.click("Remove it")
    expect tab.address() == "/hostels" and tab.has_text(css("main"), "No hostels")
  })
}

test "one volunteer's edit doesn't undo another's" with scenarios, test_tabs {
  play(() => {
    admin = signed_in("admin")
    mill = add_hostel(admin, "Mill", 1)
    tab = invited("vera", :volunteer).0.open_tab("/hostels/{mill}")
    tab.click("Edit")
    tab.type("Beds", "12")
    move_hostel(admin, mill, 7.5)
    wait(5s)
    tab.click("Save")  // The first press only points out the other change.
    tab.click("Save")
    expect tab.texts(css("main hgroup")) == ["Mill Millton · km 7.5 · 12 beds"]
  })
}

test "a walker isn't offered the volunteers' buttons" with scenarios, test_tabs {
  play(() => {
    _ = add_hostel(signed_in("admin"), "Mill", 1)
    tab = joined("ann").open_tab("/hostels")
    expect not tab.is_visible("Add a hostel") and not tab.is_visible("Paste a list")
    tab.click("Mill")
    expect ["Edit", "Mark as closed", "Remove"].all(label => not tab.is_visible(label))
  })
}

test "a pasted list is added whole, or not at all" with scenarios, test_tabs {
  play(() => {
    tab = signed_in("admin").open_tab("/hostels")
    tab.click("Paste a list")
    tab.type(
      "Name, town, km from the start",
      "Mill, Lorca, 103.2\nInn, Zubiri, 45\nMILL, Lorca, 104",
    )
    tab.click("Add them all")
    expect tab.is_visible("Nothing was added, because of line 3. MILL is already listed in Lorca.")
    expect anonymous().send(Server.hostels.list()).is_empty()

    tab.type("Name, town, km from the start", "Mill, Lorca, 103.2\nInn, Zubiri, 45")
    tab.click("Add them all")
    expect tab.is_visible("Added 2 hostels.")
    expect tab.texts(css("tbody tr"))
      == ["Inn Zubiri 45.0 Unrated Open", "Mill Lorca 103.2 Unrated Open"]
  })
}
