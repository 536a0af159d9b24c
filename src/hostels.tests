import test_tabs { css, open_tab }
import server/scenarios { TestClient, anonymous, kill, start }
import ../share/route { Marker }
import ./account { join_by_form, joined, signed_in }
import ./main { play }

// Lists a hostel in a town that's named after it, and returns its id.
pub fn add_hostel(volunteer: TestClient, name: Str, km: Marker) -> Text {
  volunteer.send(Server.hostels.add(Details { name, town: "{name}ton", km }))
}

test "a hostel is added once, even if it's sent again after the server is killed" with scenarios {
  play(() => {
    same_call = signed_in("admin").with_header("idempotency-key", "k1")
    id = add_hostel(same_call, "Mill", 12.5)
    kill()
    start([])
    expect add_hostel(same_call, "Mill", 12.5) == id
    expect anonymous().send(Server.hostels.list()).map(hostel => hostel.id) == [id]
  })
}

test "a town can't have two hostels of one name, but two towns can" with scenarios {
  play(() => {
    admin = signed_in("admin")
    _ = admin.send(Server.hostels.add(Details { name: "Municipal", town: "León", km: 463 }))
    _ = admin.send(Server.hostels.add(Details { name: "Municipal", town: "Burgos", km: 285 }))
    again = Server.hostels.add(Details { name: "municipal ", town: "LEÓN", km: 464 })
    expect admin.send(again) fails e and e.message.contains("is already listed in")
  })
}

test "neither a walker nor a visitor can list a hostel" with scenarios {
  play(() => {
    expect add_hostel(joined("ann"), "Mill", 1) fails e and e.kind is :forbidden
    expect add_hostel(anonymous(), "Mill", 1) fails e and e.kind is :signed_out
  })
}

// ## Through the page

test "a visitor sees the hostels in the order of the route" with scenarios, test_tabs {
  play(() => {
    tab = open_tab("/hostels")
    expect tab.has_text(css("main"), "No hostels have been listed yet.")
    admin = signed_in("admin")
    _ = add_hostel(admin, "Abbey", 100)
    _ = add_hostel(admin, "Mill", 9.5)
    tab.reload()
    expect tab.texts(css("tbody tr")) == ["Mill Millton 9.5 Open", "Abbey Abbeyton 100.0 Open"]
  })
}

test "a visitor joins without leaving the screen, and a sign-out clears every tab"
    with scenarios, test_tabs {
  play(() => {
    tab = open_tab("/hostels")
    tab.click("Sign in or join")
    join_by_form(tab, "ann")
    expect tab.address() == "/hostels" and tab.is_visible("Account menu")
    other_tab = open_tab("/hostels")
    other_tab.click("Account menu")
    other_tab.click("Sign out")
    expect tab.is_visible("Sign in or join")
  })
}
