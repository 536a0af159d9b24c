import test_tabs { css, open_tab }
import server/scenarios { TestClient, anonymous, checkpoint, wait }
import ./account { mailed_code, signed_in }
import ./main { play }
import ./people
import ./reset
import ./roles { Role }

// Returns someone whom the admin has invited, and their account's id.
pub fn invited(name: Str, role: Role = :walker) -> (TestClient, Text) {
  (admin, since) = (signed_in("admin"), checkpoint())
  admin.send(Server.people.invite(name, "{name}@example.com", role))
  anonymous().send(Server.reset.set_password(mailed_code(name, since), "a-password"))
  (signed_in(name), id_of(admin, name))
}

pub fn id_of(staff: TestClient, name: Str) -> Text {
  everyone = staff.send(Server.people.list())
  copy (everyone.first_where(it => it.email == "{name}@example.com") else panic("not listed")).id
}

test "an admin invites someone as a volunteer, demotes them, and disables them"
    with scenarios, test_tabs {
  play(() => {
    (office, since) = (signed_in("admin").open_tab("/"), checkpoint())
    office.click("Account menu")
    office.click("People")
    office.type("Their name", "ann")
    office.type("Their email", "ann@example.com")
    office.type("Their role", "volunteer")
    office.click("Invite")
    anonymous().send(Server.reset.set_password(mailed_code("ann", since), "a-password"))

    ann = signed_in("ann")
    expect ann.send(Server.people.list()).size == 2
    office.type("Search", "ann")
    wait(1s)
    expect office.count(css("tbody tr")) == 1 and office.has_text(css("tbody tr"), "Volunteer")
    office.click("Make ann@example.com walker")
    expect ann.send(Server.people.list()) fails e and e.kind is :forbidden
    office.click("Disable ann@example.com")
    expect ann.send(Server.people.list()) fails e and e.kind is :signed_out
  })
}

test "volunteers can't give a role, or change their equals or an admin" with scenarios {
  play(() => {
    ((ann, _), _) = (invited("ann", :volunteer), invited("bo", :volunteer))
    inviting = Server.people.invite("cy", "cy@example.com", :volunteer)
    expect ann.send(inviting) fails e and e.kind is :forbidden
    for person in ann.send(Server.people.list()) {
      expect ann.send(Server.people.set_disabled(person.id, true)) fails e and e.kind is :forbidden
    }
  })
}

test "an admin can disable another, even the first, but not themselves" with scenarios {
  play(() => {
    ((ann, ann_id), first) = (invited("ann", :admin), signed_in("admin"))
    ann.send(Server.people.set_disabled(id_of(ann, "admin"), true))
    expect first.send(Server.people.list()) fails e and e.kind is :signed_out
    expect ann.send(Server.people.set_disabled(ann_id, true)) fails e and e.kind is :forbidden
  })
}

// ## The invitations of someone who's disabled or demoted

// Returns the code in their link.
fn send_invitation(staff: TestClient, name: Str, role: Role) -> Text {
  since = checkpoint()
  staff.send(Server.people.invite(name, "{name}@example.com", role))
  mailed_code(name, since)
}

fn is_accepted(code: Str) -> Bool {
  anonymous().send(Server.reset.set_password(code, "a-password")) catch refused {
    expect refused.code == "bad-link"
    return false
  }

  true
}

fn names_listed(staff: TestClient) -> List<Text> {
  staff.send(Server.people.list()).map(person => person.name).sorted()
}

type Removal = disabling | demoting

fn set_removed(admin: TestClient, id: Str, removal: Removal, is_removed: Bool) {
  match removal {
    :disabling => admin.send(Server.people.set_disabled(id, is_removed))
    :demoting =>
      admin.send(Server.people.set_role(id, if is_removed { :volunteer } else { :admin }))
  }
}

test "removing an admin withdraws their unaccepted invitations, for good" with scenarios {
  removal = each(Removal.all)
  play(() => {
    (admin, (bo, bo_id)) = (signed_in("admin"), invited("bo", :admin))
    cys_code = send_invitation(bo, "cy", :admin)
    expect is_accepted(send_invitation(bo, "di", :walker))
    eds_code = send_invitation(admin, "ed", :walker)
    set_removed(admin, bo_id, removal, true)
    expect names_listed(admin) == ["Admin", "bo", "di", "ed"] and not is_accepted(cys_code)

    wait(1h)
    since = checkpoint()
    anonymous().send(Server.reset.send_link("cy@example.com"))
    wait(1m)
    expect since.outgoing_calls("MAIL cy@example.com").is_empty()
    expect signed_in("di").send(Server.account.my_name()) == "di" and is_accepted(eds_code)

    set_removed(admin, bo_id, removal, false)
    expect names_listed(admin) == ["Admin", "bo", "di", "ed"] and not is_accepted(cys_code)
    expect is_accepted(send_invitation(admin, "cy", :admin))
  })
}

test "an invitation belongs to whoever sent it last" with scenarios {
  removal = each(Removal.all)
  play(() => {
    (admin, (bo, bo_id)) = (signed_in("admin"), invited("bo", :admin))
    (first_to_cy, first_to_di) =
      (send_invitation(bo, "cy", :admin), send_invitation(admin, "di", :admin))
    (last_to_cy, last_to_di) =
      (send_invitation(admin, "cy", :admin), send_invitation(bo, "di", :admin))
    set_removed(admin, bo_id, removal, true)
    expect [first_to_cy, first_to_di, last_to_di].all(code => not is_accepted(code))
    expect is_accepted(last_to_cy)
  })
}

test "raising a volunteer to an admin leaves their invitations alone" with scenarios {
  play(() => {
    (admin, (bo, bo_id)) = (signed_in("admin"), invited("bo", :volunteer))
    code = send_invitation(bo, "cy", :walker)
    admin.send(Server.people.set_role(bo_id, :admin))
    expect is_accepted(code)
  })
}
