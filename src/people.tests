import tasks
import test_tabs { css, open_tab }
import server/scenarios { TestClient, anonymous, checkpoint, kill, start, wait }
import ./helpers/accounts { id_of, invited, joined, mailed_code, send_invitation, signed_in }
import ./main { play }
import ./people
import ./reset
import ./roles { Role }

test "an admin invites someone as a volunteer, demotes them, and disables them"
    with scenarios, test_tabs {
  play(() => {
    (office, since) = (signed_in("admin").open_tab("/"), checkpoint())
    office.click("Account menu")
    office.click("People")
    office.type("Their name", "ann")
    office.type("Their email", "ann@example.com")
    office.type("Their role", "volunteer")
    office.click("Invite")
    anonymous().send(Server.reset.set_password(mailed_code("ann", since), "a-password"))

    ann = signed_in("ann")
    expect ann.send(Server.people.list()).size == 2
    office.type("Search", "ann")
    wait(1s)
    expect office.count(css("tbody tr")) == 1 and office.has_text(css("tbody tr"), "Volunteer")
    office.click("Make ann@example.com walker")
    expect ann.send(Server.people.list()) fails e and e.kind is :forbidden
    office.click("Disable ann@example.com")
    expect ann.send(Server.people.list()) fails e and e.kind is :signed_out
  })
}

test "volunteers can't give a role, or change their equals or an admin" with scenarios {
  play(() => {
    ((ann, _), _) = (invited("ann", :volunteer), invited("bo", :volunteer))
    inviting = Server.people.invite("cy", "cy@example.com", :volunteer)
    expect ann.send(inviting) fails e and e.kind is :forbidden
    for person in ann.send(Server.people.list()) {
      expect ann.send(Server.people.set_disabled(person.id, true)) fails e and e.kind is :forbidden
    }
  })
}

test "an admin can disable another, even the first, but not themselves" with scenarios {
  play(() => {
    ((ann, ann_id), first) = (invited("ann", :admin), signed_in("admin"))
    ann.send(Server.people.set_disabled(id_of(ann, "admin"), true))
    expect first.send(Server.people.list()) fails e and e.kind is :signed_out
    expect ann.send(Server.people.set_disabled(ann_id, true)) fails e and e.kind is :forbidden
  })
}

// ## The invitations of someone who's disabled or demoted

fn is_accepted(code: Str) -> Bool {
  anonymous().send(Server.reset.set_password(code, "a-password")) catch refused {
    expect refused.code == "bad-link"
    return false
  }

  true
}

fn names_listed(staff: TestClient) -> List<Text> {
  staff.send(Server.people.list()).map(person => person.name).sorted()
}

type Removal = disabling | demoting

fn set_removed(admin: TestClient, id: Str, removal: Removal, is_removed: Bool) {
  match removal {
    :disabling => admin.send(Server.people.set_disabled(id, is_removed))
    :demoting =>
      admin.send(Server.people.set_role(id, if is_removed { :volunteer } else { :admin }))
  }
}

test "removing an admin withdraws their unaccepted invitations, for good" with scenarios {
  removal = each(Removal.all)
  play(() => {
    (admin, (bo, bo_id)) = (signed_in("admin"), invited("bo", :admin))
    cys_code = send_invitation(bo, "cy", :admin)
    expect is_accepted(send_invitation(bo, "di", :walker))
    eds_code = send_invitation(admin, "ed", :walker)
    set_removed(admin, bo_id, removal, true)
    expect names_listed(admin) == ["Admin", "bo", "di", "ed"] and not is_accepted(cys_code)

    wait(1h)
    since = checkpoint()
    anonymous().send(Server.reset.send_link("cy@example.com"))
    wait(1m)
    expect since.outgoing_calls("MAIL cy@example.com").is_empty()
    expect signed_in("di").send(Server.account.my_name()) == "di" and is_accepted(eds_code)

    set_removed(admin, bo_id, removal, false)
    expect names_listed(admin) == ["Admin", "bo", "di", "ed"] and not is_accepted(cys_code)
    expect is_accepted(send_invitation(admin, "cy", :admin))
  })
}

test "someone whose invitation was withdrawn can join as anyone can, and is a walker"
    with scenarios {
  play(() => {
    (admin, (bo, bo_id)) = (signed_in("admin"), invited("bo", :admin))
    _ = send_invitation(bo, "cy", :admin)
    set_removed(admin, bo_id, :disabling, true)
    _ = joined("cy")
    expect admin.send(Server.people.list()).filter(it => it.name == "cy").map(it => it.role)
      == [Role.walker]
  })
}

test "an invitation belongs to whoever sent it last" with scenarios {
  removal = each(Removal.all)
  play(() => {
    (admin, (bo, bo_id)) = (signed_in("admin"), invited("bo", :admin))
    (first_to_cy, first_to_di) =
      (send_invitation(bo, "cy", :admin), send_invitation(admin, "di", :admin))
    (last_to_cy, last_to_di) =
      (send_invitation(admin, "cy", :admin), send_invitation(bo, "di", :admin))
    set_removed(admin, bo_id, removal, true)
    expect [first_to_cy, first_to_di, last_to_di].all(code => not is_accepted(code))
    expect is_accepted(last_to_cy)
  })
}

test "raising a volunteer to an admin leaves their invitations alone" with scenarios {
  play(() => {
    (admin, (bo, bo_id)) = (signed_in("admin"), invited("bo", :volunteer))
    code = send_invitation(bo, "cy", :walker)
    admin.send(Server.people.set_role(bo_id, :admin))
    expect is_accepted(code)
  })
}

test "an invitation that's sent or accepted just as its sender is removed is never left standing"
    with scenarios {
  removal = each(Removal.all)
  play(() => {
    (admin, (bo, bo_id)) = (signed_in("admin"), invited("bo", :admin))
    dis_code = send_invitation(bo, "di", :walker)
    simulate(only: [], () => {
      got_in = tasks.map_index(3, i => {
        match i {
          0 => {
            _ = bo.post_call(Server.people.invite("cy", "cy@example.com", :admin))
          }
          1 => set_removed(admin, bo_id, removal, true)
          else => return is_accepted(dis_code)
        }

        false
      })

      expect names_listed(admin).join(" ") == if got_in[2] { "Admin bo di" } else { "Admin bo" }
    })
  })
}

// ## Against a plain list of links

type Sender = al | bo
type Guest = cy | di | ed

type Step =
  | invite(Sender, Guest, Role)
  | accept(Guest)
  | delete(Guest)
  | disable_guest(Guest)
  | give_role(Sender, Role)
  | disable(Sender, Bool)
  | restart

data Link { guest: Guest, sender: Sender, code: Text }

// The newest link of each guest who may still come in, and the codes that may never work again.
type Links { standing: List<Link> = [], void_codes: List<Text> = [] }

fn Links.void(edit self, is_void: fn(Link) -> Bool) {
  @void_codes.append(@standing.filter(link => is_void(link)).map(link => link.code))
  @standing.retain(link => not is_void(link))
}

test "whatever staff do, a link works just until its sender is disabled or demoted" (
  drawn: [Step; 10],
) with scenarios {
  set_time_limit(2m)
  play(() => {
    admin = signed_in("admin")
    ids = Sender.all.map(sender => invited(sender.name, :admin).1)
    var roles_now = [Role.admin, :admin], are_disabled = [false, false], links = Links {}
    var members_in = Set<Text>(), shut_out = Set<Guest>()
    for step in [Step.invite(:al, :cy, :admin), :invite(:bo, :di, :walker)] + drawn[..] {
      match step {
        :invite(sender, guest, role) => {
          if are_disabled[Int(sender)] { continue }
          code = send_invitation(signed_in(sender.name), guest.name, role) catch _ { continue }
          links.void(link => link.guest == guest)
          links.standing.push(Link { guest, sender, code })
          _ = shut_out.swap_remove(guest)
        }
        :accept(guest) => {
          link = copy links.standing.first_where(it => it.guest == guest) else continue
          expect is_accepted(link.code) == not shut_out.has(guest)
          if shut_out.has(guest) { continue }
          links.void(it => it.guest == guest)
          members_in.add(guest.name)
        }
        :delete(guest) => if links.standing.any(it => it.guest == guest) {
          admin.send(Server.people.withdraw(id_of(admin, guest.name)))
          links.void(link => link.guest == guest)
        }
        :disable_guest(guest) => if links.standing.any(it => it.guest == guest) {
          admin.send(Server.people.set_disabled(id_of(admin, guest.name), true))
          shut_out.add(guest)
        }
        :give_role(sender, role) => {
          admin.send(Server.people.set_role(ids[Int(sender)], role))
          if Int(role) < Int(roles_now[Int(sender)]) { links.void(link => link.sender == sender) }
          roles_now[Int(sender)] = role
        }
        :disable(sender, is_disabled) => {
          admin.send(Server.people.set_disabled(ids[Int(sender)], is_disabled))
          if is_disabled { links.void(link => link.sender == sender) }
          are_disabled[Int(sender)] = is_disabled
        }
        :restart => {
          wait(1m)  // so that no mail is sent again
          kill()
          start([])
        }
      }

      guests = Guest.all.filter(guest => {
        members_in.has(guest.name) or links.standing.any(link => link.guest == guest)
      })

      expect names_listed(admin) == ["Admin", "al", "bo"] + guests.map(guest => Text(guest.name))
    }

    for code in links.void_codes { expect not is_accepted(code) }
    for link in links.standing {
      expect is_accepted(link.code) == not shut_out.has(link.guest)
    }
  })
}
