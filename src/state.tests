// These tests break each rule in `State.rules` on purpose. The mutations never do, so nothing else
// would notice if a rule were weakened or removed.
import ../share/review { Stars }

fn a_listing(name: Str) -> Listing {
  Listing { details: Details { name, town: "Zubiri", km: 46.1 } }
}

// The tests' clock says 2027-01-01.
fn a_review(stars: Stars, year: Int = 2027, day: Int = 1) -> Review {
  night = time.Date.of(year, 1, day) else panic("that isn't a date")
  Review { verdict: Verdict { stars, night }, dated: "1", revision: "1" }
}

fn a_hiding(reason: Reason) -> Hiding { Hiding { reason, volunteer_id: "vera", revision: "1" } }

fn a_walk_of(owner: Str) -> Private<Walk> {
  Private(owner, Walk {
    title: "A stroll",
    start_id: "inn",
    night_ids: ["mill"],
    limit: 20,
    schedule: Schedule {},
  })
}

pub fn empty_state() -> State { State {} }

// Ann has a hidden review of the mill, and has deleted her hidden review of the cave.
fn sample_state() -> State {
  var sample = State {}
  sample.hostels.insert("mill", a_listing("Mill"))
  sample.reviews.insert(("mill", "ann"), a_review(2))
  sample.hidings.insert(("mill", "ann"), a_hiding("Rude"))
  sample.hostels.insert("cave", a_listing("Cave"))
  sample.hidings.insert(("cave", "ann"), a_hiding("Rude"))
  sample.walks.insert(("ann", "1"), a_walk_of("ann"))
  sample.invitations.insert("ann", SentInvitation { sender_id: "vera" })
  sample
}

// Returns whether the rules let this person make this edit to the sample.
fn is_allowed(user_id: Str, role: Role, make_edit: fn(edit State)) -> Bool {
  (before, now) =
    (sample_state(), time.parse("2027-01-01T00:00:00Z") else panic("that isn't a time"))
  var after = copy before, tx = saved_state.fake_tx(user_id, now, role.rank())
  make_edit(edit after)
  saved_state.run_rules(before, after, edit tx)
  tx.broken_rule is none
}

test "only volunteers can set someone else's name" {
  expect is_allowed("ann", :walker, db => db.names.put("ann", "Ann"))
  expect not is_allowed("bo", :walker, db => db.names.put("ann", "Ann"))
  expect is_allowed("vera", :volunteer, db => db.names.put("ann", "Ann"))
}

test "only volunteers change invitations, and each is recorded as its sender's" {
  (user_id, role) = (each("vera", "bo"), each(Role.all))
  sent = SentInvitation { sender_id: "vera" }
  expect is_allowed(user_id, role, db => db.invitations.put("cy", sent))
    == (user_id == "vera" and role is not :walker)
  expect is_allowed(user_id, role, db => db.invitations.remove("ann")) == (role is not :walker)
}

test "only volunteers change the list of hostels" {
  id = each("mill", "barn")
  expect is_allowed("vera", :volunteer, db => db.hostels.put(id, a_listing("Barn")))
  expect not is_allowed("ann", :walker, db => db.hostels.put(id, a_listing("Barn")))
  expect not is_allowed("ann", :walker, db => db.hostels.remove("mill"))
}

test "no hostel is given the name and town of another, or one that can't be seen" {
  expect is_allowed("vera", :volunteer, db => db.hostels.put("mill", a_listing("MÍLL")))
  for name in ["MÍLL", "\u{200b}"] {
    expect not is_allowed("vera", :volunteer, db => db.hostels.put("barn", a_listing(name)))
  }

  nowhere = Listing { details: Details { name: "Mill", town: "\u{200b}", km: 1 } }
  expect not is_allowed("vera", :volunteer, db => db.hostels.put("mill", nowhere))
}

test "only its author writes, changes or deletes a review" {
  expect is_allowed("ann", :walker, db => db.reviews.put(("mill", "ann"), a_review(5)))
  expect is_allowed("ann", :walker, db => db.reviews.remove(("mill", "ann")))

  role = each(Role.walker, :volunteer, :admin)
  expect not is_allowed("bo", role, db => db.reviews.put(("mill", each("ann", "cy")), a_review(5)))
  expect not is_allowed("bo", role, db => db.reviews.remove(("mill", "ann")))
}

test "nobody reviews a night that hasn't come" {
  expect not is_allowed("ann", :walker, db => db.reviews.put(("mill", "ann"), a_review(2, day: 2)))
}

test "no review is given a night before 2000" {
  year = each(27, 1999, 2000)
  expect is_allowed("ann", :walker, db => db.reviews.put(("mill", "ann"), a_review(2, year: year)))
    == (year == 2000)
}

test "a review's hostel is listed, and stays so" {
  expect not is_allowed("ann", :walker, db => db.reviews.put(("barn", "ann"), a_review(2)))
  expect not is_allowed("vera", :volunteer, db => db.hostels.remove("mill"))
}

test "only another volunteer hides or restores a review" {
  anns: ReviewKey = ("mill", "ann")
  expect is_allowed("vera", :volunteer, db => db.hidings.put(anns, a_hiding("Spam")))
  expect is_allowed("vera", :volunteer, db => db.hidings.remove(anns))
  for (user_id, role) in [("bo", Role.walker), ("ann", Role.walker), ("ann", Role.admin)] {
    expect not is_allowed(user_id, role, db => db.hidings.put(anns, a_hiding("Spam")))
    expect not is_allowed(user_id, role, db => db.hidings.remove(anns))
  }
}

test "nobody removes a hostel where their review is hidden, with or without the hiding" {
  (user_id, takes_hiding) = (each("ann", "vera"), each(true, false))
  was_allowed = is_allowed(user_id, :admin, db => {
    db.hostels.remove("cave")
    if takes_hiding { db.hidings.remove(("cave", "ann")) }
  })

  expect was_allowed == (user_id == "vera")
}

test "only its owner saves, changes or deletes a walk" {
  expect is_allowed("ann", :walker, db => db.walks.remove(("ann", "1")))
  expect is_allowed("bo", :walker, db => db.walks.put(("bo", "2"), a_walk_of("bo")))
  expect not is_allowed("bo", :admin, db => db.walks.remove(("ann", "1")))
  expect not is_allowed("bo", :admin, db => db.walks.put(("ann", "1"), a_walk_of("bo")))
  expect not is_allowed("bo", :admin, db => db.walks.put(("bo", "2"), a_walk_of("ann")))
}
