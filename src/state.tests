// These tests break each rule in `State.rules` on purpose. The mutations never do, so nothing else
// would notice if a rule were weakened or removed.

fn a_listing(name: Str) -> Listing {
  Listing { details: Details { name, town: "Zubiri", km: 46.1 } }
}

// The route has one hostel, the mill.
fn sample_state() -> State {
  var sample = State {}
  sample.hostels.insert("mill", a_listing("Mill"))
  sample
}

// Returns whether the rules let this person make this edit to the sample.
fn is_allowed(user_id: Str, role: Role, make_edit: fn(edit State)) -> Bool {
  before = sample_state()
  var after = copy before, tx = saved_state.fake_tx(user_id, Moment.epoch(), role.rank())
  make_edit(edit after)
  saved_state.run_rules(before, after, edit tx)
  tx.broken_rule is none
}

test "only volunteers can set someone else's name" {
  expect is_allowed("ann", :walker, db => db.names.put("ann", "Ann"))
  expect not is_allowed("bo", :walker, db => db.names.put("ann", "Ann"))
  expect is_allowed("vera", :volunteer, db => db.names.put("ann", "Ann"))
}

test "only volunteers change the list of hostels" {
  id = each("mill", "barn")
  expect is_allowed("vera", :volunteer, db => db.hostels.put(id, a_listing("Barn")))
  expect not is_allowed("ann", :walker, db => db.hostels.put(id, a_listing("Barn")))
  expect not is_allowed("ann", :walker, db => db.hostels.remove("mill"))
}
