// The list of hostels, which anyone may read and volunteers keep.
import calls { Edit, Seen }
import server/backend { Staff, Tx }
import ../share/listing { Details, Reason }
import ../share/period { Periods }
import ../share/route { Hostel }
import ./access
import ./pasted_list
import ./ratings
import ./route_rules { is_as_stored, is_stored_route }
import ./spelling
import ./state { Listing, State }

// All that's listed about a hostel. A volunteer who closes, reopens or removes one sends this back,
// and is refused if it's now different.
pub data Entry { id: Text, details: Details, closure: Reason?, periods: Periods }

pub fn listing_of(db: State, id: Str) -> Listing {
  db.hostels.get(id) else fail calls.not_found("That hostel isn't on the list.")
}

// Returns every hostel, from the start of the route to its end.
pub fn along_route(db: State) -> List<Hostel> {
  claim is_stored_route(db, result)

  listed = db.hostels.all().to_list()
  listed.map(((id, listing)) => summary(db, id, listing)).sorted_by(hostel => hostel.km)
}

pub fn find(db: State, id: Str) -> Hostel? { summary(db, id, try db.hostels.get(id)) }

fn summary(db: State, id: Str, listing: Listing) -> Hostel {
  claim result.id == id
  claim if db.hostels.row(id) == listing { is_as_stored(db, result) }

  Details { name, town, km, .. } = listing.details
  Hostel {
    id,
    name,
    town,
    km,
    closure: listing.closure,
    rating: ratings.of_hostel(db, id),
    periods: Frozen.of(listing.periods.map(it => it.period)),
  }
}

export query list(db: State) -> List<Hostel> by anyone { along_route(db) }

export query entry(db: State, id: Text) -> Entry by anyone { entry_of(id, listing_of(db, id)) }

fn entry_of(id: Str, listing: Listing) -> Entry {
  Listing { details, closure, periods } = listing
  Entry { id, details, closure, periods }
}

// Returns the new hostel's id.
export mutation add(_: Staff, edit db: State, edit tx: Tx, details: Details) -> Text {
  id = tx.new_id()
  check_name_and_town(db, details)
  db.hostels.insert(id, Listing { details })
  id
}

// Adds every line or none of them, and returns how many there were.
export mutation add_pasted(_: Staff, edit db: State, edit tx: Tx, lines: Text) -> Int {
  // Each hostel is one that was already listed, or has a letter in its town.
  claim every id: Text {
    if db.hostels.row(id) is some(listing) {
      old db.hostels.row(id) == listing or spelling.has_letter(listing.details.town)
    }
  }

  pasted = pasted_list.read(lines)
  if pasted.is_empty() {
    fail calls.invalid("Paste at least one hostel.", field: "lines")
  }

  for line in pasted {
    id = tx.new_id()
    check_name_and_town(db, line.details) catch refused {
      fail pasted_list.refusal(line.number, refused.message)
    }

    db.hostels.insert(id, Listing { details: line.details })
  }

  pasted.size
}

export mutation update(_: Staff, edit db: State, id: Text, change: Edit<Details>) -> Details {
  // Editing a closed hostel doesn't open it, and its periods stay.
  claim if succeeds {
    old db.hostels.row(id) is some(was)
      and db.hostels.row(id)
        == Listing { details: result, closure: was.closure, periods: was.periods }
  }

  claim db.hostels.differs_only_at(old db.hostels, id)

  saved = listing_of(db, id)
  details = change.over(saved.details)
  check_name_and_town(db, details, was: saved.details)
  db.hostels.put(id, Listing { ..saved, details })
  details
}

export mutation close(_: Staff, edit db: State, seen: Seen<Entry>, reason: Reason) {
  claim if succeeds {
    old db.hostels.row(seen.value.id) is some(was)
      and db.hostels.row(seen.value.id)
        == Listing { details: seen.value.details, closure: reason, periods: was.periods }
  }

  claim db.hostels.differs_only_at(old db.hostels, seen.value.id)

  saved = unchanged_listing(db, seen)
  db.hostels.put(seen.value.id, Listing { ..saved, closure: reason })
}

export mutation reopen(_: Staff, edit db: State, seen: Seen<Entry>) {
  claim if succeeds {
    old db.hostels.row(seen.value.id) is some(was)
      and db.hostels.row(seen.value.id)
        == Listing { details: seen.value.details, closure: none, periods: was.periods }
  }

  claim db.hostels.differs_only_at(old db.hostels, seen.value.id)

  saved = unchanged_listing(db, seen)
  db.hostels.put(seen.value.id, Listing { ..saved, closure: none })
}

// This is for a hostel that was listed by mistake.
export mutation remove(staff: Staff, edit db: State, edit tx: Tx, seen: Seen<Entry>) {
  claim db.hostels.differs_only_at(old db.hostels, seen.value.id)

  _ = unchanged_listing(db, seen)
  access.check_may_remove_hostel(db, tx, seen.value.id)
  if access.has_reviews(db, staff, seen.value.id) {
    fail calls.invalid(
      "This hostel has reviews, so it can't be removed. Mark it as closed instead."
    )
  }

  db.hostels.remove(seen.value.id)
  for key in db.hidings.all().under(seen.value.id).keys() { db.hidings.remove(key) }
}

fn unchanged_listing(db: State, seen: Seen<Entry>) -> Listing {
  id = seen.value.id
  saved = listing_of(db, id)
  seen.check_unchanged(entry_of(id, saved))
  saved
}

// A hostel that was listed twice would have its reviews split between the two. What an edit leaves
// as it `was` isn't checked, since an earlier release may have let it in.
fn check_name_and_town(db: State, details: Details, was: Details? = none) {
  if details.name != was?.name { check_is_visible(details.name, "name") }
  if details.town != was?.town { check_is_visible(details.town, "town") }
  if details.name == was?.name and details.town == was?.town { return }

  key = state.name_in_town(details)
  itself = if was is some(saved) and state.name_in_town(saved) == key { 1 } else { 0 }
  if db.hostels.count_by(it => it.name, key) > itself {
    fail calls.invalid("{details.name} is already listed in {details.town}.", field: "name")
  }
}

fn check_is_visible(typed: Str, field: Str) {
  if not spelling.is_visible(typed) {
    fail calls.invalid(spelling.nothing_visible_in(field), field: field)
  }
}
