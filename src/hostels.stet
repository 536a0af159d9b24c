// The list of hostels, which anyone may read and volunteers keep.
import calls
import server/backend { Staff, Tx }
import ../share/listing { Details }
import ../share/route { Hostel }
import ./state { Listing, State }

// Returns every hostel, from the start of the route to its end.
pub fn along_route(db: State) -> List<Hostel> {
  db.hostels.all().map(row => summary(row.key(), row.value())).sorted_by(hostel => hostel.km)
}

fn summary(id: Str, listing: Listing) -> Hostel {
  Details { name, town, km, .. } = listing.details
  Hostel { id, name, town, km, is_closed: listing.closure is not none }
}

export query list(db: State) -> List<Hostel> by anyone { along_route(db) }

// Returns the new hostel's id.
export mutation add(_: Staff, edit db: State, edit tx: Tx, details: Details) -> Text {
  id = tx.new_id()
  check_name_is_free(db, id, details)
  db.hostels.insert(id, Listing { details })
  id
}

// A hostel that was listed twice would have its reviews split between the two.
fn check_name_is_free(db: State, id: Str, details: Details) {
  (other_id, _) = db.hostels.find(it => it.name, state.name_in_town(details)) else return
  if other_id != id {
    fail calls.invalid("{details.name} is already listed in {details.town}.", field: "name")
  }
}
