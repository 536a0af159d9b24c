// What a volunteer does to a hostel and its closed periods.
import calls { Edit, Seen }
import server/scenarios { TestClient, anonymous }
import /share/listing { Details }
import /share/period { Period }
import /share/route { Marker }
import /src/hostels { Entry }
import /src/periods

// Returns the new hostel's id. With no `town`, it's in one that's named after it.
pub fn add_hostel(volunteer: TestClient, name: Str, km: Marker, town: Text? = none) -> Text {
  volunteer.send(Server.hostels.add(Details { name, town: town else "{name}ton", km }))
}

pub fn seen_entry(id: Str) -> Seen<Entry> { Seen.of(anonymous().send(Server.hostels.entry(id))) }

pub fn close_hostel(volunteer: TestClient, id: Str, reason: Str = "Closed for the winter") {
  volunteer.send(Server.hostels.close(seen_entry(id), reason))
}

pub fn edit_hostel(volunteer: TestClient, id: Str, make_edit: fn(edit Details)) {
  was = seen_entry(id).value.details
  var details = copy was
  make_edit(edit details)
  _ = volunteer.send(Server.hostels.update(id, Edit.of(was, details)))
}

pub fn move_hostel(volunteer: TestClient, id: Str, km: Marker) {
  edit_hostel(volunteer, id, (edit it) => { it.km = km })
}

pub fn add_period(volunteer: TestClient, hostel_id: Str, period: Period) {
  _ = volunteer.send(Server.periods.add(hostel_id, period))
}

// Changes the hostel's first period.
pub fn change_period(volunteer: TestClient, hostel_id: Str, period: Period) {
  was = seen_entry(hostel_id).value.periods[0]
  _ = volunteer.send(Server.periods.update(hostel_id, was.id, Edit.of(was.period, period)))
}
