// One hostel.
import icons { Icon }
import ../../share/listing { Details }
import ../../src/account
import ../../src/hostels
import ./hostel_forms { VolunteerButtons }
import ./layout { Layout }

view HostelScreen(id: Text) at "/hostels/{id}" in Layout {
  live me = await Server.account.me()
  live entry = await Server.hostels.entry(id)
  live details = @entry.details

  <title>{@details.name}</title>
  <header>
    <hgroup><h1>{@details.name}</h1><p>{subtitle(@details)}</p></hgroup>
    if @me?.is_volunteer == true { <VolunteerButtons entry={@entry}/> }
  </header>
  if @entry.closure is some(reason) {
    <p class="alert danger">
      <Icon name={icons.door_closed}/><span><strong>"Closed. "</strong>{reason}</span>
    </p>
  }
  if not @details.notes.is_blank() { <p class="written">{@details.notes}</p> }
}

fn subtitle(details: Details) -> Text {
  var parts: List<Text> = [details.town, "km {details.km}"]
  if details.beds is some(beds) { parts.push(beds.with_noun("bed", "beds")) }
  if not details.phone.is_blank() { parts.push(details.phone) }
  parts.join(" · ")
}
