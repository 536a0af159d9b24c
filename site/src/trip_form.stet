// Where a walker says what they want. The question goes in the address, so a plan can be shared.
import icons { Icon }
import router
import text_search
import time
import widgets/combobox { Option, SearchableSelect }
import ../../share/route { DailyLimit, Hostel }
import ./form_parts { DateField, Field }
import ./rating_parts { standing_text }

pub fn plan_address(from: Str, to: Str, limit: DailyLimit, first_day: time.Date?) -> Href {
  day = first_day else return "/?from={from}&to={to}&limit={limit}"
  "/?from={from}&to={to}&limit={limit}&first_day={day}"
}

pub view TripForm(
  hostels: List<Hostel>,
  chosen_from: Text,
  chosen_to: Text,
  chosen_limit: DailyLimit?,
  chosen_day: time.Date?,
) {
  fn ask(from: Text, to: Text, limit: DailyLimit, first_day: time.Date?) {
    router.push(plan_address(from, to, limit, first_day))
  }

  <form class="card trip-form" on.submit={ask(form)}>
    <HostelPicker name="from" label="Start from" hostels={hostels} chosen={chosen_from}/>
    <HostelPicker name="to" label="Walk to" hostels={hostels} chosen={chosen_to}/>
    <Field
      label="Most km in a day"
      name="limit"
      type="number"
      step="0.1"
      value={chosen_limit.map(limit => Text("{limit}")) else ""}
      required
    />
    <DateField
      label="First day, if not today"
      name="first_day"
      value={chosen_day.map(day => Text("{day}")) else ""}
    />
    <button class="primary"><Icon name={icons.footprints}/>"Plan my walk"</button>
  </form>
}

// The list draws every option that it's given.
const max_options = 100

view HostelPicker(name: HtmlName, label: Str, hostels: List<Hostel>, chosen: Text) {
  var typed = ""
  live options = matching(hostels, @typed)

  <div class="picker">
    <label for={name}>{label}</label>
    <SearchableSelect
      id={name}
      name={name}
      options={@options}
      initial={hostels.find_where(hostel => hostel.id == chosen).map(at => option_for(hostels[at]))}
      mode={:auto_highlight}
      placeholder="A town or a hostel"
      not_an_option="Choose a hostel from the list."
      required
      on.search={@typed = value}
    />
  </div>
}

// The rating is here because no plan's worst night can be better than its destination.
fn option_for(hostel: Hostel) -> Option {
  Option {
    value: hostel.id,
    label: "{hostel.town}, {hostel.name} (km {hostel.km}, {standing_text(hostel)})",
  }
}

// Towns come first, so that "Santiago" finds the city before each hostel that's named for the
// saint.
fn matching(hostels: [Hostel], typed: Str) -> List<Option> {
  words = typed.words().list()
  var found = hostels.filter(hostel => has_words(option_for(hostel).label, words))
  found.sort_by(hostel => not has_words(hostel.town, words))
  found.truncate(max_options)
  found.map(option_for)
}

fn has_words(text: Str, words: [Str]) -> Bool {
  words.all(word => text_search.contains(text, word))
}
