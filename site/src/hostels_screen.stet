// Every hostel on the route, in a table to search and sort.
import fields
import extra/data_table { DataTable, Query }
import ../../share/period { Night, night_after }
import ../../share/route { Hostel, Km, Rating }
import ../../src/account
import ../../src/hostels
import ../../src/my_reviews
import ./hostel_forms { AddHostelButton, PasteListButton }
import ./layout { Layout }
import ./rating_parts { RatingBadge }

data Row { id: Text, name: Text, town: Text, km: Km, rating: Rating?, status: Text }
Row is fields.Fields

fn row_for(hostel: Hostel, tonight: Night) -> Row {
  Hostel { id, name, town, km, rating, .. } = hostel
  Row { id, name, town, km, rating, status: status_of(hostel, tonight) }
}

fn status_of(hostel: Hostel, tonight: Night) -> Text {
  if hostel.is_marked_closed() { return "Closed" }
  if hostel.is_open_on(tonight) { "Open" } else { "Closed tonight" }
}

view HostelsScreen(
  edit search: Text = "",
  edit filter: Text = "",
  edit sort: Text = "",
  edit page: Int = 1,
  edit page_size: Int = 50,
) at "/hostels" in Layout {
  live me = await Server.account.me()
  live all = await Server.hostels.list()
  live today = await Server.my_reviews.latest_night()
  live tonight = night_after(@today, 0)
  live query = Query {
    search: @search,
    filter: @filter,
    sort: @sort,
    page: @page,
    page_size: @page_size,
  }

  live columns = [
    data_table.column("name", "Hostel"),
    data_table.column("town", "Town"),
    data_table.column("km", "Km"),
    data_table.column("rating", "Rating", cell_class: "card-top"),
    data_table.column("status", "Status", filter: true),
  ]
  live table = data_table.table(
    @all.map(hostel => row_for(hostel, @tonight)),
    row => row.id,
    @columns,
    @query,
    default_sort: "km",
    on.query: (@search, @filter, @sort, @page, @page_size) = value.parts(),
  )

  <title>"Hostels"</title>
  <header>
    <hgroup>
      <h1>"Hostels"</h1><p>"Every bed that the volunteers know of, from the start of the route."</p>
    </hgroup>
    if @me?.is_volunteer == true { <div class="row"><PasteListButton/><AddHostelButton/></div> }
  </header>
  <DataTable table={@table} label="Hostels" empty="No hostels have been listed yet.">
    view cell(row, field) {
      match field {
        "name" => <a class="row-link" href="/hostels/{row.id}">{row.name}</a>
        "rating" => <RatingBadge rating={row.rating}/>
        "status" => <span
          class="status"
          class.success={row.status == "Open"}
          class.warning={row.status == "Closed tonight"}
          class.danger={row.status == "Closed"}
        >
          {row.status}
        </span>
        else => "{@table.cell_text(row, field)}"
      }
    }
  </DataTable>
}
