// Reads hostels that a volunteer has pasted from a spreadsheet, since a route has hundreds.
import calls
import csv
import unicode
import ../share/listing { Details, Name }
import ../share/route { Km, Marker }

pub data Line { number: Int, details: Details }

// Each line has a name, a town and a kilometre. Tabs, semicolons or commas separate them.
pub fn read(text: Str) -> List<Line> {
  var rows = csv.reader(text, separator_of(text)), lines = List<Line>()
  while (rows.next() catch e { fail refusal(e.line, "Its quotation marks don't pair up.") }) {
    cells = rows.row.map(cell => Text(unicode.trim(cell)))
    if cells.all(cell => cell.is_empty()) { continue }
    lines.push(Line { number: rows.line, details: details_in(cells, rows.line) })
  }

  lines
}

// A comma is the last resort, since in Spain it's also the decimal mark.
fn separator_of(text: Str) -> csv.Separator {
  if text.has('\t') { '\t' } else if text.has(';') { ';' } else { ',' }
}

fn details_in(cells: [Text], line: Int) -> Details {
  [name, town, km] = cells else fail refusal(line, "It needs just a name, a town and a distance.")
  Details {
    name: Name.of(name) else fail refusal(line, "It needs a name of up to 80 characters."),
    town: Name.of(town) else fail refusal(line, "It needs a town of up to 80 characters."),
    km: marker_in(km)
      else fail refusal(line, "Its distance has to be from 0 to 2000, with at most one decimal."),
  }
}

fn marker_in(cell: Str) -> Marker? {
  number = cell.replace(",", ".")

  // 1.200 may mean twelve hundred, so it isn't read as 1.2.
  if (number.cut('.').1?.size else 0) > 1 { return none }
  Marker.of(try Km.read(number))
}

pub fn refusal(line: Int, why: Str) -> calls.CallError {
  calls.invalid("Nothing was added, because of line {line}. {why}", field: "lines")
}
