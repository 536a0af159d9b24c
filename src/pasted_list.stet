// Reads hostels that a volunteer has pasted from a spreadsheet, since a route has hundreds.
import calls
import csv
import unicode
import ../share/listing { Details, Name }
import ../share/route { Km, Marker }
import ./spelling

pub data Line { number: Int, details: Details }

// Each line has a name, a town and a kilometre. Tabs, semicolons or commas separate them.
pub fn read(text: Str) -> List<Line> {
  claim if succeeds {
    every line in result { spelling.has_letter(line.details.town) }
  }

  read_with(text, separator_of(text))
}

fn read_with(text: Str, separator: csv.Separator) -> List<Line> {
  // A name may have quotation marks of its own, as in Casa "El Palo".
  strict =
    csv.repair(text, separator, csv.Leniency { quotes: :allow_stray, trim_around_quotes: true })
  var rows = csv.reader(strict, separator), lines = List<Line>()
  while (rows.next() catch _ { fail refusal(rows.line, stray_quote) }) {
    if rows.row.any(cell => has_stray_quote(cell, separator)) {
      fail refusal(rows.line, stray_quote)
    }

    cells = rows.row.map(cell => Text(unicode.trim(cell)))
    if cells.all(cell => cell.is_empty()) { continue }
    lines.push(Line { number: rows.line, details: details_in(cells, rows.line) })
  }

  lines
}

const stray_quote = "Its quotation marks don't pair up."

// One that's left over may mean that a cell was split. And two on different lines, such as ditto
// marks, are taken for a pair, which makes one cell of the rows between them.
fn has_stray_quote(cell: Str, separator: csv.Separator) -> Bool {
  cell.bytes.count(byte => byte == '"') % 2 == 1 or (cell.has('\n') and cell.has(separator))
}

// A comma is the last resort, since in Spain it's also the decimal mark.
fn separator_of(text: Str) -> csv.Separator {
  line = first_line(text)
  if line.has('\t') { '\t' } else if line.has(';') { ';' } else { ',' }
}

// Returns the first line that isn't blank, trimmed. What's between quotation marks is replaced by a
// letter, since a separator or a line break there is part of a name.
fn first_line(text: Str) -> Text {
  var masked = ""
  for i, piece in text.split('"').list() {
    if i % 2 == 0 {
      masked.add(piece)
    } else if not unicode.trim(piece).is_empty() {
      masked.add("x")
    }
  }

  (line, _) = unicode.split_prefix_where(unicode.trim(masked), c => c != '\n' and c != '\r')
  unicode.trim(line)
}

fn details_in(cells: [Text], line: Int) -> Details {
  [name, town, km] = cells else fail refusal(line, "It needs just a name, a town and a distance.")
  Details {
    name: Name.of(name) else fail refusal(line, "It needs a name of up to 80 characters."),
    town: town_in(town, line),
    km: marker_in(km)
      else fail refusal(line, "Its distance has to be from 0 to 2000, with at most one decimal."),
  }
}

fn town_in(cell: Str, line: Int) -> Name {
  town = Name.of(cell) else fail refusal(line, "It needs a town of up to 80 characters.")

  // hostels.stet checks this too, but only once the whole list is read. By then the next check
  // would have refused most invisible towns, with a less helpful reason.
  if not spelling.is_visible(town) { fail refusal(line, spelling.nothing_visible_in("town")) }

  // Without a letter it may be a distance, as in "Mill, 45,6", or a postcode or a ditto mark.
  if not spelling.has_letter(town) { fail refusal(line, "Its town has no letter in it.") }
  town
}

fn marker_in(cell: Str) -> Marker? {
  number = cell.replace(",", ".")

  // 1.200 may mean twelve hundred, so it isn't read as 1.2.
  if (number.cut('.').1?.size else 0) > 1 { return none }
  Marker.of(try Km.read(number))
}

pub fn refusal(line: Int, why: Str) -> calls.CallError {
  calls.invalid("Nothing was added, because of line {line}. {why}", field: "lines")
}
