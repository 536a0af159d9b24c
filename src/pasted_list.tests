fn summary(text: Str) -> Text {
  lines = read(text) catch refused { return refused.message }
  lines.map(line => "{line.details.name}/{line.details.town}/{line.details.km}").join(" ")
}

test "a list can come from a spreadsheet, or be typed" {
  expect summary("Mill\tZubiri\t45,6\r\n\t\t\r\nInn, Old\tLeón\t460\r\n")
    == "Mill/Zubiri/45.6 Inn, Old/León/460.0"
  expect summary("Mill; Zubiri; 45,6") == "Mill/Zubiri/45.6"
  expect summary("\"Inn, Old\", León, 460.5") == "Inn, Old/León/460.5"
}

test "a line that can't be read is named" {
  bad = each(
    "Inn, León",
    "Inn, León, 45,6",
    " , León, 1",
    "Inn, , 1",
    "Inn, León, far",
    "Inn, León, -1",
    "Inn, León, -0.5",
    "Inn, León, 2000.1",
    "Inn, León, 1.200",
    "Inn, León, ",
    "\"Inn, León, 1",
  )
  expect summary("Mill, Zubiri, 45.6\n\n{bad}").starts_with("Nothing was added, because of line 3.")
}

test "no text makes the reader panic" (text: Text) { _ = summary(text) }

test "ditto marks don't run two hostels together" {
  expect summary("Mill\tZubiri\t45\nInn\t\"\t45,1\nBarn\t\"\t45,3")
    .starts_with("Nothing was added, because of line 2.")
}

test "half of a decimal isn't taken for a town" {
  expect summary("Mill Zubiri, 45,6").starts_with("Nothing was added, because of line 1.")
}

test "a town has to have a letter in it, of any alphabet" {
  bad = each("Mill\t45.65\t24", "Inn, 1.200,5", "Barn\t31630\t45", "Cave\t”\t46")
  expect summary(bad) == "Nothing was added, because of line 1. Its town has no letter in it."
  town = each("31630 Zubiri", "Ñ", "Σαντιάγο", "Сантьяго", "산티아고", "圣地亚哥")
  expect summary("Barn\t{town}\t45") == "Barn/{town}/45.0"
}

test "a semicolon or a tab on a later line doesn't change how the first is read" {
  (first_two, read_as) =
    ("Mill, Zubiri, 45.6\nInn, Larrasoaña, 51\n", "Mill/Zubiri/45.6 Inn/Larrasoaña/51.0")
  expect summary("{first_two}Casa; Pamplona, 66")
    == "Nothing was added, because of line 3. It needs just a name, a town and a distance."
  expect summary("{first_two}Casa, Pamplona, 66\t") == "{read_as} Casa/Pamplona/66.0"
  expect summary("{first_two}\"Casa; Bar\", Pamplona, 66") == "{read_as} Casa; Bar/Pamplona/66.0"
}

// README.md gives the second as a limit.
test "another separator on a later line is ordinary text, even if that misplaces a hostel" {
  expect summary("Mill; Zubiri; 45,6\nInn, Larrasoaña, 51")
    .starts_with("Nothing was added, because of line 2.")
  expect summary("Mill, Zubiri, 45.6\nInn, Larrasoaña; 51,2")
    == "Mill/Zubiri/45.6 Inn/Larrasoaña; 51/2.0"
}

test "a name can have quotation marks in it" {
  expect summary("Albergue \"El Palo\"\tZubiri\t45,6") == "Albergue \"El Palo\"/Zubiri/45.6"
}

// ## Lists that are built from a known answer

// How a name or a town is typed, and what it means. It means nothing if the line has to be refused.
table Spelling | typed: Str            | meant: Str {
  plain        | "León"                | "León"
  spaced       | " León "              | "León"
  quoted       | `"Inn, Old"`          | "Inn, Old"
  quoted_apart | ` "Inn, Old" `        | "Inn, Old"
  semicolon    | `"Casa; Bar"`         | "Casa; Bar"
  tab          | "\"Casa\tBar\""       | "Casa\tBar"
  escaped      | `"The ""Old"" Inn"`   | `The "Old" Inn`
  ends_quoted  | `Casa "El Palo"`      | `Casa "El Palo"`
  opens_quoted | `"El Palo" de Zubiri` | `"El Palo" de Zubiri`
  two_lines    | "\"Casa\nNieves\""    | "Casa\nNieves"
  unopened     | `Casa Nieves"`        | ""
  ditto        | `"`                   | ""
}

// A line may lack its town, and then has a decimal comma to make up the count. Or the wrong
// separator may follow its name.
type Slip = no_town | wrong_separator
type FewLines = Int where 0 <= it <= 3
type Blank = empty | spaces | tabs | no_break_space | empty_quotes

data TypedLine {
  blank_before: Blank?,
  name: Spelling,
  town: Spelling,
  km: u8,
  slip: Slip?,
  has_padding: Bool,
}

table blank_line(blank: Blank) -> Str {
  :empty          => "\n"
  :spaces         => "  \r\n"
  :tabs           => "\t\t\n"
  :no_break_space => "\u{a0}\n"
  :empty_quotes   => "\"\"\n"
}

fn as_typed(line: TypedLine, separator: Str) -> Text {
  (name, town, km) = (line.name.typed, line.town.typed, line.km)
  padding = if not line.has_padding { "" } else if separator == "\t" { " " } else { "\t" }
  wrong = if separator == ";" { "\t" } else { ";" }
  match line.slip {
    none => "{name}{separator}{town}{separator}{km}.5{padding}\n"
    some(:no_town) => "{name}{separator}{km},5\n"
    some(:wrong_separator) => "{name}{wrong}{town}{separator}{km}.5\n"
  }
}

test "each line is read as it was meant, or the first that can't be is named" (
  lines: [TypedLine; 3],
  sound_lines: FewLines,
) {
  separator = each("\t", ";", ",")
  var text = "", meant = List<Text>(), first_bad: Int? = none
  for i, drawn in lines {
    // Otherwise few lists would get as far as their last line.
    line = TypedLine { ..drawn, slip: if i < sound_lines { none } else { drawn.slip } }
    if line.blank_before is some(blank) { text.add(blank_line(blank)) }
    is_bad = line.slip is not none or line.name.meant.is_empty() or line.town.meant.is_empty()
    if first_bad is none and is_bad { first_bad = text.lines().size + 1 }
    text.add(as_typed(line, separator))
    meant.push("{line.name.meant}/{line.town.meant}/{line.km}.5")
  }

  match first_bad {
    some(line) => expect summary(text).starts_with("Nothing was added, because of line {line}.")
    none => expect summary(text) == meant.join(" ")
  }
}

// ## Against earlier releases, which looked for the separator in the whole list

// These make blank rows, and names that run over lines or hold a separator.
table Cell | typed: Str {
  empty    | ""
  space    | " "
  mark     | "\u{feff}"
  quoted   | `" "`
  broken   | "\"\n\""
  word     | "León"
  comma    | "Inn, Old"
  clause   | "Casa; Bar"
  over_two | "\"Casa\nNieves\""
  stray    | `Casa "El; Palo"`
  doubled  | `""""""`
}

data Row { name: Cell, town: Cell, blank_before: [Cell; 2]? }

test "a list that an earlier release accepted is still read the same" (rows: [Row; 2]) {
  (separator, ending) = (each("\t", ";", ","), each("\n", "\r\n", "\r"))
  var text = ""
  for Row { name, town, blank_before } in rows {
    if blank_before is some(cells) {
      blanks = cells.filter(cell => cell is :empty | :space | :mark | :quoted | :broken)
      text.add("{blanks.map(cell => cell.typed).join(separator)}{ending}")
    }

    text.add("{name.typed}{separator}{town.typed}{separator}45{ending}")
  }

  old_separator: csv.Separator = if text.has('\t') {
    '\t'
  } else if text.has(';') {
    ';'
  } else {
    ','
  }

  accepted = read_with(text, old_separator) catch _ { return }
  expect read(text) == accepted
}
