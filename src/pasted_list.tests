fn summary(text: Str) -> Text {
  lines = read(text) catch refused { return refused.message }
  lines.map(line => "{line.details.name}/{line.details.town}/{line.details.km}").join(" ")
}

test "a list can come from a spreadsheet, or be typed" {
  expect summary("Mill\tZubiri\t45,6\r\n\t\t\r\nInn, Old\tLeón\t460\r\n")
    == "Mill/Zubiri/45.6 Inn, Old/León/460.0"
  expect summary("Mill; Zubiri; 45,6") == "Mill/Zubiri/45.6"
  expect summary("\"Inn, Old\", León, 460.5") == "Inn, Old/León/460.5"
}

test "a line that can't be read is named" {
  bad = each(
    "Inn, León",
    "Inn, León, 45,6",
    " , León, 1",
    "Inn, , 1",
    "Inn, León, far",
    "Inn, León, -1",
    "Inn, León, -0.5",
    "Inn, León, 2000.1",
    "Inn, León, 1.200",
    "Inn, León, ",
    "\"Inn, León, 1",
  )
  expect summary("Mill, Zubiri, 45.6\n\n{bad}").starts_with("Nothing was added, because of line 3.")
}

test "no text makes the reader panic" (text: Text) { _ = summary(text) }

test "ditto marks don't run two hostels together" {
  expect summary("Mill\tZubiri\t45\nInn\t\"\t45,1\nBarn\t\"\t45,3")
    .starts_with("Nothing was added, because of line 2.")
}

test "half of a decimal isn't taken for a town" {
  expect summary("Mill Zubiri, 45,6").starts_with("Nothing was added, because of line 1.")
}

test "a town has to have a letter in it, of any alphabet" {
  bad = each("Mill\t45.65\t24", "Inn, 1.200,5", "Barn\t31630\t45", "Cave\t”\t46")
  expect summary(bad) == "Nothing was added, because of line 1. Its town has no letter in it."
  town = each("31630 Zubiri", "Ñ", "Σαντιάγο", "Сантьяго", "산티아고", "圣地亚哥")
  expect summary("Barn\t{town}\t45") == "Barn/{town}/45.0"
}

test "a semicolon or a tab on a later line doesn't change how the first is read" {
  (first_two, read_as) =
    ("Mill, Zubiri, 45.6\nInn, Larrasoaña, 51\n", "Mill/Zubiri/45.6 Inn/Larrasoaña/51.0")
  expect summary("{first_two}Casa; Pamplona, 66")
    == "Nothing was added, because of line 3. It needs just a name, a town and a distance."
  expect summary("{first_two}Casa, Pamplona, 66\t") == "{read_as} Casa/Pamplona/66.0"
  expect summary("{first_two}\"Casa; Bar\", Pamplona, 66") == "{read_as} Casa; Bar/Pamplona/66.0"
}

test "a name can have quotation marks in it" {
  expect summary("Albergue \"El Palo\"\tZubiri\t45,6") == "Albergue \"El Palo\"/Zubiri/45.6"
}

// ## Lists that are built from a known answer

// How a name or a town is typed, and what it means. It means nothing if the line has to be refused.
table Spelling | typed: Str            | meant: Str {
  plain        | "León"                | "León"
  spaced       | " León "              | "León"
  quoted       | `"Inn, Old"`          | "Inn, Old"
  quoted_apart | ` "Inn, Old" `        | "Inn, Old"
  escaped      | `"The ""Old"" Inn"`   | `The "Old" Inn`
  ends_quoted  | `Casa "El Palo"`      | `Casa "El Palo"`
  opens_quoted | `"El Palo" de Zubiri` | `"El Palo" de Zubiri`
  two_lines    | "\"Casa\nNieves\""    | "Casa\nNieves"
  unopened     | `Casa Nieves"`        | ""
  ditto        | `"`                   | ""
}

// A line may lack its town, and then has a decimal comma to make up the count.
data TypedLine { name: Spelling, town: Spelling?, km: u8 }

test "each line is read as it was meant, or the first that can't be is named" (
  lines: [TypedLine; 3],
) {
  separator = each("\t", ";", ",")
  var text = "", meant = List<Text>(), first_bad: Int? = none
  for TypedLine { name, town, km } in lines {
    town_meant = town?.meant else ""
    if first_bad is none and (name.meant.is_empty() or town_meant.is_empty()) {
      first_bad = text.lines().size + 1
    }

    text.add(match town {
      some(given) => "{name.typed}{separator}{given.typed}{separator}{km}.5\n"
      none => "{name.typed}{separator}{km},5\n"
    })

    meant.push("{name.meant}/{town_meant}/{km}.5")
  }

  match first_bad {
    some(line) => expect summary(text).starts_with("Nothing was added, because of line {line}.")
    none => expect summary(text) == meant.join(" ")
  }
}
