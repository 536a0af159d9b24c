// How the names of hostels and towns are compared. They're saved and shown as they were typed.
import text_search
import unicode

// Names that differ only in capitals, accents, invisible characters or the spaces between their
// words have the same key.
pub fn key(name: Str) -> Text {
  var shown = ""
  for c in unicode.name_key(name).chars {
    if c.is_space() or c == braille_blank {
      shown.push(' ')
    } else if not is_invisible(c) {
      shown.push_char(c)
    }
  }

  unicode.words(text_search.fold(shown)).join(" ")
}

pub fn is_visible(name: Str) -> Bool { not key(name).is_empty() }

pub fn nothing_visible_in(field: Str) -> Text { "The {field} has nothing visible in it." }

pub fn has_letter(name: Str) -> Bool {
  for c in name.chars {
    if unicode.is_letter(c) { return true }
  }

  false
}

// It's drawn as a space, though Unicode doesn't count it as one.
const braille_blank: Char = '\u{2800}'

fn is_invisible(c: Char) -> Bool {
  unicode.is_default_ignorable(c) or unicode.category(c) is :control | :format
}
