// What volunteers enter about a hostel. A form shows the message that follows each `where`.
import unicode
import ./route { Marker }

pub type Name = Text where is_filled(it, 80), "Enter a name of up to 80 characters."
pub type Reason = Text where is_filled(it, 200), "Give a reason, in up to 200 characters."
pub type Beds = Int where 1 <= it <= 2_000, "Enter a number from 1 to 2,000."
pub type Phone = Text where it.char_count() <= 30, "Keep the number to 30 characters."
pub type Notes = Text where it.char_count() <= 1_000, "Keep the notes to 1,000 characters."

pub data Details {
  name: Name,
  town: Name,
  km: Marker,
  beds: Beds? = none,
  phone: Phone = "",
  notes: Notes = "",
}

fn is_filled(text: Str, max_characters: Int) -> Bool {
  not unicode.trim(text).is_empty() and text.char_count() <= max_characters
}
