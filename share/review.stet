// What a walker enters about a night. A form shows the message that follows each `where`.
import time

pub type Stars = Int where 1 <= it <= 5, "Choose from one to five stars."
pub type Comment = Text where it.char_count() <= 2_000, "Keep it to 2,000 characters."

// `night` is the day on which they arrived.
pub data Verdict { stars: Stars, night: time.Date, comment: Comment = "" }
