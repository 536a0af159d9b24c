// The words for what standing.stet finds wrong with a saved walk.
import time
import ../share/period { Night }
import ../share/route { Hostel }
import ./standing { ClosedNight, Problem }

// A problem that lasts through a stay's rest days is told once.
pub fn about_problems(problems: [Problem]) -> List<Text> {
  claim result.is_empty() == problems.is_empty()

  var warnings = List<Text>()
  for problem in problems {
    warning = about_problem(problem)
    if warnings.last() != warning { warnings.push(warning) }
  }

  warnings
}

fn about_problem(problem: Problem) -> Text {
  match problem {
    :no_trip(why) => why
    :stop_not_listed => "One of your stops is no longer on the list."
    :closed(closed) => about_closed_night(closed, :to_come)
    :unrated(stop) => "{place(stop)} no longer has a rating."
    :out_of_order(stop) => "{place(stop)} is now listed at km {stop.km}, which is out of order."
    :too_far(stop, length) => "The day to {place(stop)} is now {length} km."
  }
}

pub type Tense = to_come | past

pub fn about_closed_night(closed: ClosedNight, tense: Tense) -> Text {
  ClosedNight { stop, night, period_reasons } = closed
  reasons = match (tense, stop.closure) {
    (_, none) => period_reasons
    (:to_come, some(mark)) => [mark]
    (:past, some(mark)) => period_reasons + [mark]
  }

  words = closed_words(tense, stop.is_marked_closed(), not period_reasons.is_empty())
  "{place(stop)} {words} the night of {date_text(night)}: {reasons.join("; ")}"
}

// A mark has no date, so it may have been made after the walker left.
table closed_words(tense: Tense, is_marked: Bool, is_in_a_period: Bool) -> Str {
  :to_come | true  | _     => "has closed. That includes"
  :to_come | false | _     => "is closed on"
  :past    | _     | true  => "was closed on"
  :past    | _     | false => "is marked as closed, so we assume it was closed on"
}

fn place(stop: Hostel) -> Text { "{stop.name} in {stop.town}" }

fn date_text(night: Night) -> Text {
  "{night.day} {time.month_names[night.month - 1]} {night.year}"
}
