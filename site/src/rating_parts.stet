// Ratings and stars, wherever they're shown.
import icons { Icon }
import ../../share/route { Hostel, Rating }

// Writes 4.20 as "4.2", but keeps both places of 4.25, since the planner tells that from 4.33.
pub fn rating_text(rating: Rating) -> Text {
  text: Text = "{rating}"
  text.strip_suffix("0") else text
}

// A hostel's rating, or else why no plan can stop there.
pub fn standing_text(hostel: Hostel) -> Text {
  if hostel.is_marked_closed() { return "closed" }
  rating = hostel.rating else return "unrated"
  "{rating_text(rating)} ★"
}

// The class that gives a rating its color.
pub fn rating_tone(rating: Rating) -> Literal {
  if rating >= 4 { "good" } else if rating >= 3 { "fair" } else { "poor" }
}

pub view RatingBadge(rating: Rating?) {
  if rating is some(known) {
    <span class="rating {rating_tone(known)}"><Icon name={icons.star}/>{rating_text(known)}</span>
  } else {
    <span class="rating">"Unrated"</span>
  }
}

pub view StarRow(stars: Int) {
  <span class="stars" role="img" aria-label={stars.with_noun("star", "stars")}>
    for n in 1..=5 { <Icon name={icons.star} class.lit={n <= stars}/> }
  </span>
}
