// How a hostel's reviews become its rating.
import ../share/review { Stars }
import ../share/route { Rating }
import ./state { ReviewKey, State }

const reviews_per_rating = 5

// Returns the reviews that a hostel's rating comes from, with the latest first.
pub fn counted_reviews(db: State, hostel_id: Str) -> List<ReviewKey> {
  var counted = List<ReviewKey>()
  for row in db.reviews.all_by(it => it.recency).under(hostel_id).reversed() {
    if db.hidings.has(row.key()) { continue }
    counted.push(row.key())
    if counted.size == reviews_per_rating { break }
  }

  counted
}

pub fn of_hostel(db: State, hostel_id: Str) -> Rating? {
  stars = counted_reviews(db, hostel_id).map(key => {
    (db.reviews.get(key) else panic("the index has just listed it")).verdict.stars
  })

  average(stars)
}

// Averages of up to five reviews are at least 0.05 apart, so rounding them to two places never
// makes a tie or changes their order.
fn average(stars: [Stars]) -> Rating? {
  require stars.size <= reviews_per_rating
  claim (result is none) == stars.is_empty()

  // It's within half a hundredth of the true average.
  claim if result is some(rating) {
    2 * (rating.units * stars.size - 100 * stars.sum(n => Int(n))).abs() <= stars.size
  }

  if stars.is_empty() { return none }
  total = stars.sum(n => Int(n))
  some(Rating.units((200 * total + stars.size) / (2 * stars.size)))
}

expect average([]) is none
expect average([4, 5, 5]) == 4.67
expect average([4, 4, 5]) == 4.33
expect average([4, 4, 4, 5]) == 4.25
expect average([1, 1, 1, 1, 1]) == 1
