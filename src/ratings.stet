// How a hostel's reviews become its rating.
import ../share/review { Stars }
import ../share/route { Rating }
import ./rating_rules { are_latest_five, is_average, is_average_of, is_no_older, is_rating_of }
import ./state { ReviewKey, State }

const reviews_per_rating = 5

// Returns the reviews that a hostel's rating comes from, in the order of their keys and not of
// their nights, which are private. Every plan asks this of every hostel, so it only looks further
// back if hidden reviews leave it short.
pub fn counted_reviews(db: State, hostel_id: Str) -> List<ReviewKey> {
  claim are_latest_five(db, hostel_id, result)
  claim every i in 1..result.size { result[i - 1] <= result[i] }

  var depth = reviews_per_rating
  loop {
    latest = latest_reviews(db, hostel_id, depth)
    counted = first_five_unhidden(db, latest)
    if counted.size == reviews_per_rating or latest.size < depth { return counted.sorted() }
    depth *= 2
  }
}

fn latest_reviews(db: State, hostel_id: Str, count: Int) -> List<ReviewKey> {
  claim every key in result { key.0 == hostel_id and db.review(key) is not none }
  claim is_latest_first(db, result)
  claim every other: ReviewKey {
    if other.0 == hostel_id and db.review(other) is not none and not result.has(other) {
      result.size >= count and every key in result { is_no_older(db, key, other) }
    }
  }

  db.all_reviews().all_by(it => it.recency).under(hostel_id).reversed().limit(count).keys()
}

spec fn is_latest_first(db: State, keys: [ReviewKey]) -> Bool {
  every j in 0..keys.size {
    every i in 0..j { is_no_older(db, keys[i], keys[j]) }
  }
}

fn first_five_unhidden(db: State, latest: [ReviewKey]) -> List<ReviewKey> {
  proved require is_latest_first(db, latest)
  claim result.size <= 5
  claim every key in result { latest.has(key) and not db.hidings.has(key) }
  claim every j in 0..result.size {
    every i in 0..j { result[i] != result[j] }
  }

  claim every other in latest {
    if not db.hidings.has(other) and not result.has(other) {
      result.size == 5 and every key in result { is_no_older(db, key, other) }
    }
  }

  var counted = List<ReviewKey>()
  for done, key in latest {
    invariant counted.size < 5
    invariant every key in counted { latest[..done].has(key) and not db.hidings.has(key) }
    invariant every j in 0..counted.size {
      every i in 0..j { counted[i] != counted[j] }
    }

    invariant every other in latest[..done] { db.hidings.has(other) or counted.has(other) }

    // The index lists a review once, but the store doesn't promise that to a proof.
    if db.hidings.has(key) or counted.has(key) { continue }
    counted.push(key)
    if counted.size == reviews_per_rating { break }
  }

  counted
}

pub fn of_hostel(db: State, hostel_id: Str) -> Rating? {
  claim is_rating_of(db, hostel_id, result)
  claim is_average_of(db, counted_reviews(db, hostel_id), result)

  stars = counted_reviews(db, hostel_id).map(key => {
    (db.all_reviews().get(key) else panic("the index has just listed it")).verdict.stars
  })

  average(stars)
}

// Averages of up to five reviews are at least 0.05 apart, so rounding them to two places never
// makes a tie or changes their order.
pub proof fn rounding_keeps_order(
  a: Rating,
  a_total: Int,
  a_count: Int,
  b: Rating,
  b_total: Int,
  b_count: Int,
) {
  require a_count <= 5 and is_average(a, a_total, a_count)
  require b_count <= 5 and is_average(b, b_total, b_count)
  claim (a < b) == (a_total * b_count < b_total * a_count)
}

fn average(stars: [Stars]) -> Rating? {
  require stars.size <= reviews_per_rating
  claim is_average(result, stars.sum(n => Int(n)), stars.size)

  if stars.is_empty() { return none }
  total = stars.sum(n => Int(n))
  some(Rating.units((200 * total + stars.size) / (2 * stars.size)))
}

expect average([]) is none
expect average([4, 5, 5]) == 4.67
expect average([4, 4, 5]) == 4.33
expect average([4, 4, 4, 5]) == 4.25
expect average([1, 1, 1, 1, 1]) == 1
