// What the brief means by a rating, in terms of the stored rows. None of this runs, and none of it
// uses the index, the constants or the helpers of ratings.stet.
import ../share/route { Rating }
import ./state { ReviewKey, State }

pub spec fn is_unhidden_review_of(db: State, hostel_id: Str, key: ReviewKey) -> Bool {
  key.0 == hostel_id and db.review(key) is not none and db.hidings.row(key) is none
}

// The later review is the one of the later night, or else the one that was given its night later.
pub spec fn is_no_older(db: State, key: ReviewKey, other_key: ReviewKey) -> Bool {
  db.review(key) is some(review)
    and db.review(other_key) is some(other)
    and (review.verdict.night > other.verdict.night
      or (review.verdict.night == other.verdict.night and review.dated >= other.dated))
}

// These are up to five different reviews of the hostel, and none is hidden. Another that isn't
// hidden is only left out if there are five, and it's no later than any of them.
pub spec fn are_latest_five(db: State, hostel_id: Str, keys: [ReviewKey]) -> Bool {
  keys.size <= 5
    and (every key in keys { is_unhidden_review_of(db, hostel_id, key) })
    and (every j in 0..keys.size {
      every i in 0..j { keys[i] != keys[j] }
    })
    and every other: ReviewKey {
      if is_unhidden_review_of(db, hostel_id, other) and not keys.has(other) {
        keys.size == 5 and every key in keys { is_no_older(db, key, other) }
      }
    }
}

pub spec fn stars_of(db: State, key: ReviewKey) -> Int { db.review(key)?.verdict.stars else 0 }

// A rating is within half a hundredth of the true average, and there's none without a review.
pub spec fn is_average(rating: Rating?, total: Int, count: Int) -> Bool {
  match rating {
    none => count == 0
    some(average) => count > 0 and 2 * (average.units * count - 100 * total).abs() <= count
  }
}

pub spec fn is_average_of(db: State, keys: [ReviewKey], rating: Rating?) -> Bool {
  is_average(rating, keys.sum(key => stars_of(db, key)), keys.size)
}

pub spec fn is_rating_of(db: State, hostel_id: Str, rating: Rating?) -> Bool {
  any keys: List<ReviewKey> {
    are_latest_five(db, hostel_id, keys) and is_average_of(db, keys, rating)
  }
}
