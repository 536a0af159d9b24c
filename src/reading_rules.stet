// Who may read which review, and in what order, in terms of the stored rows. None of this runs.
import ./state { ReviewKey, State }

// The later month comes first, and then the review that was given its night later. The night itself
// plays no part, or a walker could find another's by moving their own review past it.
pub spec fn are_in_shown_order(db: State, keys: [ReviewKey]) -> Bool {
  every j in 0..keys.size { every i in 0..j { may_come_before(db, keys[i], keys[j]) } }
}

pub spec fn may_come_before(db: State, key: ReviewKey, other_key: ReviewKey) -> Bool {
  db.reviews.row(key) is some(review)
    and db.reviews.row(other_key) is some(other)
    and (review.verdict.night.year, review.verdict.night.month, review.dated)
      >= (other.verdict.night.year, other.verdict.night.month, other.dated)
}
