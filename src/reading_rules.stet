// Who may read which review, and in what order, in terms of the stored rows. None of this runs.
import server/backend { User }
import ./roles { Role }
import ./state { ReviewKey, State }

// A hidden review can be read only by its author and by volunteers. A visitor is none.
pub spec fn may_be_read_by(db: State, user: User?, key: ReviewKey) -> Bool {
  db.review(key) is not none
    and (db.hidings.row(key) is none
      or (user is some(known) and (known.id == key.1 or known.role >= Role.volunteer.rank())))
}

pub spec fn is_unhidden_review_by(db: State, author_id: Str, key: ReviewKey) -> Bool {
  key.1 == author_id and db.review(key) is not none and db.hidings.row(key) is none
}

// The later month comes first, and then the review that was given its night later. The night itself
// plays no part, or a walker could find another's by moving their own review past it.
pub spec fn are_in_shown_order(db: State, keys: [ReviewKey]) -> Bool {
  every j in 0..keys.size {
    every i in 0..j { may_come_before(db, keys[i], keys[j]) }
  }
}

pub spec fn may_come_before(db: State, key: ReviewKey, other_key: ReviewKey) -> Bool {
  db.review(key) is some(review)
    and db.review(other_key) is some(other)
    and (review.verdict.night.year, review.verdict.night.month, review.dated)
      >= (other.verdict.night.year, other.verdict.night.month, other.dated)
}
