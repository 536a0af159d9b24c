// Who may see and do what. Queries and mutations ask these functions, and don't test the user
// themselves. An export that takes `Staff` is for volunteers and admins only.
import calls
import time
import server/backend { Staff, Tx, User }
import server/private_rows
import ../share/review { Stars }
import ./reading_rules { are_in_shown_order, is_unhidden_review_by }
import ./roles { Role }
import ./state { Review, ReviewKey, State, Walk }
import ./walk_rules { saved_walk }

pub fn is_volunteer(user: User) -> Bool { user.role >= Role.volunteer.rank() }

// ## A walker's own reviews
// Only its author is sent a review's exact night, which says where they slept and when.

pub fn own_review(db: State, user: User, hostel_id: Str) -> Review? {
  claim result == db.review((hostel_id, user.id))

  db.all_reviews().get((hostel_id, user.id))
}

pub fn own_reviews(db: State, user: User) -> List<(ReviewKey, Review)> {
  claim every (key, review) in result { key.1 == user.id and db.review(key) == review }

  db.all_reviews().all_with_key(it => it.author, user.id).to_list()
}

// ## Other people's reviews

// Whoever is reading reviews. A visitor has no id.
pub type Reader { id: Text?, pub readonly is_volunteer: Bool }

pub fn Reader.of(user: User?) -> Reader {
  claim result.id == user?.id
  claim result.is_volunteer == (user is some(known) and known.role >= Role.volunteer.rank())

  Reader { id: user?.id, is_volunteer: user is some(known) and is_volunteer(known) }
}

pub fn Reader.of_staff(staff: Staff) -> Reader { Reader { id: staff.id, is_volunteer: true } }

// The rules go by the transaction's user, so a change that's to be proved has to as well.
pub fn Reader.of_change(tx: Tx) -> Reader {
  claim result.id == tx.user_id and result.is_volunteer == (tx.role >= Role.volunteer.rank())

  Reader { id: tx.user_id, is_volunteer: tx.role >= Role.volunteer.rank() }
}

pub fn Reader.may_moderate(self, author_id: Str) -> Bool { @is_volunteer and @id != author_id }

fn Reader.check_may_moderate(self, author_id: Str) {
  if not @may_moderate(author_id) {
    fail calls.forbidden("Only another volunteer can hide or restore your own review.")
  }
}

fn Reader.may_read(self, db: State, key: ReviewKey) -> Bool {
  @is_volunteer or @id == key.1 or not db.hidings.has(key)
}

// A hidden review is given only to its author and to volunteers.
pub spec fn Reader.is_allowed(self, db: State, key: ReviewKey) -> Bool {
  db.review(key) is not none and (db.hidings.row(key) is none or @is_volunteer or @id == key.1)
}

// As much of a review as anyone but its author is given. It has the month and not the night.
pub data SharedReview { stars: Stars, month: time.YearMonth, comment: Text, revision: Text }

pub fn find_review(db: State, reader: Reader, key: ReviewKey) -> SharedReview? {
  claim (result is not none) == reader.is_allowed(db, key)
  claim if result is some(shared) {
    db.review(key) is some(stored)
      and shared == SharedReview {
        stars: stored.verdict.stars,
        month: stored.verdict.night.year_month(),
        comment: stored.verdict.comment,
        revision: stored.revision,
      }
  }

  if not reader.may_read(db, key) { return none }
  Review { verdict, revision, .. } = try db.all_reviews().get(key)
  SharedReview {
    stars: verdict.stars,
    month: verdict.night.year_month(),
    comment: verdict.comment,
    revision,
  }
}

pub fn review(db: State, reader: Reader, key: ReviewKey) -> SharedReview {
  claim succeeds == reader.is_allowed(db, key)

  find_review(db, reader, key) else fail calls.not_found("That review is no longer there.")
}

// Returns the reviews of a hostel that this person may read, with the latest month first.
pub fn readable_reviews(db: State, reader: Reader, hostel_id: Str) -> List<ReviewKey> {
  claim are_in_shown_order(db, result)
  claim every key in result { key.0 == hostel_id and reader.is_allowed(db, key) }
  claim every key: ReviewKey {
    if key.0 == hostel_id and reader.is_allowed(db, key) { result.has(key) }
  }

  keys = db.all_reviews().all().under(hostel_id).keys().filter(key => reader.may_read(db, key))
  prove every key in keys { db.review(key) is not none }
  oldest_first = keys.sorted_by(key => place_in_list(db, key))

  // The sort keeps just those reviews, and its order is the reverse of the one that's shown.
  prove every key in oldest_first { db.review(key) is not none }
  prove every j in 0..oldest_first.size {
    every i in 0..j {
      place_in_list(db, oldest_first[i]) <= place_in_list(db, oldest_first[j])
    }
  }

  prove every j in 0..oldest_first.size {
    every i in 0..j {
      reading_rules.may_come_before(db, oldest_first[j], oldest_first[i])
    }
  }

  oldest_first.reversed()
}

fn place_in_list(db: State, key: ReviewKey) -> (Int, Int, Text) {
  db.all_reviews().read(
    key,
    review => (review.verdict.night.year, review.verdict.night.month, copy review.dated),
  ) else panic("the table has just listed it")
}

// These two count hidden reviews, so they take a Staff, which only a volunteer's request has.

// Returns every review, with the one that was written or changed most recently first.
pub fn newest_reviews(db: State, _: Staff) -> List<ReviewKey> {
  db.all_reviews().all_by(it => it.revision).reversed().keys()
}

pub fn has_reviews(db: State, _: Staff, hostel_id: Str) -> Bool {
  db.all_reviews().count_under(hostel_id) > 0
}

pub fn review_to_moderate(db: State, reader: Reader, key: ReviewKey) -> SharedReview {
  reader.check_may_moderate(key.1)
  review(db, reader, key)
}

// Returns every review by that account which isn't hidden yet.
pub fn reviews_to_hide(db: State, reader: Reader, author_id: Str) -> List<ReviewKey> {
  claim succeeds == (reader.is_volunteer and reader.id != author_id)
  claim if succeeds {
    every key: ReviewKey { result.has(key) == is_unhidden_review_by(db, author_id, key) }
  }

  reader.check_may_moderate(author_id)
  written = db.all_reviews().all_with_key(it => it.author, author_id).keys()
  written.filter(key => not db.hidings.has(key))
}

// A removed hostel takes its hidings with it, even those of reviews that have been deleted.
pub fn check_may_remove_hostel(db: State, tx: Tx, hostel_id: Str) {
  if db.hidings.has((hostel_id, tx.user_id)) {
    fail calls.forbidden(
      "A review of yours was hidden at this hostel, so another volunteer has to remove it."
    )
  }
}

// ## Saved walks

pub fn own_walk_ids(db: State, user: User) -> List<Text> {
  db.walks.all().under(user.id).keys().map(key => key.1)
}

// This is the only function that can look inside a saved walk.
pub fn own_walk(db: State, user: User, id: Str) -> Walk {
  claim if succeeds { db.walks.row((user.id, id))?.owner == user.id }
  claim if succeeds {
    saved_walk(db, user.id, id) == result
  } else {
    saved_walk(db, user.id, id) is none
  }

  if db.walks.get((user.id, id)) is some(stored)
      and stored.read(private_rows.read_as(user.id)) is some(walk) {
    return walk
  }

  fail calls.not_found("That isn't one of your walks. It may have been deleted.")
}
