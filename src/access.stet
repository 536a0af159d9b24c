// Who may see and do what. Queries and mutations ask these functions, and don't test the user
// themselves. An export that takes `Staff` is for volunteers and admins only.
import calls
import server/backend { Staff, Tx, User }
import server/private_rows
import ./reading_rules { are_in_shown_order }
import ./roles { Role }
import ./state { Review, ReviewKey, State, Walk }
import ./walk_rules { saved_walk }

pub fn is_volunteer(user: User) -> Bool { user.role >= Role.volunteer.rank() }

// ## A walker's own reviews
// Only its author is sent a review's exact night, which says where they slept and when.

pub fn own_review(db: State, user: User, hostel_id: Str) -> Review? {
  db.reviews.get((hostel_id, user.id))
}

pub fn own_reviews(db: State, user: User) -> List<(ReviewKey, Review)> {
  db.reviews.all_with_key(it => it.author, user.id).to_list()
}

// ## Other people's reviews

// Whoever is reading reviews. A visitor has no id.
pub type Reader { id: Text?, pub readonly is_volunteer: Bool }

pub fn Reader.of(user: User?) -> Reader {
  Reader { id: user?.id, is_volunteer: user is some(known) and is_volunteer(known) }
}

pub fn Reader.of_staff(staff: Staff) -> Reader { Reader { id: staff.id, is_volunteer: true } }

// The rules go by the transaction's user, so a change that's to be proved has to as well.
pub fn Reader.of_change(tx: Tx) -> Reader {
  Reader { id: tx.user_id, is_volunteer: tx.role >= Role.volunteer.rank() }
}

pub fn Reader.may_moderate(self, key: ReviewKey) -> Bool { @is_volunteer and @id != key.1 }

fn Reader.may_read(self, db: State, key: ReviewKey) -> Bool {
  @is_volunteer or @id == key.1 or not db.hidings.has(key)
}

pub fn review(db: State, reader: Reader, key: ReviewKey) -> Review {
  // A hidden review is given only to its author and to volunteers.
  claim if succeeds and db.hidings.has(key) { reader.is_volunteer or reader.id == key.1 }

  if reader.may_read(db, key) and db.reviews.get(key) is some(found) { return found }
  fail calls.not_found("That review is no longer there.")
}

// Returns the reviews of a hostel that this person may read, with the latest month first.
pub fn readable_reviews(db: State, reader: Reader, hostel_id: Str) -> List<ReviewKey> {
  claim are_in_shown_order(db, result)

  keys = db.reviews.all().under(hostel_id).keys().filter(key => reader.may_read(db, key))
  prove every key in keys { db.reviews.row(key) is not none }
  oldest_first = keys.sorted_by(key => place_in_list(db, key))
  prove every key in oldest_first { db.reviews.row(key) is not none }
  prove every j in 0..oldest_first.size { every i in 0..j { place_in_list(db, oldest_first[i]) <= place_in_list(db, oldest_first[j]) } }
  prove every j in 0..oldest_first.size { every i in 0..j { reading_rules.may_come_before(db, oldest_first[j], oldest_first[i]) } }
  oldest_first.reversed()
}

fn place_in_list(db: State, key: ReviewKey) -> (Int, Int, Text) {
  db.reviews.read(key, review => (review.verdict.night.year, review.verdict.night.month, copy review.dated))
    else panic("the table has just listed it")
}

pub fn review_to_moderate(db: State, reader: Reader, key: ReviewKey) -> Review {
  if not reader.may_moderate(key) {
    fail calls.forbidden("Only another volunteer can hide or restore your own review.")
  }

  review(db, reader, key)
}

// ## Saved walks

pub fn own_walk_ids(db: State, user: User) -> List<Text> {
  db.walks.all().under(user.id).keys().map(key => key.1)
}

// This is the only function that can look inside a saved walk.
pub fn own_walk(db: State, user: User, id: Str) -> Walk {
  claim if succeeds { db.walks.row((user.id, id))?.owner == user.id }
  claim if succeeds { saved_walk(db, user.id, id) == result } else { saved_walk(db, user.id, id) is none }

  if db.walks.get((user.id, id)) is some(stored)
      and stored.read(private_rows.read_as(user.id)) is some(walk) {
    return walk
  }

  fail calls.not_found("That isn't one of your walks. It may have been deleted.")
}
