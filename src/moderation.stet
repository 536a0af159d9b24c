// Hiding and restoring reviews. Nothing here touches a review itself.
import calls { Seen }
import server/backend { Staff, Tx }
import ../share/listing { Details, Reason }
import ./access
import ./hostels
import ./paging { Position }
import ./reading_rules { is_unhidden_review_by }
import ./reviews { PublicReview }
import ./roles { Role }
import ./state { Hiding, ReviewKey, State }

// `edited` is for hidden reviews that their authors have changed since, and may have mended.
pub type Shelf = newest | hidden | edited

pub data Listed { hostel: Text, town: Text, review: PublicReview }
pub data Queue { reviews: List<Listed>, position: Position, edited_count: Int }

// The review that was written or changed most recently comes first.
export query queue(staff: Staff, db: State, shelf: Shelf, page: Int) -> Queue {
  (reader, newest_first) = (access.Reader.of_staff(staff), access.newest_reviews(db, staff))
  (keys, position) =
    paging.one_page(newest_first.filter(key => is_on(db, reader, shelf, key)), page)
  Queue {
    reviews: keys.map(key => {
      Details { name, town, .. } = hostels.listing_of(db, key.0).details
      Listed { hostel: name, town, review: reviews.as_read_by(db, reader, key) }
    }),
    position,
    edited_count: db.hidings.all().keys().count(key => is_on(db, reader, :edited, key)),
  }
}

fn is_on(db: State, reader: access.Reader, shelf: Shelf, key: ReviewKey) -> Bool {
  match shelf {
    :newest => true
    :hidden => db.hidings.has(key)
    :edited => db.hidings.get(key) is some(hiding)
      and access.find_review(db, reader, key) is some(review)
      and hiding.is_outdated_by(review.revision)
  }
}

// Hiding a review again records that its latest edit has been read.
export mutation hide(
  _: Staff,
  edit db: State,
  edit tx: Tx,
  seen: Seen<PublicReview>,
  reason: Reason,
) {
  spec meant = (seen.value.hostel_id, seen.value.author_id)
  claim if succeeds { db.hidings.row(meant)?.reason == reason }
  claim db.hidings.differs_only_at(old db.hidings, meant)

  key = (seen.value.hostel_id, seen.value.author_id)
  reader = access.Reader.of_change(tx)
  review = access.review_to_moderate(db, reader, key)
  seen.check_unchanged(reviews.as_read_by(db, reader, key))
  db.hidings.put(key, Hiding { reason, volunteer_id: tx.user_id, revision: review.revision })
}

// Says how many reviews `hide_all` would hide now.
export query count_unhidden(staff: Staff, db: State, author_id: Text) -> Int {
  access.reviews_to_hide(db, access.Reader.of_staff(staff), author_id).size
}

// Returns how many it hid. It takes no Seen, or a walker could hold it off by going on writing.
export mutation hide_all(
  _: Staff,
  edit db: State,
  edit tx: Tx,
  author_id: Text,
  reason: Reason,
) -> Int {
  claim succeeds == (old tx.role >= Role.volunteer.rank() and old tx.user_id != author_id)

  // Each is hidden just as `hide` would hide it, and every other hiding stays as it was.
  claim if succeeds {
    every key: ReviewKey {
      if is_unhidden_review_by(old db, author_id, key) {
        db.hidings.row(key) is some(hiding)
          and hiding.reason == reason
          and hiding.volunteer_id == old tx.user_id
          and hiding.revision == db.review(key)?.revision
      } else {
        db.hidings.row(key) == old db.hidings.row(key)
      }
    }
  }

  // No review is rewritten, and nobody else's is hidden or restored.
  claim every key: ReviewKey {
    db.review(key) == (old db).review(key)
      and (key.1 == author_id or db.hidings.row(key) == old db.hidings.row(key))
  }

  reader = access.Reader.of_change(tx)
  keys = access.reviews_to_hide(db, reader, author_id)
  for key in keys {
    review = access.review(db, reader, key)
    db.hidings.put(key, Hiding { reason, volunteer_id: tx.user_id, revision: review.revision })
  }

  keys.size
}

export mutation restore(_: Staff, edit db: State, edit tx: Tx, seen: Seen<PublicReview>) {
  spec meant = (seen.value.hostel_id, seen.value.author_id)
  claim if succeeds { db.hidings.row(meant) is none }
  claim db.hidings.differs_only_at(old db.hidings, meant)

  key = (seen.value.hostel_id, seen.value.author_id)
  reader = access.Reader.of_change(tx)
  _ = access.review_to_moderate(db, reader, key)
  seen.check_unchanged(reviews.as_read_by(db, reader, key))
  db.hidings.remove(key)
}
