// Reviews as other people read them.
import time
import server/backend { User }
import ../share/listing { Reason }
import ../share/review { Stars }
import ../share/route { Rating }
import ./access
import ./access { Reader }
import ./account
import ./paging { Position }
import ./ratings
import ./reading_rules { are_in_shown_order }
import ./state { ReviewKey, State }

// It has the month and not the night, so that a stranger can't follow a walker along the route.
pub data PublicReview {
  hostel_id: Text,
  author_id: Text,
  author: Text,
  stars: Stars,
  month: time.YearMonth,
  comment: Text,
  hidden: Hidden?,
  may_moderate: Bool,
}

// Only volunteers are told which of them hid a review.
pub data Hidden { reason: Reason, volunteer: Text?, is_edited_since: Bool }

// `counted` has the reviews that make up the rating, and `others` one page of the rest.
pub data HostelReviews {
  rating: Rating?,
  counted: List<PublicReview>,
  others: List<PublicReview>,
  position: Position,
}

spec fn keys_of(shown: [PublicReview]) -> [ReviewKey] {
  shown.map(it => (it.hostel_id, it.author_id))
}

export query of_hostel(
  user: User?,
  db: State,
  hostel_id: Text,
  page: Int,
) -> HostelReviews by anyone {
  claim if succeeds {
    are_in_shown_order(db, keys_of(result.counted))
      and are_in_shown_order(db, keys_of(result.others))
  }

  reader = Reader.of(user)
  latest_five = ratings.counted_reviews(db, hostel_id)
  readable = access.readable_reviews(db, reader, hostel_id)
  counted = readable.filter(key => latest_five.has(key))
  (others, position) = paging.one_page(readable.filter(key => not latest_five.has(key)), page)
  HostelReviews {
    rating: ratings.of_hostel(db, hostel_id),
    counted: counted.map(key => as_read_by(db, reader, key)),
    others: others.map(key => as_read_by(db, reader, key)),
    position,
  }
}

pub fn as_read_by(db: State, reader: Reader, key: ReviewKey) -> PublicReview {
  (hostel_id, author_id) = key
  review = access.review(db, reader, key)
  PublicReview {
    hostel_id,
    author_id,
    author: account.name_of(db, author_id),
    stars: review.verdict.stars,
    month: review.verdict.night.year_month(),
    comment: review.verdict.comment,
    hidden: db.hidings.get(key).map(hiding => Hidden {
      reason: hiding.reason,
      volunteer: if reader.is_volunteer { account.name_of(db, hiding.volunteer_id) } else { none },
      is_edited_since: hiding.is_outdated_by(review),
    }),
    may_moderate: reader.may_moderate(key),
  }
}
