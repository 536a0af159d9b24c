// Reviews as other people read them.
import time
import server/backend { User }
import ../share/listing { Reason }
import ../share/review { Stars }
import ../share/route { Rating }
import ./access
import ./access { Reader }
import ./account
import ./paging { Position }
import ./rating_rules { are_latest_five, is_average_of }
import ./ratings
import ./reading_rules { are_in_shown_order, may_be_read_by }
import ./state { ReviewKey, State }

// It has the month and not the night, so that it's harder to follow a walker along the route.
pub data PublicReview {
  hostel_id: Text,
  author_id: Text,
  author: Text,
  stars: Stars,
  month: time.YearMonth,
  comment: Text,
  hidden: Hidden?,
  may_moderate: Bool,
}

// Only volunteers are told which of them hid a review.
pub data Hidden { reason: Reason, volunteer: Text?, is_edited_since: Bool }

// `counted` has the reviews that make up the rating, and `others` one page of the rest.
pub data HostelReviews {
  rating: Rating?,
  counted: List<PublicReview>,
  others: List<PublicReview>,
  position: Position,
}

spec fn keys_of(shown: [PublicReview]) -> [ReviewKey] {
  shown.map(it => (it.hostel_id, it.author_id))
}

spec fn is_as_written(db: State, shown: PublicReview) -> Bool {
  db.review((shown.hostel_id, shown.author_id)) is some(stored)
    and shown.stars == stored.verdict.stars
    and shown.month == stored.verdict.night.year_month()
    and shown.comment == stored.verdict.comment
}

spec fn may_be_shown(db: State, user: User?, hostel_id: Str, shown: PublicReview) -> Bool {
  shown.hostel_id == hostel_id
    and may_be_read_by(db, user, (hostel_id, shown.author_id))
    and is_as_written(db, shown)
}

export query of_hostel(
  user: User?,
  db: State,
  hostel_id: Text,
  page: Int,
) -> HostelReviews by anyone {
  claim succeeds
    and (every shown in result.counted { may_be_shown(db, user, hostel_id, shown) })
    and (every shown in result.others { may_be_shown(db, user, hostel_id, shown) })

  // The reviews that are shown as counting are the five latest, and the rating is their average.
  claim if succeeds {
    any five: List<ReviewKey> {
      are_latest_five(db, hostel_id, five)
        and is_average_of(db, five, result.rating)
        and (every key in five { keys_of(result.counted).has(key) })
        and every key in keys_of(result.counted) { five.has(key) }
    }
  }

  claim if succeeds {
    are_in_shown_order(db, keys_of(result.counted))
      and are_in_shown_order(db, keys_of(result.others))
  }

  reader = Reader.of(user)
  latest_five = ratings.counted_reviews(db, hostel_id)
  readable = access.readable_reviews(db, reader, hostel_id)
  counted = readable.filter(key => latest_five.has(key))
  prove every key in latest_five { counted.has(key) }
  (others, position) = paging.one_page(readable.filter(key => not latest_five.has(key)), page)
  prove are_in_shown_order(db, counted) and are_in_shown_order(db, others)
  HostelReviews {
    rating: ratings.of_hostel(db, hostel_id),
    counted: all_as_read_by(db, reader, counted),
    others: all_as_read_by(db, reader, others),
    position,
  }
}

fn all_as_read_by(db: State, reader: Reader, keys: [ReviewKey]) -> List<PublicReview> {
  claim succeeds == every key in keys { reader.is_allowed(db, key) }
  claim if succeeds {
    keys_of(result) == keys and every shown in result { is_as_written(db, shown) }
  }

  keys.map(key => as_read_by(db, reader, key))
}

pub fn as_read_by(db: State, reader: Reader, key: ReviewKey) -> PublicReview {
  claim succeeds == reader.is_allowed(db, key)
  claim if succeeds {
    (result.hostel_id, result.author_id) == key and is_as_written(db, result)
  }

  (hostel_id, author_id) = key
  review = access.review(db, reader, key)
  PublicReview {
    hostel_id,
    author_id,
    author: account.name_of(db, author_id),
    stars: review.stars,
    month: review.month,
    comment: review.comment,
    hidden: db.hidings.get(key).map(hiding => Hidden {
      reason: hiding.reason,
      volunteer: if reader.is_volunteer { account.name_of(db, hiding.volunteer_id) } else { none },
      is_edited_since: hiding.is_outdated_by(review.revision),
    }),
    may_moderate: reader.may_moderate(author_id),
  }
}
