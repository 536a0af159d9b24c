// Reviews as other people read them.
import time
import server/backend { User }
import ../share/review { Stars }
import ../share/route { Rating }
import ./access
import ./account
import ./ratings
import ./state { ReviewKey, State }

// It has the month and not the night, so that a stranger can't follow a walker along the route.
pub data PublicReview {
  hostel_id: Text,
  author_id: Text,
  author: Text,
  stars: Stars,
  month: time.YearMonth,
  comment: Text,
}

// `counted` has the reviews that make up the rating, and `others` one page of the rest.
pub data HostelReviews {
  rating: Rating?,
  counted: List<PublicReview>,
  others: List<PublicReview>,
  page: Size,
  page_count: Size,
}

const page_size = 20

export query of_hostel(
  user: User?,
  db: State,
  hostel_id: Text,
  page: Int,
) -> HostelReviews by anyone {
  counted = ratings.counted_reviews(db, hostel_id)
  others = access.readable_reviews(db, user, hostel_id).filter(key => not counted.has(key))
  page_count = max(1, others.size.ceil_div(page_size))
  shown_page = page.clamp(1, page_count)
  first = (shown_page - 1) * page_size

  HostelReviews {
    rating: ratings.of_hostel(db, hostel_id),
    counted: counted.map(key => public_review(db, key)),
    others: others[first..min(first + page_size, others.size)].map(key => public_review(db, key)),
    page: shown_page,
    page_count,
  }
}

fn public_review(db: State, key: ReviewKey) -> PublicReview {
  (hostel_id, author_id) = key
  verdict = (db.reviews.get(key) else panic("an index has just listed it")).verdict
  PublicReview {
    hostel_id,
    author_id,
    author: account.name_of(db, author_id),
    stars: verdict.stars,
    month: verdict.night.year_month(),
    comment: verdict.comment,
  }
}
