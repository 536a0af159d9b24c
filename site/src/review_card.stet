// One person's review, as others see it.
import avatar { Avatar }
import locale
import ../../src/reviews { PublicReview }
import ./rating_parts { StarRow }

pub view ReviewCard(review: PublicReview) {
  <article class="review">
    <Avatar name={review.author}/>
    <div>
      <p class="byline">
        <strong>{review.author}</strong>
        <StarRow stars={review.stars}/>
        <small class="muted">"{locale.month_name(review.month.month)} {review.month.year}"</small>
      </p>
      if not review.comment.is_blank() { <p class="written">{review.comment}</p> }
    </div>
  </article>
}
