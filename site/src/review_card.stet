// One person's review, as others see it, with the buttons that a volunteer has for it.
import avatar { Avatar }
import calls
import icons { Icon }
import locale
import widgets/toasts
import ../../src/moderation
import ../../src/reviews { PublicReview }
import ./form_parts { Field, FormButtons, FormDialog }
import ./rating_parts { StarRow }

pub view ReviewCard(review: PublicReview) {
  <article class="review">
    <Avatar name={review.author}/>
    <div>
      <p class="byline">
        <strong>{review.author}</strong>
        <StarRow stars={review.stars}/>
        <small class="muted">"{locale.month_name(review.month.month)} {review.month.year}"</small>
      </p>
      if not review.comment.is_blank() { <p class="written">{review.comment}</p> }
      if review.hidden is some(hidden) {
        <HiddenNotice reason={hidden.reason} volunteer={hidden.volunteer}/>
      }
    </div>
    if review.may_moderate { <ModerationButtons review={review}/> }
  </article>
}

pub view HiddenNotice(reason: Str, volunteer: Text? = none) {
  <p class="alert warning">
    <Icon name={icons.eye_off}/>
    <span class="written">"Hidden by {volunteer else "a volunteer"}: {reason}"</span>
  </p>
}

view ModerationButtons(review: PublicReview) {
  live decision = calls.deciding_on(review)
  live whose = "{review.author}'s review"
  var is_asking = false

  <div class="row moderate">
    if review.hidden is some(hidden) {
      <button
        class="small"
        aria-label="Restore {@whose}"
        on.click={await Server.moderation.restore(@decision.seen)}
      >
        "Restore"
      </button>
      if hidden.is_edited_since {
        <button
          class="small ghost"
          aria-label="Keep {@whose} hidden"
          on.click={await Server.moderation.hide(@decision.seen, hidden.reason)}
        >
          "Keep hidden"
        </button>
      }
    } else {
      <button class="small ghost" aria-label="Hide {@whose}" on.click={@is_asking = true}>
        <Icon name={icons.eye_off}/>"Hide"
      </button>
    }
    <HideAllButton author_id={review.author_id} author={review.author}/>
    if @is_asking {
      <FormDialog title="Hide {@whose}" on.close={@is_asking = false}>
        <form
          on.submit={
            await Server.moderation.hide(@decision.seen, form)
            @is_asking = false
          }
        >
          <blockquote class="written">
            <StarRow stars={review.stars}/>" {review.comment}"
          </blockquote>
          <Field label="Why? Its author will see this." name="reason" required autofocus/>
          <FormButtons submit="Hide the review" on.cancel={@is_asking = false}/>
        </form>
      </FormDialog>
    }
  </div>
}

view HideAllButton(author_id: Text, author: Text) {
  var is_open = false

  <button
    class="small ghost"
    aria-label="Hide all by this walker, {author}"
    on.click={@is_open = true}
  >
    "Hide all by this walker"
  </button>
  if @is_open {
    <FormDialog title="Hide all by {author}" on.close={@is_open = false}>
      <HideAllForm author_id={author_id} on.close={@is_open = false}/>
    </FormDialog>
  }
}

view HideAllForm(author_id: Text, on.close) {
  live count = Server.moderation.count_unhidden(author_id)

  <form
    on.submit={
      hidden = await Server.moderation.hide_all(author_id, form)
      toasts.show("Hid {hidden.with_noun("review", "reviews")}.", kind: :success)
      on.close()
    }
  >
    <p role="status">
      match @count {
        none => "Counting their reviews…"
        some(0) => "All of their reviews are already hidden."
        some(
          count
        ) => "This hides {count.with_noun("review", "reviews")}. Reviews are restored one at a time."
      }
    </p>
    <Field label="Why? The walker will see this." name="reason" required autofocus/>
    <FormButtons submit="Hide them all" can_submit={(@count else 0) > 0} on.cancel={on.close()}/>
  </form>
}
