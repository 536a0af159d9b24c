// The part of a hostel's screen where a walker writes, changes or deletes their review.
import calls
import editing { Draft }
import icons { Icon }
import locale
import time
import widgets/dialog
import ../../share/review { Verdict }
import ../../src/my_reviews
import ./form_parts { DateField, FormButtons }
import ./rating_parts { StarRow }

// `night` is the one to suggest.
pub view NewReviewForm(hostel_id: Text, night: time.Date) {
  var draft = Draft<Verdict>.blank().preset((edit new) => new.night.set(night))

  <form
    edits={edit @draft}
    key={hostel_id}
    on.submit={
      await Server.my_reviews.add(hostel_id, form)
      form.reset()
    }
  >
    <VerdictFields verdict={edit @draft}/>
    <footer><button class="primary">"Post review"</button></footer>
  </form>
}

pub view OwnReview(hostel_id: Text, verdict: Verdict) {
  live decision = calls.deciding_on(verdict)
  var is_editing = false

  action delete() {
    skip if running

    if await dialog.confirm("Delete your review?", accept: "Delete it", is_destructive: true) {
      await Server.my_reviews.delete(hostel_id, @decision.seen)
    }
  }

  if @is_editing {
    <ReviewEditor hostel_id={hostel_id} verdict={verdict} on.close={@is_editing = false}/>
  } else {
    <OwnVerdict verdict={verdict}/>
    <div class="row">
      <button on.click={@is_editing = true}>"Change review"</button>
      <button class="ghost" on.click={delete()}>"Delete review"</button>
    </div>
  }
}

pub view OwnVerdict(verdict: Verdict) {
  <p class="byline">
    <StarRow stars={verdict.stars}/>
    <small class="muted">"Night of {locale.date(verdict.night)}"</small>
  </p>
  if not verdict.comment.is_blank() { <p class="written">{verdict.comment}</p> }
}

view ReviewEditor(hostel_id: Text, verdict: Verdict, on.close) {
  var draft = Draft.of(verdict)

  <form
    edits={edit @draft}
    key={hostel_id}
    on.submit={
      await Server.my_reviews.update(hostel_id, form)
      on.close()
    }
  >
    <VerdictFields verdict={edit @draft}/>
    <FormButtons submit="Save review" on.cancel={on.close()}/>
  </form>
}

const star_words: [Str] = [
  "Never again", "A bad night", "It did the job", "A good night", "Worth the walk",
]

view VerdictFields(edit verdict: Draft<Verdict>) {
  live chosen = @verdict.stars.value() else 0

  <fieldset class="star-picker">
    <legend>"How was your night?"</legend>
    for n in 1..=5 {
      <label>
        <input
          type="radio"
          name="stars"
          value="{n}"
          aria-label={n.with_noun("star", "stars")}
          checked={edit @verdict.stars}
          required
        />
        <Icon name={icons.star} class.lit={n <= @chosen}/>
      </label>
    }
    <small class="muted">{star_words.get(@chosen - 1) else ""}</small>
  </fieldset>
  <DateField label="Day you arrived" value={edit @verdict.night} required/>
  <label>
    "What should the next walker know?"
    <textarea value={edit @verdict.comment}></textarea>
  </label>
  <small class="muted">
    "Anyone can read this at once, with your name and the month. "
    "The day isn't shown, but someone who's determined could work it out."
  </small>
}
