// One hostel, with its reviews and the walker's own.
import icons { Icon }
import time
import extra/data_table/pagination { Pagination }
import ../../share/listing { Details }
import ../../src/account
import ../../src/hostels
import ../../src/my_reviews
import ../../src/reviews { HostelReviews }
import ./closed_periods { ClosedPeriods }
import ./hostel_forms { VolunteerButtons }
import ./layout { Layout }
import ./own_review { NewReviewForm, OwnReview }
import ./rating_parts { RatingBadge }
import ./review_card { ReviewCard }
import ./sign_in { SignInButton }

// A link can give the `night` to suggest for a new review.
view HostelScreen(
  id: Text,
  night: time.Date? = none,
  edit page: Int = 1,
) at "/hostels/{id}" in Layout {
  live me = await Server.account.me()
  live entry = await Server.hostels.entry(id)
  live found = await Server.reviews.of_hostel(id, @page)
  live own = await Server.my_reviews.of_hostel(id)
  live today = await Server.my_reviews.latest_night()
  live details = @entry.details
  live has_reviews = not @found.counted.is_empty() or not @found.others.is_empty()

  <title>{@details.name}</title>
  <header>
    <hgroup><h1>{@details.name}</h1><p>{subtitle(@details)}</p></hgroup>
    if @me?.is_volunteer == true {
      <VolunteerButtons entry={@entry} has_reviews={@has_reviews}/>
    }
  </header>
  if @entry.closure is some(reason) {
    <p class="alert danger">
      <Icon name={icons.door_closed}/><span><strong>"Closed. "</strong>{reason}</span>
    </p>
  }
  if not @details.notes.is_blank() { <p class="written">{@details.notes}</p> }
  <div class="with-aside">
    <div class="stack">
      <ClosedPeriods hostel_id={id} listed={@entry.periods} may_change={@me?.is_volunteer == true}/>
      <CountedReviews found={@found}/>
      <OtherReviews found={@found} on.page={@page = value}/>
    </div>
    <aside class="card stack">
      <h2>
        if @own is none { "Slept here?" } else { "Your review" }
      </h2>
      if @me is none {
        <p class="muted">"Your rating helps the next walker to choose their stops."</p>
        <SignInButton label="Sign in to review"/>
      } else if @own is some(own) {
        <OwnReview hostel_id={id} verdict={own}/>
      } else {
        <NewReviewForm hostel_id={id} night={night else @today}/>
      }
    </aside>
  </div>
}

view CountedReviews(found: HostelReviews) {
  <div class="counted card stack">
    <div class="row score">
      <RatingBadge rating={found.rating}/>
      <h2>
        match found.counted.size {
          0 => "No plan stops here until it has a review"
          1 => "From one review"
          else => "The average of the {found.counted.size} latest nights"
        }
      </h2>
    </div>
    for review in found.counted key review.author_id { <ReviewCard review={review}/> }
  </div>
}

view OtherReviews(found: HostelReviews, on.page: Int) {
  if found.others.is_empty() { return }
  <div class="others card stack">
    <h2>"Reviews that don't count toward the rating"</h2>
    for review in found.others key review.author_id { <ReviewCard review={review}/> }
    if found.position.page_count > 1 {
      <Pagination
        page={found.position.page}
        page_count={found.position.page_count}
        on.change={on.page(value)}
      />
    }
  </div>
}

fn subtitle(details: Details) -> Text {
  var parts: List<Text> = [details.town, "km {details.km}"]
  if details.beds is some(beds) { parts.push(beds.with_noun("bed", "beds")) }
  if not details.phone.is_blank() { parts.push(details.phone) }
  parts.join(" · ")
}
