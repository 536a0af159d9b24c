// Every night that a walker has rated.
import ../../src/my_reviews
import ./layout { Layout }
import ./own_review { OwnVerdict }
import ./review_card { HiddenNotice }

view MyReviewsScreen() at "/my-reviews" in Layout {
  live nights = await Server.my_reviews.all()

  <title>"My reviews"</title>
  <hgroup>
    <h1>"My reviews"</h1>
    <p>"You have one review of each hostel. If you stay again, change it to the new night."</p>
  </hgroup>
  if @nights.is_empty() {
    <div class="empty">
      <p>"You haven't rated a night yet."</p>
      <a class="button" href="/hostels">"Find a hostel that you've stayed at"</a>
    </div>
  }
  <div class="cards">
    for night in @nights key night.hostel.id {
      <article class="card stack">
        <hgroup>
          <h2><a href="/hostels/{night.hostel.id}">{night.hostel.name}</a></h2>
          <p>"{night.hostel.town} · km {night.hostel.km}"</p>
        </hgroup>
        <OwnVerdict verdict={night.verdict}/>
        if night.hidden_because is some(reason) { <HiddenNotice reason={reason}/> }
      </article>
    }
  </div>
}
