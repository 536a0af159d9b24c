// The list of a walker's saved walks.
import locale
import ../../src/walks { Summary }
import ./layout { Layout }

view WalksScreen() at "/walks" in Layout {
  live saved = await Server.walks.list()

  <title>"My walks"</title>
  <hgroup><h1>"My walks"</h1><p>"Only you can see these."</p></hgroup>
  if @saved.is_empty() {
    <div class="empty">
      <p>"You haven't saved a walk yet."</p>
      <a class="button" href="/">"Plan a walk"</a>
    </div>
  }
  <div class="cards">
    for walk in @saved {
      <article class="card stack">
        <hgroup><h2><a href="/walks/{walk.id}">{walk.title}</a></h2><p>{outline(walk)}</p></hgroup>
        <p><WalkStatus walk={walk}/></p>
      </article>
    }
  </div>
}

pub fn outline(walk: Summary) -> Text {
  length: Text = "{walk.days.with_noun("day", "days")} of up to {walk.limit} km"
  first_day = walk.schedule.first_day else return "{length}, checked as if you set out today"
  "{length}, from {locale.date(first_day)}"
}

view WalkStatus(walk: Summary) {
  if not walk.problems.is_empty() {
    <span class="status danger">"Needs new stops"</span>
  } else if walk.nights_behind == walk.days {
    <span class="status">"Finished"</span>
  } else if walk.nights_behind > 0 {
    <span class="status primary">"On day {walk.nights_behind + 1}"</span>
  } else {
    <span class="status success">"Every stop is open"</span>
  }
}
