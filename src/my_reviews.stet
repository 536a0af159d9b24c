// A walker's own reviews. Each is found by the caller's id, so nobody can name another's.
import calls { Edit, Seen }
import time
import server/backend { Now, Tx, User }
import ../share/review { Verdict }
import ../share/route { Hostel }
import ../share/years
import ./access
import ./hostels
import ./spain
import ./state { Review, State }

pub data RatedNight { hostel: Hostel, verdict: Verdict, hidden_because: Text? }

// The latest night comes first.
export query all(user: User, db: State) -> List<RatedNight> {
  nights = access.own_reviews(db, user).map(((key, review)) => RatedNight {
    hostel: hostels.find(db, key.0) else panic("a hostel that has reviews isn't removed"),
    verdict: review.verdict,
    hidden_because: db.hidings.get(key)?.reason,
  })

  nights.sorted_by(it => it.verdict.night).reversed()
}

export query latest_night(now: Now) -> time.Date by anyone { spain.today(now) }

// Gives none to a visitor, and to someone who hasn't reviewed this hostel.
export query of_hostel(user: User?, db: State, hostel_id: Text) -> Verdict? by anyone {
  access.own_review(db, try user, hostel_id)?.verdict
}

export mutation add(user: User, edit db: State, edit tx: Tx, hostel_id: Text, verdict: Verdict) {
  // Any night from 2000 to today can be reviewed, and a second review never replaces the first.
  claim succeeds
    == (old db.hostels.row(hostel_id) is not none
      and old db.review((hostel_id, user.id)) is none
      and verdict.night.year >= 2000
      and verdict.night <= spain.today(old tx.now))
  claim if succeeds { db.review((hostel_id, user.id))?.verdict == verdict }
  claim db.has_same_reviews_but(old db, (hostel_id, user.id))

  _ = hostels.listing_of(db, hostel_id)
  if access.own_review(db, user, hostel_id) is not none {
    fail calls.invalid("You've already reviewed this hostel. You can change that review instead.")
  }

  years.check(verdict.night, "night")
  check_night(verdict.night, tx.now)
  revision = tx.new_id()
  db.put_review((hostel_id, user.id), Review { verdict, dated: revision, revision })
}

export mutation update(
  user: User,
  edit db: State,
  edit tx: Tx,
  hostel_id: Text,
  change: Edit<Verdict>,
) -> Verdict {
  // Correcting a review's stars or words doesn't make it any later.
  claim if succeeds {
    old db.review((hostel_id, user.id)) is some(was)
      and db.review((hostel_id, user.id)) is some(review)
      and review.verdict == result
      and (review.verdict.night != was.verdict.night or review.dated == was.dated)
  }

  claim db.has_same_reviews_but(old db, (hostel_id, user.id))

  saved = access.own_review(db, user, hostel_id)
    else fail calls.not_found("Your review has been deleted.")
  verdict = change.over(saved.verdict)
  if verdict == saved.verdict { return verdict }

  if verdict.night != saved.verdict.night { years.check(verdict.night, "night") }
  check_night(verdict.night, tx.now)
  revision = tx.new_id()
  dated = if verdict.night == saved.verdict.night { saved.dated } else { revision }
  db.put_review((hostel_id, user.id), Review { verdict, dated, revision })
  verdict
}

export mutation delete(user: User, edit db: State, hostel_id: Text, seen: Seen<Verdict>) {
  claim if succeeds { db.review((hostel_id, user.id)) is none }
  claim db.has_same_reviews_but(old db, (hostel_id, user.id))

  saved = access.own_review(db, user, hostel_id) else return
  seen.check_unchanged(saved.verdict)
  db.remove_review((hostel_id, user.id))
}

// A review that was dated in the future would stay among the latest five until then.
fn check_night(night: time.Date, now: Moment) {
  if night > spain.today(now) {
    fail calls.invalid(
      "That night hasn't come yet. Choose the day that you arrived.",
      field: "night",
    )
  }
}
