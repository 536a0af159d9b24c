// The proofs take the store's word for what its index lists. These tests use the real one.
import time
import ../share/review { Verdict }
import ./state { empty_state, Hiding, Review }

fn write(edit db: State, key: ReviewKey, stars: Stars, night: time.Date, turn: Int) {
  dated = turn.zero_pad(4)
  db.put_review(key, Review { verdict: Verdict { stars, night }, dated, revision: dated })
}

fn hide(edit db: State, key: ReviewKey) {
  db.hidings.put(key, Hiding { reason: "Rude", volunteer_id: "vera", revision: "" })
}

// The nights run over the end of a year.
fn night(number: Int) -> time.Date {
  time.Date.of(2026, 12, 30)?.plus_days(number) else panic("that isn't a date")
}

test "a rating looks back past any number of hidden reviews, and no further than five others" {
  hidden = each(0, 1, 4, 5, 6, 15, 16, 300)
  var db = empty_state()
  stars: [Stars] = [1, 5, 5, 4, 4, 3]
  for turn in 0..stars.size + hidden {
    key: ReviewKey = ("mill", "walker {turn}")
    write(edit db, key, stars.get(turn) else 1, night(turn), turn)
    if turn >= stars.size { hide(edit db, key) }
  }

  expect of_hostel(db, "mill") == 4.2
}

// One hostel's id begins with the other's.
type Place = mill | millpond
type Night = Int where 0 <= it <= 3
data Written { place: Place, stars: Stars, night: Night, is_hidden: Bool }

test "a rating agrees with sorting all the reviews" (written: [Written; 30]) {
  var db = empty_state()
  for turn, review in written {
    key: ReviewKey = (review.place.name, "walker {turn}")
    write(edit db, key, review.stars, night(review.night), turn)
    if review.is_hidden { hide(edit db, key) }
  }

  for place in Place.all {
    shown = written.filter(it => it.place == place and not it.is_hidden)
    var latest = shown.sorted_by(it => it.night).reversed()
    latest.truncate(5)
    mean = F64(latest.sum(it => it.stars)) / F64(latest.size)
    expected: Text? = if latest.is_empty() { none } else { mean.to_fixed(2) }
    expect of_hostel(db, place.name).map(rating => "{rating}") == expected
  }
}
