// Writing reviews, hiding them, and reading the ratings that they give.
import calls { Edit, Seen }
import server/scenarios { TestClient, anonymous }
import /share/review { Stars, Verdict }
import /share/route { Rating }
import /src/hostels
import /src/moderation
import /src/my_reviews
import /src/reviews { PublicReview }
import ./dates { date }

pub fn rate(
  walker: TestClient,
  hostel_id: Str,
  stars: Stars,
  night: Str = "2027-02-20",
  comment: Str = "",
) {
  walker.send(Server.my_reviews.add(hostel_id, Verdict { stars, night: date(night), comment }))
}

pub fn own_verdict(walker: TestClient, hostel_id: Str) -> Verdict {
  walker.send(Server.my_reviews.of_hostel(hostel_id)) else panic("they haven't reviewed it")
}

pub fn rate_again(
  walker: TestClient,
  hostel_id: Str,
  stars: Stars,
  night: Str = "2027-02-20",
  comment: Str = "",
) {
  verdict = Verdict { stars, night: date(night), comment }
  _ = walker.send(
    Server.my_reviews.update(hostel_id, Edit.of(own_verdict(walker, hostel_id), verdict))
  )
}

pub fn delete_review(walker: TestClient, hostel_id: Str) {
  walker.send(Server.my_reviews.delete(hostel_id, Seen.of(own_verdict(walker, hostel_id))))
}

pub fn rating_of(hostel_id: Str) -> Rating? {
  anonymous().send(Server.hostels.list()).first_where(hostel => hostel.id == hostel_id)?.rating
}

pub fn newest_review(volunteer: TestClient) -> Seen<PublicReview> {
  Seen.of(volunteer.send(Server.moderation.queue(:newest, 1)).reviews[0].review)
}

pub fn hide_newest(volunteer: TestClient) {
  volunteer.send(Server.moderation.hide(newest_review(volunteer), "It names a guest"))
}
