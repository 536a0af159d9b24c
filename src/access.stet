// Who may see and do what. Queries and mutations ask these functions, and don't test the user
// themselves. An export that takes `Staff` is for volunteers and admins only.
import server/backend { User }
import ./roles { Role }
import ./state { Review, ReviewKey, State }

pub fn is_volunteer(user: User) -> Bool { user.role >= Role.volunteer.rank() }

// Only its author gets a review with its exact night, which says where they slept and when.
pub fn own_review(db: State, user: User, hostel_id: Str) -> Review? {
  db.reviews.get((hostel_id, user.id))
}

pub fn own_reviews(db: State, user: User) -> List<(ReviewKey, Review)> {
  db.reviews.all_with_key(it => it.author, user.id).to_list()
}

// Returns the reviews of a hostel that this person may read, with the latest first.
pub fn readable_reviews(db: State, _user: User?, hostel_id: Str) -> List<ReviewKey> {
  db.reviews.all_by(it => it.recency).under(hostel_id).reversed().keys()
}
