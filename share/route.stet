// The route and its hostels, as both the planner and the page see them.

// A Decimal is exact, so a day that's just as long as the limit is never refused by a rounding.
pub type Km = Decimal(1)

// How far along the route something is. The longest pilgrim routes in Spain are half of this.
pub type Marker = Km where 0 <= it <= 2_000, "Enter a distance from 0 to 2,000 km."

// The average of a hostel's latest reviews.
pub type Rating = Decimal(2)

// `rating` is none until the hostel has a review that counts.
pub data Hostel {
  key id: Text,
  name: Text,
  town: Text,
  km: Marker,
  is_closed: Bool = false,
  rating: Rating? = none,
}
