// The route and its hostels, as both the planner and the page see them.
import time
import ./period { Night, night_after, Period }

// A Decimal is exact, so a day that's just as long as the limit is never refused by a rounding.
pub type Km = Decimal(1)

// How far along the route something is. The longest pilgrim routes in Spain are half of this.
pub type Marker = Km where 0 <= it <= 2_000, "Enter a distance from 0 to 2,000 km."

// The average of a hostel's latest reviews.
pub type Rating = Decimal(2)

// `closure` says why it's marked as closed, if it is. `rating` is none until the hostel has a
// review that counts.
pub data Hostel {
  key id: Text,
  name: Text,
  town: Text,
  km: Marker,
  closure: Text? = none,
  rating: Rating? = none,
  periods: Frozen<List<Period>> = Frozen.of([]),  // shared, since the planner copies hostels
}

pub fn Hostel.is_marked_closed(self) -> Bool { @closure is not none }

// This leaves its periods out of account.
pub fn Hostel.takes_walkers(self) -> Bool { not @is_marked_closed() and @rating is not none }

pub fn Hostel.is_open_on(self, night: Night) -> Bool {
  not @is_marked_closed() and not @periods.any(it => it.closes(night))
}

pub fn Hostel.takes_walkers_on(self, night: Night) -> Bool {
  @rating is not none and @is_open_on(night)
}

pub fn hostel_with_id(route: [Hostel], id: Str) -> read Hostel? {
  route.first_where(hostel => hostel.id == id)
}

pub fn distance(from: Hostel, to: Hostel) -> Km { max(from.km, to.km) - min(from.km, to.km) }

// Returns the route's first hostel and the last that takes walkers, if there's a walk between them.
pub fn ends_of(route: [Hostel]) -> (Hostel, Hostel)? {
  (first, last) = (try route.first(), try route.last_where(it => it.takes_walkers()))
  if first.km == last.km { none } else { (first, last) }
}

pub type DailyLimit = Km where 1 <= it <= 100, "Enter a distance from 1 to 100 km."

// What a walker asks for. They may walk the route in either direction.
pub data Trip { start: Hostel, destination: Hostel, limit: DailyLimit, first_day: time.Date }

// An offset counts the days since the first, so the first night is at offset 0.
pub fn Trip.night(self, offset: Size) -> Night { night_after(@first_day, offset) }

// Whether `to` is further on than `from`, without being past the destination.
pub fn Trip.leads(self, from: Hostel, to: Hostel) -> Bool {
  from.km < to.km <= @destination.km or @destination.km <= to.km < from.km
}

// Returns the hostels that the trip comes to, in that order. The start's own town is left out.
pub fn Trip.passes(self, hostels: [Hostel]) -> List<Hostel> {
  hostels.filter(hostel => @leads(@start, hostel)).sorted_by(hostel => distance(@start, hostel))
}
