// The route and its hostels, as both the planner and the page see them.

// A Decimal is exact, so a day that's just as long as the limit is never refused by a rounding.
pub type Km = Decimal(1)

// How far along the route something is. The longest pilgrim routes in Spain are half of this.
pub type Marker = Km where 0 <= it <= 2_000, "Enter a distance from 0 to 2,000 km."

pub data Hostel { key id: Text, name: Text, town: Text, km: Marker, is_closed: Bool = false }
