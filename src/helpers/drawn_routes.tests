// Hostels and trips for the tests that call the planner with no server, by hand or drawn at random.
import time
import /share/route { DailyLimit, Hostel, Km, Marker, Rating, Trip }
import ./dates { date, every_year, once }

pub fn hostel(name: Str, km: Marker, rating: Rating?, is_marked_closed: Bool = false) -> Hostel {
  Hostel {
    id: name,
    name,
    town: "Town",
    km,
    closure: if is_marked_closed { "Flooded" } else { none },
    rating,
  }
}

pub fn may_day() -> time.Date { date("2027-05-01") }

// The trip from the first of these hostels to the last, setting out on 1 May.
pub fn whole_trip(hostels: [Hostel], limit: DailyLimit) -> Trip {
  Trip { start: hostels[0], destination: hostels[hostels.size - 1], limit, first_day: may_day() }
}

// Few places and few ratings make for many ties, and for towns with several hostels.
type Place = Int where 0 <= it <= 12
type Grade = Int where 0 <= it <= 5
pub type Reach = Int where 1 <= it <= 7

// A grade of 0 is unrated, and 1 is closed.
pub data Sketch { place: Place, grade: Grade }

pub fn drawn_route(sketches: [Sketch]) -> List<Hostel> {
  List.filled_by(sketches.size, i => {
    Sketch { place, grade } = sketches[i]
    rating: Rating? = if grade == 0 { none } else if grade == 1 { 5 } else { Rating(grade) }
    hostel("{i}", Km(place), rating, is_marked_closed: grade == 1)
  })
}

// A rated hostel, which is closed from `from` May for `nights`, once or every year.
type DayInMay = Int where 1 <= it <= 4
type FewNights = Int where 0 <= it <= 3
type GoodGrade = Int where 3 <= it <= 5

pub data DatedSketch {
  place: Place,
  grade: GoodGrade,
  from: DayInMay,
  nights: FewNights,
  is_yearly: Bool,
}

pub fn dated_route(sketches: [DatedSketch]) -> List<Hostel> {
  List.filled_by(sketches.size, i => {
    DatedSketch { place, grade, from, nights, is_yearly } = sketches[i]
    open = hostel("{i}", Km(place), Rating(grade))
    if nights == 0 { return open }
    (first, last) = (Text("05-0{from}"), Text("05-0{from + nights - 1}"))
    period = if is_yearly { every_year(first, last) } else { once("2027-{first}", "2027-{last}") }
    Hostel { ..open, periods: Frozen.of([period]) }
  })
}
