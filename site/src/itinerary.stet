// A plan's figures, and its days one by one.
import locale
import time
import ../../share/route { distance, Hostel, Km, Trip }
import ../../src/planner { Plan }
import ../../src/walks { Detail }
import ./rating_parts { rating_text, rating_tone, RatingBadge }
import ./rest_buttons { RestButton }

// Gives a plan its dates, within a walk that may be under way. If the walker gave no first day,
// it `is_for_today`.
pub data Calendar { first_day: time.Date, is_for_today: Bool, nights_behind: Int = 0 }

// Days count from 1, at the start of the whole walk.
pub fn Calendar.date_of(self, day: Int) -> time.Date? { @first_day.plus_days(day - 1) }

// The first day to give another plan for the same nights.
pub fn Calendar.day_to_keep(self) -> time.Date? {
  if @is_for_today { none } else { @date_of(@nights_behind + 1) }
}

fn day_lengths(trip: Trip, plan: Plan) -> List<Km> {
  List.filled_by(
    plan.stops.size,
    i => distance(plan.stops.get(i - 1) else trip.start, plan.stops[i]),
  )
}

pub view PlanFigures(trip: Trip, plan: Plan) {
  <dl class="stats">
    <div>
      <dt>"Worst night"</dt>
      <dd class="toned {rating_tone(plan.worst)}">"{rating_text(plan.worst)} ★"</dd>
    </div>
    <div><dt>"Days"</dt><dd>"{plan.stops.size}"</dd></div>
    <div><dt>"Distance"</dt><dd>"{distance(trip.start, trip.destination)} km"</dd></div>
    <div><dt>"Longest day"</dt><dd>"{day_lengths(trip, plan).max() else 0} km"</dd></div>
  </dl>
}

// `saved` is the walk that has these stops, if one does.
pub view Itinerary(trip: Trip, plan: Plan, calendar: Calendar, saved: Detail?) {
  live lengths = day_lengths(trip, plan)

  // If every night is rated the same, none of them is the worst.
  live has_better_nights = plan.stops.any(stop => stop.rating != plan.worst)

  <div class="card itinerary">
    <p class="set-out">
      <span class="day">"Start"</span>
      <Place hostel={trip.start}/>
    </p>
    <ol>
      for i, stop in plan.stops key i {
        (day, is_rest) = (calendar.nights_behind + i + 1, trip.rests_on(plan.stops, i))
        <li class.rest={is_rest}>
          <DayLabel day={day} calendar={calendar}/>
          <Place hostel={stop}/>
          <span class="length number">
            if is_rest { "Rest day" } else { "{@lengths[i]} km" }
          </span>
          <span class="night">
            <RatingBadge rating={stop.rating}/>
            if @has_better_nights and stop.rating == plan.worst {
              <small class="muted">"Worst night"</small>
            }
          </span>
          if saved is some(walk) {
            <RestButton walk_id={walk.summary.id} days={walk.days} number={day}/>
          }
        </li>
      }
    </ol>
  </div>
}

pub view DayLabel(day: Int, calendar: Calendar) {
  <span class="day">
    "Day {day}"
    if calendar.date_of(day) is some(date) {
      <small>"{locale.date(date, :short_weekday)}, {locale.date(date, :month_and_day)}"</small>
    }
  </span>
}

pub view Place(hostel: Hostel) {
  <span class="place">
    <a href="/hostels/{hostel.id}">{hostel.name}</a>
    <small class="muted">"{hostel.town} · km {hostel.km}"</small>
  </span>
}
