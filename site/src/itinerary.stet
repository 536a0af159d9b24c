// A plan's figures, and its days one by one.
import locale
import time
import ../../share/days { Stage }
import ../../share/route { distance, Hostel, Rating, Trip }
import ./rating_parts { rating_text, rating_tone, RatingBadge }
import ./rest_buttons { RestButton }

// Gives a plan its dates, within a walk that may be under way. If the walker gave no first day,
// it `is_for_today`.
pub data Calendar { first_day: time.Date, is_for_today: Bool, nights_behind: Int = 0 }

pub fn Calendar.date_of(self, day: Int) -> time.Date? { @first_day.plus_days(day - 1) }

// The first day to give another plan for the same nights.
pub fn Calendar.day_to_keep(self) -> time.Date? {
  if @is_for_today { none } else { @date_of(@nights_behind + 1) }
}

pub data StagedPlan { stages: List<Stage>, worst: Rating }

pub view PlanFigures(trip: Trip, plan: StagedPlan) {
  <dl class="stats">
    <div>
      <dt>"Worst night"</dt>
      <dd class="toned {rating_tone(plan.worst)}">"{rating_text(plan.worst)} ★"</dd>
    </div>
    <div><dt>"Days"</dt><dd>"{plan.stages.size}"</dd></div>
    <div><dt>"Distance"</dt><dd>"{distance(trip.start, trip.destination)} km"</dd></div>
    <div><dt>"Longest day"</dt><dd>"{plan.stages.map(it => it.length).max() else 0} km"</dd></div>
  </dl>
}

// `walk_id` is the saved walk that has these stops, if one does.
pub view Itinerary(trip: Trip, plan: StagedPlan, calendar: Calendar, walk_id: Text?) {
  // If every night is rated the same, none of them is the worst.
  live has_better_nights = plan.stages.any(stage => stage.stop.rating != plan.worst)

  <div class="card itinerary">
    <p class="set-out">
      <span class="day">"Start"</span>
      <Place hostel={trip.start}/>
    </p>
    <ol>
      for i, stage in plan.stages key i {
        Stage { day, stop, length } = stage
        <li class.rest={day.is_rest}>
          <DayLabel day={day.number} calendar={calendar}/>
          <Place hostel={stop}/>
          <span class="length number">
            if day.is_rest { "Rest day" } else { "{length} km" }
          </span>
          <span class="night">
            <RatingBadge rating={stop.rating}/>
            if @has_better_nights and stop.rating == plan.worst {
              <small class="muted">"Worst night"</small>
            }
          </span>
          if walk_id is some(id) {
            <RestButton walk_id={id} day={day} is_last={i == plan.stages.size - 1}/>
          }
        </li>
      }
    </ol>
  </div>
}

pub view DayLabel(day: Int, calendar: Calendar) {
  <span class="day">
    "Day {day}"
    if calendar.date_of(day) is some(date) {
      <small>"{locale.date(date, :short_weekday)}, {locale.date(date, :month_and_day)}"</small>
    }
  </span>
}

pub view Place(hostel: Hostel) {
  <span class="place">
    <a href="/hostels/{hostel.id}">{hostel.name}</a>
    <small class="muted">"{hostel.town} · km {hostel.km}"</small>
  </span>
}
