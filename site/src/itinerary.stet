// A plan's figures, and its days one by one.
import ../../share/route { distance, Hostel, Km, Trip }
import ../../src/planner { Plan }
import ./rating_parts { rating_text, rating_tone, RatingBadge }

fn day_lengths(trip: Trip, plan: Plan) -> List<Km> {
  List.filled_by(
    plan.stops.size,
    i => distance(plan.stops.get(i - 1) else trip.start, plan.stops[i]),
  )
}

pub view PlanFigures(trip: Trip, plan: Plan) {
  <dl class="stats">
    <div>
      <dt>"Worst night"</dt>
      <dd class="toned {rating_tone(plan.worst)}">"{rating_text(plan.worst)} ★"</dd>
    </div>
    <div><dt>"Days"</dt><dd>"{plan.stops.size}"</dd></div>
    <div><dt>"Distance"</dt><dd>"{distance(trip.start, trip.destination)} km"</dd></div>
    <div><dt>"Longest day"</dt><dd>"{day_lengths(trip, plan).max() else 0} km"</dd></div>
  </dl>
}

pub view Itinerary(trip: Trip, plan: Plan) {
  live lengths = day_lengths(trip, plan)

  // If every night is rated the same, none of them is the worst.
  live has_better_nights = plan.stops.any(stop => stop.rating != plan.worst)

  <div class="card itinerary">
    <p class="set-out">
      <span class="day">"Start"</span>
      <Place hostel={trip.start}/>
    </p>
    <ol>
      for i, stop in plan.stops key stop.id {
        <li>
          <span class="day">"Day {i + 1}"</span>
          <Place hostel={stop}/>
          <span class="length number">"{@lengths[i]} km"</span>
          <span class="night">
            <RatingBadge rating={stop.rating}/>
            if @has_better_nights and stop.rating == plan.worst {
              <small class="muted">"Worst night"</small>
            }
          </span>
        </li>
      }
    </ol>
  </div>
}

pub view Place(hostel: Hostel) {
  <span class="place">
    <a href="/hostels/{hostel.id}">{hostel.name}</a>
    <small class="muted">"{hostel.town} · km {hostel.km}"</small>
  </span>
}
