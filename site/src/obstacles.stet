// What prevents a plan, and what a walker could change to get one, or a better one.
import icons { Icon }
import locale
import time
import ../../share/route { distance, Hostel, Rating }
import ../../src/advice { Advice }
import ../../src/gaps { Gap }
import ./closed_periods { nights_text }
import ./itinerary { Place }
import ./rating_parts { rating_text, RatingBadge, standing_text }
import ./trip_form { plan_address }

// In these views, `first_day` is the one to keep in a link to another plan.
pub view Obstacles(advice: Advice, first_day: time.Date?) {
  <div class="stack">
    if not advice.trip.destination.takes_walkers() {
      <UnusableDestination advice={advice} first_day={first_day}/>
    }
    for gap in advice.gaps key gap.from.id { <GapCard advice={advice} gap={gap}/> }
    if advice.dead_end is some(end) { <DeadEndCard advice={advice} end={end}/> }
  </div>
}

view UnusableDestination(advice: Advice, first_day: time.Date?) {
  live trip = advice.trip

  <article class="card stack obstacle">
    <h3>"Your destination is {standing_text(@trip.destination)}"</h3>
    <p>
      "The last night would be at "
      <a href="/hostels/{@trip.destination.id}">{@trip.destination.name}</a>
      ", and a plan only stops at hostels that are open and rated."
    </p>
    <ul class="list">
      for other in advice.other_destinations {
        <li>
          <div><Place hostel={other}/></div>
          <RatingBadge rating={other.rating}/>
          <a
            class="button small"
            aria-label="End at {other.name}"
            href={plan_address(@trip.start.id, other.id, @trip.limit, first_day)}
          >
            "End here"
          </a>
        </li>
      }
    </ul>
  </article>
}

view GapCard(advice: Advice, gap: Gap) {
  live length = distance(gap.from, gap.to)
  live inside =
    advice.passes.filter(it => advice.trip.leads(gap.from, it) and advice.trip.leads(it, gap.to))

  <article class="card stack obstacle">
    <h3>"{gap.from.town} to {gap.to.town}: {@length} km"</h3>
    <p>
      "That's {@length - advice.trip.limit} km over your limit, from km {gap.from.km} to km {gap.to.km}. "
      if @inside.is_empty() {
        "No hostel is listed in between."
      } else {
        "No hostel in between is both open and rated."
      }
    </p>
    if not @inside.is_empty() {
      <ul class="list">
        for hostel in @inside {
          <li>
            <div><Place hostel={hostel}/></div>
            <span class="badge" class.danger={hostel.is_marked_closed()}>
              {standing_text(hostel)}
            </span>
          </li>
        }
      </ul>
    }
  </article>
}

view DeadEndCard(advice: Advice, end: Hostel) {
  live trip = advice.trip
  live within_a_day =
    advice.passes.filter(it => @trip.leads(end, it) and distance(end, it) <= @trip.limit)

  <article class="card stack obstacle">
    <h3>
      if end == @trip.start {
        "You can't get beyond your start, in {end.town}"
      } else {
        "You can get as far as {end.town}"
      }
    </h3>
    <p>
      "That's "<a href="/hostels/{end.id}">{end.name}</a>", at km {end.km}. "
      "These hostels are within a day of there:"
    </p>
    <ul class="list">
      for hostel in @within_a_day {
        <li>
          <div>
            <Place hostel={hostel}/>
            if hostel.closure is some(reason) {
              <p class="closure">"Closed until it's reopened: {reason}"</p>
            }
            for i, period in hostel.periods key i {
              <p class="closure">"Closed {nights_text(period.nights)}: {period.reason}"</p>
            }
          </div>
          <RatingBadge rating={hostel.rating}/>
        </li>
      }
    </ul>
  </article>
}

pub view LaterStartOffer(advice: Advice) {
  live trip = advice.trip

  if advice.dead_end is none { return }
  <div class="card stack later-start">
    <h3>"If you can set out later"</h3>
    if advice.later_start is some(later) {
      <OfferLink
        address={plan_address(@trip.start.id, @trip.destination.id, @trip.limit, later.first_day)}
        title="Set out on {locale.date(later.first_day)}"
        worst={later.worst}
        days={later.days}
      />
    } else {
      <p class="muted">"No first day within a year gives a plan."</p>
    }
  </div>
}

pub view Offers(advice: Advice, first_day: time.Date?) {
  live trip = advice.trip

  if advice.offers.is_empty() and advice.plan is none { return }
  <div class="card stack offers">
    <h3>
      if advice.plan is none { "If you can go farther" } else { "Could you sleep better?" }
    </h3>
    if advice.offers.is_empty() {
      <p class="muted">
        if advice.plan?.worst == @trip.destination.rating {
          "Not with this destination, which is itself your worst night."
        } else {
          "Not by walking a little farther. No limit within 10 km of yours raises the worst night."
        }
      </p>
    }
    for offer in advice.offers key offer.limit.units {
      <OfferLink
        address={plan_address(@trip.start.id, @trip.destination.id, offer.limit, first_day)}
        title="Up to {offer.limit} km a day"
        worst={offer.worst}
        days={offer.days}
      />
    }
  </div>
}

view OfferLink(address: Href, title: Str, worst: Rating, days: Int) {
  <a class="offer" href={address}>
    <span class="place">
      <strong>{title}</strong>
      <small class="muted">
        "Worst night {rating_text(worst)}, in {days.with_noun("day", "days")}"
      </small>
    </span>
    <Icon name={icons.arrow_right}/>
  </a>
}
