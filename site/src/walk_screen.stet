// One saved walk, with the days that are left and the nights that can now be rated.
import icons { Icon }
import locale
import router
import time
import widgets/dialog
import ../../share/route { Trip }
import ../../src/planner { Plan }
import ../../src/walks { DayAhead, Detail }
import ./itinerary { Calendar, DayLabel, Place }
import ./layout { Layout }
import ./obstacles { Offers }
import ./plan_view { KeptStops, PlanView }
import ./rating_parts { rating_text, standing_text }
import ./rest_buttons { AddRestButton, RestButton }
import ./trip_form { plan_address }
import ./walk_forms { DroppedRests, ReplanButton, RescheduleButton }
import ./walks_screen { outline }

view WalkScreen(id: Text) at "/walks/{id}" in Layout {
  live detail = await Server.walks.detail(id)
  live walk = @detail.summary
  live calendar = Calendar {
    first_day: @walk.schedule.first_day else @detail.today,
    is_for_today: @walk.schedule.first_day is none,
    nights_behind: @walk.nights_behind,
  }

  live kept = @detail.kept.map(plan => KeptStops { walk_id: @walk.id, plan })

  action delete() {
    skip if running

    if await dialog.confirm("Delete this walk?", accept: "Delete it", is_destructive: true) {
      await Server.walks.delete(id)
      router.push("/walks")
    }
  }

  <title>{@walk.title}</title>
  <header>
    <hgroup><h1>{@walk.title}</h1><p>{outline(@walk)}</p></hgroup>
    <div class="row">
      <RescheduleButton walk={@walk}/>
      <button class="ghost" on.click={delete()}>"Delete walk"</button>
    </div>
  </header>
  <LastNightWarning walk={@detail}/>
  if not @walk.problems.is_empty() { <Problems walk={@detail}/> }
  if @detail.advice is some(advice) {
    if @walk.nights_behind > 0 { <h2>"Still to walk"</h2> }
    <PlanView advice={advice} calendar={@calendar} kept={@kept}>
      if @kept is none {
        <Offers advice={advice} first_day={@calendar.day_to_keep()}/>
        <SavedStops walk={@detail} calendar={@calendar}/>
      } else if @detail.has_better_plan and advice.plan is some(best) {
        <BetterPlan walk={@detail} trip={advice.trip} best={best} calendar={@calendar}/>
      } else if @detail.last_night_warning is none {
        <StillBest/>
      }
      <PastNights walk={@detail} calendar={@calendar}/>
    </PlanView>
  } else {
    <div class="stack">
      <SavedStops walk={@detail} calendar={@calendar}/>
      <PastNights walk={@detail} calendar={@calendar}/>
    </div>
  }
}

view LastNightWarning(walk: Detail) {
  warning = walk.last_night_warning else return
  arrival = walk.days_ahead.last()?.day else return

  <div class="card stack obstacle last-night" role="status">
    <h2>"Where did you sleep last night?"</h2>
    <p>{warning}</p>
    <p>
      "Today's distance is measured from there, so it may be wrong if you slept somewhere else."
    </p>
    <div class="row">
      <a class="button" href={plan_address("", arrival.hostel_id, walk.summary.limit, none)}>
        "Plan from where you slept"
      </a>
    </div>
  </div>
}

view Problems(walk: Detail) {
  <div class="card stack obstacle problems" role="status">
    <h2>"Your saved stops no longer work"</h2>
    <ul>
      for i, problem in walk.summary.problems key i { <li>{problem}</li> }
    </ul>
    if walk.advice?.plan is some(plan) {
      <DroppedRests walk={walk}/>
      <div class="row">
        <p class="muted">"The plan below is the best that's possible now."</p>
        <ReplanButton walk={walk} plan={plan} label="Use the new plan"/>
      </div>
    }
  </div>
}

// They aren't a plan any more, but the walker may have beds at them to keep or to cancel.
view SavedStops(walk: Detail, calendar: Calendar) {
  if walk.days_ahead.is_empty() { return }
  <div class="card stack saved-stops">
    <h3>"The stops that you saved"</h3>
    <ul class="list">
      for i, ahead in walk.days_ahead key i {
        DayAhead { day, hostel: stop } = ahead
        <li>
          <DayLabel day={day.number} calendar={calendar}/>
          <div>
            if stop is some(hostel) {
              <Place hostel={hostel}/>
            } else {
              <p class="muted">"A hostel that's no longer on the list"</p>
            }
            if day.is_rest { <p>"Rest day"</p> }
            <RestButton
              walk_id={walk.summary.id}
              day={day}
              is_last={day.number == walk.summary.days}
            />
          </div>
          if stop is some(hostel) {
            night = day.night(calendar.first_day)
            <span class="badge" class.danger={not hostel.takes_walkers_on(night)}>
              if hostel.is_open_on(night) { {standing_text(hostel)} } else { "closed" }
            </span>
          }
        </li>
      }
    </ul>
  </div>
}

// This isn't said beside last night's warning, since the walker may not be where the stops begin.
view StillBest() {
  <p class="alert success">
    <Icon name={icons.circle_check}/><span>"These stops are still the best there are."</span>
  </p>
}

view BetterPlan(walk: Detail, trip: Trip, best: Plan, calendar: Calendar) {
  <div class="card stack improvement">
    <h3>"There's now a better plan"</h3>
    <p>
      "Its worst night is {rating_text(best.worst)}, and it takes {best.stops.size.with_noun("day", "days")}."
    </p>
    <DroppedRests walk={walk}/>
    <div class="row">
      <ReplanButton walk={walk} plan={best} label="Switch to it"/>
      <a
        href={plan_address(trip.start.id, trip.destination.id, trip.limit, calendar.day_to_keep())}
      >
        "See it first"
      </a>
    </div>
  </div>
}

view PastNights(walk: Detail, calendar: Calendar) {
  if walk.past_nights.is_empty() { return }
  <div class="card stack past-nights">
    <h3>"Nights behind you"</h3>
    <ul class="list">
      for stay in walk.past_nights key stay.days.first {
        latest = min(stay.days.last, calendar.nights_behind)
        <li>
          <div>
            <Place hostel={stay.hostel}/>
            if walk.yesterday is some(day) and day.number == latest {
              <AddRestButton walk_id={walk.summary.id} after={day}/>
            }
          </div>
          if stay.reviewed_night is some(reviewed) {
            reviewed_day = time.days_between(calendar.first_day, reviewed) + 1
            if stay.days.first <= reviewed_day <= stay.days.last {
              <span class="status success">"Rated"</span>
            } else {
              <span class="status">"Rated for {locale.date(reviewed)}"</span>
            }
          } else if calendar.date_of(latest) is some(date) {
            <a
              class="button small"
              aria-label="Rate {stay.hostel.name}"
              href="/hostels/{stay.hostel.id}?night={date}"
            >
              "Rate"
            </a>
          }
        </li>
      }
    </ul>
  </div>
}
