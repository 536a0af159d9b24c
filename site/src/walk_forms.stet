// The buttons that save a walk, move its dates and change its stops.
import calls
import editing { Draft }
import icons { Icon }
import locale
import router
import time
import ../../share/route { Trip }
import ../../src/planner { Plan }
import ../../src/walks { DayAhead, Detail, Summary }
import ./form_parts { DateField, FormButtons, FormDialog }

pub view SaveWalkButton(trip: Trip, plan: Plan, first_day: time.Date?) {
  live decision = calls.deciding_on(plan.stops.map(stop => stop.id))
  var is_open = false

  <button class="primary" on.click={@is_open = true}>
    <Icon name={icons.bookmark}/>"Save this walk"
  </button>
  if @is_open {
    <FormDialog title="Save this walk" on.close={@is_open = false}>
      <form
        on.submit={
          id = await Server.walks.save(
            trip.start.id, trip.destination.id, trip.limit, @decision.seen, first_day,
          )
          router.push("/walks/{id}")
        }
      >
        <p class="muted">
          "Only you can see it. When you open it, you'll be told if one of its stops has closed."
        </p>
        <p>
          if first_day is some(day) {
            "Its first day is {locale.date(day)}."
          } else {
            "It has no first day, so it's checked as if you set out on the day that you open it."
          }
        </p>
        <FormButtons submit="Save" on.cancel={@is_open = false}/>
      </form>
    </FormDialog>
  }
}

fn rests_ahead(walk: Detail) -> List<DayAhead> { walk.days_ahead.filter(it => it.day.is_rest) }

fn resting_places(rests: [DayAhead]) -> Text {
  var names = Map<Text, Text>()  // by id, since hostels in different towns often share a name
  for DayAhead { day, hostel } in rests {
    names[day.hostel_id] = hostel?.name else "a hostel that's no longer listed"
  }

  locale.list(names.values())
}

// This goes before a ReplanButton.
pub view DroppedRests(walk: Detail) {
  live rests = rests_ahead(walk)

  if @rests.is_empty() { return }

  days: Text = if @rests.size == 1 { "rest day" } else { "{@rests.size} rest days" }

  <p class="alert warning dropped-rests">
    <Icon name={icons.triangle_alert}/>
    <span>"Switching to the new plan drops your {days} at {resting_places(@rests)}."</span>
  </p>
}

pub view ReplanButton(walk: Detail, plan: Plan, label: Str) {
  live decision = calls.deciding_on(plan.stops.map(stop => stop.id))

  <button
    class="primary"
    on.click={
      await Server.walks.replan(
        walk.summary.id,
        walk.summary.nights_behind + 1,
        @decision.seen,
        rests_ahead(walk).map(it => it.day),
      )
    }
  >
    {label}
  </button>
}

pub view RescheduleButton(walk: Summary) {
  var is_open = false

  <button on.click={@is_open = true}><Icon name={icons.calendar}/>"Set dates"</button>
  if @is_open {
    <FormDialog title="Set dates" on.close={@is_open = false}>
      <ScheduleForm walk={walk} on.close={@is_open = false}/>
    </FormDialog>
  }
}

view ScheduleForm(walk: Summary, on.close) {
  var draft = Draft.of(walk.schedule)

  <form
    edits={edit @draft}
    key={walk.id}
    on.submit={
      await Server.walks.reschedule(walk.id, form)
      on.close()
    }
  >
    <DateField label="First day of walking" value={edit @draft.first_day} autofocus/>
    <FormButtons submit="Save" on.cancel={on.close()}/>
  </form>
}
