// A plan, or what prevents one, as both the planner and a saved walk show it.
import icons { Icon }
import ../../src/advice { Advice }
import ../../src/planner { Plan }
import ../../src/walks { Detail }
import ./itinerary { Calendar, Itinerary, PlanFigures }
import ./obstacles { Obstacles }
import ./route_chart { RouteChart }

// `plan` is the advice's own, or the stops that the `saved` walk has kept. The children go beside
// it.
pub view PlanView(
  advice: Advice,
  plan: Plan?,
  calendar: Calendar,
  saved: Detail? = none,
  children: view(),
) {
  live trip = advice.trip

  if plan is some(found) {
    <PlanFigures trip={@trip} plan={found}/>
  } else {
    <NoPlanAlert advice={advice}/>
  }
  <RouteChart
    start={@trip.start}
    end={@trip.destination}
    hostels={advice.passes}
    plan={plan}
    gaps={advice.gaps}
    nights_behind={calendar.nights_behind}
  />
  <div class="with-aside">
    if plan is some(found) {
      <Itinerary trip={@trip} plan={found} calendar={calendar} saved={saved}/>
    } else {
      <Obstacles advice={advice} first_day={calendar.day_to_keep()}/>
    }
    <div class="stack">children()</div>
  </div>
}

view NoPlanAlert(advice: Advice) {
  <p class="alert danger" role="status">
    <Icon name={icons.octagon_x}/>
    <span>
      if advice.dead_end is not none {
        "There's no plan for these dates, because of hostels' closed periods."
      } else if advice.gaps.is_empty() {
        "There's no plan that ends at this hostel."
      } else {
        "There's no plan with at most {advice.trip.limit} km a day. Here's what prevents one."
      }
    </span>
  </p>
}
