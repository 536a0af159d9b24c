// A plan, or what prevents one, as both the planner and a saved walk show it.
import icons { Icon }
import ../../share/days { stages_of }
import ../../src/advice { Advice }
import ../../src/planner { Plan }
import ./itinerary { Calendar, Itinerary, PlanFigures, StagedPlan }
import ./obstacles { Obstacles }
import ./route_chart { RouteChart }

// A saved walk's stops, while they still hold.
pub data KeptStops { walk_id: Text, plan: Plan }

// Shows the `kept` stops, or else the advice's own plan. The children go beside it.
pub view PlanView(advice: Advice, calendar: Calendar, kept: KeptStops? = none, children: view()) {
  live trip = advice.trip
  live plan = (kept?.plan else advice.plan).map(shown => StagedPlan {
    stages: stages_of(advice.trip, shown.stops, calendar.nights_behind),
    worst: shown.worst,
  })

  if @plan is some(found) {
    <PlanFigures trip={@trip} plan={found}/>
  } else {
    <NoPlanAlert advice={advice}/>
  }
  <RouteChart
    start={@trip.start}
    end={@trip.destination}
    hostels={advice.passes}
    plan={@plan}
    gaps={advice.gaps}
  />
  <div class="with-aside">
    if @plan is some(found) {
      <Itinerary trip={@trip} plan={found} calendar={calendar} walk_id={kept?.walk_id}/>
    } else {
      <Obstacles advice={advice} first_day={calendar.day_to_keep()}/>
    }
    <div class="stack">children()</div>
  </div>
}

view NoPlanAlert(advice: Advice) {
  <p class="alert danger" role="status">
    <Icon name={icons.octagon_x}/>
    <span>
      if advice.dead_end is not none {
        "There's no plan for these dates, because of hostels' closed periods."
      } else if advice.gaps.is_empty() {
        "There's no plan that ends at this hostel."
      } else {
        "There's no plan with at most {advice.trip.limit} km a day. Here's what prevents one."
      }
    </span>
  </p>
}
