// The first screen, where anyone can plan a walk.
import icons { Icon }
import ../../share/route { DailyLimit, Hostel }
import ../../src/advice { Advice }
import ../../src/hostels
import ../../src/plans
import ./itinerary { Itinerary, PlanFigures }
import ./layout { Layout }
import ./obstacles { Obstacles, Offers }
import ./route_chart { RouteChart }
import ./trip_form { plan_address, TripForm }

view PlanScreen(from: Text = "", to: Text = "", limit: DailyLimit = 25) at "/" in Layout {
  live route = await Server.hostels.list()
  live answer = await Server.plans.answer(from, to, limit)

  <hgroup class="hero" class.roomy={@answer is :not_asked}>
    <h1>"Walk the Camino without a bad night"</h1>
    <p>
      "Say how far you can go in a day, and get the stops whose worst night is as good as it can be."
    </p>
  </hgroup>
  if @route.is_empty() {
    <p class="empty">
      "The volunteers haven't listed any hostels yet, so there's nothing to plan with."
    </p>
    return
  }
  <TripForm
    key={(from, to, limit)}
    hostels={@route}
    chosen_from={from}
    chosen_to={to}
    chosen_limit={limit}
  />
  match @answer {
    :not_asked => <Welcome route={@route} limit={limit}/>
    :unclear(problem) => <p class="alert warning" role="alert">{problem}</p>
    :advised(advice) => <AdviceView advice={advice}/>
  }
}

view AdviceView(advice: Advice) {
  live trip = advice.trip
  live title = "{@trip.start.town} to {@trip.destination.town}"

  <title>{@title}</title>
  <header class="trip-header"><h2 class="trip-title">{@title}</h2></header>
  if advice.plan is some(plan) {
    <PlanFigures trip={@trip} plan={plan}/>
  } else {
    <p class="alert danger" role="status">
      <Icon name={icons.octagon_x}/>
      <span>
        if advice.gaps.is_empty() {
          "There's no plan that ends at this hostel."
        } else {
          "There's no plan with at most {@trip.limit} km a day. Here's what prevents one."
        }
      </span>
    </p>
  }
  <RouteChart
    start={@trip.start}
    end={@trip.destination}
    hostels={advice.passes}
    plan={advice.plan}
    gaps={advice.gaps}
  />
  <div class="with-aside">
    if advice.plan is some(plan) {
      <Itinerary trip={@trip} plan={plan}/>
    } else {
      <Obstacles advice={advice}/>
    }
    <Offers advice={advice}/>
  </div>
}

view Welcome(route: List<Hostel>, limit: DailyLimit) {
  if route.first() is some(first)
      and route.last_where(it => it.takes_walkers()) is some(last)
      and first.km != last.km {
    <RouteChart start={first} end={last} hostels={route.filter(it => it.km <= last.km)}/>
    <p>
      "Going all the way? "
      <a href={plan_address(first.id, last.id, limit)}>"Plan {first.town} to {last.town}"</a>
    </p>
  }
  <div class="cards principles">
    <div>
      <Icon name={icons.star}/>
      <h2>"Only recent nights count"</h2>
      <p class="muted">
        "A hostel's rating is the average of its five latest reviews, so a new warden or a leaking roof soon shows."
      </p>
    </div>
    <div>
      <Icon name={icons.bed_single}/>
      <h2>"The worst night comes first"</h2>
      <p class="muted">
        "One lovely night doesn't make up for a sleepless one. Among plans that sleep equally well, you get the quickest."
      </p>
    </div>
    <div>
      <Icon name={icons.footprints}/>
      <h2>"Never past your limit"</h2>
      <p class="muted">
        "No day is too long, and no stop is closed or unrated. If that can't be done, you see the stretch that's in the way."
      </p>
    </div>
  </div>
}
