// The first screen, where anyone can plan a walk.
import icons { Icon }
import locale
import time
import ../../share/route { DailyLimit, ends_of, Hostel, Km }
import ../../src/account
import ../../src/advice { Advice }
import ../../src/hostels
import ../../src/plans
import ../../src/whole_way
import ./itinerary { Calendar }
import ./layout { Layout }
import ./obstacles { LaterStartOffer, Offers }
import ./plan_view { PlanView }
import ./route_chart { RouteChart }
import ./sign_in { SignInButton }
import ./trip_form { plan_address, TripForm }
import ./walk_forms { SaveWalkButton }

const usual_limit: DailyLimit = 25

fn read_limit(given: Text?) -> DailyLimit? {
  text = given else return usual_limit
  DailyLimit.of(try Km.read(text))
}

// `limit` and `first_day` are text because what can't be read from an address is given its default,
// and the plan could then have longer days, or other dates, than the walker asked for.
view PlanScreen(
  from: Text = "",
  to: Text = "",
  limit: Text? = none,
  first_day: Text = "",
) at "/" in Layout {
  live me = await Server.account.me()
  live route = await Server.hostels.list()
  live answer = await Server.plans.answer(
    from,
    to,
    read_limit(limit) else usual_limit,
    time.Date.parse(first_day),
  )
  live chosen_day = time.Date.parse(first_day)

  <hgroup class="hero" class.roomy={@answer is :not_asked}>
    <h1>"Walk the Camino without a bad night"</h1>
    <p>
      "Say how far you can go in a day, and get the stops whose worst night is as good as it can be."
    </p>
  </hgroup>
  if @route.is_empty() {
    <p class="empty">
      "The volunteers haven't listed any hostels yet, so there's nothing to plan with."
    </p>
    return
  }
  <TripForm
    key={(from, to, limit, first_day)}
    hostels={@route}
    chosen_from={from}
    chosen_to={to}
    chosen_limit={read_limit(limit)}
    chosen_day={@chosen_day}
  />
  if read_limit(limit) is not some(daily_limit) {
    <p class="alert warning" role="alert">
      "The daily limit in this address can't be used. Enter one from 1 to 100 km, such as 22.5."
    </p>
    return
  }
  if @chosen_day is none and not first_day.is_empty() {
    <p class="alert warning" role="alert">
      "The first day in this address can't be read. Choose one, or leave it blank for today."
    </p>
    return
  }
  match @answer {
    :not_asked => <Welcome route={@route} limit={daily_limit} first_day={@chosen_day}/>
    :unclear(problem) => <p class="alert warning" role="alert">{problem}</p>
    :advised(advice) => <AdviceView
      key={(from, to, limit, first_day)}
      advice={advice}
      first_day={@chosen_day}
      is_signed_in={@me is not none}
    />
  }
}

view AdviceView(advice: Advice, first_day: time.Date?, is_signed_in: Bool) {
  live trip = advice.trip
  live title = "{@trip.start.town} to {@trip.destination.town}"
  live calendar = Calendar { first_day: @trip.first_day, is_for_today: first_day is none }

  <title>{@title}</title>
  <header class="trip-header">
    <hgroup>
      <h2 class="trip-title">{@title}</h2>
      <p>
        "Setting out {if first_day is none { "today," } else { "on" }} {locale.date(@trip.first_day)}"
      </p>
    </hgroup>
    if advice.plan is some(plan) {
      if is_signed_in {
        <SaveWalkButton trip={@trip} plan={plan} first_day={first_day}/>
      } else {
        <SignInButton label="Sign in to save this walk"/>
      }
    }
  </header>
  <PlanView advice={advice} calendar={@calendar}>
    <LaterStartOffer advice={advice}/>
    <Offers advice={advice} first_day={first_day}/>
  </PlanView>
}

view Welcome(route: List<Hostel>, limit: DailyLimit, first_day: time.Date?) {
  live destination = Server.whole_way.destination(limit, first_day)

  if ends_of(route) is some((first, last)) {
    <RouteChart start={first} end={last} hostels={route.filter(it => it.km <= last.km)}/>
    if @destination is some(some(end)) {
      <p>
        "Going all the way? "
        <a href={plan_address(first.id, end.id, limit, first_day)}>
          "Plan {first.town} to {last.town}"
        </a>
      </p>
    }
  }
  <div class="cards principles">
    <div>
      <Icon name={icons.star}/>
      <h2>"Only recent nights count"</h2>
      <p class="muted">
        "A hostel's rating is the average of its five latest reviews, so a new warden or a leaking roof soon shows."
      </p>
    </div>
    <div>
      <Icon name={icons.bed_single}/>
      <h2>"The worst night comes first"</h2>
      <p class="muted">
        "One lovely night doesn't make up for a sleepless one. Among plans that sleep equally well, you get the quickest."
      </p>
    </div>
    <div>
      <Icon name={icons.footprints}/>
      <h2>"Never past your limit"</h2>
      <p class="muted">
        "No day is too long, and no stop is closed or unrated. If that can't be done, you see the stretch that's in the way."
      </p>
    </div>
  </div>
}
