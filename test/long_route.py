#!/usr/bin/env python3
"""Plans the longest route that can be listed on the built server, and checks the answer.

It has 2,000 hostels, which is about four times as many as the busiest real route. Its longest walk
is saved and given rest days. A walker then gives one star to each, and all of those reviews are
hidden at once. 300 of the hostels get up to 20 closed periods each, and are planned by date.
Last, "Going all the way?" chooses among 100 more in one town.
"""
import datetime
import http.cookiejar
import json
import os
import random
import re
import subprocess
import time
import urllib.request
import uuid

URL = os.environ["URL"]
HOSTELS = 2000
SEASONAL = 300
JUNE = datetime.date(2027, 6, 1)
ADMIN = {"email": "admin@example.com", "password": "a-long-password"}
WALKER = {"email": "bob@example.com", "password": "another-password"}
browser = urllib.request.build_opener(
    urllib.request.ProxyHandler({}), urllib.request.HTTPCookieProcessor(http.cookiejar.CookieJar())
)


def call(name, /, **arguments):
    headers = {"content-type": "application/json", "origin": URL, "idempotency-key": str(uuid.uuid4())}
    request = urllib.request.Request(f"{URL}/_calls/{name}", json.dumps(arguments).encode(), headers)
    with browser.open(request, timeout=30) as reply:
        return json.loads(reply.read() or "null")


def wait_until_up():
    for _ in range(300):
        try:
            return browser.open(f"{URL}/healthz", timeout=1).close()
        except OSError:
            time.sleep(0.1)
    raise SystemExit("the server didn't start")


def list_and_rate_hostels():
    call("hostels/add_pasted", lines="\n".join(f"Inn, Town {km}, {km}" for km in range(HOSTELS)))
    dice = random.Random(1)
    for hostel in call("hostels/list"):
        verdict = {"stars": dice.randint(1, 5), "night": "2020-05-01"}
        call("my_reviews/add", hostel_id=hostel["id"], verdict=verdict)
    return call("hostels/list")


def best_by_striding(route, limit):
    """Returns the worst night and the days, by going as far as possible each day."""
    for floor in range(5, 0, -1):
        at, days = 0, 0
        while beds := [km for km in range(at + 1, min(at + limit + 1, HOSTELS)) if route[km]["rating"] >= floor]:
            at, days = beds[-1], days + 1
        if at == HOSTELS - 1:
            return floor, days


def check_plan(route, limit):
    began = time.monotonic()
    answer = call("plans/answer", **{"from": route[0]["id"], "to": route[-1]["id"], "limit": limit})
    seconds = time.monotonic() - began
    plan = answer["advised"]["plan"]
    print(f"{limit} km a day: {len(plan['stops'])} days, planned in {seconds:.3f} s")
    assert (plan["worst"], len(plan["stops"])) == best_by_striding(route, limit)
    assert seconds < 5


def check_rest_days(route):
    """Saves the walk with the most stops, and rests three days at every twentieth."""
    trip = {"from": route[0]["id"], "to": route[-1]["id"], "limit": 1}
    nights = [hostel["id"] for hostel in route[1:]]
    walk = call("walks/save", **trip, stops=nights)
    for day in reversed(range(1, len(nights), 20)):
        for _ in range(3):
            call("rest_days/add", id=walk, after={"number": day, "hostel_id": nights[day - 1]})
            nights.insert(day, nights[day - 1])
    began = time.monotonic()
    detail = call("walks/detail", id=walk)
    seconds = time.monotonic() - began
    print(f"a walk of {len(nights)} days with rests, opened in {seconds:.3f} s")
    assert [stop["id"] for stop in detail["kept"]["stops"]] == nights
    assert not detail["has_better_plan"]
    assert seconds < 5


def mailed_code():
    for _ in range(300):
        with open("server.log") as log:
            if link := re.search(r"/reset#(\w+)", log.read()):
                return link[1]
        time.sleep(0.1)
    raise SystemExit("no link was mailed")


def check_hiding_all(route):
    call("people/invite", name="Bob", email=WALKER["email"], role="walker")
    walker_id = next(person["id"] for person in call("people/list") if person["name"] == "Bob")
    call("reset/set_password", code=mailed_code(), password=WALKER["password"])
    call("account/sign_in", **WALKER)
    for hostel in route:
        call("my_reviews/add", hostel_id=hostel["id"], verdict={"stars": 1, "night": "2020-05-02"})
    call("account/sign_in", **ADMIN)
    assert call("hostels/list") != route
    assert call("moderation/count_unhidden", author_id=walker_id) == HOSTELS
    began = time.monotonic()
    assert call("moderation/hide_all", author_id=walker_id, reason="\N{NO ENTRY SIGN}" * 200) == HOSTELS
    print(f"{HOSTELS} reviews hidden in {time.monotonic() - began:.3f} s")
    assert call("hostels/list") == route


def days_after(day, count):
    return day + datetime.timedelta(days=count)


def close_every_year(hostel, first, count):
    """Returns the months and days that it has closed."""
    nights = [days_after(first, n) for n in range(count)]
    ends = {"first": nights[0], "last": nights[-1]}
    season = {end: {"day": night.day, "month": night.month} for end, night in ends.items()}
    period = {"nights": {"every_year": season}, "reason": "\N{NO ENTRY SIGN}" * 200}
    call("periods/add", hostel_id=hostel["id"], period=period)
    return {(night.month, night.day) for night in nights}


def best_by_dates(route, closed, limit, first_day):
    """Returns the worst night and the days, by keeping every place that can be reached each night."""
    for floor in range(5, 0, -1):
        places, days = {0}, 0
        while places:
            night = days_after(first_day, days)
            ahead = {km for at in places for km in range(at + 1, min(at + limit + 1, SEASONAL))}
            places = {km for km in ahead if route[km]["rating"] >= floor and (night.month, night.day) not in closed[km]}
            days += 1
            if SEASONAL - 1 in places:
                return floor, days


def check_dated_plans(route):
    dice = random.Random(2)
    closed = [set() for _ in range(SEASONAL)]
    for km in range(SEASONAL - 1):
        for _ in range(20):
            closed[km] |= close_every_year(route[km], days_after(JUNE, dice.randrange(365)), dice.randint(1, 9))

    # From June, this calls for a very slow walk or a later first day, which are the longest searches.
    closed[-1] = close_every_year(route[SEASONAL - 1], JUNE, 270)
    for limit in [3, 8, 25, 100]:
        for first_day in [JUNE, days_after(JUNE, 100), days_after(JUNE, 270)]:
            ends = {"from": route[0]["id"], "to": route[SEASONAL - 1]["id"]}
            began = time.monotonic()
            advice = call("plans/answer", **ends, limit=limit, first_day=str(first_day))["advised"]
            seconds = time.monotonic() - began
            plan, later = advice.get("plan"), advice.get("later_start")
            found = plan and (plan["worst"], len(plan["stops"]))
            print(f"{limit} km a day from {first_day}: {found or later}, in {seconds:.3f} s")
            assert found == best_by_dates(route, closed, limit, first_day)
            assert seconds < 1
            if later:
                later_day = datetime.date.fromisoformat(later["first_day"])
                assert (later["worst"], later["days"]) == best_by_dates(route, closed, limit, later_day)
                assert best_by_dates(route, closed, limit, days_after(later_day, -1)) is None


def check_whole_way(route):
    """Half of the last town is closed until the spring, which calls for the slowest searches."""
    call("hostels/add_pasted", lines="\n".join(f"Inn {n}, Santiago, {2000 - n / 10:.1f}" for n in range(100)))
    town = [hostel for hostel in call("hostels/list") if hostel["town"] == "Santiago"]
    dice = random.Random(3)
    for hostel in town:
        call("my_reviews/add", hostel_id=hostel["id"], verdict={"stars": dice.randint(1, 5), "night": "2020-05-01"})
    for hostel in town[::2]:
        close_every_year(hostel, JUNE, 270)

    def rank(hostel):
        plan = call("plans/answer", **{"from": route[0]["id"], "to": hostel["id"]}, **question)["advised"]["plan"]
        return -plan["worst"], len(plan["stops"]), -plan["stops"][-1]["rating"]

    question = {"limit": 25, "first_day": str(JUNE)}
    began = time.monotonic()
    chosen = call("whole_way/destination", **question)
    seconds = time.monotonic() - began
    print(f"the best of {len(town)} destinations, in {seconds:.3f} s")
    assert rank(chosen) == min(map(rank, town))
    assert seconds < 5


settings = {
    "ADMIN_EMAIL": ADMIN["email"],
    "ADMIN_PASSWORD": ADMIN["password"],
    "SMTP": "log",
    "MAIL_FROM": "app@example.com",
    "SITE_URL": URL,
}
with open("server.log", "w") as log:
    server = subprocess.Popen([os.environ["PROGRAM"]], env=os.environ | settings, stdout=log, stderr=log)
try:
    wait_until_up()
    call("account/sign_in", **ADMIN)
    rated_route = list_and_rate_hostels()
    for daily_limit in [1, 8, 25, 100]:
        check_plan(rated_route, daily_limit)
    check_rest_days(rated_route)
    check_hiding_all(rated_route)
    check_dated_plans(rated_route)
    check_whole_way(rated_route)
finally:
    server.terminate()
    server.wait()
