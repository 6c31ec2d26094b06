#!/usr/bin/env python3
"""Runs two copies of the built server on one database, at the largest sizes that a request allows.

Several docks and vans report four weeks of rides and moves, at once and out of order, and some
docks stick. Then the stock, the targets, the plans and the dock advice are compared with model.py.

The built server reads the real clock, so a change of the clocks is tested in src/targets.tests.
"""
import json
import random
from concurrent.futures import ThreadPoolExecutor
from datetime import timedelta
from itertools import product

from clock import COMPARABLE, NOW, RECENT, day_of, is_working, start_of
from model import MAX_ENTRIES, City, least_cost
from servers import BATCH, CAPACITY, PORTS, STATIONS, call, every_item, running, start

BICYCLES, RIDES, VANS, MOVES, EXTRA_DOCKS = 1500, 15_000, 3, 400, 5


def report_a_month(city, rng):
    def some_time():
        return NOW - timedelta(seconds=rng.randrange(3600, 30 * 86400))

    for number in range(STATIONS):
        docks = 500 if number < 2 else rng.randrange(16)
        city.docks[call("POST", "/stations", {"name": f"S{number}", "docks": docks})["id"]] = docks
    ids = list(city.docks)
    new = ids[9::10]  # Nobody has ridden to or from these.
    ridden = [station for station in ids if station not in new]

    reports = []
    for _ in range(RIDES):
        bicycle, at = rng.randint(1, BICYCLES), some_time()
        reports.append(city.ride(rng.choice(ridden), bicycle, "departure", at))
        reports.append(city.ride(rng.choice(ridden), bicycle, "return", at + timedelta(minutes=9)))
    distinct = len({json.dumps(report) for report in reports})
    assert distinct == len(reports)
    reports += rng.sample(reports, BATCH)
    rng.shuffle(reports)

    requests = [("/rides", {"reports": reports[at:at + BATCH]}) for at in range(0, len(reports), BATCH)]

    # Half of the moves are at the very instant of a bicycle's latest report, so that they tie.
    vans = [call("POST", "/vans", {"name": f"V{number}", "capacity": CAPACITY})["id"] for number in range(VANS)]
    moves = []
    for _ in range(MOVES):
        bicycles, taken = rng.sample(sorted(city.latest), 4), rng.randrange(5)
        at = rng.choice([some_time(), city.latest[bicycles[0]][0]])
        station = rng.choice(ids) if rng.random() < 0.9 else None
        moves.append(city.move(rng.choice(vans), station, at, bicycles[:taken], bicycles[taken:]))
    requests += moves + rng.sample(moves, 20)
    rng.shuffle(requests)

    def send(index):
        return call("POST", *requests[index], copy=index % 2)["recorded"]

    with ThreadPoolExecutor(4) as senders:
        assert sum(senders.map(send, range(len(requests)))) == distinct + 4 * MOVES

    for station in ids:
        at, change = some_time(), rng.choice([1, -1])
        people = 10_000 if station == ids[2] else rng.randrange(20)
        call("POST", *city.count(station, at, change, people))

    city.broken = set(rng.sample(range(1, BICYCLES + 1), 100))

    # Each new station is stocked about half full, and one of those bicycles is broken.
    for station in new:
        bicycles = [10**6 * station + number for number in range(city.docks[station] // 2 + 1)]
        call("POST", *city.move(vans[0], station, NOW - timedelta(hours=1), dropped_off=bicycles))
        city.broken.add(bicycles[0])

    for bicycle in city.broken:
        call("PUT", f"/bicycles/{bicycle}/condition", {"is_broken": True})


def stick_docks(city, rng):
    """Fills days of both kinds to the limit, to one entry past it, and to well past it.

    They're drawn from three stations, so that each has several. Every such day has counts, of which
    one is replaced, a batch that's sent twice, and a van move.
    """
    stations, filled = rng.sample(list(city.docks)[2:], 3), set()
    totals = [MAX_ENTRIES, MAX_ENTRIES + 1, MAX_ENTRIES + 1, rng.randint(MAX_ENTRIES + 2, 2 * MAX_ENTRIES)]
    for bicycle, (working, total) in enumerate(product([True, False], totals), BICYCLES + 1):
        days = [date for date in RECENT if is_working(date) == working]
        station, date = rng.choice([each for each in product(stations, days) if each not in filled])
        filled.add((station, date))

        # The first and the last second of the day are among the rides.
        seconds = [0, 86399, *rng.sample(range(1, 86399), total)]
        times = [start_of(date) + timedelta(seconds=second) for second in seconds]
        for at in times[-3:]:
            call("POST", *city.count(station, at, rng.choice([1, -1]), rng.choice([0, 1, 500])))
        for people in [7, 0]:
            call("POST", *city.count(station, times[-4], 1, people))
        call("POST", *city.move(1, station, times[-5], picked_up=[bicycle]))

        kinds = rng.choice([["departure"], ["return"], ["departure", "return"]])
        missing = total - city.entries(station, date)
        reports = [city.ride(station, bicycle, rng.choice(kinds), at) for at in times[:missing]]
        for first in [0, *range(0, missing, BATCH)]:
            call("POST", "/rides", {"reports": reports[first:first + BATCH]})


def check_stock(city):
    places = {each["number"]: (each["station_id"] or 0, each["van_id"] or 0) for each in every_item("/bicycles")}
    assert places == {bicycle: (station, van) for bicycle, (*_, station, van) in city.latest.items()}

    stations = list(every_item("/stations"))
    assert [found["id"] for found in stations] == list(city.docks)
    for found in stations:
        docks, (available, room) = city.docks[found["id"]], city.stock(found["id"])
        assert (found["available"], found["broken"]) == (available, docks - room), found
        assert found["free_docks"] == room - available, found
        assert found["excess"] == city.excess(found["id"]), found

    for found in every_item("/vans"):
        aboard = city.aboard(found["id"])
        assert (found["working"], found["broken"]) == (len(aboard - city.broken), len(aboard & city.broken)), found


def check_targets(city):
    targets = {}
    for found in every_item("/targets"):
        station = found["station_id"]
        target = targets[station] = city.target(station)
        assert found["failures_by_level"] == target.curve, found
        assert (found["available"], found["target"]) == (city.stock(station)[0], target.level), found
        assert found["riders"] == city.riders(station), found
        assert found["days_left_out"] == city.left_out(station, COMPARABLE), found
    assert targets.keys() == city.docks.keys()
    return targets


def read_plan(van, first_stop, spare, quota):
    """Both copies have to give the same one."""
    path = f"/vans/{van}/plan?from={first_stop}"
    path += (f"&depot={spare}" if spare is not None else "") + (f"&collect={quota}" if quota else "")
    plan = call("GET", path, copy=1)
    assert plan == call("GET", path)
    return plan


def level_left(stop):
    return stop["available"] - stop["pick_up"] + stop["drop_off"]


def check_stops(city, night, plan):
    """Each stop shows its station as it is, and asks of it only what the rules allow."""
    assert [stop["station_id"] for stop in plan["stops"]] == [stop.station for stop in night.stops]
    for stop, (station, available, riders, target, curves) in zip(plan["stops"], night.stops):
        collect, left = len(stop["collect"]), level_left(stop)
        assert (stop["available"], stop["target"], stop["excess"]) == (available, target, city.excess(station)), stop
        assert riders > 0 or stop["pick_up"] == stop["drop_off"] == 0, stop
        assert stop["collect"] == city.collectable(station)[:collect], stop
        assert 0 <= left <= city.stock(station)[1] + collect, stop
        assert stop["failures_saved"] == curves[0][available] - curves[collect][left] >= 0, stop
        assert stop["days_left_out"] == city.left_out(station, COMPARABLE), stop


def check_loads(night, plan):
    """Follows the van's load through the depot and each stop."""
    working, broken, depot = night.working, len(night.broken), plan["depot"]
    assert (plan["capacity"], plan["starting_load"]) == (night.capacity, working + broken)
    assert (depot is None) == (night.spare is None)
    if depot:
        assert depot["unload"] == night.broken, depot
        working, broken = working + depot["pick_up"] - depot["drop_off"], 0
        assert depot["pick_up"] <= night.spare and 0 <= depot["load"] == working <= night.capacity, depot

    for stop in plan["stops"]:
        working, broken = working + stop["pick_up"] - stop["drop_off"], broken + len(stop["collect"])
        assert working >= 0 and stop["load"] == working + broken <= night.capacity, stop


def cost_of(night, plan):
    """In the terms of `least_cost`."""
    stops, depot = plan["stops"], plan["depot"] or {"pick_up": 0, "drop_off": 0}
    refused = sum(known.curves[len(stop["collect"])][level_left(stop)] for stop, known in zip(stops, night.stops))
    collected = sum(len(stop["collect"]) for stop in stops)
    moved = sum(step["pick_up"] + step["drop_off"] for step in [depot, *stops])
    return refused, -collected, moved, depot["pick_up"]


def check_plan(city, targets, van, capacity, route, spare=None, quota=0):
    """Returns the plan, and how many more failures it leaves than the targets would."""
    call("PATCH", f"/vans/{van}", {"capacity": capacity})
    plan = read_plan(van, route[0], spare, quota)
    night = city.night(targets, van, capacity, route, spare, quota)

    check_stops(city, night, plan)
    check_loads(night, plan)
    cost = cost_of(night, plan)
    assert cost == least_cost(night)
    assert sum(stop["failures_saved"] for stop in plan["stops"]) > 0
    return plan, cost[0] - sum(min(targets[station].curve) for station in route)


def drive(city, van, plan):
    """Carries out a plan from the depot and reports it, and checks that each stop keeps its promise."""
    def failures_if_left(station):
        return call("GET", f"/stations/{station}/target")["station"]["failures_if_left"]

    def report(station, second, step, from_there, collect=(), unload=()):
        picked_up, dropped_off = from_there[:step["pick_up"]], sorted(city.aboard(van) - city.broken)[:step["drop_off"]]
        assert (len(picked_up), len(dropped_off)) == (step["pick_up"], step["drop_off"]), step
        at = NOW - timedelta(seconds=300 - second)
        reply = call("POST", *city.move(van, station, at, [*picked_up, *collect], [*dropped_off, *unload]))
        assert reply["outranked"] == [], reply
        found = call("GET", f"/vans/{van}")
        assert found["working"] + found["broken"] == step["load"], step

    report(None, 0, plan["depot"], list(range(10**14, 10**14 + CAPACITY)), unload=plan["depot"]["unload"])
    for second, stop in enumerate(plan["stops"], 1):
        station = stop["station_id"]
        before = failures_if_left(station)
        report(station, second, stop, sorted(city.docked(station) - city.broken), collect=stop["collect"])
        saved = before - failures_if_left(station)
        assert saved >= 0 if stop["excess"] else saved == stop["failures_saved"], stop


def check_plans(city, targets):
    van, route = call("POST", "/vans", {"name": "Blue", "capacity": CAPACITY})["id"], list(city.docks)
    assert any(city.riders(station) == 0 and city.collectable(station) for station in route)
    call("PUT", f"/vans/{van}/route", {"station_ids": route})

    # The largest move, of which all but 20 go back to the depot. Three of those are broken.
    spares = list(range(10**15 - 1000, 10**15))
    call("POST", *city.move(van, None, NOW - timedelta(minutes=9), picked_up=spares))
    call("POST", *city.move(van, None, NOW - timedelta(minutes=8), dropped_off=spares[20:]))
    again = call("POST", *city.move(van, None, NOW - timedelta(minutes=9), picked_up=spares[::-1]))
    assert again == {"recorded": 0, "repeats": 1000, "outranked": spares[20:]}
    for bicycle in spares[:3]:
        call("PUT", f"/bicycles/{bicycle}/condition", {"is_broken": True})
        city.broken.add(bicycle)

    check_plan(city, targets, van, CAPACITY, route)

    # A small van can't serve every stop, so its plan has to choose.
    call("POST", *city.move(van, None, NOW - timedelta(minutes=7), dropped_off=spares[5:20]))
    assert check_plan(city, targets, van, 8, route)[1] > 0
    assert check_plan(city, targets, van, 5, route[STATIONS // 2:])[1] > 0

    check_plan(city, targets, van, CAPACITY, route[2:], spare=1000)
    check_plan(city, targets, van, 8, route, quota=20)
    check_plan(city, targets, van, 5, route[STATIONS // 2:], spare=0, quota=2)
    drive(city, van, check_plan(city, targets, van, 30, route, spare=12, quota=20)[0])


def check_advice(city):
    def fewest(station, extra_docks):
        kinds = [[date for date in RECENT if is_working(date) == working] for working in [True, False]]
        return sum(min(city.curve(station, dates, extra_docks)) for dates in kinds)

    saved = {station: fewest(station, 0) - fewest(station, EXTRA_DOCKS) for station in city.docks}
    advice = call("GET", "/dock-advice")["stations"]
    ranked = [(each["station_id"], each["failures_saved"]) for each in advice]
    assert ranked == sorted(saved.items(), key=lambda pair: (-pair[1], pair[0]))
    for found in advice:
        assert found["days_left_out"] == city.left_out(found["station_id"], RECENT), found
    assert len(call("GET", "/dock-advice?extra_docks=500")["stations"]) == STATIONS


def check_largest_replay(city):
    """A station with the most docks has the most entries on all 28 days, and then one more on each.

    That's too much for the model, but they're all departures, so each bicycle saves one a day.
    """
    station = call("POST", "/stations", {"name": "Busiest", "docks": 500})["id"]
    van = call("POST", "/vans", {"name": "Red", "capacity": CAPACITY})["id"]
    call("PUT", f"/vans/{van}/route", {"station_ids": [station]})
    for date in [*RECENT, day_of(NOW) + timedelta(days=1)]:
        call("PUT", f"/calendar/{date}", {"kind": "working"})

    def depart(seconds):
        for date, first in product(RECENT, range(0, len(seconds), BATCH)):
            times = [start_of(date) + timedelta(seconds=second) for second in seconds[first:first + BATCH]]
            call("POST", "/rides", {"reports": [city.ride(station, 2 * BICYCLES, "departure", at) for at in times]})

    def check(days, left_out):
        target = call("GET", f"/stations/{station}/target")["station"]
        assert target["failures_by_level"] == [days * (MAX_ENTRIES - level) for level in range(501)]
        assert list(every_item("/targets"))[-1] == target
        [stop] = call("GET", f"/vans/{van}/plan")["stops"]
        assert stop["target"] == target["target"] == (500 if days else 0)
        [advice] = [each for each in call("GET", "/dock-advice?extra_docks=500")["stations"] if each["station_id"] == station]
        assert (advice["failures_now"], advice["failures_saved"]) == (days * (MAX_ENTRIES - 500), days * 500)
        assert target["days_left_out"] == stop["days_left_out"] == advice["days_left_out"] == left_out

    def check_collecting():
        """The station is replayed for each number of its 20 broken bicycles, which then leave."""
        broken = list(range(3 * BICYCLES, 3 * BICYCLES + 20))
        call("POST", *city.move(van, station, NOW - timedelta(minutes=2), dropped_off=broken))
        for bicycle in broken:
            call("PUT", f"/bicycles/{bicycle}/condition", {"is_broken": True})
        [stop] = call("GET", f"/vans/{van}/plan?depot={CAPACITY}&collect=20")["stops"]
        assert (stop["collect"], stop["drop_off"], stop["failures_saved"]) == (broken, CAPACITY, 28 * CAPACITY), stop
        call("POST", *city.move(van, None, NOW - timedelta(minutes=1), dropped_off=broken))

    depart(range(MAX_ENTRIES))
    check(28, [])
    check_collecting()
    depart([MAX_ENTRIES])
    check(0, [str(date) for date in RECENT])


def main():
    assert start(PORTS[0], zone="Nowhere/Land").wait(timeout=60) == 2

    with running(copies=2):
        city = City()
        report_a_month(city, random.Random(1))
        stick_docks(city, random.Random(2))
        check_stock(city)
        check_plans(city, check_targets(city))
        check_advice(city)
        check_largest_replay(city)


if __name__ == "__main__":
    main()
