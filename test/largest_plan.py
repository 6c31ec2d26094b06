#!/usr/bin/env python3
"""Asks the built server for the largest plan, several times at once, while a dock reports rides.

The van holds 200, and has 200 stops. Each has 500 docks, with 200 working bicycles and 20 broken
ones, and a rider who's never turned away, so the search has every choice at every stop.
"""
import time
from concurrent.futures import ThreadPoolExecutor
from datetime import timedelta

from clock import COMPARABLE, NOW, start_of
from model import City
from servers import CAPACITY, STATIONS, call, running

WORKING, BROKEN = 200, 20


def broken_at(station):
    return list(range(station * 1000, station * 1000 + BROKEN))


def build(city):
    """Only the last stop has failures. It's short of docks, even if it's empty and has no broken one."""
    van = call("POST", "/vans", {"name": "Blue", "capacity": CAPACITY})["id"]
    route = [call("POST", "/stations", {"name": f"S{number}", "docks": 500})["id"] for number in range(STATIONS)]
    call("PUT", f"/vans/{van}/route", {"station_ids": route})
    for station in route:
        bicycles = list(range(station * 1000, station * 1000 + BROKEN + WORKING))
        call("POST", *city.move(van, station, NOW - timedelta(hours=1), dropped_off=bicycles))
        for bicycle in broken_at(station):
            call("PUT", f"/bicycles/{bicycle}/condition", {"is_broken": True})
        call("POST", *city.count(station, start_of(COMPARABLE[-1]), 1, 600 if station == route[-1] else 1))
    return van, route


def main():
    with running(copies=1):
        city = City()
        van, route = build(city)
        elsewhere = call("POST", "/stations", {"name": "Elsewhere", "docks": 5})["id"]
        path = f"/vans/{van}/plan?depot=200&collect=20"

        began = time.monotonic()
        plan = call("GET", path)
        alone = time.monotonic() - began

        # Whatever the van takes from the last stop frees a dock, so it arrives empty and leaves full.
        *others, last = plan["stops"]
        assert plan["depot"] == {"unload": [], "pick_up": 0, "drop_off": 0, "load": 0}
        assert [(stop["load"], stop["failures_saved"]) for stop in others] == [(0, 0)] * (STATIONS - 1)
        assert (last["collect"], last["pick_up"]) == (broken_at(route[-1]), CAPACITY - BROKEN), last
        assert last["load"] == last["failures_saved"] == CAPACITY, last

        waits = []
        with ThreadPoolExecutor(4) as drivers:
            asked = [drivers.submit(call, "GET", path) for _ in range(4)]
            while not all(each.done() for each in asked):
                began = time.monotonic()
                report = city.ride(elsewhere, 1, "return", NOW - timedelta(seconds=len(waits)))
                assert call("POST", "/rides", {"reports": [report]})["recorded"] == 1
                waits.append(time.monotonic() - began)
                time.sleep(0.02)
        assert all(each.result() == plan for each in asked)

        # A report that waited for a search would take about as long as a plan does.
        print(f"The plan took {alone:.2f} s, and the slowest of {len(waits)} reports {max(waits):.3f} s.")
        assert max(waits) < max(alone / 2, 1)


if __name__ == "__main__":
    main()
