"""A slow, plain model of the service, written from SPEC.md and README.md. It never calls the server."""
from collections import defaultdict, namedtuple

from clock import COMPARABLE, day_of

MAX_ENTRIES = 10_000

# Among a bicycle's reports at one instant, the first of these wins, and then the higher id.
TIES = ["docked", "pickup at the depot", "drop-off at the depot", "pickup at a station", "departure"]


# `curve` has the failures at each starting level.
Target = namedtuple("Target", "level curve")

# `curves` has one for each number of broken bicycles that may be collected, from none.
Stop = namedtuple("Stop", "station available riders target curves")

# What a plan starts from. `working` and `broken` are aboard. With no `spare`, it isn't at the depot.
Night = namedtuple("Night", "capacity working broken spare quota stops")


def failures(days, room, start_level):
    refused = 0
    for changes in days:
        level = start_level
        for change in changes:
            if 0 <= level + change <= room:
                level += change
            else:
                refused += 1
    return refused


class City:
    """What has been reported, and what should follow from it."""

    def __init__(self):
        self.docks, self.latest, self.broken = {}, {}, set()
        self.rides, self.counts = defaultdict(list), defaultdict(dict)  # by station and day

    def place(self, bicycle, at, how, station=0, van=0):
        self.latest[bicycle] = max(self.latest.get(bicycle, ()), (at, -TIES.index(how), station, van))

    def ride(self, station, bicycle, kind, at):
        if kind == "return":
            self.place(bicycle, at, "docked", station)
        else:
            self.place(bicycle, at, "departure")
        self.rides[station, day_of(at)].append((at, 1 if kind == "return" else -1))
        return {"station_id": station, "bicycle": bicycle, "kind": kind, "at": at.isoformat()}

    def count(self, station, at, change, people):
        self.counts[station, day_of(at)][at, change] = people
        count = {"at": at.isoformat(), "wanted": "dock" if change > 0 else "bicycle", "people": people}
        return f"/stations/{station}/turned-away", count

    def move(self, van, station, at, picked_up=(), dropped_off=()):
        """With no station, the move is at the depot. No rider asked for it, so it isn't a visit."""
        for bicycle in picked_up:
            self.place(bicycle, at, "pickup at a station" if station else "pickup at the depot", van=van)
        for bicycle in dropped_off:
            self.place(bicycle, at, "docked" if station else "drop-off at the depot", station or 0)
        move = {"station_id": station, "at": at.isoformat(), "picked_up": picked_up, "dropped_off": dropped_off}
        return f"/vans/{van}/moves", move

    def docked(self, station):
        return {bicycle for bicycle, (*_, place, _) in self.latest.items() if place == station}

    def aboard(self, van):
        return {bicycle for bicycle, (*_, place) in self.latest.items() if place == van}

    def stock(self, station, extra_docks=0):
        """The available bicycles, and the docks that have no broken one."""
        here = self.docked(station)
        room = max(self.docks[station] + extra_docks - len(here & self.broken), 0)
        return min(len(here - self.broken), room), room

    def excess(self, station):
        return max(len(self.docked(station)) - self.docks[station], 0)

    def collectable(self, station):
        return [] if self.excess(station) else sorted(self.docked(station) & self.broken)

    def entries(self, station, date):
        return len(self.rides[station, date]) + len(self.counts[station, date])

    def left_out(self, station, dates):
        return [str(date) for date in dates if self.entries(station, date) > MAX_ENTRIES]

    def changes(self, station, date):
        """What each person who came that day would do to the level, in order."""
        counted = [visit for visit, people in self.counts[station, date].items() for _ in range(people)]
        visits = sorted(self.rides[station, date] + counted, key=lambda visit: (visit[0], -visit[1]))
        return [change for _, change in visits]

    def replayed(self, station, dates):
        return [self.changes(station, date) for date in dates if self.entries(station, date) <= MAX_ENTRIES]

    def riders(self, station):
        return sum(map(len, self.replayed(station, COMPARABLE)))

    def curve(self, station, dates, extra_docks=0):
        days, room = self.replayed(station, dates), self.stock(station, extra_docks)[1]
        return [failures(days, room, level) for level in range(room + 1)]

    def target(self, station):
        available, curve = self.stock(station)[0], self.curve(station, COMPARABLE)
        return Target(min(range(len(curve)), key=lambda level: (curve[level], abs(level - available))), curve)

    def night(self, targets, van, capacity, route, spare, quota):
        """`targets` has each station's, since they're slow to work out again."""
        def stop(station):
            freed = range(1, len(self.collectable(station)[:quota]) + 1)
            curves = [targets[station].curve, *(self.curve(station, COMPARABLE, docks) for docks in freed)]
            return Stop(station, self.stock(station)[0], self.riders(station), targets[station].level, curves)

        working, broken = len(self.aboard(van) - self.broken), sorted(self.aboard(van) & self.broken)
        return Night(capacity, working, broken, spare, quota, [stop(station) for station in route])


def least_cost(night):
    """The fewest failures, then the most collected, the least moving and the least from the depot.

    The server searches backward from the last stop. This drives forward, and keeps the cheapest way
    to leave each stop with each load.
    """
    capacity, working, broken, spare, quota, stops = night
    space = capacity - (len(broken) if spare is None else 0)
    starts = [working] if spare is None else range(min(working + spare, space) + 1)
    costs = {(load, 0): (0, abs(load - working), max(load - working, 0)) for load in starts}
    for _, available, riders, _, curves in stops:
        harmless = [
            (collect, available - level, left)
            for collect, curve in enumerate(curves)
            for level, left in enumerate(curve)
            if left <= curves[0][available] and (riders > 0 or level == available)
        ]
        ways = defaultdict(list)
        for (load, collected), (refused, moved, loaded) in costs.items():
            for collect, taken, left in harmless:
                if collected + collect <= quota and 0 <= load + taken <= space - collected - collect:
                    ways[load + taken, collected + collect].append((refused + left, moved + abs(taken), loaded))
        costs = {state: min(found) for state, found in ways.items()}
    return min((refused, -collected, moved, loaded) for (_, collected), (refused, moved, loaded) in costs.items())
