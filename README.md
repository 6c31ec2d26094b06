# Bicycles Where the Morning Needs Them

A shared bicycle station fails its riders when it's empty, and also when it's full. This service
tells a city's night drivers what to move, so that the fewest riders are turned away the next day.

Docks report departures and returns, drivers report their vans' moves, mechanics mark broken
bicycles, and survey staff count the people who were turned away. From those the service works out
each station's stock. It replays the station's recent comparable days at every starting level, and
counts a *failure* for each rider who finds no bicycle or no dock. The level with the fewest is the
station's *target*. Drivers get a *plan* for their routes, and planners see where more docks would
help most.

It's an HTTP service, written in Stet, that keeps its data in Postgres. NOTES.md has the rules that
must always hold, and AGENTS.md says how the code is laid out.

## Planning a night
This example needs Stet, Postgres 14 or later, curl 7.82 or later and GNU date. Start the server from
this folder. The first time, `stet run` makes an empty database for it.

    export ADMIN_TOKEN=$(openssl rand -hex 16) CITY_TIME_ZONE=Europe/Paris
    stet run &
    until curl -sf 127.0.0.1:8080/healthz; do sleep 1; done

Add two stations, and a van that visits both.

    api() { curl -s -H "Authorization: Bearer $ADMIN_TOKEN" "127.0.0.1:8080$@"; echo; }
    now() { date -u +%FT%T.%3NZ; }

    api /stations --json '{"name": "Quay", "docks": 4}'
    api /stations --json '{"name": "Hill", "docks": 6}'
    api /vans --json '{"name": "Blue", "capacity": 10}'
    api /vans/1/route -X PUT --json '{"station_ids": [1, 2]}'

A week before tomorrow, three people found Quay full, and four found Hill empty. Quay now has four
bicycles, and one of those is broken.

    last_week=$(date -u -d '6 days ago' +%FT12:00:00Z)
    api /stations/1/turned-away --json '{"at": "'$last_week'", "wanted": "dock", "people": 3}'
    api /stations/2/turned-away --json '{"at": "'$last_week'", "wanted": "bicycle", "people": 4}'
    for n in 1 2 3 4; do
      api /rides --json '{"reports": [{"station_id": 1, "bicycle": '$n', "kind": "return", "at": "'$(now)'"}]}'
    done
    api /bicycles/4/condition -X PUT --json '{"is_broken": true}'

Ask for tomorrow's plan. The van begins at the depot, which can spare five bicycles, and it may
collect two broken ones.

    api "/vans/1/plan?date=$(date -u -d tomorrow +%F)&depot=5&collect=2"

The reply has these quantities. Each `load` is what's aboard as the van leaves.

| | `unload` | `pick_up` | `drop_off` | `collect` | `load` | `failures_saved` |
|-|-|-|-|-|-|-|
| `depot` | `[]` | 1 | 0 | | 1 | |
| Quay | | 3 | 0 | `[4]` | 5 | 3 |
| Hill | | 0 | 4 | `[]` | 1 | 4 |

Asking records nothing. The driver reports each move with the bicycles' numbers, and puts collected
ones in `picked_up` and unloaded ones in `dropped_off`. A null station is the depot.

    move() { api /vans/1/moves --json '{"at": "'$(now)'", '"$1}"; }
    move '"station_id": null, "picked_up": [9]'
    move '"station_id": 1, "picked_up": [1, 2, 3, 4]'
    move '"station_id": 2, "dropped_off": [1, 2, 3, 9]'
    move '"station_id": null, "dropped_off": [4]'

Each reply has `"outranked":[]`, which says that the bicycles are on record where the move left them.
Hill now has four bicycles, Quay has four free docks, and the broken bicycle is at the depot.

## How a plan is made
A plan starts from what's on record now. It has the fewest failures, then the most broken bicycles
collected, then the least moving of working ones, the depot's included, and then the smallest
`pick_up` at the depot. A stop's `failures_saved` holds if it has no `excess`, and its move's reply
has nothing in `outranked`.

A station may lend its bicycles or its docks. That is, a plan may leave it away from its target, so
long as it has no more failures than if the van had passed by. So a stop may save nobody itself. A
station whose `riders` is 0 for the plan's date, as when it's new or all its days are left out, gets
no `pick_up` and no `drop_off`, though its broken bicycles are still collected. A count of 0 people
isn't a rider.

- `?date=` is the day to prepare for, which is otherwise the next to begin. A day runs from 05:00 to
  05:00 on the city's clocks.
- `?depot=N` says that the van is at the depot, which can spare N working bicycles (0 or more). All
  the broken ones come off, and are listed in `unload`. The van then picks up at most N, drops some
  off, or does neither. Without this option, `depot` is null. Either way, `starting_load` is what's
  on record now.
- `?collect=N` lets the van collect up to N broken bicycles over all its stops, besides any that are
  aboard. They're each station's lowest numbers, and never from one that shows `excess`. They count
  in `load`, and not in `pick_up`. Their docks are free at once, so a full van can swap working ones
  for them.
- `?from=` names the next station, for a driver who asks again on the way. Leave out `depot` then,
  and lower `collect` by those already taken.

## When a plan looks wrong
A bicycle is wherever its latest report, by `at`, leaves it. At one instant, the first of these wins:
a report that docks it, a pickup at the depot, a drop-off at the depot, a pickup at a station, a
departure. Any other tie goes to the higher id, of the station that it's docked at or the van that
it's on. So to correct a report, send the right one with a later `at` than the mistake. One with the
same `at` is recorded, but may lose.

- **A move's reply has bicycles in `outranked`.** Those are the move's bicycles, lowest first and
  repeats included, that aren't on record where it leaves them. The move was saved, but another
  report is later, or wins the tie. Perhaps a dock's clock is fast. If they're still where the move
  left them, send it again for those bicycles with a later `at`, until `outranked` is `[]`. No report
  can be over five minutes ahead, so it's enough to wait that long and use the time then. If the van
  has moved them since, send its latest move instead. If a rider has taken one, the record is right.
- **A stop's `excess` isn't 0.** The station has that many more bicycles on record than docks, and
  counts as full. The stop may save fewer than it says, and once the van has made space, a new plan
  takes the extra bicycles for available. Compare those that are there with
  `GET /bicycles?station_id=`, take each that's missing off the record, and ask again with `?from=`
  that station. If they're all there, tell a planner that its `docks` is too low.
- **A bicycle is on record but isn't there,** because it's lost or its number was mistyped. It stays
  in the plans until a driver reports it as dropped off at the depot.
- **It's after 05:00.** The plan is then for tomorrow, which may be another kind of day. A driver
  who's still out passes `?date=` with today's date.
- **A count looks wrong.** A planner finds it in `GET /stations/:id/turned-away`. Its `sent_by` has
  the `id` and `name` of the account that last saved it, or is null if that was before senders were
  kept.

## Days that are left out
A stuck dock can report thousands of rides that never happened. So if a station has more than 10,000
entries in one day, that whole day, rides and counts alike, is left out of its replay. That goes for
its target and `riders`, for plans and for the dock advice.

- An entry is one stored ride report, or one stored count, however many people it has, even 0. A
  repeated report or a replaced count is still one. Van moves aren't entries.
- The station's other days, and other stations on that day, are replayed as usual. No older day takes
  its place.
- Each target, each stop of a plan and each station in the dock advice has `days_left_out`. It lists
  those of the reply's `days_replayed` that were left out for that station, oldest first. To find a
  bad dock, look in the dock advice, which covers both working days and rest days.
- The reports are still accepted and kept, and still move their bicycles.

## Routes
Every route but `/healthz` takes a bearer token. A planner may call them all, and adds an account for
each dock system, mechanic, surveyor and driver.

| Route | Who | What it takes or gives |
|-|-|-|
| `POST /rides` | dock | `reports`, each with `station_id`, `bicycle` (its number), `kind` (`departure` or `return`) and `at` |
| `PUT /bicycles/:number/condition` | mechanic | `is_broken` |
| `POST /stations/:id/turned-away` | surveyor | `at`, `wanted` (`bicycle` or `dock`) and `people` |
| `POST /vans/:id/moves` | driver, mechanic | `station_id` (null at a depot or workshop), `at`, and bicycles' numbers in `picked_up` and `dropped_off`. Gives `recorded`, `repeats` and `outranked` |
| `GET /stations`, `/stations/:id` | any | `available`, `broken`, `free_docks` and `excess` |
| `GET /targets`, `/stations/:id/target` | any | The `target`, and the failures at each starting level. Takes `?date=` |
| `GET /vans/:id/plan` | any | The `depot`, and each stop's `pick_up`, `drop_off`, `collect`, the `load` after it, and its station's `excess` before it. Takes `?date=`, `?depot=`, `?collect=` and `?from=` |
| `GET /dock-advice` | planner | Every station, by the failures that `?extra_docks=` more (5 unless given) would save |
| `GET /bicycles`, `/bicycles/:number` | any | Where each is. The list takes `?station_id=`, `?van_id=` and `?is_broken=` |
| `GET /stations/:id/turned-away` | any | The counts, latest first. Only a planner also gets each one's `sent_by` |
| `GET /vans`, `/vans/:id`, `/vans/:id/route`, `/calendar/:date` | any | What's on record |
| `POST /stations`, `PATCH /stations/:id` | planner | `name` and `docks` |
| `POST /vans`, `PATCH /vans/:id` | planner | `name` and `capacity` |
| `PUT /vans/:id/route` | planner | `station_ids` in driving order |
| `PUT /calendar/:date` | planner | `kind` (`working` or `rest`), as for a public holiday |
| `GET /accounts`, `POST /accounts` | planner | `name`, and `role` (`dock`, `mechanic`, `surveyor`, `driver` or `planner`) |
| `POST`, `DELETE /accounts/:id/token` | planner | Gives a new token in place of the last, or ends it. Account 1 gets 409, since its token is `ADMIN_TOKEN` |

Times are RFC 3339. Failures are totals over all the days replayed. A list gives up to 100 `items`,
or fewer with `?limit=`, and a `next` to pass as `?after=`. A write may carry an `Idempotency-Key`
header. A refusal is JSON with an `error`.

On plans, targets, the dock advice and the lists, an option that the route doesn't take gets 400,
with an `error` that names it. So does an empty value, except that an empty `after` gives the first
page.

Once a planner is told that a token is ended or replaced, a request with it saves nothing more and
gets 401, on any copy and however early it began. That includes a replay that's waiting for its
turn. A read that's already under way may finish.

## Deploying it
`stet release --scripts` writes the program to out/, and `stet build` writes a trial one to tmp/main.
Give it an empty Postgres database in `DATABASE_URL`, and the city's zone in `CITY_TIME_ZONE`. It
creates its own tables, and several copies may share them. `ADMIN_TOKEN` signs in the first planner,
and only changing it ends that token. The server listens on 127.0.0.1:8080, unless `HOST` and `PORT`
say otherwise, and `HOSTS` lists the names that it answers to.

When you upgrade from a build whose van moves have no `outranked`, stop its copies first. They'd
still save requests with ended tokens, and settle ties between reports in another order. Such a build
won't start again on the upgraded database.

## Limits
**What it takes**
- A station has 0 to 500 docks, a van holds 1 to 200 bicycles, and a route has up to 200 stops. A
  station is on one route at most, and only once.
- A batch has up to 1,000 reports, a move has up to 1,000 bicycles in each of its lists, and a count
  has up to 10,000 people.
- `?collect=` goes from 0 to 20, and `?extra_docks=` from 1 to 500.
- A name has 1 to 100 characters, and may be only spaces. No two stations may share one, and nor may
  two vans.

**Where it may mislead**
- One rider lets a plan empty a new station, even when the depot has spares.
- A stuck dock that stays within 10,000 entries a day is replayed as demand. A station with days left
  out weighs less in a plan, since its failures are totaled over fewer days.
- A report can't be withdrawn. A later one can move its bicycle, but a wrong ride stays in the replay
  unless its whole day is left out.
- The replay doesn't look at weather or seasons.
- A station can't be removed. With `docks` set to 0, its bicycles are excess, no plan fetches them,
  and it stays in the dock advice.
- `/healthz` answers 200 even while the database can't be reached.

**How long it takes**
- Targets, plans and the dock advice take turns. Each copy replays six at once, and two for any one
  account. One that has waited a minute gets 503 with the code `busy`. That leaves most of the 16
  database connections for reports, so don't lower `SQL_POOL`.
- A plan that runs past two minutes gets 504. That happened with 100 stops that each had 10,000
  entries on all 28 days. With 20 such stops, the largest plan took 11 seconds.
- The largest plan takes about 3 seconds on four cores, or under a second without `collect`. It has
  200 stops of 500 docks, each with 20 broken bicycles and 3,000 reports, for a van of 200 with
  `collect=20`. With 16 of those asked for at once, the last came after 12 seconds, no report took
  over 30 ms, and the server used 650 MB.
- With 2,000 stations and six million reports, a plan of 200 stops took half a second and the dock
  advice took six seconds, in under 100 MB. With a million reports, a batch of 1,000 rides took 90 ms.
- With a dock that had been stuck for 18 days (1,555,200 reports), each replay took under a tenth of
  a second. The dock advice for the largest station that's still replayed took half a second.

## What's proved, and what's only tested
`stet prove --thorough` checks the proofs, and `stet test --thorough --scripts` runs the tests.

### Proved
The proofs start from what the database returns: a station's docks and its counts of working and
broken bicycles, a van's capacity and counts, its route, the broken bicycles' numbers, and the rides
and survey counts on the days to replay. They're about the replies that are given, and don't say that
a valid request gets one.

These are proved of a request's reply, for every input, up to writing it as JSON.
- **Stock** (`GET /stations` and `/stations/:id`). A broken bicycle takes a dock and is never
  available. The available, broken and free docks add up to the station's docks, and any other
  bicycle on record there is shown as excess.
- **Targets** (`GET /targets` and `/stations/:id/target`). The failures shown are those of a replay
  of that station's riders. No level that fits beside the broken bicycles has fewer than the target,
  and none with as few takes less moving.
- **Plans** (`GET /vans/:id/plan`). The stops are the rest of the van's route, in order, each with
  its station's target and `excess`.
  - The load starts as what's on the van, and stays between zero and its capacity. The depot takes
    all the broken bicycles, and gives no more than it can spare.
  - No stop picks up more than is available, drops off more than there are free docks for, counting
    those that it frees, or needs a broken bicycle to be dropped off.
  - A stop collects the lowest of its station's broken bicycles, and none where there's excess. The
    plan collects no more in all than it was allowed.
  - No stop picks up or drops off a working bicycle at a station where nobody came on the days
    replayed.
  - No station has more failures in the replay than if the van had passed by. Of the plans that keep
    to these rules, this one has the fewest failures, then the most collected, then the least moving,
    and then the smallest pickup at the depot. Both take a station with excess to be just full. On
    record, its extra bicycles refill the docks that the van empties, so it may save fewer, or nobody.
  - If a stop's `excess` is 0, then once its station has the bicycles that the stop leaves, a replay
    of the same days has exactly `failures_saved` fewer failures.
- **Senders** (`GET /stations/:id/turned-away`). A caller who's signed in as a planner gets `sent_by`
  on every count, and nobody else gets it on any.

This is proved of the whole program.
- **Replays.** No route reads a station's riders without first asking for a turn, or without passing
  the check of a token in the snapshot that it reads.

Each of these is proved of one part of the code. That requests use that part is only tested.
- **Days.** Given a station's entries in order of time, a day with up to 10,000 is replayed with all
  of its own and no others. A day with more is left out, and only such days are listed as left out.
  A target, a stop and a station in the dock advice each show their own station's list.
- **Dock advice.** Each comparison is between the best starting level now and the best after the
  docks are added, beside the same broken bicycles. A station's saving is never negative or more than
  its failures. The ranking puts the largest saving first, then goes by id, and drops no station.
- **Roles.** The checks for a dock, a mechanic, a surveyor and a van's crew (drivers and mechanics)
  each let through just those roles and planners. No other role ranks as high as a planner.
- **Holding a token.** A write *holds* its token by looking it up again, and locking it until the
  write is saved. The checks for a mechanic, a surveyor, a crew and a planner's write admit nobody
  until that step has succeeded. The check for a dock goes by role alone, and a later step gives it
  the right to save rides on the same condition.

### Checked by the database
The database checks these at run time, whoever writes, and the tests send it writes that break them.
- A bicycle's stored place is the one that its latest report gives. The migration that adds this
  rule creates triggers, and stops the server if a stored place is already wrong.
- A report is never changed, deleted or stored twice. A ride has no van, and a van move has one.
- A bicycle is never in two places, and a station is never on two routes or twice on one.
- The first planner has no token but `ADMIN_TOKEN`.

### Only tested
- Each report is saved as it was sent, even when they come late, twice or at once. The SQL counts the
  right bicycles at a station or on a van, and finds the broken ones.
- A van move's `outranked` has just its bicycles that are on record somewhere else. If it has none,
  reporting a stop gives its station the bicycles that the plan said.
- Each day begins at 05:00, even across a change of the clocks, and the right days are comparable.
  The SQL reads their rides and counts in order, and stops at a day's 10,001st. The reports of a day
  that's left out are kept, and move their bicycles.
- The dock advice makes its comparisons on the right days, and shows their sum for both kinds of day.
- A valid request gets a reply, however many reports a station has, and the same records and request
  give the same plan.
- The `riders` and `morning` in a reply are right, and so are the replies of the other routes.
- A route reads its options, and refuses those that are mistyped or empty.
- A token signs in its own account, and each route is open to just the right roles. The test takes its
  routes from the server, so a new one has to refuse everyone but planners until it's listed there.
- Checking or holding a token refuses one that was ended or replaced, which then saves nothing more
  and gets 401. Every route is tried with its body held back, writes as they race with the token's
  end, and replays as they wait for a turn.
- Only planners can tell who has an account, and a token isn't stored or shown again.
- A station's list has its own counts. A count's `sent_by` is the account that last saved it, even
  when several send it at once. No caller can name another, and an earlier count has null.
- The turns limit how many replays run at once, and leave room for reports and for other accounts'
  plans. The largest plan doesn't hold up reports.

Three scripts run the built server. test/city.py runs two copies, and compares their stock, targets,
plans and advice with a separate model. It drives a whole night's plan, and replays the most that one
station can have, which is 10,000 entries on each of 28 days, at 500 docks. test/largest_plan.py asks
for the largest plan while a dock reports rides. test/ended_tokens.py ends tokens through one copy
while their requests are under way at another.
