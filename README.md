# Bicycles Where the Morning Needs Them

An HTTP service on Postgres for a city's shared bicycles. It derives each station's stock from rides
and van moves, and replays recent comparable days at every starting level to find the one that turns
away the fewest riders. Night drivers get quantities along their routes, and planners see where more
docks would help most. NOTES.md has the rules and the open questions.

## Running it
Build it with `stet build`, and give it an empty Postgres database (14 or later) in `DATABASE_URL`.
It creates its own tables, and several copies may share them. When you upgrade from a build whose
van moves have no `outranked`, stop its copies first. They'd still save requests with ended tokens,
and settle ties between reports in another order. Such a build won't start again on the upgraded
database.

    export ADMIN_TOKEN=$(openssl rand -hex 16) CITY_TIME_ZONE=Europe/Paris
    tmp/main &

It listens on 127.0.0.1:8080, unless `HOST` and `PORT` say otherwise. `HOSTS` lists the names that it
answers to. `ADMIN_TOKEN` signs in the first planner, and only changing it ends that token.

Here a week ago four people found the hill empty, and three found the quay full:

    api() { curl -s -H "Authorization: Bearer $ADMIN_TOKEN" "127.0.0.1:8080$@"; echo; }
    week_ago=$(date -u -d '7 days ago' +%FT%TZ)
    now=$(date -u +%FT%TZ)

    api /stations --json '{"name": "Quay", "docks": 4}'
    api /stations --json '{"name": "Hill", "docks": 6}'
    api /stations/1/turned-away --json '{"at": "'$week_ago'", "wanted": "dock", "people": 3}'
    api /stations/2/turned-away --json '{"at": "'$week_ago'", "wanted": "bicycle", "people": 4}'
    for n in 1 2 3 4; do
      api /rides --json '{"reports": [{"station_id": 1, "bicycle": '$n', "kind": "return", "at": "'$now'"}]}'
    done
    api /bicycles/4/condition -X PUT --json '{"is_broken": true}'
    api /vans --json '{"name": "Blue", "capacity": 10}'
    api /vans/1/route -X PUT --json '{"station_ids": [1, 2]}'
    plan="/vans/1/plan?date=$(TZ=$CITY_TIME_ZONE date -d '163 hours' +%F)"
    api "$plan"

The plan is for the same day next week (163 hours on, since a day begins at 05:00). It picks up the
quay's three working bicycles and drops them on the hill, which is then one short of its target.

## A driver's night
The same van begins at the depot, which can spare five bicycles, and may collect two broken ones:

    api "$plan&depot=5&collect=2"

| | `unload` | `pick_up` | `drop_off` | `collect` | `load` | `failures_saved` |
|-|-|-|-|-|-|-|
| `depot` | `[]` | 1 | 0 | | 1 | |
| Quay | | 3 | 0 | `[4]` | 5 | 3 |
| Hill | | 0 | 4 | `[]` | 1 | 4 |

Asking records nothing. The driver reports each move with the bicycles' numbers, and puts collected
ones in `picked_up` and unloaded ones in `dropped_off`:

    move() { api /vans/1/moves --json '{"at": "'$(date -u +%FT%T.%3NZ)'", '"$1}"; }
    move '"station_id": null, "picked_up": [9]'
    move '"station_id": 1, "picked_up": [1, 2, 3, 4]'
    move '"station_id": 2, "dropped_off": [1, 2, 3, 9]'
    move '"station_id": null, "dropped_off": [4]'

The last report leaves the broken bicycle at the depot. If it stays aboard, the next plan with
`?depot=` lists it in `unload`. To ask again on the way, pass `?from=` the next station, leave out
`depot`, and lower `collect` by those already taken, since the ones aboard don't count toward it.

**A stop's `failures_saved` holds when its move's reply has `outranked` empty,** and the stop has no
`excess`. `outranked` lists the move's bicycles, lowest first, that aren't on record where it leaves
them once it's saved, repeats included. "When a plan looks wrong" says how to correct those.

- **Lending.** A plan may leave a station away from its target, so long as it has no more failures
  than if the van had passed by. So a stop may save nobody itself.
- **A station whose `riders` is 0** for the plan's date, as when it's new or all its days are left
  out, gets no `pick_up` and no `drop_off`. Its broken bicycles are still collected. **One rider in
  the replay is enough for it to lend again.** A count of 0 people isn't a rider.
- **`?depot=N`** says that the van is at the depot, which can spare N working bicycles (0 or more).
  All the broken ones come off, and the van picks up at most N, drops some off, or does neither.
  Without it, `depot` is null. `starting_load` is always what's on record now.
- **`?collect=N`**, from 0 to 20, lets it collect up to N broken bicycles over all its stops. They're
  each station's lowest numbers, and never from one that shows `excess`. They count in `load`, and
  not in `pick_up`. Their docks are free at once, so a full van can swap working ones for them.
- **The plan** has the fewest failures, then the most collected, then the least moving, the depot's
  included, and then the smallest `pick_up` at the depot.

**The largest plan takes about 3 seconds:** 200 stops of 500 docks, each with 20 broken bicycles and
3,000 reports, for a van of 200 with `collect=20`. Without `collect` it takes under a second. The
search holds no database connection and runs on a thread of its own. With 16 of those plans asked for
at once on four cores, the last came after 12 seconds, no report took over 30 ms, and the server
used 650 MB.

Reading the reports takes longer as they grow, with or without these options. With 20 of the stations
at 10,000 entries on all 28 days, that plan took 11 seconds. With 100 of them, a plan ran past the
limit of two minutes, and got 504.

## Routes
Every route but `/healthz` takes a bearer token. A planner may call them all, and adds an account for
each dock system, mechanic, surveyor and driver.

| Route | Who | What it takes or gives |
|-|-|-|
| `POST /rides` | dock | `reports`: up to 1,000 of `station_id`, `bicycle` (its number), `kind` (`departure` or `return`) and `at` |
| `PUT /bicycles/:number/condition` | mechanic | `is_broken` |
| `POST /stations/:id/turned-away` | surveyor | `at`, `wanted` (`bicycle` or `dock`) and `people`, up to 10,000 |
| `POST /vans/:id/moves` | driver, mechanic | `station_id` (null at a depot or workshop), `at`, and up to 1,000 bicycles' numbers in each of `picked_up` and `dropped_off`. Gives `recorded`, `repeats` and `outranked` |
| `GET /stations`, `/stations/:id` | any | `available`, `broken`, `free_docks` and `excess` |
| `GET /targets`, `/stations/:id/target` | any | The `target`, and the failures at each starting level. Takes `?date=` |
| `GET /vans/:id/plan` | any | The `depot`, and each stop's `pick_up`, `drop_off`, `collect`, the `load` after it, and its station's `excess` before it. Takes `?depot=`, `?collect=`, `?date=`, and `?from=` a station part of the way along |
| `GET /dock-advice` | planner | Every station, by the failures that `?extra_docks=` more (5 unless given) would save |
| `GET /bicycles`, `/bicycles/:number` | any | Where each is. Takes `?station_id=`, `?van_id=` and `?is_broken=` |
| `GET /stations/:id/turned-away` | any | The counts, latest first. Only a planner also gets each one's `sent_by` |
| `GET /vans`, `/vans/:id`, `/vans/:id/route`, `/calendar/:date` | any | What's on record |
| `POST /stations`, `PATCH /stations/:id` | planner | `name`, and `docks` from 0 to 500 |
| `POST /vans`, `PATCH /vans/:id` | planner | `name`, and `capacity` from 1 to 200 |
| `PUT /vans/:id/route` | planner | `station_ids` in driving order, up to 200 |
| `PUT /calendar/:date` | planner | `kind` (`working` or `rest`), as for a public holiday |
| `GET /accounts`, `POST /accounts` | planner | `name`, and `role` (`dock`, `mechanic`, `surveyor`, `driver` or `planner`) |
| `POST`, `DELETE /accounts/:id/token` | planner | Gives a new token in place of the last, or ends it. Account 1 gets 409, since its token is `ADMIN_TOKEN` |

Times are RFC 3339. Failures are totals over all the days replayed. A list gives up to 100 `items`,
or up to `?limit=`, and a `next` to pass as `?after=`. A write may carry an `Idempotency-Key` header.
A refusal is JSON with an `error`.

On plans, targets, the dock advice and the lists, an option that the route doesn't take gets 400,
with an `error` that names it. So does an empty value, except that an empty `after` gives the first
page.

Once a planner is told that a token is ended or replaced, a request with it saves nothing more and
gets 401, on any copy and however early it began. That includes a replay that's waiting for its
turn. A read that's already under way may finish.

Targets, plans and the dock advice take turns: each copy replays six at once, and two for any one
account. One that has waited a minute gets 503 with the code `busy`. That leaves most of the 16
database connections for reports, so don't lower `SQL_POOL`.

## Days that are left out
A stuck dock can report thousands of rides that never happened. So if a station has **more than
10,000 entries in one day** (05:00 to 05:00), that whole day, rides and counts alike, is left out of
its replay: for its target and `riders`, for plans and for the dock advice. Exactly 10,000 is
replayed. **A fault that stays under the limit is replayed as demand.**

- An entry is one stored ride report, or one stored count, however many people it has, even 0. A
  repeated report or a replaced count is still one. Van moves aren't entries.
- The station's other days, and other stations on that day, are replayed as usual. No older day takes
  its place.
- Each target, each stop of a plan and each station in the dock advice has `days_left_out`. It lists
  those of the reply's `days_replayed` that were left out for that station, oldest first. To find a
  bad dock, look in the dock advice, which covers both kinds of day.
- The reports are still accepted and kept, and still move their bicycles.

## When a plan looks wrong
- **A driver who's still out after 05:00** passes `?date=` with today's date. Without it the plan is
  for tomorrow, which may be another kind of day.
- **A stop whose `excess` isn't 0** has that many more bicycles on record than docks, so its record is
  in doubt. It may save fewer than it says, and collects nothing. Compare the bicycles that are there
  with `GET /bicycles?station_id=`, report each that's missing as dropped off at the depot (below),
  and ask again with `?from=` that station. If they're all there, tell a planner that its `docks` is
  too low.
- **To ask about a count,** a planner finds it in `GET /stations/:id/turned-away`. Its `sent_by` has
  the `id` and `name` of the account that last saved it, or is null if that was before senders were
  kept. Other roles get the list without `sent_by`, since only planners may tell who has an account.
- **To correct a report** that left a bicycle in the wrong place, send the right one with a later
  `at` than the mistake. One with the same `at` is recorded, but may lose. At one instant, the first
  of these wins: a report that docks the bicycle, a pickup at the depot, a drop-off at the depot, a
  pickup at a station, a departure. Then the higher id does.
- **A move with bicycles in `outranked`** was saved, but another report of them is later, or wins the
  tie. Perhaps a dock's clock is fast. If they're still where the move left them, send it again for
  those bicycles, with an `at` later than that report's, until `outranked` is `[]`. No report can be
  over five minutes ahead, so it's enough to wait that long and use the time then. If the van has
  moved them since, send its latest move instead. If a rider has taken one, the record is right.
- **A bicycle that's on record at a station but isn't there** stays in the plans until it's reported
  as dropped off at the depot. Send `POST /vans/:id/moves` with a null `station_id`, and its number
  in `dropped_off`. `GET /bicycles?station_id=` lists those on record.

## What's proved, and what's only tested
The proofs start from what the database returns: a station's docks and its counts of working and
broken bicycles, a van's capacity and counts, its route, the broken bicycles' numbers, and the rides
and survey counts on the days to replay. Where a rule below names a request, it's proved of that
request's reply, up to writing it as JSON. Each other rule is proved of one part of the code, and
that requests use that part is only tested.

Proved, for every input:
- **Stock** (`GET /stations` and `/stations/:id`). A broken bicycle takes a dock and is never
  available. The available, broken and free docks add up to the station's docks, and any other
  bicycle on record there is shown as excess.
- **Targets** (`GET /targets` and `/stations/:id/target`). The failures shown are those of a replay
  of that station's riders. No level that fits beside the broken bicycles has fewer than the target,
  and none with as few takes less moving.
- **Plans** (`GET /vans/:id/plan`). The stops are the rest of the van's route, in order, each with
  its station's target and `excess`.
  - The load starts as what's on the van, and stays between zero and its capacity. The depot takes
    all the broken bicycles, and gives no more than it can spare.
  - No stop picks up more than is available, drops off more than there are free docks for, counting
    those that it frees, or needs a broken bicycle to be dropped off.
  - A stop collects the lowest of its station's broken bicycles, and none where there's excess. The
    plan collects no more in all than it was allowed.
  - No stop picks up or drops off a working bicycle at a station where nobody came on the days
    replayed. That its target then shows `riders` as 0 is only tested.
  - No station has more failures in the replay than if the van had passed by.
  - Of the plans that keep to these rules, it has the fewest failures, then the most collected, then
    the least moving, and then the smallest pickup at the depot.
  - Once a station has the bicycles that its stop leaves, a replay of the same days has exactly
    `failures_saved` fewer failures. That reporting the move gives it those, if nothing is
    `outranked`, is only tested.
  - **Those last three take a stop whose `excess` isn't 0 to be just full.** On record, its extra
    bicycles refill the docks that the van empties, so it may save fewer than it says, or nobody.
- **Days.** Given a station's entries in order of time, a day with up to 10,000 is replayed with all
  of its own and no others. A day with more is left out, and only such days are listed as left out.
  A target, a stop and a station in the dock advice each show their own station's list.
- **Dock advice.** It compares the best starting level now with the best after the docks are added,
  beside the same broken bicycles. That it does so on the right days, and adds up both kinds of day,
  is only tested. A station's saving is never negative or more than its failures. The ranking puts
  the largest saving first, then goes by id, and drops no station.
- **Turns.** Every replay asks for a turn before it reads a station's riders. That turns limit how
  many run at once is only tested. It also checks its caller's token first, in the snapshot that it
  reads. That the check refuses an ended token is only tested.
- **Roles.** The checks for a dock, a mechanic and a surveyor each admit exactly that role and
  planners, so long as their token still works. The check for a van's moves does so for drivers,
  mechanics and planners. No other role ranks as high as a planner.
- **Senders** (`GET /stations/:id/turned-away`). A caller who's signed in as a planner gets `sent_by`
  on every count, and nobody else gets it on any. Which counts are listed, and whom `sent_by` names,
  are only tested.

The proofs are about replies that are given. That a valid request gets one, however many reports a
station has, is only tested.

Checked by the database at run time, whoever writes, and tested by sending it such writes:
- A bicycle's stored place is the one that its latest report gives. The migration that adds this
  rule creates triggers, and stops the server if a stored place is already wrong.
- A report is never changed, deleted or stored twice. A ride has no van, and a van move has one.
- A bicycle is never in two places, and a station is never on two routes or twice on one.
- The first planner has no token but `ADMIN_TOKEN`.

Only tested:
- Saving each report as it was sent, when they come late, twice or at once, and the SQL that counts
  the bicycles at a station or on a van, and finds the broken ones.
- That a van move's `outranked` has just its bicycles that are on record somewhere else.
- Reading a route's options, and refusing those that are mistyped or empty.
- That the same records and request give the same plan.
- Where a day begins, even across a change of the clocks, which days are comparable, and the SQL
  that reads their rides and counts in order, and stops at a day's 10,001st.
- That the reports of a day that's left out are kept, and move their bicycles.
- The `riders` and `morning` in a reply, and the replies of the other routes.
- Signing in, and who may call each route. The test takes its routes from the server, so a new one
  has to refuse everyone but planners until it's listed in src/access.tests.
- That only planners can tell who has an account, and that a token isn't stored or shown again.
- That a token which was ended or replaced saves nothing more, and gets 401. Every route is tried with
  its body held back, writes as they race with the token's end, and replays as they wait for a turn.
- That a count's `sent_by` is the account that last saved it, even when several send it at once, that
  no caller can name another, and that an earlier count has null.
- That the turns leave room for reports, and for other accounts' plans, and that the largest plan
  doesn't hold up reports.

test/city.py runs two copies of the built server, and compares their stock, targets, plans and advice
with a separate model. It drives a whole night's plan, and checks what each stop saved. It also
replays the most that one station can have: 10,000 entries on each of 28 days, at 500 docks.
test/largest_plan.py asks for the largest plan while a dock reports rides. test/ended_tokens.py ends
tokens through one copy while their requests are under way at another.

With 2,000 stations and six million reports on four cores, a plan of 200 stops took half a second and
the dock advice took six seconds, in under 100 MB. With a million reports, a batch of 1,000 rides
took 90 ms, of which the database's check of the places was about 35.

With a dock that had been stuck for 18 days (1,555,200 reports), each replay took under a tenth of a
second. The dock advice for the largest station that's still replayed took half a second.
