# Reviews

## 2027-01-09, at dfd8cfd
One bug, in ending a token. I found none in stock, targets, plans, the dock advice or senders.

### Bug: an ended token can still write, and a planner's can get itself a new one
Pat is a planner, with account 2 and the token `OLD`.

1. Pat opens a connection and sends these headers, but holds back the two bytes of the body:

       POST /accounts/2/token HTTP/1.1
       Host: 127.0.0.1:8080
       Authorization: Bearer OLD
       Content-Type: application/json
       Content-Length: 2

2. The first planner sends `DELETE /accounts/2/token`, and gets 204. A new request with `OLD` gets 401.
3. A second later, Pat sends the body, `{}`.

**The right answer** is a refusal, and account 2 has no token. Rule 10 in NOTES.md says that once a
planner is told that a token is ended or replaced, it no longer works. Even if Pat's request counts
as the earlier one, step 2 should have ended the token that it gave.

**The program** answers 201 with a new token, which then reads `GET /accounts`. So Pat is still a
planner, and whoever ended the token was told that it's done.

- If step 2 replaces the token (`POST`), Pat gets a working one too, and the one that the first
  planner was just given gets 401.
- Other writes that were held in this way were saved as well: a surveyor's count of 400 people, and a
  planner's `POST /accounts` for a new planner.
- A request that was held for 2 seconds worked, and one held for 3 got 503. But Pat needn't know when
  the token will be ended. Holding a fresh request every half second, and finishing the last one once
  `OLD` got 401, kept the account in five tries of five.

### For the owner to decide
README.md or NOTES.md allows each of these, but they could hurt a user. I saw each one.

- **One rider lets a plan empty a new station, though the depot has plenty.** Quay has 6 bicycles,
  one person found it full, and 8 found Hill empty. With `?depot=20` the plan takes all 6 from Quay
  and 2 from the depot, since that's the least moving. The ticket accepts one rider, but this is the
  night that it complains of. Should the depot's bicycles go before a station's?
- **A dock with a fast clock undoes a van's pickup, and nobody is told.** Ten returns at Quay are
  stamped 4 minutes ahead, which is accepted. The plan says to pick up 3, saving 3. The driver reports
  that at once and gets `recorded` 3, but the van shows 0 aboard and `failures_if_left` is still 3.
  The latest `at` wins, as NOTES.md says, but rule 14 doesn't hold. Should the reply say so?
- **A stuck dock that stays under the limit draws the van away.** With 9,000 false departures at
  Quay on each of two days, a van's 5 bicycles went there, and not to Hill, where 5 real people found
  none. `days_left_out` was empty, and those rides can't be withdrawn.
- **A stop at a station with excess can promise more than it saves.** Quay has 10 docks and 14
  bicycles on record, and 3 people found it full. The plan picks up 3, saving 3. Once that's
  reported, `failures_if_left` is still 3. The stop doesn't show the driver that there's excess.

### What else I tried, on the built server
- 400 random small nights, against a model of my own that tries every plan. They had holidays, rides
  at 05:00 and a microsecond before, ties, excess, broken bicycles, no riders, `depot` and `collect`.
  I drove each plan, and checked its loads and savings. README.md's example also comes out as written.
- Odd names, times, dates, options and page cursors, repeated reports and keys, and an unknown token.
- Two copies on one database: twelve surveyors sending one count at once, a token ended on the other
  copy, and a copy killed amid 200 batches. Each batch was saved whole or not at all, and counted once.
- 32 docks reporting at once. Only batches of 1,000 that shared bicycles got 503: one of 64, and with
  64 docks at once, 34 of 128.
- 2,200 stations with ten million reports. Once Postgres had vacuumed them, a plan of 200 stops took
  under a second, and the dock advice 5 s. While one account flooded it with 15,000 requests for the
  advice, another's plan took under a second, and a report 20 ms.
- A plan for 100 stations, each with 10,000 counts on all 20 working days, took 14 s. A dock stuck
  for 300,000 reports had each batch saved within 50 ms, and its station's target took 20 ms.

I didn't try a change of the clocks or the upgrade from an older build, which have tests.

## 2027-01-09, at 8806431
A second look, at what the review above didn't try. I found no new bug. The code hasn't changed
since, so the one above is still open.

**For whoever fixes that one:** a replay that's waiting for its turn also outlasts its token. Pat
queued 24 large plans and then the dock advice, and a planner ended Pat's token and got 204. Eighteen
seconds later Pat got the advice, with a station that was added ten seconds after the 204. Half of
the plans were answered too, and the rest got 401. Nothing is written this way.

### For the owner to decide
README.md and NOTES.md allow each of these, but they could hurt a user. I saw each one.

- **One false bicycle keeps the van from a station that broken ones have filled.** Quay has 10 docks
  and 10 broken bicycles, and a working one is on record there by mistake. With
  `?depot=20&collect=20` the plan does nothing at Quay, since it shows excess and nothing is
  available, and the stop doesn't say why. Once the false one is reported at the depot, the plan
  collects all ten. Should it collect where the broken ones alone fit?
- **A closed station keeps its bicycles, and may head the dock advice.** A station can't be removed,
  so I set Quay's `docks` to 0. Its 6 working bicycles and its broken one became excess, and the plan
  fetched none, though 8 people found Hill empty. The advice ranked Quay first, and showed `broken` 0.
- **Days that are left out send the van elsewhere.** Five people found Quay empty on all 8 rest days,
  and five found Hill empty on 4 of them, so a van's 5 bicycles went to Quay. After Quay's dock stuck
  on 5 of those days, they all went to Hill. `days_left_out` says so, but Quay's 3 days are weighed
  against Hill's 8. Should a plan go by failures per day replayed?
- **Two van moves with one `at` leave a bicycle on the van.** A driver reports a broken bicycle's
  pickup at Quay and its drop-off at the depot with the same time, as when entering a night's work at
  its end. Both get `recorded` 1, but it stays aboard. Once it's repaired, the plan has the empty van
  drop it off at Hill.
- **A misspelled or empty option is ignored.** `?form=2` and `?from=` give the whole route's plan, so
  a driver at Hill with 1 aboard reads `drop_off` 3. `?colect=2` is ignored too, and
  `GET /bicycles?station=2` lists other stations' bicycles. A misspelled field in a body gets 400.
- **`/healthz` answers 200 while the database can't be reached,** and other requests get 503. So a
  load balancer would keep sending reports to a copy that's cut off.

### What else I tried
- **Upgrades** from the first finished build (3afb313) and the last without `sent_by` (6517d67), with
  three new copies starting at once. Stock, targets, advice, tokens and keys carried over, and the
  admin's second token ended. An old count had no sender until it was replaced, and neither old build
  would start again. A `pg_dump` and restore also gave the same replies.
- **Changes of the clocks.** When each day begins, for two years in all 598 zones, agrees with
  Python's reading of the same zone data. In a scene that ran through the spring change in Paris, the
  default date and the days replayed moved on at 05:00. The zone data is built in, so a change in the
  law needs a new build.
- **A failing database.** I cut its connections about 1,400 times, at commits too, while batches,
  accounts and vans were sent and retried with keys. Each was saved once, and each plan that was
  given matched the one with no faults.
- **Callers at once.** Batches of 1,000, van moves, marks, counts and planners' changes were all saved
  amid up to 140 single reports a second. Six vans racing for the same stations, and two stations for
  one name, lost no change. A batch that took 40 s to upload was saved.
- **Replays under strain,** on four cores and on one, and with 512 MB: an account that kept asking for
  the largest plan and hanging up, and 18 replays at once of six stations at 10,000 entries a day.
  Others got their plans, and no report took over 0.2 s. Behind twelve drivers' largest plans, a
  small one waited 13 s on four cores.
- **Lopsided tables.** 600,000 reports into a new database, and a dock stuck for a million, with one
  bicycle and with a new one each time. No batch took over 0.2 s, and no read over 1.5 s.
- Counts at a microsecond, a leap second and the year 0, paged and then replaced by the `at` that was
  listed. Odd `PATCH` bodies and values of `ADMIN_TOKEN`. A dock's token was in neither the log nor
  the dump.
