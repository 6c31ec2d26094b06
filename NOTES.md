# Notes
There are no open questions about the spec.

## What must always hold
1. A station's stock follows from the rides and van moves, in whatever order they're reported, and a
   report that's sent twice counts once.
2. A broken bicycle occupies a dock, and never counts as available.
3. A station's target has the fewest failures in the replay, with ties going to the least moving.
4. A plan can be driven as written. The van's load stays between zero and its capacity, on leaving
   the depot and every stop. Every bicycle and dock that it needs is there, and no broken bicycle is
   dropped off at a station.
5. No station is worse off for a van's planned visit, and one with no riders in its replay keeps just
   the working bicycles that it has. No other plan that the rules allow turns away fewer riders.
6. A plan keeps its promise. Once a stop whose `excess` is 0 is carried out and reported, with
   nothing `outranked` and nothing else changed, its station's `failures_if_left` has fallen by
   exactly `failures_saved`.
7. A van move's reply names exactly those of its bicycles that aren't on record where it leaves them.
8. However many reports and counts one station has, targets, plans and the dock advice still answer.
   A day is left out only when that station has over 10,000 entries in it. The reply always says so,
   and leaving it out never changes where a bicycle is.
9. However many replays one account asks for, reports are still saved and others get their plans. Even
   the largest plan (200 stops, a van of 200, `collect=20`) answers, and doesn't hold up reports.
10. Only those whose job it is can report a ride, a van move, a broken bicycle or a count. A count's
    `sent_by` is the account that last saved it, and no caller can name another.
11. Only planners can tell who has an account, so only they see a count's `sent_by`. A token is shown
    once, and is never stored.
12. Once a planner is told that a token is ended or replaced, nothing more is saved with it, and no
    replay starts for it. A request with it gets 401, however early it began, though a read that's
    already under way may finish.
13. A mistyped option is refused, and never answered as if it weren't there.

## Other rules
These are the ones that neither SPEC.md nor README.md gives.

**Requests**
- A route that takes no options, such as `GET /stations/:id`, ignores its query.
- Ending or replacing a token waits for the writes that it's in the middle of, and those are saved.
- A write that's sent again under its idempotency key gets its first reply, so a move's `outranked`
  is as it was then. Once its token has ended it gets 401, even if the first one was saved.

**Stock**
- A bicycle comes into being with its first report or mark.
- Docks report riders only. What a van takes or leaves is the driver's to report, or it would be
  replayed as demand.
- One bad report refuses its whole batch. A count is refused, as a report is, if it's more than five
  minutes ahead of the server's clock.
- A drop-off at the depot isn't `outranked` by a later departure, since either leaves the bicycle at
  no station and on no van.
- A mechanic's mark takes effect when it's received, and stays with the bicycle wherever it goes.
- Reports that put more bicycles at a station than it has docks are kept, since the missing departure
  may only be late. The broken ones get their docks first, and in the dock advice they get the new
  docks first too.

**The replay**
- The comparable days are those of the same kind, working day or rest day, among the last 28 that
  have ended. Saturday and Sunday are rest days, unless a planner says otherwise.
- A `date` that's over is refused.
- A target's "least moving" is the smallest difference between it and the working bicycles that are
  at the station now.
- Each day is replayed from the same starting level, with today's docks and today's broken bicycles,
  less any that a plan's stop collects. Van moves aren't replayed.
- A failure is one person who finds no bicycle or no dock. Both count the same, and that person
  doesn't come back or try another station.
- The people in a count all arrive at its `at`, and those who want a dock go first at any instant. A
  day that nobody surveyed has only its rides.
- A second count for the same station, instant and need replaces the first, whoever sent it, so two
  surveyors' counts don't add up. To withdraw a count, send it again with 0 people.
- A replaced count takes its new sender, even with the same number of people. A count keeps its
  sender when that account's token is ended or replaced.

**Vans and docks**
- A plan may end with bicycles aboard, and the broken ones that it collects stay aboard to the end.
  At each stop, only the load on leaving has to fit.
- A stop's `target` is the station's as it is now, before anything is collected.
- A `?depot=` that doesn't fit in 64 bits gets 400.
- A van with more bicycles on record than it holds gets no plan, even at the depot, until the
  drop-offs are reported.
- The dock advice replays each kind of day from its own best level, as if the vans always reached it.
