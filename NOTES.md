# Notes

## Open questions
These are the choices that SPEC.md and the tickets leave open, and the answer for now.

- **Is a drop-off at the depot `outranked` by a later departure?** No. Either leaves the bicycle at no
  station and on no van, so its place on record is the same.
- **Should a move that's retried under its idempotency key get a fresh `outranked`?** No. It gets its
  first reply, as any write does. Sent again with no key or a new one, it gets today's.

## What must always hold
1. A station's stock follows from the rides and van moves, in whatever order they're reported, and a
   report that's sent twice counts once.
2. A broken bicycle occupies a dock, and never counts as available.
3. A station's target has the fewest failures in the replay, with ties going to the least moving.
4. A van's planned load stays between zero and its capacity, on leaving the depot and every stop.
5. A plan can be driven as written. Every bicycle and dock that it needs is there, and no broken
   bicycle is dropped off at a station.
6. Only those whose job it is can report a ride, a van move, a broken bicycle or a count.
7. No station is worse off for a van's planned visit, and no other plan that the rules allow turns
   away fewer riders.
8. Only planners can tell who has an account, so only they see a count's `sent_by`. A token is shown
   once, and is never stored.
9. However many replays one account asks for, reports are still saved and others get their plans.
10. Once a planner is told that a token is ended or replaced, nothing more is saved with it, and no
    replay starts for it. A request with it gets 401, however early it began, though a read that's
    already under way may finish.
11. However many reports and counts one station has, targets, plans and the dock advice still answer.
12. A day is left out only when that station has over 10,000 entries in it, and the reply always
    says so.
13. Leaving a day out never changes where a bicycle is.
14. A plan keeps its promise. Once a stop whose `excess` is 0 is carried out and reported, with
    nothing `outranked` and nothing else changed, its station's `failures_if_left` has fallen by
    exactly `failures_saved`.
15. The largest plan (200 stops, a van of 200, `collect=20`) answers, and doesn't hold up reports.
16. A count's `sent_by` is the account that last saved it, and no caller can name another.
17. A plan never changes the working bicycles at a station that has no riders in its replay.
18. A van move's reply names exactly those of its bicycles that aren't on record where it leaves them.
19. A mistyped option is refused, and never answered as if it weren't there.

## Other rules
**Requests**
- A route that takes no options, such as `GET /stations/:id`, ignores its query.
- Ending or replacing a token waits for the writes that it's in the middle of, and those are saved.
- A request that's sent again under its idempotency key gets 401 once its token has ended, even if
  the first one was saved.

**Stock**
- A bicycle is wherever its latest report, by `at`, leaves it. Between reports at the same instant,
  the first of these wins: one that docks it, a pickup at the depot, a drop-off at the depot, a pickup
  at a station, a departure. Any other tie goes to the higher id, of the station that it's docked at
  or the van that it's on.
- A bicycle comes into being with its first report or mark. To remove one that's lost or was
  mistyped, report that a van dropped it off at the depot.
- Docks report riders only. What a van takes or leaves is the driver's to report, or it would be
  replayed as demand.
- A report or a count that's more than five minutes ahead of the server's clock is refused. One bad
  report refuses its whole batch.
- Reports are kept for good. A wrong one can't be withdrawn, only outranked by a later one, and a
  wrong ride stays in the replay unless its whole day is left out. A correction with the same `at`
  is recorded, but may lose the tie.
- A mechanic's mark takes effect when it's received, and stays with the bicycle wherever it goes.
- Reports that put more bicycles at a station than it has docks are kept, since the missing
  departure may only be late. The station counts as full, and shows how many are in excess. Once a
  van has emptied it the excess counts as available, so a new plan asks for those bicycles too.
- At a station with too many bicycles on record, the broken ones get their docks first, and
  the dock advice gives them new docks first too.

**The replay**
- A day runs from 05:00 to 05:00 on the city's clocks. Saturday and Sunday are rest days, unless a
  planner says otherwise.
- The comparable days are those of the same kind, working day or rest day, among the last 28 that
  have ended. Weather and seasons aren't looked at.
- `date` is the next day to begin, unless it's given. So from 05:00 a late driver's plan is
  tomorrow's, which may be another kind of day. A day that's over is refused.
- "The least moving" is the smallest difference between the target and the working bicycles that
  are at the station now.
- Each day is replayed from the same starting level, with today's docks and today's broken bicycles,
  less any that a plan's stop collects. Van moves aren't replayed.
- A failure is one person who finds no bicycle or no dock. Both count the same, and that person
  doesn't come back or try another station.
- The people in a count all arrive at its `at`, and those who want a dock go first at any instant. A
  day that nobody surveyed has only its rides.
- A second count for the same station, instant and need replaces the first, whoever sent it, so two
  surveyors' counts don't add up. To withdraw a count, send it again with 0 people. It's still
  an entry, so that doesn't bring back a day that's left out.
- A replaced count takes its new sender, even with the same number of people. Ending or replacing a
  token doesn't change a sender. A count from before senders were kept has none until it's replaced.

**Vans and docks**
- A station is on one route at most, and only once.
- A plan starts from what's on the van now, and may end with bicycles aboard. Asking records nothing.
- A plan may leave a station that has riders at any level that fits, even away from its target, so
  long as it has no more failures than if the van had passed it by. A stop's `target` is the
  station's as it is now.
- A station whose `riders` is 0 for the plan's date gets no `pick_up` and no `drop_off`, but its
  broken bicycles may be collected. One rider is enough to lend again, and a count of 0 people isn't.
- With `?depot=N` the van first unloads all its broken bicycles. It may then pick up at most N working
  ones, or drop some off.
- With `?collect=N`, from 0 to 20, it may collect N broken bicycles in all, besides those aboard. It
  takes a station's lowest numbers, and none where there's excess. They stay aboard to the end.
- A collected bicycle's dock is free for a drop-off at that stop. Only the load on leaving has to fit.
- The plan is the one with the fewest failures, then the most collected, then the least moving of
  working bicycles, the depot's included, and then the smallest pickup at the depot. The same records
  and request give the same plan.
- A `?depot=` that doesn't fit in 64 bits gets 400.
- A van with more bicycles on record than it holds gets no plan, even at the depot, until the
  drop-offs are reported.
- The dock advice replays both kinds of day, each from its own best level, as if the vans always
  reached it. Stations that would save as many are listed by id.
