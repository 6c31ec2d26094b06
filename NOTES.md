# Notes

## Open questions
SPEC.md is a short brief. These are the choices that it leaves open, and the answer for now.

- **Which days are comparable?** Those of the same kind, working day or rest day, among the last 28
  that have ended. Weather and seasons aren't looked at.
- **What is "the least moving"?** The smallest difference between the target and the working
  bicycles that are at the station now.
- **Do vans collect broken bicycles?** Plans move working bicycles only. A broken one keeps its dock
  through the whole replay, until someone repairs it or takes it away.
- **May a van take a station away from its target, to help another?** No, even if that would turn
  away fewer riders in all.
- **What if the reports put more bicycles at a station than it has docks?** They're kept, since they
  tell of what has happened, and the missing departure may only be late. The station counts as
  full, and shows how many are in excess.

## What must always hold
1. A station's stock follows from the rides and van moves, in whatever order they're reported, and a
   report that's sent twice counts once.
2. A broken bicycle occupies a dock, and never counts as available.
3. A station's target has the fewest failures in the replay, with ties going to the least moving.
4. A van's planned load stays between zero and its capacity at every stop.
5. A driver is never told to pick up a bicycle that isn't available, or to drop one where there's no
   free dock.
6. Only those whose job it is can report a ride, a van move, a broken bicycle or a count.
