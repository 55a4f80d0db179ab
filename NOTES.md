# Notes

## Open questions
The spec is a brief, so these were decided without the owner.

1. **Which servers?** It names none, so the command reads two JSON formats of its own, which
   README.md gives. A real feed needs an adapter.
2. **Is a waiting limit on the whole delay, or on what a hold adds?** On the whole delay, counted
   from the schedule, which is the stricter reading. So no hold may add to a train that's already
   past its limit.
3. **Can a train that has finished its run be stale?** No. Its report of arriving at its last
   station stays good, since it has no position left to confirm.
4. **What about cancellations?** The spec has none, so no report can cancel a train. A cancelled
   train has to be taken out of the timetable, and the command started again.

## Rules that must always hold
1. No forecast has a train leaving before its scheduled time.
2. A hold is advised only if the passengers it's for get their full transfer time.
3. Holds never push a train past its waiting limit, alone or all together.
4. A stale position always produces a request to confirm, and no advice to hold or release rests
   on one.
5. The order in which reports come makes no difference to the advice.
6. A connection that can be held within these rules isn't given up.
