# Notes

## Open questions
- **What does a court's calendar look like?** SPEC.md gives no format, so the watcher reads the JSON
  that README.md describes, in which each hearing lists its attorneys' bar numbers. A court with
  another format needs an adapter.
- **Is an overlap in one courtroom a conflict?** SPEC.md's summary says "across courtrooms", but its
  exact rule makes no exception, so two overlapping hearings in one room are reported.
- **What if the travel table has no row for two buildings?** Overlapping hearings conflict whatever
  the travel time is. Other hearings that are less than 12 hours apart are reported as unchecked,
  and those that are further apart are taken to be clear.

## Rules that must always hold
1. A not-modified reply leaves the stored calendar exactly as it was.
2. Two hearings conflict exactly when the gap between one's end and the other's start is less than
   the travel time between their buildings, which is zero within one building. The answer is the
   same in either order.
3. An attorney who is double-booked is told, whichever courts the hearings are in.
4. A hearing is reported as rescheduled only when the same case and hearing survive with a changed
   time or room, never when a hearing is new or dropped.
5. A crash never swallows a move: it's reported before it's stored, so at worst it's reported twice.
6. No court receives more requests in any window than its limit, even across restarts. Between
   runs only the wall clock can tell the time, so setting it forward then can let one request go early.
