# Notes

## Rules that must always hold
1. A not-modified reply leaves the stored calendar exactly as it was.
2. Two hearings conflict exactly when the gap between one's end and the other's start is less than
   the travel time between their buildings, which is zero within one building. The answer is the
   same in either order.
3. Each of the firm's attorneys whom a court lists for a hearing is booked for it, or has a colleague
   booked instead. Whoever is then double-booked is told, whichever courts the hearings are in.
4. A hearing is reported as rescheduled only when the same case and hearing survive with a changed
   time or room, never when a hearing is new or dropped.
5. News of a change is never lost. After a court's first calendar, an attorney is told whenever it moves
   their hearing, or puts them on or takes them off an unended one, even if its old date has passed.
   Before the calendar is stored, that line is printed, or else held in the state folder until a run has
   printed it. So a crash can at worst repeat it. This ends at standard output, which isn't synced.
6. No court receives more requests in any window than its limit, even across restarts, and however often
   the tables are read. The exceptions are a clock that's set forward after the last request, a renamed
   court, a lowered limit, removing the saved note of a court's last request (`COURT.request.json`) and
   removing the state folder. Each can let a request go early, and the last also lets a second watcher
   start.
7. A set-aside hearing is never reported as added, dropped or moved, and never holds back news of
   another hearing.
8. A cover row whose stored hearing hasn't ended has a `COVERING` or `LAPSED` line, whatever its date.
9. Giving a hearing to someone whom its `FREE` line names never earns them a new `CONFLICT` or
   `UNCHECKED` line.
10. A run with `--attorney` prints every line of that attorney's that the same run without it would
    print, and no line that it wouldn't.

## Other rules

### Requests
- Requests to a court are spread evenly over its window, so 60 an hour means a minute between them,
  even if `poll_seconds` is shorter. `poll_seconds` counts from the end of the previous poll.
- A request times out after 30 seconds. After a 5xx or a lost reply, it's taken to reach the court
  up to 30 seconds later, and the next one waits that much longer. If the watcher was stopped during
  a request, that's up to a minute.
- `Retry-After` is obeyed across restarts too. If it's a date, that's read by this machine's clock.
- A failed poll isn't retried before the next one is due, and a redirect counts as a failure.
- If the clock is behind a court's last request, the wait counts from the first run that finds it so.
  It starts once more if the clock catches up before the next request.
- A limit is kept for each court's name in one state folder, so two entries that share a server's limit
  have to split it between them.
- An entity tag is dropped if the court's URL changes, or if it isn't 1 to 1,024 bytes of printable
  ASCII. The next poll then fetches the whole calendar.

### The config and the tables
- A court's name is 1 to 100 lower-case letters, digits or hyphens. `poll_seconds` and `per_seconds`
  are from a second to 365 days. A court's name or URL, or an attorney's name, can't repeat.
  URLs count as the same if they differ only in the case of the scheme or host, a dot after the
  host, a default port or an empty path.
- In a bar number, any Unicode white space is a space, and U+2010 and U+2011 are hyphens too, but a dash
  isn't. A run of nothing but zeros counts as one zero.
- Cases, ids, buildings and rooms have to match exactly, apart from spaces around a cell of the travel
  table or the cover file. So do the cover file's courts and people.
- A travel table that gives two times for one pair, or a time within one building other than 0, is
  refused.
- The cover file needs its header even if it has no rows, and other columns are ignored. Its dates are
  YYYY-MM-DD. An empty line is skipped, but a row of nothing but commas has blank cells, and is refused.
- If reading the tables and checking for conflicts takes over half of the shortest `poll_seconds`, the
  next timed check waits for half of it anyway, so that the polls aren't crowded out.

### Calendars and their changes
- A calendar is refused whole if it's over 256 MiB. A case and an id are readable only if each is
  given once, as a string that isn't blank.
- A hearing is faulty if a field is missing, repeated or of the wrong form, if its building is blank,
  or if it doesn't end after it starts. Two entries for it set it aside even if they're the same.
- A set-aside hearing that may be the firm's is warned of even if it has ended, and that goes by the
  attorneys in today's config. Its stored version takes the place of its first entry in the calendar's
  order. If there's no stored version, it's reported as added once it's mended.
- A hearing that's dropped and later comes back is added, and not moved.
- A hearing has ended from the moment of its end. An attorney who's listed under another of their own
  bar numbers is neither dropped nor added.
- A move goes to the listed attorneys first, and then to the colleagues, in the order of the cover file
  as it was last read.

### Conflicts, cover and who's free
- Two overlapping hearings conflict even in one courtroom, so a calendar call of 200 cases for one
  attorney makes 19,900 lines.
- Two `AMBIGUOUS` lines are the same only if they have the same building and courts, so a name is
  pointed out again when its courts change.
- A cover row is known by all of its cells but `covered_by`. Its last line is remembered for the whole
  run, so a lapsed row that's taken out and put back isn't printed again.
- `row removed` is for a row that held at the previous check, whatever its date. Whether the hearing
  has ended goes by the stored calendar, or by its last version if it has been dropped.
- `FREE` counts a booking that has ended, since a conflict stands until both hearings have. A pair that's
  only `UNCHECKED` gets no `FREE` lines.

### The state folder
- A fresh calendar is saved as pending before its lines are printed, so nothing is printed for one
  that can't be saved. If the watcher is stopped before it becomes the stored one, the next start
  prints those lines first, and polls from there. So a change that's been undone since is news too.
- A held line is printed as it was first worded, in that run's time zone, even if its hearing has since
  changed or ended. A court's held lines come oldest first, and before those of its pending calendar.
- Held lines wait while their court is out of the config. Those for a name that's no longer an
  attorney's are printed by the next run without `--attorney`.
- A damaged file in the state folder stops the watcher from starting. Removing it starts it afresh,
  and a court's next calendar then counts as its first. Removing a file of held lines loses just those.
