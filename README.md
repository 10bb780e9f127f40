# Docket Reschedule Watcher
Polls court calendars, each within its own request limit, and reports the firm's hearings that have
moved and the attorneys who are double-booked, counting the travel time between buildings.

## Running it
Build it with `stet build`, write the two files below, and run:

    tmp/main --config config.json --travel travel.csv --state state

It keeps watching until it's stopped, which is safe at any moment. With `--once` it polls each court
once, prints every conflict that stands, and exits.

config.json lists the attorneys and the courts. Keep it outside the state folder, and restart the
watcher after you change it.
```json
{
  "attorneys": [{"name": "Ada Lin", "bar_numbers": ["NY-1001", "SDNY-77"]}],
  "courts": [
    {
      "name": "county",
      "url": "http://127.0.0.1:8000/county.json",
      "poll_seconds": 300,
      "limit": {"requests": 600, "per_seconds": 3600},
      "buildings": {"Main": "County Main"}
    }
  ]
}
```
`buildings` is optional, and gives the firm's name for a building that the court calls something
else. **Buildings with the same name are taken to be one building,** so use it if two courts each
have a "Main".

travel.csv has a row for each pair of buildings, which counts in both directions. It's read again
after each poll.
```csv
from,to,minutes
County Main,Annex,20
```

A court's URL has to return JSON like this, preferably with an `ETag`. Other fields are ignored.
`id` tells the hearings of one case apart, and has to stay the same when a hearing moves.
```json
{"hearings": [
  {"case": "CV-1", "id": "1", "start": "2030-03-04T09:00:00-05:00", "end": "2030-03-04T10:00:00-05:00",
   "building": "Main", "room": "4", "attorneys": ["NY-1001", "NY-2002"]},
  {"case": "CV-2", "id": "1", "start": "2030-03-04T11:00:00-05:00", "end": "2030-03-04T12:00:00-05:00",
   "building": "Annex", "room": "B", "attorneys": ["NY-1001"]}
]}
```

## What it prints
Each report is a line on standard output, with times in the machine's zone, or the one in `TZ`. If
the first hearing above moves 50 minutes later, in New York it prints:

    RESCHEDULED Ada Lin: county CV-1 hearing 1 moved from (2030-03-04 09:00-10:00 EST, Main room 4) to (2030-03-04 09:50-10:50 EST, Main room 4)
    CONFLICT Ada Lin: county CV-1 hearing 1 (2030-03-04 09:50-10:50 EST, County Main room 4) and county CV-2 hearing 1 (2030-03-04 11:00-12:00 EST, Annex room B): 10 min apart, but travel takes 20 min

`UNCHECKED` marks two hearings less than 12 hours apart whose buildings have no row in the table.
`RESOLVED` says that a conflict or an unchecked pair from earlier in the run is gone. A court that
couldn't be checked is named on standard error, and its last calendar goes on counting.

| Exit code | Meaning |
|-|-|
| 0 | `--once` checked every court, whether or not it found conflicts |
| 1 | `--once` couldn't check some court |
| 2 | An option or a file is wrong, or another watcher is using the state folder |
| 3 | It couldn't save or print |

## What's proved, and what's tested
- **Conflicts.** It's proved that two hearings with a known travel time conflict exactly when the gap
  is shorter than it, that overlapping hearings always conflict, and that the order doesn't matter.
  Among the bookings that are gathered for an attorney, every conflicting pair is proved to be found,
  and no clear pair is. That a pair comes once and never joins a hearing to itself is only tested, as
  are reading the table, gathering the bookings by bar number, and deciding which findings are news.
- **Moves.** It's proved that the moves between two calendars are exactly the hearings that are in
  both with another time, building or room. Matching them to attorneys and wording them are only
  tested, as is that a crash loses none.
- **Not-modified replies.** It's proved that only a 200 response is read as a calendar, and that a
  poll replaces or saves the stored calendar only if its fetch returned one. That the fetch passes on
  that reading unchanged, and that the calendar's file stays the same, are only tested.
- **Request limits.** It's proved that requests which arrive at the computed spacing never exceed the
  limit in any window, and that the paced fetch first waits for a turn and saves a note. That the
  waits keep that spacing is only tested, with slow and failing courts, restarts and kills.

Each calendar, saved file and config is checked as it's read.
