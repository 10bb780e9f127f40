# Docket Reschedule Watcher
A law firm's attorneys appear in several courts, and hearings are often moved at short notice. This
command watches the courts' calendars for the firm. It says when an attorney's hearing has been moved,
dropped or added, and when an attorney is double-booked, counting the time that it takes to get from one
building to another. It can also keep track of which colleague covers a hearing, and say who's free to.
It asks each court for its calendar on a schedule, and stays within that court's limit on requests.

## A first run
You need `stet`, and Python 3 to stand in for a court. From the top of this project, build the watcher
and make a folder to work in.
```sh
stet build
mkdir -p tmp/demo/court
cd tmp/demo
```
Describe a firm with one attorney and one court, and say that it takes 20 minutes to get from the
court's main building to its annex.
```sh
cat > config.json <<'END'
{
  "attorneys": [{"name": "Ada Lin", "bar_numbers": ["NY-1001", "SDNY-77"]}],
  "courts": [
    {
      "name": "county",
      "url": "http://127.0.0.1:8000/county.json",
      "poll_seconds": 300,
      "limit": {"requests": 60, "per_seconds": 60}
    }
  ]
}
END
cat > travel.csv <<'END'
from,to,minutes
Main,Annex,20
END
```
Give the court a calendar in which Ada has an hour between two hearings, and serve it.
```sh
cat > court/county.json <<'END'
{"hearings": [
  {"case": "CV-1", "id": "1", "start": "2099-03-04T09:00:00Z", "end": "2099-03-04T10:00:00Z",
   "building": "Main", "room": "4", "attorneys": ["NY-1001", "NY-2002"]},
  {"case": "CV-2", "id": "1", "start": "2099-03-04T11:00:00Z", "end": "2099-03-04T12:00:00Z",
   "building": "Annex", "room": "B", "attorneys": ["NY-1001"]}
]}
END
python3 -m http.server 8000 --bind 127.0.0.1 --directory court > court.log 2>&1 &
until python3 -c 'import socket; socket.create_connection(("127.0.0.1", 8000))' 2> /dev/null; do sleep 1; done
```
Run the watcher once. It stores the calendar in the folder `state`, and prints nothing, since all is well.
```sh
TZ=UTC ../main --config config.json --travel travel.csv --state state --once
```
Now move the first hearing 50 minutes later, and run it again.
```sh
sed -i.bak 's/T09:00/T09:50/; s/T10:00/T10:50/' court/county.json
TZ=UTC ../main --config config.json --travel travel.csv --state state --once
```
It prints the move, and the conflict that the move has made.
```text
RESCHEDULED Ada Lin: county CV-1 hearing 1 moved from (2099-03-04 09:00-10:00 UTC, Main room 4) to (2099-03-04 09:50-10:50 UTC, Main room 4)
CONFLICT Ada Lin: county CV-1 hearing 1 (2099-03-04 09:50-10:50 UTC, Main room 4) and county CV-2 hearing 1 (2099-03-04 11:00-12:00 UTC, Annex room B): 10 min apart, but travel takes 20 min
```
When you've finished, stop the stand-in court, and remove the stored calendar.
```sh
kill $!
rm -r state
```

## Running it
    tmp/main --config FILE --travel FILE --state FOLDER [--cover FILE] [--suggest] [--once [--attorney NAME]]

With `--once` the watcher makes a single pass: it polls each court, prints every conflict that stands,
and exits. It waits up to two minutes for a court's limit to allow a request, and otherwise leaves that
court unchecked. An option that takes a value can be given only once.

Without `--once` it keeps watching until it's stopped, which is safe at any moment. After each poll it
reads the travel table and any cover file again, and checks for conflicts. It also does so as often as
the config's shortest `poll_seconds`, even while no court may be asked. If either file has become faulty,
each reading says so on standard error, and the last good table stays in use.

| Exit code | Meaning |
|-|-|
| 0 | `--once` checked every court, whether or not it found conflicts |
| 1 | `--once` couldn't check some court, or couldn't read a hearing that may be the firm's |
| 2 | An option or a file is wrong, or another watcher is using the state folder |
| 3 | It couldn't save or print |

**The config** lists the attorneys and the courts. Keep it outside the state folder, and restart the
watcher after you change it. A court is polled every `poll_seconds`, as far as its `limit` allows.

Bar numbers match if they're the same after ignoring case, leaving out all spaces and hyphens, and then
leaving out the leading zeros of each run of digits. So `NY-01001`, `NY 1001` and `ny1001` are all Ada's,
while `NY-10010` and `1001` aren't. Any other spelling has to be listed in the config. One attorney
may list a number more than once, in any spelling, but two attorneys whose numbers match are refused.

Buildings with the same name are taken to be one building. If two courts each have a "Main", give the
firm's own name for one of them in that court's entry, as in `"buildings": {"Main": "County Main"}`.

**The travel table** has a row for each pair of buildings, which counts in both directions.

**A court's URL** has to return JSON like the example's, preferably with an `ETag`, so that an unchanged
calendar costs one small reply. A court with another format needs an adapter. `id` tells the hearings of
one case apart, and has to stay the same when a hearing moves. Other fields are ignored.

A hearing that's faulty or listed twice is set aside, and the rest of the calendar is used. Any stored
version of it goes on counting, and a later move is reported from that. Broken JSON, or an entry with no
readable `case` and `id`, gets the whole calendar refused, so that court isn't checked.

## What it prints
Each report is a line on standard output, with times in the machine's zone, or the one in `TZ`.

### Changes to hearings
`RESCHEDULED` says that a hearing has a new start, end, building or room. It goes to each of the firm's
attorneys who was listed before the move or after it.

`DROPPED` is for each attorney whom the stored calendar lists for a hearing and the fresh one doesn't,
and shows the stored version. `ADDED` is the reverse, and shows the fresh one:

    DROPPED Ada Lin: county CV-1 hearing 1 (2099-03-04 09:00-10:00 UTC, Main room 4)
    ADDED Ada Lin: county CV-3 hearing 1 (2099-03-05 14:00-15:00 UTC, Main room 4): change of attorneys

`change of attorneys` means that both calendars have the hearing. `DROPPED` is printed if either
version hasn't ended, so it can show a past date for a hearing that was adjourned. `ADDED` is printed if
the fresh one hasn't.

A poll prints `RESCHEDULED`, then `DROPPED`, then `ADDED`, each in its calendar's order. All three name
buildings as the court does, and none is printed for a court's first calendar.

### Conflicts
`CONFLICT` says that two of an attorney's hearings overlap, or leave too little time to travel between
them. If the travel table has no row for their buildings and they don't overlap, they're `UNCHECKED` when
they're less than 12 hours apart, and are otherwise taken to be clear. Each start prints all such pairs,
unless both hearings have ended. A running watcher prints a pair again only if its hearings or its
travel time change, and prints `RESOLVED` when one from earlier in the run is gone.

`AMBIGUOUS` comes just before the conflicts, for each building name, after renaming, that has unended
hearings of the firm's in two or more courts. A run prints each such line once, and they don't affect
the exit code. If it really is one building, give its name as a value under `buildings` for each of
those courts, as in `"Main": "Main"`, and the line is left out.

    AMBIGUOUS building Main (county, federal): taken to be one building

### Warnings
A court that couldn't be checked is named on standard error, and its last calendar goes on counting.
If a running watcher has to wait more than two minutes for its first request to a court, it says so once,
in the words that `--once` uses, and keeps waiting.

    docket-watch: county wasn't checked: it's too soon for another request

A set-aside hearing may be the firm's if its stored version or any entry for it lists one of the
firm's attorneys, or if an entry's attorneys can't be read. Each poll that takes that calendar, or
finds it not modified, then says so on standard error. Others are passed over silently.

    docket-watch: county CV-1 hearing 1 couldn't be read: "room": is null

## Covering a hearing
These two options each work alone, with or without `--once`, and their lines don't affect the exit code.

**`--cover FILE`** names a table of colleagues who attend in place of the attorney of record:
```csv
court,case,id,date,attorney,covered_by
county,CV-1,1,2099-03-04,Ada Lin,Bo Park
```
Spaces around cells are ignored. The file is refused for a blank cell, an impossible date, a court or
person that isn't in the config, someone covering for themselves, or two rows that are alike in all but
perhaps `covered_by`.

A row holds while the court's stored calendar has the hearing, starting on that date in the reports'
time zone, and listing `attorney`. The colleague is then booked for it instead, for `CONFLICT`,
`UNCHECKED` and `RESOLVED`. Other listed attorneys stay booked. Rows don't chain, since each replaces
only a listing by the court. `RESCHEDULED` goes to the colleague too, if the row holds before or after
the move, while `DROPPED` and `ADDED` go by the court's lists alone. **A colleague gets no `DROPPED` line,
so the attorney of record has to pass that on.** If a dropped hearing began on an earlier day, its row
gets no `LAPSED` line either.

Each check of conflicts begins with a line for each row, in the file's order:

    COVERING Bo Park for Ada Lin: county CV-1 hearing 1 (2099-03-04 09:00-10:00 UTC, Main room 4)
    LAPSED Bo Park for Ada Lin: county CV-1 hearing 1 on 2099-03-04: on another day

`COVERING` is for a row that holds, unless its hearing has ended. `LAPSED` is for a row that doesn't
hold, once its court has a calendar. If the row's date is before today, it gets that line only while the
stored calendar has its hearing and that hasn't ended. The reason is the first that applies of `not on
the calendar`, `on another day` and `attorney not listed`. A running watcher prints a row's line again
only when it differs from the last. If a row that held for an unended hearing is taken out or given to
someone else, it prints `LAPSED` with `row removed`, ahead of the other rows' lines.

**`--suggest`** ends each check with a line for each unended hearing that's in a standing `CONFLICT`, by
start, court, case and id:

    FREE for county CV-1 hearing 1: Bo Park, Cy Doe

It names every attorney for whom that hearing would be neither a `CONFLICT` nor `UNCHECKED` with any of
their other bookings, counting cover, or else `nobody`. That can include someone who's already booked
for it. A running watcher prints it again only when the names change, or when the hearing is back in
conflict. Each line stands alone, so someone who's free for two hearings may not be free for both.
**`FREE` knows nothing of leave, or of who's admitted to which court.**

## One attorney's lines
**`--once --attorney NAME`** polls the courts as usual, and prints only these lines, in the usual order:
- `RESCHEDULED`, `DROPPED`, `ADDED`, `CONFLICT` and `UNCHECKED` lines that are addressed to that attorney.
- `COVERING` and `LAPSED` lines in which they're the colleague or the attorney of record.
- With `--suggest`, the `FREE` line of each hearing that's in one of their own `CONFLICT` lines.
- Every `AMBIGUOUS` line.

Standard error and the exit code are the same as without it. NAME has to be exactly as in the config.
Any other name, or `--attorney` without `--once`, is exit 2, and no court is polled.

**The other attorneys' `RESCHEDULED`, `DROPPED` and `ADDED` lines are held,** in `COURT.held.json` in the
state folder, since no later poll would find those changes again. The next run that's for the whole firm,
or for their attorney, prints them before that court's other news. The lines that a run does print count
as told, so pass them on: the firm's next run won't repeat them.

## Limits that you can trip on
- **Every pass needs the same `--cover`.** A pass without it doesn't know who covers a hearing. If it
  finds a move, it uses up that news, and the colleague never gets a `RESCHEDULED` line.
- **With `--once`, a colleague isn't told that their row was taken out.** Their `COVERING` line just
  stops. The same goes for any row that's taken out between two runs.
- **Renaming a court strands its held lines.** They stay in the file with the old name, and nothing
  prints them, so run a pass for the whole firm first. The court's calendar and limit start afresh too.
- **`--attorney` can't run beside a watcher on the same state folder.** It exits with 2, as any second
  run does.
- **A calendar has to be one page, with no vacated hearings on it.** A link to a next page is ignored, so
  a hearing that slips off the first is `DROPPED`. A hearing that's marked as vacated still conflicts.

## What's proved, and what's only tested
Stet's compiler proves the rules below for every input. The proofs go a step at a time, from a court's
reply to the text that's printed, and don't say that a step ever finishes, or that it doesn't crash or run
out of memory. They describe a run for the whole firm, except where they name `--attorney`.

### No double booking is missed, and none is made up
It's proved that:
- Two hearings with a known travel time conflict exactly when the gap is shorter than it. Overlapping
  hearings always conflict, and the order doesn't matter.
- The travel table has each row's time in both directions and no others, and rows that agree aren't refused.
- Each attorney whom a stored calendar lists for a hearing is booked for it, or the colleague who covers
  them is. Nobody else is, and nobody twice. Buildings go by the firm's names, and a cover file can only
  hand a hearing to another of the firm's attorneys.
- Stored calendars count from the start, and a fresh one replaces only its own court's bookings. A check for
  conflicts follows each poll, or with `--once` the last of them, unless a save or a print has failed.
- Each check finds every `CONFLICT` or `UNCHECKED` pair, in whichever courts, unless both hearings have
  ended. It finds nothing false, and never pairs a hearing with itself. A pair is printed once, when it's
  new or has changed, and is never called resolved while its hearings still clash.
- Each check prints exactly the `AMBIGUOUS`, `COVERING`, `LAPSED` and `FREE` lines that this page calls
  for, with the right courts, reasons and people. Cover comes first, `AMBIGUOUS` before the conflicts, and
  `FREE` last. A row whose stored hearing hasn't ended has its line printed whatever its date, unless that
  was already its last line. Whether any other row is too old to have a line is only tested.
- Giving one hearing to someone who's named as free for it, with nothing else changed, earns them no new
  `CONFLICT` or `UNCHECKED` line.

It's only tested that:
- The right spellings of a bar number match, here and below.
- The cover file is read rightly and refused for its other faults, and a time gets the right local date.
- A running watcher polls every court, keeps doing so, and rereads the tables and checks for conflicts on
  time, even while no court may be asked.

### Every change is told before it's stored
It's proved that:
- A request carries the stored calendar's `ETag`. Only a 200 reply with a calendar that isn't refused
  replaces or saves the stored one, and any other reply leaves it exactly as it was.
- The moves are exactly the hearings that both calendars have with another time, building or room. Each
  gets one line for everyone in the firm who was listed, or whose cover row held, before or after it.
- `DROPPED` and `ADDED` lines go to exactly the attorneys that this page says.
- A poll saves a fresh calendar beside the stored one, prints those lines, and only then replaces the
  stored one. It prints nothing else on standard output, and nothing for a first calendar.
- Unless the whole calendar is refused, a sound entry that's listed once is used as it is. Any other hearing
  is set aside, keeps its stored version, and is never reported as moved, dropped or added. A poll that takes
  a calendar, or finds it not modified, warns of exactly those that may be the firm's. The court counts as
  checked only if there are none.
- `--attorney` accepts exactly the attorneys' names, and prints exactly the lines that this page lists for
  it, with a poll's lines in their usual order. It holds the others' news before it stores the calendar.
- Of the held lines that a run has read, it prints exactly those that are for it, in order. It removes none
  before printing it, and keeps the rest.

It's only tested that:
- Each poll starts from the calendar that the last one kept. Calendars, usable tags, set-aside hearings and
  held lines read back as they were saved.
- Even after a kill, a power cut or a failing disk, the next start reads all of the held lines, prints and
  removes its share of them, and then finishes any report that was cut short. A printed line isn't synced,
  so a power cut can still lose it from a log file or a pipe.
- Every entry in a reply is read, and is rightly taken as sound, set aside or refused with its calendar. A
  faulty entry's attorneys are read rightly, and its warning is written.
- `--attorney` uses the name on the command line, and changes nothing else, such as the polling, standard
  error or the exit code.

### No court gets more requests than its limit
It's proved that:
- Every request waits for its court's turn, and a note of it is saved before it's sent. A turn sends one
  request at most, with retries, redirects and reused connections turned off.
- A pause is then set before the court's next turn. It lasts for the limit's window divided by its requests,
  counted from the latest time that the request can have arrived. After an error it also lasts for the
  court's `Retry-After`, up to a day. A new run sets the rest of the pause from the note.
- Requests that sit out those pauses never exceed the limit in any window. That assumes that each arrives
  within the time that its note allows. Across a restart, it also assumes that the limit is the same, and
  that the clock wasn't set forward after the last note, even while that run was still going.
- Reading the tables again, and the check that follows, never send a request.

It's only tested that:
- A request is really held back for the pause, and is given up after 30 seconds.
- The note reads back the same, and saving it doesn't touch the calendar's file.
- A second watcher is locked out, and a URL can't be listed twice.
- `Retry-After` gets through with a broken error page.
- A court still gets its turn after the clock is set back. A running watcher names a court whose first turn
  is far off, and then takes that turn.

### The rest is tested
The wording of every line is only tested, including the attorney's name in it. So is any order of lines or
names that the proofs above don't give, and that a `DROPPED`, `ADDED` or `FREE` line isn't printed twice
over. The command line, the exit codes, the decoding of gzip, JSON and CSV, and how the files' contents
reach the watcher are only tested too. The form of each calendar, saved file, travel table and config is
checked as it's read.

The tests include slow and failing courts, a slow disk, restarts and kills. They also compare the watcher's
output with plain models of the rules, on generated changes.

## Working on it
`stet prove --thorough` checks the proofs, and `stet test --thorough --scripts` runs all of the tests.
NOTES.md has the rules that must always hold, and the finer ones that this page leaves out.

Start reading at src/main.stet. watch.stet has the schedules, polling.stet has one poll, and board.stet and
its parts in board/ have the check for conflicts. A module's tests are beside it, and share the data in
samples.tests. The tests of the whole program are in src/end_to_end, with a file for each subject and their
helpers in harness.tests. The scripts in test/ run the built program, on large inputs and on the example
at the top of this page.
