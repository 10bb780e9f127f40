# Reviews
Gaps 1, 10, 12, 13 and 14 below have since been mended. The owner has chosen to leave the others as they
are, and rule 6 in NOTES.md now names the removed file of gap 17.

## 2027-01-07, at 5553991
**No bug found.** All of this was tried on the built program, against scripted courts.

- **`--attorney`:** 375 random passes, with cover, faulty hearings, failing courts and names that contain
  each other, each against the same pass without the option. No line was wrong, lost or repeated. Nor did
  120 passes, 109 of them killed partway, lose a move.
- **Courts:** cut-off, stalled and gzipped replies, `Retry-After`, odd URLs, control characters, and times
  in the years 0 and 9999 and across a change of the clocks. Passes back to back kept the limit.
- **Files:** tables that are edited, replaced, removed or relinked during a run, state files cut short, a
  second watcher through a link, and output that's full, closed or unread.
- **Size:** a 249 MiB calendar of 1.9 million hearings that all move four times under `--attorney` took 13
  to 21 s a pass and up to 5.3 GB, and the next pass printed all 7.5 million held lines. A running watcher
  with 200 courts of 1,000 of the firm's hearings each took 18 s to report a move at its start.

### For the owner to decide
Each of these was seen. None goes against the spec or the notes, but each could mislead someone. Ada is
the attorney of record, and Bo a colleague.

1. **An adjourned hearing looks like Ada's when it no longer is.** Her hearing of two days ago is relisted
   for a future date, with only Bo. She gets `RESCHEDULED` to the new date and no `DROPPED`, since the old
   version has ended. Likewise, if Bo only covered the old date, both get `RESCHEDULED` and there's no
   `LAPSED`, so each may think that the other is going.
2. **A pass without `--cover` uses up the colleague's news.** Bo covers a hearing, which moves to the day
   before. `--once --attorney "Bo Park"`, with `--cover` forgotten, prints nothing and holds only Ada's
   line. The firm's next pass prints `LAPSED`, but Bo never gets `RESCHEDULED`.
3. **A pass for Ada is the only one that prints her news.** If it shows `DROPPED` on someone's terminal,
   the firm's scheduled pass never prints that line. This is part of the open question in NOTES.md.
4. **Renaming a court strands its held lines.** Ada's `DROPPED` is held for county, which is then renamed
   kings. The next pass prints nothing and exits 0, and county.held.json stays unread. That pass also sent
   its request without waiting for the limit.
5. **With `--once`, a colleague isn't told that their row was taken out.** Bo's `COVERING` line just stops.
6. **A set-aside hearing can get a misleading line.** If the court lists a new hearing twice, Bo's row
   says `LAPSED … not on the calendar`. If a stored one moves in a faulty entry, `CONFLICT` still shows
   its old time. Only standard error and exit 1 say otherwise.
7. **`FREE` doesn't show that a court has never been read.** It names Bo though his hearings there are
   unknown. Again, only standard error and exit 1 say so.
8. **One entry can leave a whole court unchecked:** one with no `id`, or a Latin-1 byte in a field that's
   otherwise ignored. It's named on standard error.
9. **A travel table that's cut short can pass for a whole one.** With `20` cut to `2`, a running watcher
   printed `RESOLVED`.
10. **`--attorney` given twice takes the last name without a word,** so asking for Ada and then Bo hides
    Ada's conflict, with exit 0.
11. **The travel table is stricter about spaces than the cover file.** The header `from, to, minutes` and
    the row `Main, "Annex",20` are each refused with exit 2, while the cover file takes both forms.

## 2027-01-07, at 41905f1
**No bug found.** This looked where the review above didn't, again on the built program with scripted
courts. Power cuts and real changes of the clock still weren't tried.

- **A running watcher:** 36 runs in which eight courts, the cover file and the travel table all changed
  together, with a slow reader of the output. Each run's last word on every conflict, hearing, cover row
  and `FREE` line matched a separate model.
- **Limits:** 40 slow and failing courts got 6,874 requests in seven minutes, with the watcher suspended
  twice. None got more than its limit, and memory stayed under 15 MB. Saved notes dated from 1970 to 9999
  gave the right wait.
- **Connections:** HTTPS with good and bad certificates, IPv6, HTTP/1.0, chunks, 1xx replies, a 304 that
  gives a length, odd tags, and signals during a request.
- **Text:** times down to nanoseconds, odd JSON in ignored fields, tables as spreadsheets save them, odd
  numbers and dates in them, 19 values of `TZ`, and odd paths.
- **Size:** 100 courts of 100,000 hearings, all moved at once, took 36 s, and no request timed out.

### For the owner to decide
Each of these was seen, and none goes against the spec or the notes. The likeliest to hurt come first.

12. **A cover row with last year's date is ignored without a word.** The row says 2026-03-04 for Ada's
    hearing on 2027-03-04. There's no `COVERING` or `LAPSED` line, and when it moves, Bo isn't told.
13. **A bar number that's spelled another way hides a conflict.** The config has `NY-1001`, and one of two
    overlapping hearings lists `NY-01001` or `NY 1001`. Nothing is printed, with exit 0. The "padding" that
    NOTES.md allows is only spaces at the ends.
14. **Edits to the tables wait for a poll, which can be a day away.** The only court answers 429 with
    `Retry-After: 86400`, and Bo's row is then taken out. The running watcher prints neither `row removed`
    nor Ada's conflict. A restart shows the conflict, but doesn't say that the court isn't being polled.
15. **`--attorney` can't be used beside a running watcher.** With the same state folder it's exit 2.
16. **A court's other fields can change what its calendar means.** With a `next` page, Ada's hearing that
    slips off the first page is `DROPPED`. One marked `"status": "vacated"` still conflicts.
17. **Removing a damaged state file has a silent cost.** Without county.calendar.json, a move and a new
    hearing went unreported, with exit 0. Without county.request.json, a court that allows one request an
    hour got a second at once. Rule 6 names only the removal of the whole folder.
18. **Some courts can never be checked.** Over HTTPS, a whole calendar with no `Content-Length` or chunks
    is refused if the server closes without TLS's `close_notify`. That's named on standard error. Also,
    `http_proxy` is ignored, and the request goes straight to the court.
19. **One huge travel time makes `--suggest` slow.** With 100 attorneys and 100,000 hearings, a pass takes
    1 s. A row of 99999 minutes, for a building that nobody uses, makes it 10 s, and 999999 makes it 58 s,
    for the same output. With 20,000 hearings it's still about a second.
20. **Very many courts stop the whole pass.** Under a hard limit of 1,024 open files, 400 courts work, but
    600 give exit 3 before any is polled. Under 256, so do 200.
21. **Three gaps that NOTES.md names behave as it says.** Hearings in New York and Honolulu, 12 hours apart
    with no travel row, get no line. A limit lowered to 5 in 10 s let a seventh request go within 3 s. Bo is
    `FREE` for both hearings of a conflict, and is double-booked if he's given both.
