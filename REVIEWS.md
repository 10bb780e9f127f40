# Reviews

## 2027-01-07, at 5553991
**No bug found.** All of this was tried on the built program, against scripted courts.

- **`--attorney`:** 375 random passes, with cover, faulty hearings, failing courts and names that contain
  each other, each against the same pass without the option. No line was wrong, lost or repeated. Nor did
  120 passes, 109 of them killed partway, lose a move.
- **Courts:** cut-off, stalled and gzipped replies, `Retry-After`, odd URLs, control characters, and times
  in the years 0 and 9999 and across a change of the clocks. Passes back to back kept the limit.
- **Files:** tables that are edited, replaced, removed or relinked during a run, state files cut short, a
  second watcher through a link, and output that's full, closed or unread.
- **Size:** a 249 MiB calendar of 1.9 million hearings that all move four times under `--attorney` took 13
  to 21 s a pass and up to 5.3 GB, and the next pass printed all 7.5 million held lines. A running watcher
  with 200 courts of 1,000 of the firm's hearings each took 18 s to report a move at its start.

### For the owner to decide
Each of these was seen. None goes against the spec or the notes, but each could mislead someone. Ada is
the attorney of record, and Bo a colleague.

1. **An adjourned hearing looks like Ada's when it no longer is.** Her hearing of two days ago is relisted
   for a future date, with only Bo. She gets `RESCHEDULED` to the new date and no `DROPPED`, since the old
   version has ended. Likewise, if Bo only covered the old date, both get `RESCHEDULED` and there's no
   `LAPSED`, so each may think that the other is going.
2. **A pass without `--cover` uses up the colleague's news.** Bo covers a hearing, which moves to the day
   before. `--once --attorney "Bo Park"`, with `--cover` forgotten, prints nothing and holds only Ada's
   line. The firm's next pass prints `LAPSED`, but Bo never gets `RESCHEDULED`.
3. **A pass for Ada is the only one that prints her news.** If it shows `DROPPED` on someone's terminal,
   the firm's scheduled pass never prints that line. This is part of the open question in NOTES.md.
4. **Renaming a court strands its held lines.** Ada's `DROPPED` is held for county, which is then renamed
   kings. The next pass prints nothing and exits 0, and county.held.json stays unread. That pass also sent
   its request without waiting for the limit.
5. **With `--once`, a colleague isn't told that their row was taken out.** Bo's `COVERING` line just stops.
6. **A set-aside hearing can get a misleading line.** If the court lists a new hearing twice, Bo's row
   says `LAPSED … not on the calendar`. If a stored one moves in a faulty entry, `CONFLICT` still shows
   its old time. Only standard error and exit 1 say otherwise.
7. **`FREE` doesn't show that a court has never been read.** It names Bo though his hearings there are
   unknown. Again, only standard error and exit 1 say so.
8. **One entry can leave a whole court unchecked:** one with no `id`, or a Latin-1 byte in a field that's
   otherwise ignored. It's named on standard error.
9. **A travel table that's cut short can pass for a whole one.** With `20` cut to `2`, a running watcher
   printed `RESOLVED`.
10. **`--attorney` given twice takes the last name without a word,** so asking for Ada and then Bo hides
    Ada's conflict, with exit 0.
11. **The travel table is stricter about spaces than the cover file.** The header `from, to, minutes` and
    the row `Main, "Annex",20` are each refused with exit 2, while the cover file takes both forms.
