// Polls the courts side by side, and prints what the firm has to know.
import io
import tasks
import ./board { SharedBoard }
import ./config { Court }
import ./dockets { Docket }
import ./pacing { LastRequest }
import ./report { Line }
import ./requests { Turns }
import ./roster { Roster }
import ./setup { Setup }
import ./store
import ./tables { TableFiles }
import ./warnings

// If a court's first turn is further off than this, the firm is told. A single pass then skips the
// court, and doesn't hold up the others.
const first_turn_patience = 2m

// A court and its calendar, if one was ever fetched. An earlier run made `last_request`, and left
// `pending` if it was stopped while it reported a fresh calendar. `held` has the lines that earlier
// runs left out, as they were another attorney's.
pub data Watched {
  court: Court,
  docket: Docket?,
  pending: Docket?,
  held: List<Line>,
  last_request: LastRequest?,
}

pub fn Watched.load(take court: Court, state: Path) -> Watched {
  docket = store.load_docket(state, court)
  pending = store.load_pending(state, court)
  held = store.load_held(state, court)
  last_request = store.load_last_request(state, court)
  Watched { court, docket, pending, held, last_request }
}

fn print(lines: Str) {
  claim if succeeds { io.printed() == lines }

  if not lines.is_empty() { io.write_stdout(lines) }
}

// The board was given this calendar.
spec fn is_posted(court: Court, docket: Docket) -> Bool {
  any SharedBoard.set_calendar(name, posted, buildings) returned _ {
    name == court.name
      and identical(posted, docket.calendar)
      and identical(buildings, court.buildings)
  }
}

fn post(court: Court, docket: Docket) {
  claim is_posted(court, docket) and SharedBoard.set_calendar.calls.size == 1

  SharedBoard.set_calendar(court.name, docket.calendar, court.buildings)
}

fn post_stored(courts: [Watched]) {
  claim every watched in courts {
    if watched.docket is some(docket) { is_posted(watched.court, docket) }
  }

  for watched in courts {
    if watched.docket is some(docket) { post(watched.court, docket) }
  }
}

// Adds the lines to those that the court already has held.
fn hold(court: Court, lines: [Line], state: Path) {
  claim before store.save_held(folder, owner, saved) {
    folder == state and identical(owner, court) and any store.load_held(from, of) returned earlier {
      from == state and identical(of, court) and saved == earlier + lines
    }
  }

  claim if succeeds and not lines.is_empty() { store.save_held returned _ }

  if lines.is_empty() { return }
  store.save_held(state, court, store.load_held(state, court) + lines)
}

// The audience's lines are all that has been printed, and everyone else's have been held.
spec fn are_told(court: Court, lines: List<Line>, setup: Setup) -> Bool {
  io.printed() == report.text_of(setup.audience.own(lines))
    and any hold(owner, held, state) returned _ {
      identical(owner, court) and held == setup.audience.others(lines) and state == setup.state
    }
}

// The changes from the stored calendar have been told, and a first calendar has none.
spec fn are_reported(court: Court, stored: Docket?, fresh: Docket, setup: Setup) -> Bool {
  if stored is some(earlier) {
    any Clock.now returned now {
      any SharedBoard.current_cover returned covered {
        lines = report.changes(
          court.name, earlier.calendar, fresh.calendar, setup.roster, covered, now, setup.local,
        )

        are_told(court, lines, setup)
      }
    }
  } else {
    io.printed() == ""
  }
}

pub fn report_and_keep(court: Court, stored: Docket?, pending: Docket, setup: Setup) {
  // The changes are printed or held first, so a crash can repeat a report but can't lose one.
  claim before store.keep_pending(state, owner) {
    state == setup.state and identical(owner, court) and are_reported(court, stored, pending, setup)
  }

  claim if succeeds {
    store.keep_pending returned _ and are_reported(court, stored, pending, setup)
  }

  if stored is some(earlier) {
    (covered, now) = (SharedBoard.current_cover(), Clock.now())
    lines = report.changes(
      court.name, earlier.calendar, pending.calendar, setup.roster, covered, now, setup.local,
    )

    others = setup.audience.others(lines)
    print(report.text_of(setup.audience.own(lines)))
    hold(court, others, setup.state)
  }

  store.keep_pending(setup.state, court)
}

// Prints the audience's held lines. They're older than any other news, so this has to come first.
pub fn Watched.release_held(edit self, setup: Setup) {
  claim if succeeds {
    io.printed() == report.text_of(setup.audience.own(old @held))
  }

  // A line is only let go once it has been printed.
  claim before store.save_held(state, owner, kept) {
    io.printed() == report.text_of(setup.audience.own(old @held))
      and kept == setup.audience.others(old @held)
      and state == setup.state
      and identical(owner, old @court)
  }

  claim identical(self, Watched { ..old self, held: [] })

  held = replace(edit @held, [])
  others = setup.audience.others(held)
  own = setup.audience.own(held)
  print(report.text_of(own))
  if not own.is_empty() { store.save_held(setup.state, @court, others) }
}

// Finishes a report that an earlier run began. Its lines may have been read, so if the court has
// undone a change since, the next poll has to see that as news.
pub fn Watched.resume(edit self, setup: Setup) {
  claim if succeeds {
    if old @pending is some(pending) {
      are_reported(@court, old @docket, pending, setup) and identical(@docket, old @pending)
    } else {
      identical(@docket, old @docket)
    }
  }

  pending = @pending.take() else return
  report_and_keep(@court, @docket, pending, setup)
  @docket = pending
}

fn report_review(setup: Setup) {
  // The board is reviewed once, as of now, and all of the audience's news is printed.
  claim SharedBoard.review.calls.size == 1
  claim before SharedBoard.review(now) { last Clock.now returned time and time == now }
  claim if succeeds {
    any SharedBoard.review(_) returned news {
      io.printed() == report.review_text(setup.audience.share_of(news), setup.local)
    }
  }

  print(report.review_text(setup.audience.share_of(SharedBoard.review(Clock.now())), setup.local))
}

// Warns of each set-aside hearing that may be the firm's. Returns true if there are none.
fn check_set_aside(court: Court, docket: Docket, roster: Roster) -> Bool {
  claim every aside in docket.set_aside {
    if docket.may_be_ours(aside, roster) {
      any warnings.unreadable(_, warned) returned _ { warned == aside }
    }
  }

  claim before warnings.unreadable(owner, aside) {
    identical(owner, court) and docket.set_aside.has(aside) and docket.may_be_ours(aside, roster)
  }

  claim result == every aside in docket.set_aside { not docket.may_be_ours(aside, roster) }

  unread = docket.set_aside.filter(aside => docket.may_be_ours(aside, roster))
  for aside in unread { warnings.unreadable(court, aside) }
  unread.is_empty()
}

// Brings the stored calendar up to date, and reports its changes. Returns false if it may be stale,
// as a whole or in a hearing of the firm's.
fn poll(court: Court, edit docket: Docket?, setup: Setup, patience: Duration) -> Bool {
  // It asks this court once, with the tag of the stored calendar.
  claim requests.fetch_in_turn.calls.size == 1
  claim before requests.fetch_in_turn(asked, tag, state, _) {
    identical(asked, court) and tag == (old docket)?.tag and state == setup.state
  }

  // Only a fresh calendar changes the stored one, in memory or on disk.
  claim identical(docket, old docket) or store.keep_pending returned _
  claim before store.save_pending(_, _, saved) {
    any requests.fetch_in_turn(_, _, _, _) returned got {
      got is some(reply)
        and reply.answer is :fresh(fresh)
        and identical(saved, Docket.of(fresh.listing, fresh.tag, old docket))
    }
  }

  // The calendar that's reported and kept is pending first, for the next run to find after a crash.
  claim before report_and_keep(owner, stored, fresh, given) {
    identical(owner, court)
      and identical(stored, old docket)
      and identical(given, setup)
      and any store.save_pending(state, saver, saved) returned _ {
        state == setup.state and identical(saver, court) and identical(saved, fresh)
      }
  }

  // A fresh calendar is kept, and any other reply leaves the stored one exactly as it was.
  claim if succeeds {
    any requests.fetch_in_turn(_, _, _, _) returned got {
      if got is some(reply) and reply.answer is :fresh(fresh) {
        docket is some(kept) and identical(kept, Docket.of(fresh.listing, fresh.tag, old docket))
      } else {
        identical(docket, old docket)
      }
    }
  }

  // A court counts as checked if it answered, unless a hearing of the firm's had to be warned of.
  claim if succeeds {
    any requests.fetch_in_turn(_, _, _, _) returned got {
      if got is some(reply) and reply.answer is not :failed(_) and docket is some(kept) {
        any check_set_aside(owner, checked, roster) returned are_all_read {
          result == are_all_read
            and identical(owner, court)
            and identical(checked, kept)
            and identical(roster, setup.roster)
        }
      } else {
        not result
      }
    }
  }

  // What's kept is saved and posted to the board, and nothing else is posted.
  claim if succeeds and not identical(docket, old docket) {
    docket is some(kept) and is_posted(court, kept)
  }

  claim before SharedBoard.set_calendar(name, posted, buildings) {
    store.keep_pending returned _ and any store.save_pending(_, _, saved) returned _ {
      name == court.name
        and identical(posted, saved.calendar)
        and identical(buildings, court.buildings)
    }
  }

  // A fresh calendar's changes are printed or held, and nothing else is printed.
  claim if succeeds {
    any requests.fetch_in_turn(_, _, _, _) returned got {
      if got is some(reply) and reply.answer is :fresh(_) {
        docket is some(kept) and are_reported(court, old docket, kept, setup)
      } else {
        io.printed() == ""
      }
    }
  }

  reply = requests.fetch_in_turn(court, docket?.tag, setup.state, patience) else {
    warnings.too_soon(court)
    return false
  }

  match take reply.answer {
    :not_modified => {}
    :failed(reason) => {
      warnings.not_checked(court, reason)
      return false
    }
    :fresh(fetched) => {
      fresh = Docket.of(fetched.listing, fetched.tag, docket)
      store.save_pending(setup.state, court, fresh)
      report_and_keep(court, docket, fresh, setup)
      post(court, fresh)
      docket = fresh
    }
  }

  docket is some(current) and check_set_aside(court, current, setup.roster)
}

// The court's limiter began with the wait that an earlier run left.
spec fn is_paced(court: Court, last_request: LastRequest?) -> Bool {
  any requests.limiter_for(limited, earlier, _) returned _ {
    identical(limited, court) and earlier == last_request
  }
}

fn poll_once(watched: Watched, setup: Setup) -> Bool {
  claim before poll(court, docket, _, _) {
    identical(court, watched.court)
      and identical(docket, watched.docket)
      and is_paced(court, watched.last_request)
  }

  claim if succeeds {
    any poll(_, _, _, _) returned is_checked { is_checked == result }
  }

  var docket = watched.docket
  with Turns = requests.limiter_for(watched.court, watched.last_request, setup.state) {
    poll(watched.court, edit docket, setup, first_turn_patience)
  }
}

// Polls each court once, and then reviews the board. Returns whether all of them were checked.
pub fn once(courts: [Watched], setup: Setup) -> Bool {
  // The stored calendars are posted first, so a court that fails still counts.
  claim before poll_once(_, _) {
    any post_stored(posted) returned _ { identical(posted, courts) }
  }

  claim post_stored.calls.size == 1

  // The board is reviewed, and not until every court has been polled.
  claim if succeeds { report_review returned _ }
  claim before report_review(_) {
    every watched in courts {
      any poll_once(polled, _) returned _ { identical(polled, watched) }
    }
  }

  post_stored(courts)
  checked = tasks.map(courts, watched => poll_once(watched, setup))
  report_review(setup)
  not checked.has(false)
}

// Reads both tables again, and reviews the board by them.
fn recheck(setup: Setup) {
  claim before report_review(_) { TableFiles.reload returned _ }
  claim if succeeds { report_review returned _ }

  setup.tables.reload()
  report_review(setup)
}

// The next poll may be a day away, so the tables have a schedule of their own.
fn keep_rechecking(interval: Duration, setup: Setup) {
  // However often that is, it costs no court a request.
  claim never uses network

  var pause = interval
  while tasks.sleep(pause) is :woke {
    began = Clock.monotonic()
    recheck(setup)

    // Tasks share a core, so slow checks with no break between them would time the polls out.
    pause = max(interval - (Clock.monotonic() - began), interval / 2)
  }
}

// Returns false if the task was canceled.
fn wait_for_next_poll(court: Court) -> Bool { tasks.sleep(court.poll_interval) is :woke }

fn keep_polling(edit watched: Watched, setup: Setup) {
  claim before poll(court, _, _, _) {
    identical(court, old watched.court) and is_paced(court, old watched.last_request)
  }

  // Each poll is followed by a review, before the wait for the next.
  claim before wait_for_next_poll(_) {
    after poll(_, _, _, _) returned _ { report_review returned _ }
  }

  if requests.first_wait(watched.court, watched.last_request, Clock.now()) > first_turn_patience {
    warnings.too_soon(watched.court)
  }

  with Turns = requests.limiter_for(watched.court, watched.last_request, setup.state) {
    loop {
      _ = poll(watched.court, edit watched.docket, setup, patience: forever)
      recheck(setup)
      if not wait_for_next_poll(watched.court) { break }
    }
  }
}

// Polls each court on its own schedule, and reports conflicts as they come and go. It ends only if
// it can't save or print.
pub fn continuously(take courts: List<Watched>, setup: Setup) {
  // A court's first turn may be a long way off, so the known conflicts don't wait for it.
  claim before keep_polling(_, _) { report_review returned _ }
  claim before report_review(_) {
    any post_stored(posted) returned _ { identical(posted, courts) }
  }

  post_stored(courts)
  report_review(setup)
  shortest = courts.map(watched => watched.court.poll_interval).min()
    else panic("a config lists at least one court")
  _ = tasks.all(
    () => tasks.each(edit courts, (_, watched) => keep_polling(edit watched, setup)),
    () => keep_rechecking(shortest, setup),
  )
}
