// When the courts are polled and the board is reviewed: in a single pass, or on two schedules, of
// which one is each court's and the other is the tables'.
import tasks
import ./config { Court }
import ./pacing { LastRequest }
import ./polling { poll, post_stored }
import ./requests { Turns }
import ./setup { Setup }
import ./tables { TableFiles }
import ./telling { report_review }
import ./warnings
import ./watched { Watched }

// If a court's first turn is further off than this, the firm is told. A single pass then skips the
// court, and doesn't hold up the others.
const first_turn_patience = 2m

// The court's limiter began with the wait that an earlier run left.
spec fn is_paced(court: Court, last_request: LastRequest?) -> Bool {
  any requests.limiter_for(limited, earlier, _) returned _ {
    identical(limited, court) and earlier == last_request
  }
}

// ## A single pass

fn poll_once(watched: Watched, setup: Setup) -> Bool {
  claim before poll(court, docket, _, _) {
    identical(court, watched.court)
      and identical(docket, watched.docket)
      and is_paced(court, watched.last_request)
  }

  claim if succeeds {
    any poll(_, _, _, _) returned is_checked { is_checked == result }
  }

  var docket = watched.docket
  with Turns = requests.limiter_for(watched.court, watched.last_request, setup.state) {
    poll(watched.court, edit docket, setup, first_turn_patience)
  }
}

// Polls each court once, and then reviews the board. Returns whether all of them were checked.
pub fn once(courts: [Watched], setup: Setup) -> Bool {
  // The stored calendars are posted first, so a court that fails still counts.
  claim before poll_once(_, _) {
    any post_stored(posted) returned _ { identical(posted, courts) }
  }

  claim post_stored.calls.size == 1

  // The board is reviewed, and not until every court has been polled.
  claim if succeeds { report_review returned _ }
  claim before report_review(_) {
    every watched in courts {
      any poll_once(polled, _) returned _ { identical(polled, watched) }
    }
  }

  post_stored(courts)
  checked = tasks.map(courts, watched => poll_once(watched, setup))
  report_review(setup)
  not checked.has(false)
}

// ## Watching

// Reads both tables again, and reviews the board by them.
fn recheck(setup: Setup) {
  claim before report_review(_) { TableFiles.reload returned _ }
  claim if succeeds { report_review returned _ }

  setup.tables.reload()
  report_review(setup)
}

// The next poll may be a day away, so the tables have a schedule of their own.
fn keep_rechecking(interval: Duration, setup: Setup) {
  // However often that is, it costs no court a request.
  claim never uses network

  var pause = interval
  while tasks.sleep(pause) is :woke {
    began = Clock.monotonic()
    recheck(setup)

    // Tasks share a core, so slow checks with no break between them would time the polls out.
    pause = max(interval - (Clock.monotonic() - began), interval / 2)
  }
}

// Returns false if the task was canceled.
fn wait_for_next_poll(court: Court) -> Bool { tasks.sleep(court.poll_interval) is :woke }

fn keep_polling(edit watched: Watched, setup: Setup) {
  claim before poll(court, _, _, _) {
    identical(court, old watched.court) and is_paced(court, old watched.last_request)
  }

  // Each poll is followed by a review, before the wait for the next.
  claim before wait_for_next_poll(_) {
    after poll(_, _, _, _) returned _ { report_review returned _ }
  }

  if requests.first_wait(watched.court, watched.last_request, Clock.now()) > first_turn_patience {
    warnings.too_soon(watched.court)
  }

  with Turns = requests.limiter_for(watched.court, watched.last_request, setup.state) {
    loop {
      _ = poll(watched.court, edit watched.docket, setup, patience: forever)
      recheck(setup)
      if not wait_for_next_poll(watched.court) { break }
    }
  }
}

// Polls each court on its own schedule, and reports conflicts as they come and go. It ends only if
// it can't save or print.
pub fn continuously(take courts: List<Watched>, setup: Setup) {
  // A court's first turn may be a long way off, so the known conflicts don't wait for it.
  claim before keep_polling(_, _) { report_review returned _ }
  claim before report_review(_) {
    any post_stored(posted) returned _ { identical(posted, courts) }
  }

  post_stored(courts)
  report_review(setup)
  shortest = courts.map(watched => watched.court.poll_interval).min()
    else panic("a config lists at least one court")
  _ = tasks.all(
    () => tasks.each(edit courts, (_, watched) => keep_polling(edit watched, setup)),
    () => keep_rechecking(shortest, setup),
  )
}
