// Prints the audience's lines, and holds the news that's for anyone else.
import io
import ./board { SharedBoard }
import ./config { Court }
import ./dockets { Docket }
import ./report { Line }
import ./setup { Setup }
import ./store

pub fn print(lines: Str) {
  claim if succeeds { io.printed() == lines }

  if not lines.is_empty() { io.write_stdout(lines) }
}

// Adds the lines to those that the court already has held.
fn hold(court: Court, lines: [Line], state: Path) {
  claim before store.save_held(folder, owner, saved) {
    folder == state and identical(owner, court) and any store.load_held(from, of) returned earlier {
      from == state and identical(of, court) and saved == earlier + lines
    }
  }

  claim if succeeds and not lines.is_empty() { store.save_held returned _ }

  if lines.is_empty() { return }
  store.save_held(state, court, store.load_held(state, court) + lines)
}

// The audience's lines are all that has been printed, and everyone else's have been held.
spec fn are_told(court: Court, lines: List<Line>, setup: Setup) -> Bool {
  io.printed() == report.text_of(setup.audience.own(lines))
    and any hold(owner, held, state) returned _ {
      identical(owner, court) and held == setup.audience.others(lines) and state == setup.state
    }
}

// The changes from the stored calendar have been told, and a first calendar has none.
pub spec fn are_reported(court: Court, stored: Docket?, fresh: Docket, setup: Setup) -> Bool {
  if stored is some(earlier) {
    any Clock.now returned now {
      any SharedBoard.current_cover returned covered {
        lines = report.changes(
          court.name, earlier.calendar, fresh.calendar, setup.roster, covered, now, setup.local,
        )

        are_told(court, lines, setup)
      }
    }
  } else {
    io.printed() == ""
  }
}

pub fn report_and_keep(court: Court, stored: Docket?, pending: Docket, setup: Setup) {
  // The changes are printed or held first, so a crash can repeat a report but can't lose one.
  claim before store.keep_pending(state, owner) {
    state == setup.state and identical(owner, court) and are_reported(court, stored, pending, setup)
  }

  claim if succeeds {
    store.keep_pending returned _ and are_reported(court, stored, pending, setup)
  }

  if stored is some(earlier) {
    (covered, now) = (SharedBoard.current_cover(), Clock.now())
    lines = report.changes(
      court.name, earlier.calendar, pending.calendar, setup.roster, covered, now, setup.local,
    )

    others = setup.audience.others(lines)
    print(report.text_of(setup.audience.own(lines)))
    hold(court, others, setup.state)
  }

  store.keep_pending(setup.state, court)
}

// Prints what a review of the board finds, from the cover rows to who's free.
pub fn report_review(setup: Setup) {
  // The board is reviewed once, as of now, and all of the audience's news is printed.
  claim SharedBoard.review.calls.size == 1
  claim before SharedBoard.review(now) { last Clock.now returned time and time == now }
  claim if succeeds {
    any SharedBoard.review(_) returned news {
      io.printed() == report.review_text(setup.audience.share_of(news), setup.local)
    }
  }

  print(report.review_text(setup.audience.share_of(SharedBoard.review(Clock.now())), setup.local))
}
