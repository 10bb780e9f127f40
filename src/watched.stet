// A court as the last run left it, and the reporting that it left undone.
import io
import ./config { Court }
import ./dockets { Docket }
import ./pacing { LastRequest }
import ./report { Line }
import ./setup { Setup }
import ./store
import ./telling

// A court and its calendar, if one was ever fetched. An earlier run made `last_request`, and left
// `pending` if it was stopped while it reported a fresh calendar. `held` has the lines that earlier
// runs left out, as they were another attorney's.
pub data Watched {
  court: Court,
  docket: Docket?,
  pending: Docket?,
  held: List<Line>,
  last_request: LastRequest?,
}

pub fn Watched.load(take court: Court, state: Path) -> Watched {
  docket = store.load_docket(state, court)
  pending = store.load_pending(state, court)
  held = store.load_held(state, court)
  last_request = store.load_last_request(state, court)
  Watched { court, docket, pending, held, last_request }
}

// Prints the audience's held lines. They're older than any other news, so this has to come first.
pub fn Watched.release_held(edit self, setup: Setup) {
  claim if succeeds {
    io.printed() == report.text_of(setup.audience.own(old @held))
  }

  // A line is only let go once it has been printed.
  claim before store.save_held(state, owner, kept) {
    io.printed() == report.text_of(setup.audience.own(old @held))
      and kept == setup.audience.others(old @held)
      and state == setup.state
      and identical(owner, old @court)
  }

  claim identical(self, Watched { ..old self, held: [] })

  held = replace(edit @held, [])
  others = setup.audience.others(held)
  own = setup.audience.own(held)
  telling.print(report.text_of(own))
  if not own.is_empty() { store.save_held(setup.state, @court, others) }
}

// Finishes a report that an earlier run began. Its lines may have been read, so if the court has
// undone a change since, the next poll has to see that as news.
pub fn Watched.resume(edit self, setup: Setup) {
  claim if succeeds {
    if old @pending is some(pending) {
      telling.are_reported(@court, old @docket, pending, setup) and identical(@docket, old @pending)
    } else {
      identical(@docket, old @docket)
    }
  }

  pending = @pending.take() else return
  telling.report_and_keep(@court, @docket, pending, setup)
  @docket = pending
}
