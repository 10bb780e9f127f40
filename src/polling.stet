// One poll of one court, from its request to the calendar that the board is given.
import io
import ./board { SharedBoard }
import ./config { Court }
import ./dockets { Docket }
import ./requests
import ./roster { Roster }
import ./setup { Setup }
import ./store
import ./telling
import ./warnings
import ./watched { Watched }

// The board was given this calendar.
pub spec fn is_posted(court: Court, docket: Docket) -> Bool {
  any SharedBoard.set_calendar(name, posted, buildings) returned _ {
    name == court.name
      and identical(posted, docket.calendar)
      and identical(buildings, court.buildings)
  }
}

fn post(court: Court, docket: Docket) {
  claim is_posted(court, docket) and SharedBoard.set_calendar.calls.size == 1

  SharedBoard.set_calendar(court.name, docket.calendar, court.buildings)
}

// Gives the board the calendars that earlier runs stored.
pub fn post_stored(courts: [Watched]) {
  claim every watched in courts {
    if watched.docket is some(docket) { is_posted(watched.court, docket) }
  }

  for watched in courts {
    if watched.docket is some(docket) { post(watched.court, docket) }
  }
}

// Warns of each set-aside hearing that may be the firm's. Returns true if there are none.
fn check_set_aside(court: Court, docket: Docket, roster: Roster) -> Bool {
  claim every aside in docket.set_aside {
    if docket.may_be_ours(aside, roster) {
      any warnings.unreadable(_, warned) returned _ { warned == aside }
    }
  }

  claim before warnings.unreadable(owner, aside) {
    identical(owner, court) and docket.set_aside.has(aside) and docket.may_be_ours(aside, roster)
  }

  claim result == every aside in docket.set_aside { not docket.may_be_ours(aside, roster) }

  unread = docket.set_aside.filter(aside => docket.may_be_ours(aside, roster))
  for aside in unread { warnings.unreadable(court, aside) }
  unread.is_empty()
}

// Brings the stored calendar up to date, and reports its changes. Returns false if it may be stale,
// as a whole or in a hearing of the firm's.
pub fn poll(court: Court, edit docket: Docket?, setup: Setup, patience: Duration) -> Bool {
  // It asks this court once, with the tag of the stored calendar.
  claim requests.fetch_in_turn.calls.size == 1
  claim before requests.fetch_in_turn(asked, tag, state, _) {
    identical(asked, court) and tag == (old docket)?.tag and state == setup.state
  }

  // Only a fresh calendar changes the stored one, in memory or on disk.
  claim identical(docket, old docket) or store.keep_pending returned _
  claim before store.save_pending(_, _, saved) {
    any requests.fetch_in_turn(_, _, _, _) returned got {
      got is some(reply)
        and reply.answer is :fresh(fresh)
        and identical(saved, Docket.of(fresh.listing, fresh.tag, old docket))
    }
  }

  // The calendar that's reported and kept is pending first, for the next run to find after a crash.
  claim before telling.report_and_keep(owner, stored, fresh, given) {
    identical(owner, court)
      and identical(stored, old docket)
      and identical(given, setup)
      and any store.save_pending(state, saver, saved) returned _ {
        state == setup.state and identical(saver, court) and identical(saved, fresh)
      }
  }

  // A fresh calendar is kept, and any other reply leaves the stored one exactly as it was.
  claim if succeeds {
    any requests.fetch_in_turn(_, _, _, _) returned got {
      if got is some(reply) and reply.answer is :fresh(fresh) {
        docket is some(kept) and identical(kept, Docket.of(fresh.listing, fresh.tag, old docket))
      } else {
        identical(docket, old docket)
      }
    }
  }

  // A court counts as checked if it answered, unless a hearing of the firm's had to be warned of.
  claim if succeeds {
    any requests.fetch_in_turn(_, _, _, _) returned got {
      if got is some(reply) and reply.answer is not :failed(_) and docket is some(kept) {
        any check_set_aside(owner, checked, roster) returned are_all_read {
          result == are_all_read
            and identical(owner, court)
            and identical(checked, kept)
            and identical(roster, setup.roster)
        }
      } else {
        not result
      }
    }
  }

  // What's kept is saved and posted to the board, and nothing else is posted.
  claim if succeeds and not identical(docket, old docket) {
    docket is some(kept) and is_posted(court, kept)
  }

  claim before SharedBoard.set_calendar(name, posted, buildings) {
    store.keep_pending returned _ and any store.save_pending(_, _, saved) returned _ {
      name == court.name
        and identical(posted, saved.calendar)
        and identical(buildings, court.buildings)
    }
  }

  // A fresh calendar's changes are printed or held, and nothing else is printed.
  claim if succeeds {
    any requests.fetch_in_turn(_, _, _, _) returned got {
      if got is some(reply) and reply.answer is :fresh(_) {
        docket is some(kept) and telling.are_reported(court, old docket, kept, setup)
      } else {
        io.printed() == ""
      }
    }
  }

  reply = requests.fetch_in_turn(court, docket?.tag, setup.state, patience) else {
    warnings.too_soon(court)
    return false
  }

  match take reply.answer {
    :not_modified => {}
    :failed(reason) => {
      warnings.not_checked(court, reason)
      return false
    }
    :fresh(fetched) => {
      fresh = Docket.of(fetched.listing, fetched.tag, docket)
      store.save_pending(setup.state, court, fresh)
      telling.report_and_keep(court, docket, fresh, setup)
      post(court, fresh)
      docket = fresh
    }
  }

  docket is some(current) and check_set_aside(court, current, setup.roster)
}
