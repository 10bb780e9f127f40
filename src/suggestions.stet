// Who could attend a hearing without being double-booked.
import ./calendar { HearingRef }
import ./conflicts { Booking }
import ./staffing { Diaries }
import ./travel { TravelTable }

// What a hearing's line says. It leaves out the time, so a move alone doesn't make it news.
pub data Suggestion { hearing: HearingRef, names: List<Text> }

pub spec fn Suggestion.is_for(self, booking: Booking) -> Bool {
  @hearing.court == booking.court
    and @hearing.case == booking.hearing.case
    and @hearing.id == booking.hearing.id
}

// A booking that has ended counts too, since a conflict stands until both of its hearings have.
pub spec fn fits(booking: Booking, diary: [Booking], travel: TravelTable) -> Bool {
  every other in diary {
    other == booking or conflicts.judge(booking.hearing, other.hearing, travel) is :clear
  }
}

spec fn is_by_start(bookings: [Booking]) -> Bool {
  every i, later in bookings {
    every j in 0..i { bookings[j].hearing.start <= later.hearing.start }
  }
}

fn fits_in_sorted(booking: Booking, diary: [Booking], travel: TravelTable) -> Bool {
  proved require is_by_start(diary)
  claim result == fits(booking, diary, travel)

  for other in diary {
    // The rest start later still, so they're all clear too.
    if other.hearing.start - booking.hearing.end >= conflicts.always_clear(travel) { break }
    if conflicts.judge(booking.hearing, other.hearing, travel) is not :clear and other != booking {
      return false
    }
  }

  true
}

// Returns whether each of the wanted hearings fits in one attorney's diary.
fn which_fit(wanted: [Booking], diary: [Booking], travel: TravelTable) -> List<Bool> {
  proved require is_by_start(wanted)
  claim result.size == wanted.size
  claim every i, booking in wanted { result[i] == fits(booking, diary, travel) }

  sorted = diary.sorted_by(booking => booking.hearing.start)
  always_clear = conflicts.always_clear(travel)
  var answers = List<Bool>(), passed = 0
  for i, booking in wanted {
    invariant answers.size == i and 0 <= passed <= sorted.size

    // What's long over by the start of this hearing is clear of the later ones too.
    while passed < sorted.size
        and booking.hearing.start - sorted[passed].hearing.end >= always_clear {
      invariant every k in 0..passed {
        booking.hearing.start - sorted[k].hearing.end >= always_clear
      }

      passed += 1
    }

    // Neither skipping those nor sorting the diary changes the answer.
    prove fits(booking, sorted, travel) == fits(booking, sorted[passed..], travel)
    prove fits(booking, sorted, travel) == fits(booking, diary, travel)
    answers.push(fits_in_sorted(booking, sorted[passed..], travel))
  }

  answers
}

// Returns a suggestion for each of the wanted hearings, by start, court, case and id. The names
// keep the order of `attorneys`.
pub fn find(
  wanted: [Booking],
  attorneys: [Text],
  diaries: Diaries,
  travel: TravelTable,
) -> List<Suggestion> {
  claim every booking in wanted {
    any found in result { found.is_for(booking) }
  }

  claim every found in result {
    any booking in wanted {
      found.is_for(booking) and every name: Text {
        found.names.has(name)
          == (attorneys.has(name) and fits(booking, diaries.get(name) else [], travel))
      }
    }
  }

  sorted = wanted.sorted_by(booking => booking.order())
  var found = sorted.map(booking => Suggestion { hearing: booking.ref(), names: [] })

  for k, attorney in attorneys {
    invariant found.size == sorted.size and every i, one in found {
      one.is_for(sorted[i]) and every name: Text {
        one.names.has(name)
          == (attorneys[..k].has(name) and fits(sorted[i], diaries.get(name) else [], travel))
      }
    }

    answers = which_fit(sorted, diaries.get(attorney) else [], travel)
    for i, is_free in answers {
      if is_free { found[i].names.push(attorney) }
    }
  }

  found
}
