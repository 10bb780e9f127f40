// The rule for when one attorney can't attend two hearings.
import ./calendar { Hearing }
import ./travel { TravelTable }

// Hearings that are this far apart are taken to be clear if the table lacks their travel time.
const longest_unknown_travel = 12h

// `unchecked` means that the answer depends on a travel time that the table lacks.
pub type Verdict = clear | conflict | unchecked

// The time from the earlier hearing's end to the later one's start. It's negative if they overlap.
pub fn gap(a: Hearing, b: Hearing) -> Duration { max(b.start - a.end, a.start - b.end) }

pub fn judge(a: Hearing, b: Hearing, travel: TravelTable) -> Verdict {
  // Hearings are clear exactly when there's time to get from one to the other, in some order.
  claim if travel.time_between(a.building, b.building) is some(time) {
    result == if b.start - a.end >= time or a.start - b.end >= time { :clear } else { :conflict }
  }

  // Nobody is expected in two hearings at the same moment, whatever the table says.
  claim if a.start < b.end and b.start < a.end { result is :conflict }

  // Within one building, nothing else is a conflict.
  claim if a.building == b.building and (a.end <= b.start or b.end <= a.start) { result is :clear }

  // A missing row never passes for a short walk.
  claim if travel.time_between(a.building, b.building) is none and a.end <= b.start < a.end + 12h {
    result is :unchecked
  }

  between = gap(a, b)
  if travel.time_between(a.building, b.building) is some(time) {
    return if between < time { :conflict } else { :clear }
  }

  if between < 0s {
    :conflict
  } else if between < longest_unknown_travel {
    :unchecked
  } else {
    :clear
  }
}

pub proof fn order_does_not_matter(a: Hearing, b: Hearing, travel: TravelTable) {
  claim judge(a, b, travel) == judge(b, a, travel)
}

// A hearing that an attorney has to attend.
pub data Booking { court: Text, hearing: Hearing }

// Bookings that start together get a fixed order too, so a pair always makes the same Clash.
fn Booking.order(self) -> (Moment, Str, Str, Str) {
  (@hearing.start, @court, @hearing.case, @hearing.id)
}

// Two bookings that aren't clear of each other. `first` doesn't start after `second`.
pub data Clash { first: Booking, second: Booking }

spec fn is_clash(a: Booking, b: Booking, travel: TravelTable) -> Bool {
  judge(a.hearing, b.hearing, travel) is not :clear
}

spec fn is_covered(found: [Clash], first: Booking, second: Booking, travel: TravelTable) -> Bool {
  not is_clash(first, second, travel) or found.has(Clash { first, second })
}

// Returns the clashes among one attorney's bookings, in order of time.
pub fn clashes(bookings: [Booking], travel: TravelTable) -> List<Clash> {
  // Every pair that isn't clear is found, and not just neighbors.
  claim every a in bookings {
    every b in bookings {
      if a != b and is_clash(a, b, travel) {
        result.has(Clash { first: a, second: b }) or result.has(Clash { first: b, second: a })
      }
    }
  }

  claim every clash in result {
    bookings.has(clash.first)
      and bookings.has(clash.second)
      and is_clash(clash.first, clash.second, travel)
  }

  sorted = bookings.sorted_by(booking => booking.order())
  always_clear = max(travel.longest, longest_unknown_travel)
  var found = List<Clash>()
  for i, first in sorted {
    // Each earlier booking's clashes with all that follow it have been found.
    invariant every p in 0..i {
      every q in p + 1..sorted.size { is_covered(found, sorted[p], sorted[q], travel) }
    }

    for j in i + 1..sorted.size {
      second = sorted[j]

      // The rest start later still, so they're all clear too.
      if second.hearing.start - first.hearing.end >= always_clear { break }
      if judge(first.hearing, second.hearing, travel) is not :clear {
        found.push(Clash { first, second })
      }
    }
  }

  found
}
