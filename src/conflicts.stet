// The rule for when one attorney can't attend two hearings.
import ./calendar { Hearing, HearingRef }
import ./travel { TravelTable }

// Hearings that are this far apart are taken to be clear if the table lacks their travel time.
const longest_unknown_travel = 12h

// `unchecked` means that the answer depends on a travel time that the table lacks.
pub type Verdict = clear | conflict | unchecked

// The time from the earlier hearing's end to the later one's start. It's negative if they overlap.
pub fn gap(a: Hearing, b: Hearing) -> Duration { max(b.start - a.end, a.start - b.end) }

pub fn judge(a: Hearing, b: Hearing, travel: TravelTable) -> Verdict {
  // Hearings are clear exactly when there's time to get from one to the other, in some order.
  claim if travel.time_between(a.building, b.building) is some(time) {
    result == if b.start - a.end >= time or a.start - b.end >= time { :clear } else { :conflict }
  }

  // Nobody is expected in two hearings at the same moment, whatever the table says.
  claim if a.start < b.end and b.start < a.end { result is :conflict }

  // Within one building, nothing else is a conflict.
  claim if a.building == b.building and (a.end <= b.start or b.end <= a.start) { result is :clear }

  // A missing row never passes for a short walk.
  claim if travel.time_between(a.building, b.building) is none and a.end <= b.start < a.end + 12h {
    result is :unchecked
  }

  // But it's no cause for alarm once there are 12 hours to spare.
  claim if travel.time_between(a.building, b.building) is none and b.start - a.end >= 12h {
    result is :clear
  }

  between = gap(a, b)
  if travel.time_between(a.building, b.building) is some(time) {
    return if between < time { :conflict } else { :clear }
  }

  if between < 0s {
    :conflict
  } else if between < longest_unknown_travel {
    :unchecked
  } else {
    :clear
  }
}

pub proof fn order_does_not_matter(a: Hearing, b: Hearing, travel: TravelTable) {
  claim judge(a, b, travel) == judge(b, a, travel)
}

// Hearings that are this far apart are clear, whatever their buildings.
pub fn always_clear(travel: TravelTable) -> Duration { max(travel.longest, longest_unknown_travel) }

// A hearing that an attorney has to attend.
pub data Booking { court: Text, hearing: Hearing }

pub fn Booking.ref(self) -> HearingRef { @hearing.ref_in(@court) }

// Bookings that start together get a fixed order too, so a pair always makes the same Clash.
pub fn Booking.order(self) -> (Moment, Str, Str, Str) {
  (@hearing.start, @court, @hearing.case, @hearing.id)
}

// Two bookings that aren't clear of each other. `first` doesn't start after `second`.
pub data Clash { first: Booking, second: Booking }

// A clash stops mattering once both of its hearings have ended.
pub fn are_over(a: Booking, b: Booking, now: Moment) -> Bool {
  a.hearing.end <= now and b.hearing.end <= now
}

spec fn is_clash(a: Booking, b: Booking, travel: TravelTable, now: Moment) -> Bool {
  judge(a.hearing, b.hearing, travel) is not :clear and now < max(a.hearing.end, b.hearing.end)
}

spec fn is_clear_or_found(
  found: [Clash],
  first: Booking,
  second: Booking,
  travel: TravelTable,
  now: Moment,
) -> Bool {
  not is_clash(first, second, travel, now) or found.has(Clash { first, second })
}

spec fn has_each_pair_once(found: [Clash]) -> Bool {
  every i, clash in found {
    clash.first != clash.second and every j in 0..i {
      found[j] != clash and (found[j].first != clash.second or found[j].second != clash.first)
    }
  }
}

// `places` says where each clash's bookings are in `sorted`. They differ, and come before (i, j).
spec fn are_placed(
  found: [Clash],
  places: [(Int, Int)],
  sorted: [Booking],
  i: Int,
  j: Int,
) -> Bool {
  places.size == found.size and places.all_distinct(place => place) and every k, place in places {
    0 <= place.0 < place.1 < sorted.size
      and (place.0 < i or (place.0 == i and place.1 < j))
      and found[k].first == sorted[place.0]
      and found[k].second == sorted[place.1]
  }
}

proof fn pairs_differ(found: [Clash], places: [(Int, Int)], sorted: [Booking]) {
  require are_placed(found, places, sorted, sorted.size, 0)
  claim if sorted.all_distinct(booking => booking) { has_each_pair_once(found) }
}

// Returns the clashes among one attorney's bookings that aren't over, in order of time.
pub fn clashes(bookings: [Booking], travel: TravelTable, now: Moment) -> List<Clash> {
  // Every pair that isn't clear or over is found, and not just neighbors.
  claim every a in bookings {
    every b in bookings {
      if a != b and is_clash(a, b, travel, now) {
        result.has(Clash { first: a, second: b }) or result.has(Clash { first: b, second: a })
      }
    }
  }

  claim every clash in result {
    bookings.has(clash.first)
      and bookings.has(clash.second)
      and is_clash(clash.first, clash.second, travel, now)
  }

  // Unless a booking is listed twice, none is paired with itself, and no pair comes twice in either
  // order.
  claim if bookings.all_distinct(booking => booking) { has_each_pair_once(result) }

  claim every clash in result { clash.first.hearing.start <= clash.second.hearing.start }

  sorted = bookings.sorted_by(booking => booking.order())
  var found = List<Clash>()
  spec var places: [(Int, Int)] = []
  for i, first in sorted {
    invariant are_placed(found, places, sorted, i, 0)

    // Each earlier booking's clashes with all that follow it have been found.
    invariant every p in 0..i {
      every q in p + 1..sorted.size { is_clear_or_found(found, sorted[p], sorted[q], travel, now) }
    }

    for j in i + 1..sorted.size {
      invariant are_placed(found, places, sorted, i, j)

      second = sorted[j]

      // The rest start later still, so they're all clear too.
      if second.hearing.start - first.hearing.end >= always_clear(travel) { break }
      if are_over(first, second, now) { continue }
      if judge(first.hearing, second.hearing, travel) is not :clear {
        found.push(Clash { first, second })
        spec places += [(i, j)]
      }
    }
  }

  proof pairs_differ(found, places, sorted)
  proof permutation_distinct(sorted, bookings, booking => booking)
  found
}
