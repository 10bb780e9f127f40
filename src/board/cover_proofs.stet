// What cover must never do.
part of board

// Each attorney whom a court lists is booked for the hearing, or else the colleague in their row
// is. A review tells anyone who's booked of their double bookings.
pub proof fn cover_leaves_no_hearing_unattended(
  board: Board,
  court: Text,
  key: calendar.HearingKey,
  listed: Text,
) {
  claim if board.by_court.get(court) is some(posted)
      and posted.calendar.hearings.get(key) is some(hearing)
      and board.roster.is_among(listed, hearing.attorneys) {
    booking = staffing.booking_for(court, hearing, posted.buildings)
    board.is_booked(listed, booking) or any duty, colleague in board.cover.colleagues {
      duty.attorney == listed
        and duty.is_for(court, hearing, board.local)
        and board.is_booked(colleague, booking)
    }
  }
}

// `after` is `before` with one row added or changed, as set_cover would leave it.
spec fn differs_by_row(before: Board, after: Board, duty: Duty, name: Text) -> Bool {
  identical((after.roster, after.local, after.travel), (before.roster, before.local, before.travel))
    and after.cover.colleagues.get(duty) == name
    and every other: Duty {
      other == duty or after.cover.colleagues.get(other) == before.cover.colleagues.get(other)
    }
    and every court, posted in after.by_court {
      before.by_court.get(court) is some(earlier)
        and posted.are_from(earlier.calendar, earlier.buildings)
    }
}

proof fn only_that_hearing_is_gained(
  before: Board,
  after: Board,
  duty: Duty,
  name: Text,
  holder: Text,
  given: Booking,
  booking: Booking,
) {
  require differs_by_row(before, after, duty, name), before.is_booked(holder, given)
  require duty.is_for(given.court, given.hearing, before.local), after.is_booked(name, booking)
  claim before.is_booked(name, booking) or booking == given

  (court, earlier) = (booking.court, before.by_court[booking.court])
  hearing = earlier.calendar.hearings[booking.hearing.key()]
  prove booking == staffing.booking_for(court, hearing, earlier.buildings)
  prove staffing.attends(name, court, hearing, after.roster, after.cover, after.local)
  if is_same_hearing(booking, given) {
    prove booking == given
  } else {
    prove every listed: Text {
      after.cover.attendee(court, hearing, listed, after.local)
        == before.cover.attendee(court, hearing, listed, before.local)
    }

    prove before.is_booked(name, booking)
  }
}

// Someone who's free for a hearing, and is given it, has no double booking that they didn't have.
pub proof fn giving_to_the_free_is_safe(
  before: Board,
  after: Board,
  duty: Duty,
  name: Text,
  holder: Text,
  given: Booking,
  now: Moment,
) {
  require before.is_booked(holder, given), before.is_free(name, given)
  require duty.is_for(given.court, given.hearing, before.local),
    differs_by_row(before, after, duty, name)
  claim every a: Booking {
    every b: Booking {
      if after.is_double_booked(name, a, b, now) { before.is_double_booked(name, a, b, now) }
    }
  }

  prove every booking: Booking {
    if after.is_booked(name, booking) { before.is_booked(name, booking) or booking == given }
  } by {
    only_that_hearing_is_gained(before, after, duty, name, holder, given, booking)
  }

  prove every other: Booking {
    conflicts.judge(given.hearing, other.hearing, before.travel)
      == conflicts.judge(other.hearing, given.hearing, before.travel)
  } by {
    conflicts.order_does_not_matter(given.hearing, other.hearing, before.travel)
  }
}
