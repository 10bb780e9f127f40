// The firm's bookings in all of the courts, and what has been reported of them so far. This file
// keeps the bookings, and its parts check them.
part board/findings, board/free, board/review, board/cover_proofs

import zone { Zone }
import ./ambiguities { Ambiguity }
import ./calendar { Calendar, HearingRef, Name }
import ./conflicts { Booking, Clash, Verdict }
import ./cover { Cover, Duty }
import ./covering { Told }
import ./roster { Roster }
import ./staffing { Bookings, Diaries, is_each_once, is_in }
import ./suggestions { Suggestion }
import ./travel { TravelTable }

// `local` is the reports' time zone, which the dates in `cover` go by.
pub type Board {
  roster: Roster,
  local: Zone,
  travel: TravelTable,
  cover: Cover,
  should_suggest: Bool,
  by_court: Map<Text, Bookings> = Map(),
  reported: Findings = Map(),
  pointed_out: Set<Ambiguity> = Set(),
  told: Told = Told.new(),
  suggested: Set<Suggestion> = Set(),
}
  claim every court, bookings in @by_court { bookings.court == court }
  claim every _, bookings in @by_court { bookings.follow(@roster, @cover, @local) }
  claim every key, finding in @reported { key == finding.key() }

// The one board, which the tasks of all the courts share.
pub shared port SharedBoard = Board { set_calendar, set_travel, set_cover, current_cover, review }

spec fn Board.is_booked(self, attorney: Str, booking: Booking) -> Bool {
  @by_court.get(booking.court) is some(bookings) and bookings.has(attorney, booking)
}

pub fn Board.new(
  take roster: Roster,
  take local: Zone,
  take travel: TravelTable,
  take cover: Cover = Cover {},
  should_suggest: Bool = false,
) -> Board {
  claim identical(
    (result.roster, result.local, result.travel, result.cover),
    (roster, local, travel, cover),
  )
  claim result.by_court.is_empty() and result.reported.is_empty() and result.pointed_out.is_empty()
  claim result.told.previous.is_empty() and result.told.last_lines.is_empty()
  claim result.should_suggest == should_suggest and result.suggested.is_empty()

  Board { roster, local, travel, cover, should_suggest }
}

pub fn Board.set_travel(edit self, take travel: TravelTable) {
  claim identical(self, Board { ..old self, travel })

  @travel = travel
}

pub fn Board.current_cover(self) -> Cover {
  claim identical(result, @cover)

  @cover
}

// Replaces the cover table, and books every court's hearings by it.
pub fn Board.set_cover(edit self, take cover: Cover) {
  claim every court: Text { @by_court.has(court) == (old @by_court).has(court) }
  claim every court, earlier in old @by_court {
    @by_court.get(court) is some(bookings)
      and bookings.are_from(earlier.calendar, earlier.buildings)
  }

  claim identical(self, Board { ..old self, cover, by_court: @by_court })

  // It's read again and again, and has seldom changed, so the bookings can usually stay.
  if cover != @cover {
    var rebooked = Map<Text, Bookings>()
    for court, was in @by_court {
      rebooked[court] =
        staffing.bookings_in(court, was.calendar, was.buildings, @roster, cover, @local)
    }

    @by_court = rebooked
  } else {
    prove every _, bookings in @by_court { bookings.follow(@roster, cover, @local) } by {
      staffing.follow_equal_cover(bookings, @roster, @cover, cover, @local)
    }
  }

  // An equal table may still have its rows in another order, which their lines have to follow.
  @cover = cover
}

// Replaces one court's calendar, and its bookings with it.
pub fn Board.set_calendar(
  edit self,
  court: Str,
  calendar: Calendar,
  buildings: Map<Text, Name> = Map(),
) {
  claim @by_court.get(court) is some(bookings) and bookings.are_from(calendar, buildings)
  claim every other: Text {
    other == court or identical(@by_court.get(other), (old @by_court).get(other))
  }

  claim identical(self, Board { ..old self, by_court: @by_court })

  @by_court[court] = staffing.bookings_in(court, calendar, buildings, @roster, @cover, @local)
}

// Gathers each attorney's bookings from all of the courts.
fn Board.diaries(self) -> Diaries {
  claim every attorney: Text {
    every booking: Booking {
      is_in(result, attorney, booking) == @is_booked(attorney, booking)
    }
  }

  claim every _, diary in result { is_each_once(diary) }

  var diaries = Diaries()
  for _, bookings in @by_court {
    invariant every attorney: Text {
      every booking: Booking {
        is_in(diaries, attorney, booking)
          == (@is_booked(attorney, booking) and not _rest.has(booking.court))
      }
    }

    invariant every _, diary in diaries { is_each_once(diary) }

    staffing.merge(edit diaries, bookings.diaries)
  }

  diaries
}
