// Which of the firm's attorneys have to attend which of a court's hearings.
import zone { Zone }
import ./calendar { Calendar, Hearing, Name }
import ./conflicts { Booking }
import ./cover { Cover }
import ./roster { Roster }

// Each attorney's bookings, by the attorney's name.
pub type Diaries = Map<Text, List<Booking>>

pub spec fn is_in(diaries: Diaries, attorney: Str, booking: Booking) -> Bool {
  diaries.get(attorney) is some(diary) and diary.has(booking)
}

pub spec fn is_each_once(diary: [Booking]) -> Bool {
  diary.all_distinct(booking => (booking.court, booking.hearing.case, booking.hearing.id))
}

// The firm's bookings in one court. No attorney is booked for one hearing twice. They were made
// from `calendar`, and from the names that the config gives to that court's `buildings`.
pub type Bookings {
  pub readonly court: Text,
  pub readonly calendar: Calendar,
  pub readonly buildings: Map<Text, Name>,
  pub readonly diaries: Diaries,
}
  claim every _, diary in @diaries {
    every booking in diary { booking.court == @court }
  }
  claim every _, diary in @diaries { is_each_once(diary) }

pub spec fn Bookings.has(self, attorney: Str, booking: Booking) -> Bool {
  is_in(@diaries, attorney, booking)
}

pub spec fn Bookings.are_from(self, calendar: Calendar, buildings: Map<Text, Name>) -> Bool {
  identical(@calendar, calendar) and identical(@buildings, buildings)
}

// Whether the config gives this name to one of the court's buildings.
pub fn Bookings.is_named_in_config(self, name: Str) -> Bool {
  claim result == any _, given in @buildings { given == name }

  @buildings.any((_, given) => given == name)
}

// The hearing at the court's time and room, in the building as the firm knows it.
pub spec fn booking_for(court: Str, hearing: Hearing, buildings: Map<Text, Name>) -> Booking {
  building = buildings.get(hearing.building) else hearing.building
  Booking { court, hearing: Hearing { ..hearing, building, attorneys: [] } }
}

fn add_to_each(edit diaries: Diaries, names: [Text], booking: Booking) {
  proved require names.all_distinct(name => name)
  claim every name: Text {
    earlier = (old diaries).get(name)
    diaries.get(name) == if names.has(name) { (earlier else []) + [booking] } else { earlier }
  }

  for name in names { diaries.get_or_insert(name, []).push(booking) }
}

// The court lists this attorney and no row covers them, or it lists one whom they cover.
pub spec fn attends(
  name: Text,
  court: Str,
  hearing: Hearing,
  roster: Roster,
  cover: Cover,
  local: Zone,
) -> Bool {
  opaque
  any listed: Text {
    roster.is_among(listed, hearing.attorneys)
      and cover.attendee(court, hearing, listed, local) == name
  }
}

// An attorney is booked for every hearing that they attend, and for no other.
pub spec fn Bookings.follow(self, roster: Roster, cover: Cover, local: Zone) -> Bool {
  every _, hearing in @calendar.hearings {
    every listed: Text {
      if roster.is_among(listed, hearing.attorneys) {
        @has(
          cover.attendee(@court, hearing, listed, local),
          booking_for(@court, hearing, @buildings),
        )
      }
    }
  }
    and every name, diary in @diaries {
      every booking in diary {
        @calendar.hearings.get(booking.hearing.key()) is some(hearing)
          and attends(name, @court, hearing, roster, cover, local)
          and booking == booking_for(@court, hearing, @buildings)
      }
    }
}

proof fn attends_by_equal_cover(
  name: Text,
  court: Str,
  hearing: Hearing,
  roster: Roster,
  a: Cover,
  b: Cover,
  local: Zone,
) {
  require a == b
  claim attends(name, court, hearing, roster, a, local)
    == attends(name, court, hearing, roster, b, local)

  prove every listed: Text {
    a.attendee(court, hearing, listed, local) == b.attendee(court, hearing, listed, local)
  }
}

// The order of the rows makes no difference to who's booked.
pub proof fn follow_equal_cover(
  bookings: Bookings,
  roster: Roster,
  a: Cover,
  b: Cover,
  local: Zone,
) {
  require a == b, bookings.follow(roster, a, local)
  claim bookings.follow(roster, b, local)

  prove every _, hearing in bookings.calendar.hearings {
    every name: Text {
      attends(name, bookings.court, hearing, roster, a, local)
        == attends(name, bookings.court, hearing, roster, b, local)
    }
  } by {
    attends_by_equal_cover(name, bookings.court, hearing, roster, a, b, local)
  }
}

// Who else attends is left out, so that a change of opposing counsel isn't news.
pub fn booking_of(court: Str, hearing: Hearing, buildings: Map<Text, Name>) -> Booking {
  claim result == booking_for(court, hearing, buildings)

  building = buildings.get(hearing.building) else hearing.building
  Booking { court, hearing: Hearing { ..hearing, building, attorneys: [] } }
}

// `buildings` maps the court's names for buildings to the firm's.
pub fn bookings_in(
  court: Str,
  calendar: Calendar,
  buildings: Map<Text, Name>,
  roster: Roster,
  cover: Cover,
  local: Zone,
) -> Bookings {
  claim result.court == court and result.are_from(calendar, buildings)
  claim result.follow(roster, cover, local)

  var diaries = Diaries()
  for _, hearing in calendar.hearings {
    invariant every _, diary in diaries { is_each_once(diary) }
    invariant every name, diary in diaries {
      every booking in diary {
        not _rest.has(booking.hearing.key())
          and calendar.hearings.get(booking.hearing.key()) is some(done)
          and attends(name, court, done, roster, cover, local)
          and booking == booking_for(court, done, buildings)
      }
    }

    invariant every key, done in calendar.hearings {
      every listed: Text {
        if not _rest.has(key) and roster.is_among(listed, done.attorneys) {
          is_in(
            diaries,
            cover.attendee(court, done, listed, local),
            booking_for(court, done, buildings),
          )
        }
      }
    }

    names = cover.attendees(court, hearing, roster.names_for(hearing.attorneys), local)
    prove every name in names { attends(name, court, hearing, roster, cover, local) }
    prove every listed: Text {
      if roster.is_among(listed, hearing.attorneys) {
        names.has(cover.attendee(court, hearing, listed, local))
      }
    }

    if names.is_empty() { continue }
    add_to_each(edit diaries, names, booking_of(court, hearing, buildings))
  }

  Bookings { court, calendar, buildings, diaries }
}

pub fn merge(edit diaries: Diaries, more: Diaries) {
  claim every attorney: Text {
    (diaries.get(attorney) else [])
      == ((old diaries).get(attorney) else []) + (more.get(attorney) else [])
  }

  for attorney, diary in more { diaries.get_or_insert(attorney, []).extend(diary) }
}
