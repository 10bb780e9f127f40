// Which of the firm's attorneys have to attend which of a court's hearings.
import ./calendar { Calendar, Hearing, Name }
import ./conflicts { Booking }
import ./roster { Roster }

// Each attorney's bookings, by the attorney's name.
pub type Diaries = Map<Text, List<Booking>>

pub spec fn is_in(diaries: Diaries, attorney: Str, booking: Booking) -> Bool {
  diaries.get(attorney) is some(diary) and diary.has(booking)
}

pub spec fn is_each_once(diary: [Booking]) -> Bool {
  diary.all_distinct(booking => (booking.court, booking.hearing.case, booking.hearing.id))
}

// The firm's bookings in one court. No attorney is booked for one hearing twice. `given_names` has
// the names that the config gives to that court's buildings.
pub type Bookings {
  pub readonly court: Text,
  pub readonly diaries: Diaries,
  pub readonly given_names: List<Text>,
}
  claim every _, diary in @diaries {
    every booking in diary { booking.court == @court }
  }
  claim every _, diary in @diaries { is_each_once(diary) }

pub spec fn Bookings.has(self, attorney: Str, booking: Booking) -> Bool {
  is_in(@diaries, attorney, booking)
}

// The hearing at the court's time and room, in the building as the firm knows it.
spec fn booking_for(court: Str, hearing: Hearing, buildings: Map<Text, Name>) -> Booking {
  building = buildings.get(hearing.building) else hearing.building
  Booking { court, hearing: Hearing { ..hearing, building, attorneys: [] } }
}

fn add_to_each(edit diaries: Diaries, names: [Text], booking: Booking) {
  proved require names.all_distinct(name => name)
  claim every name: Text {
    earlier = (old diaries).get(name)
    diaries.get(name) == if names.has(name) { (earlier else []) + [booking] } else { earlier }
  }

  for name in names { diaries.get_or_insert(name, []).push(booking) }
}

// `buildings` maps the court's names for buildings to the firm's.
pub fn bookings_in(
  court: Str,
  calendar: Calendar,
  roster: Roster,
  buildings: Map<Text, Name> = Map(),
) -> Bookings {
  claim result.court == court
  claim every name: Text {
    result.given_names.has(name) == any _, given in buildings { given == name }
  }

  // An attorney is booked for every hearing that lists one of their numbers, and for no other.
  claim every _, hearing in calendar.hearings {
    every name: Text {
      if roster.is_among(name, hearing.attorneys) {
        result.has(name, booking_for(court, hearing, buildings))
      }
    }
  }

  claim every name, diary in result.diaries {
    every booking in diary {
      calendar.hearings.get(booking.hearing.key()) is some(hearing)
        and roster.is_among(name, hearing.attorneys)
        and booking == booking_for(court, hearing, buildings)
    }
  }

  var diaries = Diaries()
  for _, hearing in calendar.hearings {
    invariant every _, diary in diaries { is_each_once(diary) }
    invariant every name, diary in diaries {
      every booking in diary {
        not _rest.has(booking.hearing.key())
          and calendar.hearings.get(booking.hearing.key()) is some(listed)
          and roster.is_among(name, listed.attorneys)
          and booking == booking_for(court, listed, buildings)
      }
    }

    invariant every key, listed in calendar.hearings {
      every name: Text {
        if not _rest.has(key) and roster.is_among(name, listed.attorneys) {
          is_in(diaries, name, booking_for(court, listed, buildings))
        }
      }
    }

    names = roster.names_for(hearing.attorneys)
    if names.is_empty() { continue }

    // Who else attends is left out, so that a change of opposing counsel isn't news.
    building = buildings.get(hearing.building) else hearing.building
    booking = Booking { court, hearing: Hearing { ..hearing, building, attorneys: [] } }

    add_to_each(edit diaries, names, booking)
  }

  Bookings { court, diaries, given_names: buildings.map((_, name) => Text(name)) }
}

pub fn merge(edit diaries: Diaries, more: Diaries) {
  claim every attorney: Text {
    (diaries.get(attorney) else [])
      == ((old diaries).get(attorney) else []) + (more.get(attorney) else [])
  }

  for attorney, diary in more { diaries.get_or_insert(attorney, []).extend(diary) }
}
