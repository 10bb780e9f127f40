// The firm's bookings in all of the courts, and the clashes that have been reported so far.
import ./calendar { Calendar, Hearing, Name }
import ./conflicts { Booking, Clash, Verdict }
import ./roster { Roster }
import ./travel { TravelTable }

// Each attorney's bookings, by the attorney's name.
type Diaries = Map<Text, List<Booking>>

spec fn is_in(diaries: Diaries, attorney: Str, booking: Booking) -> Bool {
  diaries.get(attorney) is some(diary) and diary.has(booking)
}

spec fn is_each_once(diary: [Booking]) -> Bool {
  diary.all_distinct(booking => (booking.court, booking.hearing.case, booking.hearing.id))
}

// The firm's bookings in one court. No attorney is booked for one hearing twice.
pub type Bookings { pub readonly court: Text, diaries: Diaries }
  claim every _, diary in @diaries {
    every booking in diary { booking.court == @court }
  }
  claim every _, diary in @diaries { is_each_once(diary) }

pub spec fn Bookings.has(self, attorney: Str, booking: Booking) -> Bool {
  is_in(@diaries, attorney, booking)
}

// The hearing at the court's time and room, in the building as the firm knows it.
spec fn booking_for(court: Str, hearing: Hearing, buildings: Map<Text, Name>) -> Booking {
  building = buildings.get(hearing.building) else hearing.building
  Booking { court, hearing: Hearing { ..hearing, building, attorneys: [] } }
}

fn add_to_each(edit diaries: Diaries, names: [Text], booking: Booking) {
  proved require names.all_distinct(name => name)
  claim every name: Text {
    earlier = (old diaries).get(name)
    diaries.get(name) == if names.has(name) { (earlier else []) + [booking] } else { earlier }
  }

  for name in names { diaries.get_or_insert(name, []).push(booking) }
}

// `buildings` maps the court's names for buildings to the firm's.
pub fn bookings_in(
  court: Str,
  calendar: Calendar,
  roster: Roster,
  buildings: Map<Text, Name> = Map(),
) -> Bookings {
  claim result.court == court

  // An attorney is booked for every hearing that lists one of their numbers, and for no other.
  claim every _, hearing in calendar.hearings {
    every name: Text {
      if roster.is_among(name, hearing.attorneys) {
        result.has(name, booking_for(court, hearing, buildings))
      }
    }
  }

  claim every name, diary in result.diaries {
    every booking in diary {
      calendar.hearings.get(booking.hearing.key()) is some(hearing)
        and roster.is_among(name, hearing.attorneys)
        and booking == booking_for(court, hearing, buildings)
    }
  }

  var diaries = Diaries()
  for _, hearing in calendar.hearings {
    invariant every _, diary in diaries { is_each_once(diary) }
    invariant every name, diary in diaries {
      every booking in diary {
        not _rest.has(booking.hearing.key())
          and calendar.hearings.get(booking.hearing.key()) is some(listed)
          and roster.is_among(name, listed.attorneys)
          and booking == booking_for(court, listed, buildings)
      }
    }

    invariant every key, listed in calendar.hearings {
      every name: Text {
        if not _rest.has(key) and roster.is_among(name, listed.attorneys) {
          is_in(diaries, name, booking_for(court, listed, buildings))
        }
      }
    }

    names = roster.names_for(hearing.attorneys)
    if names.is_empty() { continue }

    // Who else attends is left out, so that a change of opposing counsel isn't news.
    building = buildings.get(hearing.building) else hearing.building
    booking = Booking { court, hearing: Hearing { ..hearing, building, attorneys: [] } }
    add_to_each(edit diaries, names, booking)
  }

  Bookings { court, diaries }
}

pub data Finding { attorney: Text, clash: Clash, verdict: Verdict, travel_time: Duration? }

// This stays the same while the two hearings move, even if they swap places.
data FindingKey { attorney: Text, low: (Text, Text, Text), high: (Text, Text, Text) }

fn identity(booking: Booking) -> (Text, Text, Text) {
  (booking.court, booking.hearing.case, booking.hearing.id)
}

fn Finding.key(self) -> FindingKey {
  (a, b) = (identity(@clash.first), identity(@clash.second))
  (low, high) = if a < b { (a, b) } else { (b, a) }
  FindingKey { attorney: @attorney, low, high }
}

fn is_over(clash: Clash, now: Moment) -> Bool {
  clash.first.hearing.end <= now and clash.second.hearing.end <= now
}

// What has changed since the last review. `raised` has the findings that are new or different.
pub data News { raised: List<Finding> = [], resolved: List<Finding> = [] }

pub type Board {
  travel: TravelTable,
  by_court: Map<Text, Bookings> = Map(),
  reported: Map<FindingKey, Finding> = Map(),
}

pub fn Board.new(take travel: TravelTable) -> Board { Board { travel } }

pub fn Board.set_travel(edit self, take travel: TravelTable) { @travel = travel }

pub fn Board.set_bookings(edit self, take bookings: Bookings) {
  @by_court[copy bookings.court] = bookings
}

fn Board.findings(self, now: Moment) -> Map<FindingKey, Finding> {
  var by_attorney = Diaries()
  for _, bookings in @by_court {
    for attorney, in_court in bookings.diaries {
      by_attorney.get_or_insert(attorney, []).extend(in_court)
    }
  }

  var findings = Map<FindingKey, Finding>()
  for attorney in by_attorney.keys().sorted() {
    for clash in conflicts.clashes(by_attorney[attorney], @travel) {
      if is_over(clash, now) { continue }
      (first, second) = (clash.first.hearing, clash.second.hearing)
      finding = Finding {
        attorney,
        clash,
        verdict: conflicts.judge(first, second, @travel),
        travel_time: @travel.time_between(first.building, second.building),
      }

      findings[finding.key()] = finding
    }
  }

  findings
}

// Checks all of the bookings, and counts what it returns as reported.
pub fn Board.review(edit self, now: Moment) -> News {
  current = @findings(now)
  var news = News {}
  for key, finding in current {
    if @reported.get(key) != finding { news.raised.push(finding) }
  }

  for key, finding in @reported {
    if not current.has(key) and not is_over(finding.clash, now) { news.resolved.push(finding) }
  }

  @reported = current
  news
}
