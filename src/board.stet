// The firm's bookings in all of the courts, and the clashes that have been reported so far.
import ./calendar { Calendar, Hearing, Name }
import ./conflicts { Booking, Clash, Verdict }
import ./roster { Roster }
import ./travel { TravelTable }

// One court's bookings, by the attorney's name.
pub type Bookings = Map<Text, List<Booking>>

// `buildings` maps the court's names for buildings to the firm's.
pub fn bookings_in(
  court: Str,
  calendar: Calendar,
  roster: Roster,
  buildings: Map<Text, Name> = Map(),
) -> Bookings {
  var bookings = Bookings()
  for _, hearing in calendar.hearings {
    for name in roster.names_for(hearing.attorneys) {
      building = buildings.get(hearing.building) else hearing.building

      // Who else attends is left out, so that a change of opposing counsel isn't news.
      booking = Booking { court, hearing: Hearing { ..hearing, building, attorneys: [] } }
      bookings.get_or_insert(name, []).push(booking)
    }
  }

  bookings
}

pub data Finding { attorney: Text, clash: Clash, verdict: Verdict, travel_time: Duration? }

// This stays the same while the two hearings move, even if they swap places.
data FindingKey { attorney: Text, low: (Text, Text, Text), high: (Text, Text, Text) }

fn identity(booking: Booking) -> (Text, Text, Text) {
  (booking.court, booking.hearing.case, booking.hearing.id)
}

fn Finding.key(self) -> FindingKey {
  (a, b) = (identity(@clash.first), identity(@clash.second))
  (low, high) = if a < b { (a, b) } else { (b, a) }
  FindingKey { attorney: @attorney, low, high }
}

fn is_over(clash: Clash, now: Moment) -> Bool {
  clash.first.hearing.end <= now and clash.second.hearing.end <= now
}

// What has changed since the last review. `raised` has the findings that are new or different.
pub data News { raised: List<Finding> = [], resolved: List<Finding> = [] }

pub type Board {
  travel: TravelTable,
  by_court: Map<Text, Bookings> = Map(),
  reported: Map<FindingKey, Finding> = Map(),
}

pub fn Board.new(take travel: TravelTable) -> Board { Board { travel } }

pub fn Board.set_travel(edit self, take travel: TravelTable) { @travel = travel }

pub fn Board.set_bookings(edit self, court: Str, take bookings: Bookings) {
  @by_court[court] = bookings
}

fn Board.findings(self, now: Moment) -> Map<FindingKey, Finding> {
  var by_attorney = Bookings()
  for _, bookings in @by_court {
    for attorney, in_court in bookings { by_attorney.get_or_insert(attorney, []).extend(in_court) }
  }

  var findings = Map<FindingKey, Finding>()
  for attorney in by_attorney.keys().sorted() {
    for clash in conflicts.clashes(by_attorney[attorney], @travel) {
      if is_over(clash, now) { continue }
      (first, second) = (clash.first.hearing, clash.second.hearing)
      finding = Finding {
        attorney,
        clash,
        verdict: conflicts.judge(first, second, @travel),
        travel_time: @travel.time_between(first.building, second.building),
      }

      findings[finding.key()] = finding
    }
  }

  findings
}

// Checks all of the bookings, and counts what it returns as reported.
pub fn Board.review(edit self, now: Moment) -> News {
  current = @findings(now)
  var news = News {}
  for key, finding in current {
    if @reported.get(key) != finding { news.raised.push(finding) }
  }

  for key, finding in @reported {
    if not current.has(key) and not is_over(finding.clash, now) { news.resolved.push(finding) }
  }

  @reported = current
  news
}
