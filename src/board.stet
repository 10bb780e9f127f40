// The firm's bookings in all of the courts, and what has been reported of them so far.
import zone { Zone }
import ./ambiguities { Ambiguity }
import ./calendar { Calendar, Name }
import ./conflicts { Booking, Clash, Verdict }
import ./cover { Cover, Duty }
import ./covering { Told }
import ./roster { Roster }
import ./staffing { Bookings, Diaries, is_each_once, is_in }
import ./suggestions { Suggestion }
import ./travel { TravelTable }

pub data Finding { attorney: Text, clash: Clash, verdict: Verdict, travel_time: Duration? }

// This stays the same while the two hearings move, even if they swap places.
data FindingKey { attorney: Text, low: (Text, Text, Text), high: (Text, Text, Text) }

pub fn identity(booking: Booking) -> (Text, Text, Text) {
  (booking.court, booking.hearing.case, booking.hearing.id)
}

fn key_of(attorney: Str, first: Booking, second: Booking) -> FindingKey {
  (a, b) = (identity(first), identity(second))
  (low, high) = if a < b { (a, b) } else { (b, a) }
  FindingKey { attorney, low, high }
}

fn Finding.key(self) -> FindingKey { key_of(@attorney, @clash.first, @clash.second) }

type Findings = Map<FindingKey, Finding>

// What has changed since the last review. `raised` has the findings that are new or different.
pub data News {
  cover: List<covering.Notice> = [],
  ambiguous: List<Ambiguity> = [],
  raised: List<Finding> = [],
  resolved: List<Finding> = [],
  free: List<Suggestion> = [],
}

// `local` is the reports' time zone, which the dates in `cover` go by.
pub type Board {
  roster: Roster,
  local: Zone,
  travel: TravelTable,
  cover: Cover,
  should_suggest: Bool,
  by_court: Map<Text, Bookings> = Map(),
  reported: Findings = Map(),
  pointed_out: Set<Ambiguity> = Set(),
  told: Told = Told.new(),
  suggested: Set<Suggestion> = Set(),
}
  claim every court, bookings in @by_court { bookings.court == court }
  claim every _, bookings in @by_court { bookings.follow(@roster, @cover, @local) }
  claim every key, finding in @reported { key == finding.key() }

// The one board, which the tasks of all the courts share.
pub shared port SharedBoard = Board { set_calendar, set_travel, set_cover, current_cover, review }

spec fn Board.is_booked(self, attorney: Str, booking: Booking) -> Bool {
  @by_court.get(booking.court) is some(bookings) and bookings.has(attorney, booking)
}

// The attorney is in two hearings, in any courts, that aren't clear of each other or both over.
spec fn Board.is_double_booked(self, attorney: Str, a: Booking, b: Booking, now: Moment) -> Bool {
  @is_booked(attorney, a)
    and @is_booked(attorney, b)
    and a != b
    and conflicts.judge(a.hearing, b.hearing, @travel) is not :clear
    and now < max(a.hearing.end, b.hearing.end)
}

// All that the finding says is true.
spec fn Board.bears_out(self, finding: Finding, now: Moment) -> Bool {
  (a, b) = (finding.clash.first, finding.clash.second)
  @is_double_booked(finding.attorney, a, b, now)
    and finding.verdict == conflicts.judge(a.hearing, b.hearing, @travel)
    and finding.travel_time == @travel.time_between(a.hearing.building, b.hearing.building)
}

spec fn Board.bears_out_all(self, findings: Findings, now: Moment) -> Bool {
  every key, finding in findings { key == finding.key() and @bears_out(finding, now) }
}

pub fn Board.new(
  take roster: Roster,
  take local: Zone,
  take travel: TravelTable,
  take cover: Cover = Cover {},
  should_suggest: Bool = false,
) -> Board {
  claim identical(
    (result.roster, result.local, result.travel, result.cover),
    (roster, local, travel, cover),
  )
  claim result.by_court.is_empty() and result.reported.is_empty() and result.pointed_out.is_empty()
  claim result.told.previous.is_empty() and result.told.last_lines.is_empty()
  claim result.should_suggest == should_suggest and result.suggested.is_empty()

  Board { roster, local, travel, cover, should_suggest }
}

pub fn Board.set_travel(edit self, take travel: TravelTable) {
  claim identical(self, Board { ..old self, travel })

  @travel = travel
}

pub fn Board.current_cover(self) -> Cover {
  claim identical(result, @cover)

  @cover
}

// Replaces the cover table, and books every court's hearings by it.
pub fn Board.set_cover(edit self, take cover: Cover) {
  claim every court: Text { @by_court.has(court) == (old @by_court).has(court) }
  claim every court, earlier in old @by_court {
    @by_court.get(court) is some(bookings)
      and bookings.are_from(earlier.calendar, earlier.buildings)
  }

  claim identical(self, Board { ..old self, cover, by_court: @by_court })

  // It's read again and again, and has seldom changed.
  if cover != @cover {
    var rebooked = Map<Text, Bookings>()
    for court, was in @by_court {
      rebooked[court] =
        staffing.bookings_in(court, was.calendar, was.buildings, @roster, cover, @local)
    }

    @by_court = rebooked
  } else {
    prove every _, bookings in @by_court { bookings.follow(@roster, cover, @local) } by {
      staffing.follow_equal_cover(bookings, @roster, @cover, cover, @local)
    }
  }

  @cover = cover
}

// Replaces one court's calendar, and its bookings with it.
pub fn Board.set_calendar(
  edit self,
  court: Str,
  calendar: Calendar,
  buildings: Map<Text, Name> = Map(),
) {
  claim @by_court.get(court) is some(bookings) and bookings.are_from(calendar, buildings)
  claim every other: Text {
    other == court or identical(@by_court.get(other), (old @by_court).get(other))
  }

  claim identical(self, Board { ..old self, by_court: @by_court })

  @by_court[court] = staffing.bookings_in(court, calendar, buildings, @roster, @cover, @local)
}

// Gathers each attorney's bookings from all of the courts.
fn Board.diaries(self) -> Diaries {
  claim every attorney: Text {
    every booking: Booking {
      is_in(result, attorney, booking) == @is_booked(attorney, booking)
    }
  }

  claim every _, diary in result { is_each_once(diary) }

  var diaries = Diaries()
  for _, bookings in @by_court {
    invariant every attorney: Text {
      every booking: Booking {
        is_in(diaries, attorney, booking)
          == (@is_booked(attorney, booking) and not _rest.has(booking.court))
      }
    }

    invariant every _, diary in diaries { is_each_once(diary) }

    staffing.merge(edit diaries, bookings.diaries)
  }

  diaries
}

// Adds the findings in one attorney's diary.
fn Board.check_diary(self, attorney: Text, diary: [Booking], now: Moment, edit findings: Findings) {
  proved require every booking: Booking { diary.has(booking) == @is_booked(attorney, booking) }
  proved require is_each_once(diary)
  proved require @bears_out_all(findings, now)
  claim @bears_out_all(findings, now)
  claim every key, _ in old findings { findings.has(key) }
  claim every a in diary {
    every b in diary {
      if @is_double_booked(attorney, a, b, now) { findings.has(key_of(attorney, a, b)) }
    }
  }

  clashes = conflicts.clashes(diary, @travel, now)
  for i, clash in clashes {
    invariant every done in clashes[..i] { findings.has(key_of(attorney, done.first, done.second)) }

    (first, second) = (clash.first.hearing, clash.second.hearing)
    finding = Finding {
      attorney,
      clash,
      verdict: conflicts.judge(first, second, @travel),
      travel_time: @travel.time_between(first.building, second.building),
    }

    findings[finding.key()] = finding
  }

  prove every a in diary {
    every b in diary { key_of(attorney, a, b) == key_of(attorney, b, a) }
  }
}

fn Board.findings(self, now: Moment) -> Findings {
  claim @bears_out_all(result, now)
  claim every attorney: Text {
    every a: Booking {
      every b: Booking {
        if @is_double_booked(attorney, a, b, now) { result.has(key_of(attorney, a, b)) }
      }
    }
  }

  diaries = @diaries()
  attorneys = diaries.keys().sorted()
  var findings = Findings()
  for i, attorney in attorneys {
    invariant @bears_out_all(findings, now)
    invariant every done in attorneys[..i] {
      every a: Booking {
        every b: Booking {
          if @is_double_booked(done, a, b, now) { findings.has(key_of(done, a, b)) }
        }
      }
    }

    @check_diary(attorney, diaries[attorney], now, edit findings)
  }

  findings
}

spec fn is_same_hearing(a: Booking, b: Booking) -> Bool {
  a.court == b.court and a.hearing.case == b.hearing.case and a.hearing.id == b.hearing.id
}

// The finding is about this attorney and these two hearings, wherever they have moved to since.
spec fn Finding.is_about(self, attorney: Str, a: Booking, b: Booking) -> Bool {
  (first, second) = (@clash.first, @clash.second)
  @attorney == attorney
    and ((is_same_hearing(first, a) and is_same_hearing(second, b))
      or (is_same_hearing(first, b) and is_same_hearing(second, a)))
}

proof fn keys_tell_findings_apart(finding: Finding, attorney: Text, a: Booking, b: Booking) {
  about finding.is_about(attorney, a, b)
  claim (finding.key() == key_of(attorney, a, b)) == finding.is_about(attorney, a, b)
}

// ## Who's free

// A hearing is the same booking in everyone's diary.
proof fn one_booking_per_hearing(board: Board, name: Text, a: Booking, other: Text, b: Booking) {
  require board.is_booked(name, a), board.is_booked(other, b), is_same_hearing(a, b)
  claim a == b
}

// The hearing hasn't ended, and someone who's booked for it has a conflict with another.
spec fn Board.is_in_conflict(self, booking: Booking, now: Moment) -> Bool {
  opaque
  now < booking.hearing.end and any attorney: Text {
    any other: Booking {
      @is_double_booked(attorney, booking, other, now)
        and conflicts.judge(booking.hearing, other.hearing, @travel) is :conflict
    }
  }
}

spec fn Board.is_all_found(self, findings: Findings, now: Moment) -> Bool {
  @bears_out_all(findings, now) and every attorney: Text {
    every a: Booking {
      every b: Booking {
        if @is_double_booked(attorney, a, b, now) { findings.has(key_of(attorney, a, b)) }
      }
    }
  }
}

spec fn Finding.is_conflict_of(self, booking: Booking) -> Bool {
  @verdict is :conflict and (@clash.first == booking or @clash.second == booking)
}

proof fn conflict_is_found(
  board: Board,
  findings: Findings,
  attorney: Text,
  a: Booking,
  b: Booking,
  now: Moment,
) {
  require board.is_all_found(findings, now), board.is_double_booked(attorney, a, b, now)
  require conflicts.judge(a.hearing, b.hearing, board.travel) is :conflict
  claim any _, finding in findings { finding.is_conflict_of(a) }

  finding = findings[key_of(attorney, a, b)]
  (first, second) = (finding.clash.first, finding.clash.second)
  keys_tell_findings_apart(finding, attorney, a, b)
  if is_same_hearing(first, a) and is_same_hearing(second, b) {
    one_booking_per_hearing(board, attorney, first, attorney, a)
    one_booking_per_hearing(board, attorney, second, attorney, b)
  } else {
    one_booking_per_hearing(board, attorney, first, attorney, b)
    one_booking_per_hearing(board, attorney, second, attorney, a)
  }
}

proof fn findings_show_conflicts(board: Board, findings: Findings, booking: Booking, now: Moment) {
  require board.is_all_found(findings, now)
  claim board.is_in_conflict(booking, now)
    == (now < booking.hearing.end
      and any _, finding in findings { finding.is_conflict_of(booking) })

  prove every attorney: Text {
    every other: Booking {
      if board.is_double_booked(attorney, booking, other, now)
          and conflicts.judge(booking.hearing, other.hearing, board.travel) is :conflict {
        any _, finding in findings { finding.is_conflict_of(booking) }
      }
    }
  } by {
    conflict_is_found(board, findings, attorney, booking, other, now)
  }
}

// Returns the unended hearings that are in a conflict, once each.
fn hearings_in_conflict(findings: Findings, now: Moment) -> List<Booking> {
  claim every booking: Booking {
    result.has(booking)
      == (now < booking.hearing.end
        and any _, finding in findings { finding.is_conflict_of(booking) })
  }

  var found = Set<Booking>()
  for _, finding in findings {
    if finding.verdict is not :conflict { continue }
    if now < finding.clash.first.hearing.end { found.add(finding.clash.first) }
    if now < finding.clash.second.hearing.end { found.add(finding.clash.second) }
  }

  found.keys()
}

spec fn Board.is_free(self, name: Text, booking: Booking) -> Bool {
  opaque
  @roster.has_name(name) and every other: Booking {
    if @is_booked(name, other) and other != booking {
      conflicts.judge(booking.hearing, other.hearing, @travel) is :clear
    }
  }
}

// The suggestion is for a hearing that's in a conflict, and names exactly who's free for it.
spec fn Board.would_suggest(self, suggestion: Suggestion, now: Moment) -> Bool {
  any booking: Booking {
    suggestion.is_for(booking)
      and @is_in_conflict(booking, now)
      and every name: Text { suggestion.names.has(name) == @is_free(name, booking) }
  }
}

fn Board.suggestions(self, findings: Findings, now: Moment) -> List<Suggestion> {
  proved require @is_all_found(findings, now)
  claim every suggestion in result { @should_suggest and @would_suggest(suggestion, now) }
  claim every booking: Booking {
    if @should_suggest and @is_in_conflict(booking, now) {
      any suggestion in result { suggestion.is_for(booking) }
    }
  }

  if not @should_suggest { return [] }
  wanted = hearings_in_conflict(findings, now)
  prove every booking: Booking { wanted.has(booking) == @is_in_conflict(booking, now) } by {
    findings_show_conflicts(self, findings, booking, now)
  }

  if wanted.is_empty() { return [] }
  (attorneys, diaries) = (@roster.names(), @diaries())
  prove every booking: Booking {
    every name: Text {
      @is_free(name, booking)
        == (attorneys.has(name) and suggestions.fits(booking, diaries.get(name) else [], @travel))
    }
  }

  suggestions.find(wanted, attorneys, diaries, @travel)
}

// ## A review

spec fn Board.has_reported(self, finding: Finding) -> Bool {
  @reported.get(finding.key()) == finding
}

// Checks all of the bookings, and counts what it returns as reported.
pub fn Board.review(edit self, now: Moment) -> News {
  // Every double booking has a finding that counts as reported, and each of those is true.
  claim every attorney: Text {
    every a: Booking {
      every b: Booking {
        if @is_double_booked(attorney, a, b, now) {
          @reported.get(key_of(attorney, a, b)) is some(finding)
            and finding.is_about(attorney, a, b)
        }
      }
    }
  }

  claim every _, finding in @reported { @bears_out(finding, now) }

  // A finding only comes to count as reported by being raised, and isn't raised again unchanged.
  claim every finding: Finding {
    result.raised.has(finding) == (@has_reported(finding) and not (old self).has_reported(finding))
  }

  claim result.raised.all_distinct(finding => finding.key())

  // A reported finding is resolved when its hearings have no finding, unless it's over anyway.
  claim every finding: Finding {
    result.resolved.has(finding)
      == ((old self).has_reported(finding)
        and not @reported.has(finding.key())
        and now < max(finding.clash.first.hearing.end, finding.clash.second.hearing.end))
  }

  // Nobody is told that two hearings are resolved while they still clash.
  claim every finding in result.resolved {
    every a: Booking {
      every b: Booking {
        if finding.is_about(finding.attorney, a, b) {
          not @is_double_booked(finding.attorney, a, b, now)
        }
      }
    }
  }

  // Each ambiguity is raised by the first review that finds it, and never again.
  claim every ambiguity: Ambiguity {
    was_known = (old @pointed_out).has(ambiguity)
    is_found = ambiguities.find(@by_court, now).has(ambiguity)
    result.ambiguous.has(ambiguity) == (is_found and not was_known)
      and @pointed_out.has(ambiguity) == (is_found or was_known)
  }

  // The rows' lines are those for the current table and calendars.
  claim @told.follows(old @told, result.cover, @cover, @by_court, @roster, @local, now)

  // Each hearing that's in a conflict has a true suggestion, which is news unless the last review
  // made it too.
  claim every suggestion in @suggested { @should_suggest and @would_suggest(suggestion, now) }
  claim every booking: Booking {
    if @should_suggest and @is_in_conflict(booking, now) {
      any suggestion in @suggested { suggestion.is_for(booking) }
    }
  }

  claim every suggestion: Suggestion {
    result.free.has(suggestion)
      == (@suggested.has(suggestion) and not (old @suggested).has(suggestion))
  }

  claim identical(self, Board {
    ..old self,
    reported: @reported,
    pointed_out: @pointed_out,
    told: @told,
    suggested: @suggested,
  })

  current = @findings(now)
  var raised = List<Finding>(), resolved = List<Finding>()
  for key, finding in current {
    invariant every earlier in raised { not _rest.has(earlier.key()) }

    if @reported.get(key) != finding { raised.push(finding) }
  }

  for key, finding in @reported {
    is_over = conflicts.are_over(finding.clash.first, finding.clash.second, now)
    if not current.has(key) and not is_over { resolved.push(finding) }
  }

  ambiguous = ambiguities.find(@by_court, now).filter(ambiguity => not @pointed_out.has(ambiguity))
  @pointed_out.extend(ambiguous)
  standing = @suggestions(current, now)
  free = standing.filter(suggestion => not @suggested.has(suggestion))
  @suggested = Set.of(standing)
  @reported = current
  rows = @told.review(@cover, @by_court, @roster, @local, now)
  News { cover: rows, ambiguous, raised, resolved, free }
}

// ## What cover must never do

// Each attorney whom a court lists is booked for the hearing, or else the colleague in their row
// is. A review tells anyone who's booked of their double bookings.
pub proof fn cover_leaves_no_hearing_unattended(
  board: Board,
  court: Text,
  key: calendar.HearingKey,
  listed: Text,
) {
  claim if board.by_court.get(court) is some(posted)
      and posted.calendar.hearings.get(key) is some(hearing)
      and board.roster.is_among(listed, hearing.attorneys) {
    booking = staffing.booking_for(court, hearing, posted.buildings)
    board.is_booked(listed, booking) or any duty, colleague in board.cover.colleagues {
      duty.attorney == listed
        and duty.is_for(court, hearing, board.local)
        and board.is_booked(colleague, booking)
    }
  }
}

// `after` is `before` with one row added or changed, as set_cover would leave it.
spec fn differs_by_row(before: Board, after: Board, duty: Duty, name: Text) -> Bool {
  identical((after.roster, after.local, after.travel), (before.roster, before.local, before.travel))
    and after.cover.colleagues.get(duty) == name
    and every other: Duty {
      other == duty or after.cover.colleagues.get(other) == before.cover.colleagues.get(other)
    }
    and every court, posted in after.by_court {
      before.by_court.get(court) is some(earlier)
        and posted.are_from(earlier.calendar, earlier.buildings)
    }
}

proof fn only_that_hearing_is_gained(
  before: Board,
  after: Board,
  duty: Duty,
  name: Text,
  holder: Text,
  given: Booking,
  booking: Booking,
) {
  require differs_by_row(before, after, duty, name), before.is_booked(holder, given)
  require duty.is_for(given.court, given.hearing, before.local), after.is_booked(name, booking)
  claim before.is_booked(name, booking) or booking == given

  (court, earlier) = (booking.court, before.by_court[booking.court])
  hearing = earlier.calendar.hearings[booking.hearing.key()]
  prove booking == staffing.booking_for(court, hearing, earlier.buildings)
  prove staffing.attends(name, court, hearing, after.roster, after.cover, after.local)
  if is_same_hearing(booking, given) {
    prove booking == given
  } else {
    prove every listed: Text {
      after.cover.attendee(court, hearing, listed, after.local)
        == before.cover.attendee(court, hearing, listed, before.local)
    }

    prove before.is_booked(name, booking)
  }
}

// Someone who's free for a hearing, and is given it, has no double booking that they didn't have.
pub proof fn giving_to_the_free_is_safe(
  before: Board,
  after: Board,
  duty: Duty,
  name: Text,
  holder: Text,
  given: Booking,
  now: Moment,
) {
  require before.is_booked(holder, given), before.is_free(name, given)
  require duty.is_for(given.court, given.hearing, before.local),
    differs_by_row(before, after, duty, name)
  claim every a: Booking {
    every b: Booking {
      if after.is_double_booked(name, a, b, now) { before.is_double_booked(name, a, b, now) }
    }
  }

  prove every booking: Booking {
    if after.is_booked(name, booking) { before.is_booked(name, booking) or booking == given }
  } by {
    only_that_hearing_is_gained(before, after, duty, name, holder, given, booking)
  }

  prove every other: Booking {
    conflicts.judge(given.hearing, other.hearing, before.travel)
      == conflicts.judge(other.hearing, given.hearing, before.travel)
  } by {
    conflicts.order_does_not_matter(given.hearing, other.hearing, before.travel)
  }
}
