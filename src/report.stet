// The wording of the reports. Each is one line, which begins with its kind in capitals.
import printf
import time
import zone { Zone }
import ./ambiguities { Ambiguity }
import ./assignments { Assignment }
import ./board { Finding, News }
import ./calendar { Calendar, Hearing, HearingRef, Move }
import ./conflicts { Booking }
import ./cover { Cover }
import ./covering { Notice }
import ./roster { Roster }
import ./suggestions { Suggestion }

// A RESCHEDULED, DROPPED or ADDED line, and whom it's addressed to.
pub data Line { attorney: Text, text: Text }

// A court's text mustn't be able to forge a line or control the terminal.
fn line(text: Str) -> Text {
  claim result.ends_with("\n") and every byte in result.bytes[..result.size - 1] { byte >= ' ' }

  "{printf.replace_control_chars(text)}\n"
}

fn clock_time(moment: Moment, local: Zone) -> Text {
  local.format(if moment.seconds() % 60 == 0 { "%H:%M" } else { "%H:%M:%S" }, moment)
}

fn time_and_place(hearing: Hearing, local: Zone) -> Text {
  (first_day, last_day) = (local.format("%F", hearing.start), local.format("%F", hearing.end))
  start = "{first_day} {clock_time(hearing.start, local)}"
  end = "{clock_time(hearing.end, local)} {local.format("%Z", hearing.end)}"
  span = if first_day == last_day { "{start}-{end}" } else { "{start} to {last_day} {end}" }
  "{span}, {hearing.building} room {hearing.room}"
}

// Every line and warning names a hearing in these words. It takes the parts, so that a caller with
// no HearingRef needn't copy them into one for each line.
pub fn title(court: Str, case: Str, id: Str) -> Text { "{court} {case} hearing {id}" }

fn title_of(hearing: HearingRef) -> Text { title(hearing.court, hearing.case, hearing.id) }

fn title_in(court: Str, hearing: Hearing) -> Text { title(court, hearing.case, hearing.id) }

fn length(duration: Duration) -> Text {
  minutes = duration / 1m
  if duration == 1m * minutes { "{minutes} min" } else { time.format_duration(duration) }
}

fn rescheduled_line(name: Str, court: Str, move: Move, local: Zone) -> Text {
  change = "from ({time_and_place(move.from, local)}) to ({time_and_place(move.to, local)})"
  line("RESCHEDULED {name}: {title_in(court, move.to)} moved {change}")
}

// The firm's attorneys who were listed before a move or after it, and then those who covered it.
fn names_to_tell(court: Str, move: Move, roster: Roster, cover: Cover, local: Zone) -> List<Text> {
  claim every name: Text {
    result.has(name)
      == (roster.is_among(name, move.from.attorneys)
        or roster.is_among(name, move.to.attorneys)
        or cover.sends(name, court, move.from, roster, local)
        or cover.sends(name, court, move.to, roster, local))
  }

  claim result.all_distinct(name => name)

  var names = roster.names_for(move.from.attorneys + move.to.attorneys)
  for colleague in cover.colleagues_for(court, move, roster, local) { names.push_unique(colleague) }
  names
}

fn lines_for(court: Str, move: Move, roster: Roster, cover: Cover, local: Zone) -> List<Line> {
  claim result == names_to_tell(court, move, roster, cover, local)
    .map(name => Line { attorney: name, text: rescheduled_line(name, court, move, local) })

  names_to_tell(court, move, roster, cover, local)
    .map(name => Line { attorney: name, text: rescheduled_line(name, court, move, local) })
}

fn moves(court: Str, moved: [Move], roster: Roster, cover: Cover, local: Zone) -> List<Line> {
  // There's a line for each move and each attorney who has to be told of it, and nothing else.
  claim result == moved.flat_map(move => lines_for(court, move, roster, cover, local))

  moved.flat_map(move => lines_for(court, move, roster, cover, local))
}

fn assignment_line(kind: Str, court: Str, assignment: Assignment, local: Zone) -> Line {
  claim result.attorney == assignment.attorney

  hearing = "{title_in(court, assignment.hearing)} ({time_and_place(assignment.hearing, local)})"
  why = if assignment.is_in_both { ": change of attorneys" } else { "" }
  Line { attorney: assignment.attorney, text: line("{kind} {assignment.attorney}: {hearing}{why}") }
}

fn assignment_lines(kind: Str, court: Str, changed: [Assignment], local: Zone) -> List<Line> {
  claim result == changed.map(one => assignment_line(kind, court, one, local))

  changed.map(one => assignment_line(kind, court, one, local))
}

// All that the firm has to know of a fresh calendar, apart from conflicts.
pub fn changes(
  court: Str,
  stored: Calendar,
  fresh: Calendar,
  roster: Roster,
  cover: Cover,
  now: Moment,
  local: Zone,
) -> List<Line> {
  // The moves come first, then whom only the stored calendar lists, then whom only the fresh one
  // does.
  claim result
    == moves(court, calendar.moves(stored, fresh), roster, cover, local)
      + assignment_lines("DROPPED", court, assignments.dropped(stored, fresh, roster, now), local)
      + assignment_lines("ADDED", court, assignments.added(stored, fresh, roster, now), local)

  moves(court, calendar.moves(stored, fresh), roster, cover, local)
    + assignment_lines("DROPPED", court, assignments.dropped(stored, fresh, roster, now), local)
    + assignment_lines("ADDED", court, assignments.added(stored, fresh, roster, now), local)
}

pub fn text_of(lines: [Line]) -> Text {
  claim result == lines.flat_map(one => one.text.bytes)

  var text = ""
  for one in lines { text.add(one.text) }
  text
}

fn reason(finding: Finding) -> Text {
  gap = conflicts.gap(finding.clash.first.hearing, finding.clash.second.hearing)
  if gap < 0s { return "they overlap" }
  match finding.travel_time {
    some(needed) => "{length(gap)} apart, but travel takes {length(needed)}"
    none => "{length(gap)} apart, and the travel table has no time between these buildings"
  }
}

fn describe(booking: Booking, local: Zone) -> Text {
  "{title_in(booking.court, booking.hearing)} ({time_and_place(booking.hearing, local)})"
}

fn raised_line(finding: Finding, local: Zone) -> Text {
  kind = if finding.verdict is :unchecked { "UNCHECKED" } else { "CONFLICT" }
  pair = "{describe(finding.clash.first, local)} and {describe(finding.clash.second, local)}"
  line("{kind} {finding.attorney}: {pair}: {reason(finding)}")
}

fn resolved_line(finding: Finding) -> Text {
  (first, second) = (finding.clash.first, finding.clash.second)
  pair = "{title_in(first.court, first.hearing)} and {title_in(second.court, second.hearing)}"
  line("RESOLVED {finding.attorney}: {pair}")
}

fn ambiguous_line(ambiguity: Ambiguity) -> Text {
  courts = ambiguity.courts.join(", ")
  line("AMBIGUOUS building {ambiguity.building} ({courts}): taken to be one building")
}

fn ambiguous_lines(ambiguous: [Ambiguity]) -> Text {
  claim result == ambiguous.flat_map(ambiguity => ambiguous_line(ambiguity).bytes)

  var lines = ""
  for ambiguity in ambiguous { lines.add(ambiguous_line(ambiguity)) }
  lines
}

fn cover_line(notice: Notice, local: Zone) -> Text {
  duty = notice.duty
  people = "{notice.colleague} for {duty.attorney}"
  match notice.status {
    :holds(booking) => line("COVERING {people}: {describe(booking, local)}")
    :lapsed(lapse) =>
      line("LAPSED {people}: {title_of(duty.hearing)} on {duty.date}: {lapse.reason}")
  }
}

fn cover_lines(notices: [Notice], local: Zone) -> Text {
  claim result == notices.flat_map(notice => cover_line(notice, local).bytes)

  var lines = ""
  for notice in notices { lines.add(cover_line(notice, local)) }
  lines
}

fn free_line(suggestion: Suggestion) -> Text {
  names = if suggestion.names.is_empty() { "nobody" } else { suggestion.names.join(", ") }
  line("FREE for {title_of(suggestion.hearing)}: {names}")
}

fn free_lines(free: [Suggestion]) -> Text {
  claim result == free.flat_map(suggestion => free_line(suggestion).bytes)

  var lines = ""
  for suggestion in free { lines.add(free_line(suggestion)) }
  lines
}

fn finding_lines(news: News, local: Zone) -> Text {
  // There's a line for each finding, and nothing else.
  claim result
    == news.raised.flat_map(finding => raised_line(finding, local).bytes)
      + news.resolved.flat_map(finding => resolved_line(finding).bytes)

  var lines = ""
  for finding in news.raised { lines.add(raised_line(finding, local)) }
  for finding in news.resolved { lines.add(resolved_line(finding)) }
  lines
}

// All that a review prints: cover, shared building names, findings and who's free, in that order.
pub fn review_text(news: News, local: Zone) -> Text {
  claim result.bytes
    == cover_lines(news.cover, local).bytes
      + ambiguous_lines(news.ambiguous).bytes
      + finding_lines(news, local).bytes
      + free_lines(news.free).bytes

  cover_lines(news.cover, local)
    + ambiguous_lines(news.ambiguous)
    + finding_lines(news, local)
    + free_lines(news.free)
}
