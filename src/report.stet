// The wording of the reports. Each is one line, which begins with its kind in capitals.
import printf
import time
import zone { Zone }
import ./board { Finding, News }
import ./calendar { Hearing, Move }
import ./conflicts { Booking }
import ./roster { Roster }

// A court's text mustn't be able to forge a line or control the terminal.
fn line(text: Str) -> Text { "{printf.replace_control_chars(text)}\n" }

fn clock_time(moment: Moment, local: Zone) -> Text {
  local.format(if moment.seconds() % 60 == 0 { "%H:%M" } else { "%H:%M:%S" }, moment)
}

fn time_and_place(hearing: Hearing, local: Zone) -> Text {
  (first_day, last_day) = (local.format("%F", hearing.start), local.format("%F", hearing.end))
  start = "{first_day} {clock_time(hearing.start, local)}"
  end = "{clock_time(hearing.end, local)} {local.format("%Z", hearing.end)}"
  span = if first_day == last_day { "{start}-{end}" } else { "{start} to {last_day} {end}" }
  "{span}, {hearing.building} room {hearing.room}"
}

fn title(court: Str, hearing: Hearing) -> Text { "{court} {hearing.case} hearing {hearing.id}" }

fn length(duration: Duration) -> Text {
  minutes = duration / 1m
  if duration == 1m * minutes { "{minutes} min" } else { time.format_duration(duration) }
}

// Has a line for each of the firm's attorneys who was listed before a move or after it.
pub fn moves(court: Str, moved: [Move], roster: Roster, local: Zone) -> Text {
  var lines = ""
  for move in moved {
    for name in roster.names_for(move.from.attorneys + move.to.attorneys) {
      change = "from ({time_and_place(move.from, local)}) to ({time_and_place(move.to, local)})"
      lines.add(line("RESCHEDULED {name}: {title(court, move.to)} moved {change}"))
    }
  }

  lines
}

fn reason(finding: Finding) -> Text {
  gap = conflicts.gap(finding.clash.first.hearing, finding.clash.second.hearing)
  if gap < 0s { return "they overlap" }
  match finding.travel_time {
    some(needed) => "{length(gap)} apart, but travel takes {length(needed)}"
    none => "{length(gap)} apart, and the travel table has no time between these buildings"
  }
}

fn describe(booking: Booking, local: Zone) -> Text {
  "{title(booking.court, booking.hearing)} ({time_and_place(booking.hearing, local)})"
}

pub fn findings(news: News, local: Zone) -> Text {
  var lines = ""
  for finding in news.raised {
    kind = if finding.verdict is :unchecked { "UNCHECKED" } else { "CONFLICT" }
    pair = "{describe(finding.clash.first, local)} and {describe(finding.clash.second, local)}"
    lines.add(line("{kind} {finding.attorney}: {pair}: {reason(finding)}"))
  }

  for finding in news.resolved {
    (first, second) = (finding.clash.first, finding.clash.second)
    pair = "{title(first.court, first.hearing)} and {title(second.court, second.hearing)}"
    lines.add(line("RESOLVED {finding.attorney}: {pair}"))
  }

  lines
}
