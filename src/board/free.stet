// Who's free for each hearing that's in a conflict.
part of board

// A hearing is the same booking in everyone's diary.
proof fn one_booking_per_hearing(board: Board, name: Text, a: Booking, other: Text, b: Booking) {
  require board.is_booked(name, a), board.is_booked(other, b), is_same_hearing(a, b)
  claim a == b
}

// The hearing hasn't ended, and someone who's booked for it has a conflict with another.
spec fn Board.is_in_conflict(self, booking: Booking, now: Moment) -> Bool {
  opaque
  now < booking.hearing.end and any attorney: Text {
    any other: Booking {
      @is_double_booked(attorney, booking, other, now)
        and conflicts.judge(booking.hearing, other.hearing, @travel) is :conflict
    }
  }
}

spec fn Finding.is_conflict_of(self, booking: Booking) -> Bool {
  @verdict is :conflict and (@clash.first == booking or @clash.second == booking)
}

proof fn conflict_is_found(
  board: Board,
  findings: Findings,
  attorney: Text,
  a: Booking,
  b: Booking,
  now: Moment,
) {
  require board.is_all_found(findings, now), board.is_double_booked(attorney, a, b, now)
  require conflicts.judge(a.hearing, b.hearing, board.travel) is :conflict
  claim any _, finding in findings { finding.is_conflict_of(a) }

  finding = findings[key_of(attorney, a, b)]
  (first, second) = (finding.clash.first, finding.clash.second)
  keys_tell_findings_apart(finding, attorney, a, b)
  if is_same_hearing(first, a) and is_same_hearing(second, b) {
    one_booking_per_hearing(board, attorney, first, attorney, a)
    one_booking_per_hearing(board, attorney, second, attorney, b)
  } else {
    one_booking_per_hearing(board, attorney, first, attorney, b)
    one_booking_per_hearing(board, attorney, second, attorney, a)
  }
}

proof fn findings_show_conflicts(board: Board, findings: Findings, booking: Booking, now: Moment) {
  require board.is_all_found(findings, now)
  claim board.is_in_conflict(booking, now)
    == (now < booking.hearing.end
      and any _, finding in findings { finding.is_conflict_of(booking) })

  prove every attorney: Text {
    every other: Booking {
      if board.is_double_booked(attorney, booking, other, now)
          and conflicts.judge(booking.hearing, other.hearing, board.travel) is :conflict {
        any _, finding in findings { finding.is_conflict_of(booking) }
      }
    }
  } by {
    conflict_is_found(board, findings, attorney, booking, other, now)
  }
}

// Returns the unended hearings that are in a conflict, once each.
fn hearings_in_conflict(findings: Findings, now: Moment) -> List<Booking> {
  claim every booking: Booking {
    result.has(booking)
      == (now < booking.hearing.end
        and any _, finding in findings { finding.is_conflict_of(booking) })
  }

  var found = Set<Booking>()
  for _, finding in findings {
    if finding.verdict is not :conflict { continue }
    if now < finding.clash.first.hearing.end { found.add(finding.clash.first) }
    if now < finding.clash.second.hearing.end { found.add(finding.clash.second) }
  }

  found.keys()
}

spec fn Board.is_free(self, name: Text, booking: Booking) -> Bool {
  opaque
  @roster.has_name(name) and every other: Booking {
    if @is_booked(name, other) and other != booking {
      conflicts.judge(booking.hearing, other.hearing, @travel) is :clear
    }
  }
}

// The suggestion is for a hearing that's in a conflict, and names exactly who's free for it.
spec fn Board.would_suggest(self, suggestion: Suggestion, now: Moment) -> Bool {
  any booking: Booking {
    suggestion.is_for(booking)
      and @is_in_conflict(booking, now)
      and every name: Text { suggestion.names.has(name) == @is_free(name, booking) }
  }
}

fn Board.suggestions(self, findings: Findings, now: Moment) -> List<Suggestion> {
  proved require @is_all_found(findings, now)
  claim every suggestion in result { @should_suggest and @would_suggest(suggestion, now) }
  claim every booking: Booking {
    if @should_suggest and @is_in_conflict(booking, now) {
      any suggestion in result { suggestion.is_for(booking) }
    }
  }

  if not @should_suggest { return [] }
  wanted = hearings_in_conflict(findings, now)
  prove every booking: Booking { wanted.has(booking) == @is_in_conflict(booking, now) } by {
    findings_show_conflicts(self, findings, booking, now)
  }

  if wanted.is_empty() { return [] }
  (attorneys, diaries) = (@roster.names(), @diaries())
  prove every booking: Booking {
    every name: Text {
      @is_free(name, booking)
        == (attorneys.has(name) and suggestions.fits(booking, diaries.get(name) else [], @travel))
    }
  }

  suggestions.find(wanted, attorneys, diaries, @travel)
}
