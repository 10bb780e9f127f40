// A review checks the whole board, and returns what the firm hasn't yet been told.
part of board

// What has changed since the last review. `raised` has the findings that are new or different.
pub data News {
  cover: List<covering.Notice> = [],
  ambiguous: List<Ambiguity> = [],
  raised: List<Finding> = [],
  resolved: List<Finding> = [],
  free: List<Suggestion> = [],
}

spec fn Board.has_reported(self, finding: Finding) -> Bool {
  @reported.get(finding.key()) == finding
}

// Checks all of the bookings, and counts what it returns as reported.
pub fn Board.review(edit self, now: Moment) -> News {
  // Every double booking has a finding that counts as reported, and each of those is true.
  claim every attorney: Text {
    every a: Booking {
      every b: Booking {
        if @is_double_booked(attorney, a, b, now) {
          @reported.get(key_of(attorney, a, b)) is some(finding)
            and finding.is_about(attorney, a, b)
        }
      }
    }
  }

  claim every _, finding in @reported { @bears_out(finding, now) }

  // A finding only comes to count as reported by being raised, and isn't raised again unchanged.
  claim every finding: Finding {
    result.raised.has(finding) == (@has_reported(finding) and not (old self).has_reported(finding))
  }

  claim result.raised.all_distinct(finding => finding.key())

  // A reported finding is resolved when its hearings have no finding, unless it's over anyway.
  claim every finding: Finding {
    result.resolved.has(finding)
      == ((old self).has_reported(finding)
        and not @reported.has(finding.key())
        and now < max(finding.clash.first.hearing.end, finding.clash.second.hearing.end))
  }

  // Nobody is told that two hearings are resolved while they still clash.
  claim every finding in result.resolved {
    every a: Booking {
      every b: Booking {
        if finding.is_about(finding.attorney, a, b) {
          not @is_double_booked(finding.attorney, a, b, now)
        }
      }
    }
  }

  // Each ambiguity is raised by the first review that finds it, and never again.
  claim every ambiguity: Ambiguity {
    was_known = (old @pointed_out).has(ambiguity)
    is_found = ambiguities.find(@by_court, now).has(ambiguity)
    result.ambiguous.has(ambiguity) == (is_found and not was_known)
      and @pointed_out.has(ambiguity) == (is_found or was_known)
  }

  // The rows' lines are those for the current table and calendars.
  claim @told.follows(old @told, result.cover, @cover, @by_court, @roster, @local, now)

  // Each hearing that's in a conflict has a true suggestion, which is news unless the last review
  // made it too.
  claim every suggestion in @suggested { @should_suggest and @would_suggest(suggestion, now) }
  claim every booking: Booking {
    if @should_suggest and @is_in_conflict(booking, now) {
      any suggestion in @suggested { suggestion.is_for(booking) }
    }
  }

  claim every suggestion: Suggestion {
    result.free.has(suggestion)
      == (@suggested.has(suggestion) and not (old @suggested).has(suggestion))
  }

  claim identical(self, Board {
    ..old self,
    reported: @reported,
    pointed_out: @pointed_out,
    told: @told,
    suggested: @suggested,
  })

  current = @findings(now)
  var raised = List<Finding>(), resolved = List<Finding>()
  for key, finding in current {
    invariant every earlier in raised { not _rest.has(earlier.key()) }

    if @reported.get(key) != finding { raised.push(finding) }
  }

  for key, finding in @reported {
    is_over = conflicts.are_over(finding.clash.first, finding.clash.second, now)
    if not current.has(key) and not is_over { resolved.push(finding) }
  }

  ambiguous = ambiguities.find(@by_court, now).filter(ambiguity => not @pointed_out.has(ambiguity))
  @pointed_out.extend(ambiguous)
  standing = @suggestions(current, now)
  free = standing.filter(suggestion => not @suggested.has(suggestion))
  @suggested = Set.of(standing)
  @reported = current
  rows = @told.review(@cover, @by_court, @roster, @local, now)
  News { cover: rows, ambiguous, raised, resolved, free }
}
