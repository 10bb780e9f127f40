// Whether each row of the cover table holds, and what has been reported of it so far.
import zone { Zone }
import ./conflicts { Booking }
import ./cover { Cover, Duty, day_of }
import ./roster { Roster }
import ./staffing { Bookings }

pub table Lapse       | reason: Str {
  not_on_the_calendar | "not on the calendar"
  on_another_day      | "on another day"
  attorney_not_listed | "attorney not listed"
  row_removed         | "row removed"
}

pub type Status = holds(Booking) | lapsed(Lapse)

// What a row's line says.
pub data Notice { duty: Duty, colleague: Text, status: Status }

fn status_of(duty: Duty, bookings: Bookings, roster: Roster, local: Zone) -> Status {
  claim match bookings.calendar.hearings.get(duty.hearing.key()) {
    none => result is :lapsed(:not_on_the_calendar)
    some(hearing) if day_of(hearing.start, local) != duty.date => result is :lapsed(:on_another_day)
    some(hearing) if roster.is_among(duty.attorney, hearing.attorneys) => result is :holds(booking)
      and booking == staffing.booking_for(bookings.court, hearing, bookings.buildings)
    some(_) => result is :lapsed(:attorney_not_listed)
  }

  hearing =
    bookings.calendar.hearings.get(duty.hearing.key()) else return :lapsed(:not_on_the_calendar)
  if day_of(hearing.start, local) != duty.date { return :lapsed(:on_another_day) }
  if not roster.names_for(hearing.attorneys).has(duty.attorney) {
    return :lapsed(:attorney_not_listed)
  }

  :holds(staffing.booking_of(bookings.court, hearing, bookings.buildings))
}

// Returns how each row stands, in the file's order, unless its court has no calendar yet.
fn notices(
  cover: Cover,
  by_court: Map<Text, Bookings>,
  roster: Roster,
  local: Zone,
) -> List<Notice> {
  claim every notice: Notice {
    result.has(notice)
      == (cover.colleagues.get(notice.duty) == notice.colleague
        and by_court.get(notice.duty.hearing.court) is some(bookings)
        and notice.status == status_of(notice.duty, bookings, roster, local))
  }

  claim result.all_distinct(notice => notice.duty)

  var found = List<Notice>()
  for duty, colleague in cover.colleagues {
    invariant every notice: Notice {
      found.has(notice)
        == (not _rest.has(notice.duty)
          and cover.colleagues.get(notice.duty) == notice.colleague
          and by_court.get(notice.duty.hearing.court) is some(posted)
          and notice.status == status_of(notice.duty, posted, roster, local))
    }

    invariant found.all_distinct(notice => notice.duty)

    bookings = by_court.get(duty.hearing.court) else continue
    found.push(Notice { duty, colleague, status: status_of(duty, bookings, roster, local) })
  }

  found
}

// When the row's hearing ends, if its court's stored calendar has it.
fn stored_end(duty: Duty, by_court: Map<Text, Bookings>) -> Moment? {
  bookings = try by_court.get(duty.hearing.court)
  bookings.calendar.hearings.get(duty.hearing.key())?.end
}

// A row's date isn't enough to go by, since it may be mistyped, or its hearing adjourned.
fn Notice.is_past(self, by_court: Map<Text, Bookings>, now: Moment, local: Zone) -> Bool {
  if @status is :holds(booking) { return booking.hearing.end <= now }
  if stored_end(@duty, by_court) is some(end) and now < end { return false }
  @duty.date < day_of(now, local)
}

// Returns the line for a row that held, if it's no longer this colleague's and its hearing isn't
// over. The hearing may have moved since, or been dropped.
fn Notice.removal(self, cover: Cover, by_court: Map<Text, Bookings>, now: Moment) -> Notice? {
  claim (result is not none)
    == (@status is :holds(booking)
      and cover.colleagues.get(@duty) != @colleague
      and now
        < (by_court.get(@duty.hearing.court)?.calendar.hearings.get(@duty.hearing.key())?.end
          else booking.hearing.end))
  claim if result is some(line) { line == Notice { ..self, status: :lapsed(:row_removed) } }

  :holds(booking) = @status else return none
  if cover.colleagues.get(@duty) == @colleague { return none }
  end = stored_end(@duty, by_court) else booking.hearing.end
  if end <= now { return none }
  Notice { duty: @duty, colleague: @colleague, status: :lapsed(:row_removed) }
}

// `previous` is how the rows stood at the last review. `last_lines` keeps a row's last line even
// while it has none, or is out of the file.
pub type Told { pub readonly previous: List<Notice>, pub readonly last_lines: Map<Duty, Notice> }

pub fn Told.new() -> Told {
  claim result.previous.is_empty() and result.last_lines.is_empty()

  Told { previous: [], last_lines: Map() }
}

// `lines` has one for each row that was removed, and for each whose line differs from its last. A
// line only counts as a row's last by being among them.
pub spec fn Told.follows(
  self,
  earlier: Told,
  lines: [Notice],
  cover: Cover,
  by_court: Map<Text, Bookings>,
  roster: Roster,
  local: Zone,
  now: Moment,
) -> Bool {
  opaque
  @previous == notices(cover, by_court, roster, local)
    and every line: Notice {
      lines.has(line)
        == (any was in earlier.previous { was.removal(cover, by_court, now) == line }
          or (@previous.has(line)
            and not line.is_past(by_court, now, local)
            and earlier.last_lines.get(line.duty) != line))
    }
    and every duty: Duty {
      if lines.any(line => line.duty == duty) {
        @last_lines.get(duty) is some(last) and last.duty == duty and lines.has(last)
      } else {
        @last_lines.get(duty) == earlier.last_lines.get(duty)
      }
    }
}

// Returns the notices that have to be printed, and counts them as reported.
pub fn Told.review(
  edit self,
  cover: Cover,
  by_court: Map<Text, Bookings>,
  roster: Roster,
  local: Zone,
  now: Moment,
) -> List<Notice> {
  claim @follows(old self, result, cover, by_court, roster, local, now)

  // Whatever a row's date, nobody is left guessing who goes to a hearing that hasn't ended.
  claim every duty, colleague in cover.colleagues {
    if by_court.get(duty.hearing.court) is some(bookings)
        and bookings.calendar.hearings.get(duty.hearing.key()) is some(hearing)
        and now < hearing.end {
      if status_of(duty, bookings, roster, local) returns status {
        line = Notice { duty, colleague, status }
        result.has(line) or (old @last_lines).get(duty) == line
      }
    }
  }

  current = notices(cover, by_court, roster, local)
  removed = @previous.filter_map(notice => notice.removal(cover, by_court, now))
  changed = current.filter(notice => {
    not notice.is_past(by_court, now, local) and @last_lines.get(notice.duty) != notice
  })

  news = removed + changed
  for notice in news { @last_lines[notice.duty] = notice }
  @previous = current
  news
}
