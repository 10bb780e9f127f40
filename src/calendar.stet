// A court's calendar, and the hearings that moved between two versions of it.
import json { Json }

pub type Name = Text where not it.is_blank(), "can't be blank"

// `id` tells the hearings of one case apart, and stays the same when a hearing moves. `attorneys`
// has the bar numbers of everyone who is to appear, from any firm.
pub data Hearing is Json {
  case: Name,
  id: Name,
  start: Moment,
  end: Moment,
  building: Name,
  room: Text,
  attorneys: List<Text>,
} where start < end, "has to end after it starts"

pub data HearingKey { case: Text, id: Text }

pub fn Hearing.key(self) -> HearingKey { HearingKey { case: @case, id: @id } }

// One hearing in one court, wherever and whenever it's held. A key is only unique within its court.
pub data HearingRef { court: Text, case: Text, id: Text }

HearingRef is Ordered

pub fn HearingRef.key(self) -> HearingKey { HearingKey { case: @case, id: @id } }

pub fn Hearing.ref_in(self, court: Str) -> HearingRef { HearingRef { court, case: @case, id: @id } }

// Copies share their hearings, so the board can keep a very large calendar at no cost.
pub type Calendar { pub readonly hearings: Frozen<Map<HearingKey, Hearing>> }
  claim every key, hearing in @hearings { key.case == hearing.case and key.id == hearing.id }

pub data RepeatedHearing { key: HearingKey }

RepeatedHearing is Shown {
  fn text(self) -> LogLine { "hearing {@key.id} of case {@key.case} is listed twice" }
}

pub fn Calendar.empty() -> Calendar { Calendar { hearings: Frozen.of(Map<HearingKey, Hearing>()) } }

// Refuses a hearing that's listed twice, since there's no telling which of its times is right.
pub fn Calendar.of(take listed: List<Hearing>) -> Calendar {
  claim succeeds == listed.all_distinct(hearing => hearing.key())

  // No hearing is lost, changed or made up.
  claim if succeeds { result.hearings.values() == listed }

  var hearings = Map<HearingKey, Hearing>()
  for hearing in take listed {
    key = hearing.key()
    if hearings.has(key) { fail RepeatedHearing { key } }
    hearings[key] = hearing
  }

  Calendar { hearings: Frozen.of(hearings) }
}

pub fn Calendar.put(edit self, take hearing: Hearing) {
  @hearings.edit_value(hearings => { hearings[hearing.key()] = hearing })
}

pub data Move { from: Hearing, to: Hearing }

fn has_moved(from: Hearing, to: Hearing) -> Bool {
  from.start != to.start
    or from.end != to.end
    or from.building != to.building
    or from.room != to.room
}

spec fn is_rescheduled(from: Hearing, to: Hearing) -> Bool {
  from.case == to.case
    and from.id == to.id
    and (from.start, from.end, from.building, from.room) != (to.start, to.end, to.building, to.room)
}

// Returns the rescheduled hearings, in the order of the newer calendar.
pub fn moves(older: Calendar, newer: Calendar) -> List<Move> {
  // Each move is of a hearing that's in both calendars, so it's never a new or a dropped one.
  claim every move in result {
    older.hearings.get(move.to.key()) == move.from
      and newer.hearings.get(move.to.key()) == move.to
      and is_rescheduled(move.from, move.to)
  }

  // No rescheduled hearing is left out.
  claim every key, to in newer.hearings {
    if older.hearings.get(key) is some(from) and is_rescheduled(from, to) {
      result.has(Move { from, to })
    }
  }

  // No hearing is reported twice.
  claim result.all_distinct(move => move.to.key())

  var found = List<Move>()
  for key, to in newer.hearings {
    from = older.hearings.get(key) else continue
    if has_moved(from, to) { found.push(Move { from, to }) }
  }

  found
}

// A calendar that's sent again raises no false alarm.
pub proof fn nothing_moves_in_the_same_calendar(calendar: Calendar) {
  claim moves(calendar, calendar).is_empty()
}
