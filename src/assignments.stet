// The firm's attorneys who were put on a hearing or taken off it, between two versions of a
// calendar.
import ./calendar { Calendar, Hearing }
import ./roster { Roster }

// `is_in_both` is set if both calendars have the hearing, and only one lists the attorney for it.
pub data Assignment { attorney: Text, hearing: Hearing, is_in_both: Bool }

spec fn is_listed(attorney: Str, hearing: Hearing?, roster: Roster) -> Bool {
  hearing is some(listed) and roster.is_among(attorney, listed.attorneys)
}

// Returns the attorneys whom `hearing` lists, and its version in the other calendar doesn't.
fn names_only_in(hearing: Hearing, other: read Hearing?, roster: Roster) -> List<Text> {
  claim every name: Text {
    result.has(name)
      == (roster.is_among(name, hearing.attorneys) and not is_listed(name, other, roster))
  }

  claim result.all_distinct(name => name)

  version = other else return roster.names_for(hearing.attorneys)
  if version.attorneys == hearing.attorneys { return [] }
  shared = roster.names_for(version.attorneys)
  roster.names_for(hearing.attorneys).filter(name => not shared.has(name))
}

// Adds an assignment for each of those attorneys.
fn add_only_in(
  edit found: List<Assignment>,
  hearing: Hearing,
  other: read Hearing?,
  roster: Roster,
) {
  claim every one: Assignment {
    found.has(one)
      == ((old found).has(one)
        or (one.hearing == hearing
          and one.is_in_both == (other is not none)
          and roster.is_among(one.attorney, hearing.attorneys)
          and not is_listed(one.attorney, other, roster)))
  }

  for attorney in names_only_in(hearing, other, roster) {
    found.push(Assignment { attorney, hearing, is_in_both: other is not none })
  }
}

// `calendar` has this assignment, and `other` lacks it.
spec fn Assignment.is_only_in(self, calendar: Calendar, other: Calendar, roster: Roster) -> Bool {
  key = @hearing.key()
  calendar.hearings.get(key) == @hearing
    and roster.is_among(@attorney, @hearing.attorneys)
    and not is_listed(@attorney, other.hearings.get(key), roster)
    and @is_in_both == other.hearings.has(key)
}

// `found` has every attorney whom the hearing lists, and its other version doesn't.
spec fn includes_all(
  found: [Assignment],
  hearing: Hearing,
  other: Hearing?,
  roster: Roster,
) -> Bool {
  every attorney: Text {
    if roster.is_among(attorney, hearing.attorneys) and not is_listed(attorney, other, roster) {
      found.has(Assignment { attorney, hearing, is_in_both: other is not none })
    }
  }
}

spec fn is_either_unended(hearing: Hearing, other: Hearing?, now: Moment) -> Bool {
  now < hearing.end or (other is some(version) and now < version.end)
}

// Returns who was taken off each hearing, with its stored version, in the stored calendar's order.
// That version may have ended, if the court has adjourned it to a time that's still to come.
pub fn dropped(stored: Calendar, fresh: Calendar, roster: Roster, now: Moment) -> List<Assignment> {
  // Each is true, so nobody is told to stay away from a hearing that still lists them.
  claim every one in result {
    one.is_only_in(stored, fresh, roster)
      and is_either_unended(one.hearing, fresh.hearings.get(one.hearing.key()), now)
  }

  // No attorney is left out.
  claim every key, hearing in stored.hearings {
    if is_either_unended(hearing, fresh.hearings.get(key), now) {
      includes_all(result, hearing, fresh.hearings.get(key), roster)
    }
  }

  // Whoever is taken off a hearing that's still to come is told, even if its old date has passed.
  claim every key, hearing in stored.hearings {
    every attorney: Text {
      if fresh.hearings.get(key) is some(coming)
          and now < coming.end
          and roster.is_among(attorney, hearing.attorneys)
          and not roster.is_among(attorney, coming.attorneys) {
        result.has(Assignment { attorney, hearing, is_in_both: true })
      }
    }
  }

  var found = List<Assignment>()
  for key, hearing in stored.hearings {
    other: read Hearing? = fresh.hearings.get(key)
    if now < hearing.end or (other is some(version) and now < version.end) {
      add_only_in(edit found, hearing, other, roster)
    }
  }

  found
}

// Returns who was put on each hearing, with its fresh version, in the fresh calendar's order. That
// version has to be still to come.
pub fn added(stored: Calendar, fresh: Calendar, roster: Roster, now: Moment) -> List<Assignment> {
  claim every one in result {
    one.is_only_in(fresh, stored, roster) and now < one.hearing.end
  }

  claim every key, hearing in fresh.hearings {
    if now < hearing.end {
      includes_all(result, hearing, stored.hearings.get(key), roster)
    }
  }

  var found = List<Assignment>()
  for key, hearing in fresh.hearings {
    if now < hearing.end {
      add_only_in(edit found, hearing, stored.hearings.get(key), roster)
    }
  }

  found
}
