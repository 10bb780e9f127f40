// The firm's attorneys who were put on a hearing or taken off it, between two versions of a
// calendar.
import ./calendar { Calendar, Hearing }
import ./roster { Roster }

// `is_in_both` is set if both calendars have the hearing, and only one lists the attorney for it.
pub data Assignment { attorney: Text, hearing: Hearing, is_in_both: Bool }

spec fn is_listed(attorney: Str, hearing: Hearing?, roster: Roster) -> Bool {
  hearing is some(listed) and roster.is_among(attorney, listed.attorneys)
}

// Returns the attorneys whom `hearing` lists, and its version in the other calendar doesn't.
fn names_only_in(hearing: Hearing, other: read Hearing?, roster: Roster) -> List<Text> {
  claim every name: Text {
    result.has(name)
      == (roster.is_among(name, hearing.attorneys) and not is_listed(name, other, roster))
  }

  claim result.all_distinct(name => name)

  version = other else return roster.names_for(hearing.attorneys)
  if version.attorneys == hearing.attorneys { return [] }
  shared = roster.names_for(version.attorneys)
  roster.names_for(hearing.attorneys).filter(name => not shared.has(name))
}

// Returns the assignments to unended hearings that `calendar` has and `other` lacks, in its order.
pub fn only_in(
  calendar: Calendar,
  other: Calendar,
  roster: Roster,
  now: Moment,
) -> List<Assignment> {
  // Each is true, so nobody is told to stay away from a hearing that still lists them.
  claim every found in result {
    key = found.hearing.key()
    calendar.hearings.get(key) == found.hearing
      and now < found.hearing.end
      and roster.is_among(found.attorney, found.hearing.attorneys)
      and not is_listed(found.attorney, other.hearings.get(key), roster)
      and found.is_in_both == other.hearings.has(key)
  }

  // No attorney is left out.
  claim every key, hearing in calendar.hearings {
    every attorney: Text {
      if now < hearing.end
          and roster.is_among(attorney, hearing.attorneys)
          and not is_listed(attorney, other.hearings.get(key), roster) {
        result.has(Assignment { attorney, hearing, is_in_both: other.hearings.has(key) })
      }
    }
  }

  var found = List<Assignment>()
  for key, hearing in calendar.hearings {
    if hearing.end <= now { continue }
    for attorney in names_only_in(hearing, other.hearings.get(key), roster) {
      found.push(Assignment { attorney, hearing, is_in_both: other.hearings.has(key) })
    }
  }

  found
}
