// The firm's attorneys who were put on a hearing or taken off it, between two versions of a
// calendar.
import ./calendar { Calendar, Hearing }
import ./roster { Roster }

// `is_in_both` is set if both calendars have the hearing, and only one lists the attorney for it.
pub data Assignment { attorney: Text, hearing: Hearing, is_in_both: Bool }

spec fn is_listed(attorney: Str, hearing: Hearing?, roster: Roster) -> Bool {
  hearing is some(listed) and roster.is_among(attorney, listed.attorneys)
}

// Returns the attorneys whom `hearing` lists, and its version in the other calendar doesn't.
fn names_only_in(hearing: Hearing, other: read Hearing?, roster: Roster) -> List<Text> {
  claim every name: Text {
    result.has(name)
      == (roster.is_among(name, hearing.attorneys) and not is_listed(name, other, roster))
  }

  claim result.all_distinct(name => name)

  version = other else return roster.names_for(hearing.attorneys)
  if version.attorneys == hearing.attorneys { return [] }
  shared = roster.names_for(version.attorneys)
  roster.names_for(hearing.attorneys).filter(name => not shared.has(name))
}

// Which version of a hearing has to be unended, for an assignment to be news.
type Unended = this_version | either_version

spec fn Unended.holds(self, hearing: Hearing, other: Hearing?, now: Moment) -> Bool {
  now < hearing.end or (self is :either_version and other is some(version) and now < version.end)
}

// Returns the assignments to unended hearings that `calendar` has and `other` lacks, in its order.
fn only_in(
  calendar: Calendar,
  other: Calendar,
  roster: Roster,
  now: Moment,
  unended: Unended,
) -> List<Assignment> {
  // Each is true, so nobody is told to stay away from a hearing that still lists them.
  claim every found in result {
    key = found.hearing.key()
    calendar.hearings.get(key) == found.hearing
      and unended.holds(found.hearing, other.hearings.get(key), now)
      and roster.is_among(found.attorney, found.hearing.attorneys)
      and not is_listed(found.attorney, other.hearings.get(key), roster)
      and found.is_in_both == other.hearings.has(key)
  }

  // No attorney is left out.
  claim every key, hearing in calendar.hearings {
    every attorney: Text {
      if unended.holds(hearing, other.hearings.get(key), now)
          and roster.is_among(attorney, hearing.attorneys)
          and not is_listed(attorney, other.hearings.get(key), roster) {
        result.has(Assignment { attorney, hearing, is_in_both: other.hearings.has(key) })
      }
    }
  }

  var found = List<Assignment>()
  for key, hearing in calendar.hearings {
    var end = hearing.end
    if unended is :either_version and other.hearings.get(key) is some(version) {
      end = max(end, version.end)
    }

    if end <= now { continue }
    for attorney in names_only_in(hearing, other.hearings.get(key), roster) {
      found.push(Assignment { attorney, hearing, is_in_both: other.hearings.has(key) })
    }
  }

  found
}

// Returns who was taken off each hearing, with its stored version. That may have ended, if the
// court has adjourned it to a time that's still to come.
pub fn dropped(stored: Calendar, fresh: Calendar, roster: Roster, now: Moment) -> List<Assignment> {
  claim result == only_in(stored, fresh, roster, now, :either_version)

  // Whoever is taken off a hearing that's still to come is told, even if its old date has passed.
  claim every key, hearing in stored.hearings {
    every attorney: Text {
      if fresh.hearings.get(key) is some(coming)
          and now < coming.end
          and roster.is_among(attorney, hearing.attorneys)
          and not roster.is_among(attorney, coming.attorneys) {
        result.has(Assignment { attorney, hearing, is_in_both: true })
      }
    }
  }

  only_in(stored, fresh, roster, now, :either_version)
}

// Returns who was put on each hearing, with its fresh version.
pub fn added(stored: Calendar, fresh: Calendar, roster: Roster, now: Moment) -> List<Assignment> {
  claim result == only_in(fresh, stored, roster, now, :this_version)

  only_in(fresh, stored, roster, now, :this_version)
}
