// What the watcher keeps of a court from one poll to the next.
import ./assignments
import ./calendar { Calendar, Hearing, HearingKey }
import ./listings { Listing, SetAside }
import ./roster { Roster }

// `set_aside` has every firm's, since the config's attorneys may change while the tag still
// matches.
pub data Docket { calendar: Calendar, set_aside: List<SetAside> = [], tag: Text? }

// The version that counts, which is the stored one if the hearing is set aside.
spec fn version_of(key: HearingKey, listing: Listing, stored: Docket?) -> Hearing? {
  match try listing.entries.get(key) {
    :sound(hearing) => hearing
    :set_aside(_) => (try stored).calendar.hearings.get(key)
  }
}

// Takes the listing's sound hearings, and keeps the stored version of each that it sets aside.
pub fn Docket.of(take listing: Listing, tag: Text?, stored: Docket?) -> Docket {
  claim every key: HearingKey {
    result.calendar.hearings.get(key) == version_of(key, listing, stored)
  }

  claim every aside: SetAside {
    result.set_aside.has(aside) == (listing.entries.get(aside.key()) == :set_aside(aside))
  }

  claim result.tag == tag

  var docket = Docket { calendar: Calendar.empty(), tag }
  entries = listing.into_entries()
  spec listed = entries
  for i, (key, entry) in take entries {
    invariant every done: HearingKey {
      docket.calendar.hearings.get(done)
        == if listed[..i].any(pair => pair.0 == done) {
          version_of(done, old listing, stored)
        } else {
          none
        }
    }

    invariant every aside: SetAside {
      docket.set_aside.has(aside) == listed[..i].any(pair => pair.1 == :set_aside(aside))
    }

    match take entry {
      :sound(hearing) => docket.calendar.put(hearing)
      :set_aside(aside) => {
        if stored is some(earlier) and earlier.calendar.hearings.get(key) is some(kept) {
          docket.calendar.put(kept)
        }

        docket.set_aside.push(aside)
      }
    }
  }

  docket
}

// A set-aside hearing is never reported as moved, dropped or added.
pub proof fn set_aside_is_no_news(
  listing: Listing,
  tag: Text?,
  stored: Docket,
  roster: Roster,
  now: Moment,
) {
  spec fresh = Docket.of(listing, tag, stored)
  claim every aside in fresh.set_aside {
    every move in calendar.moves(stored.calendar, fresh.calendar) { move.to.key() != aside.key() }
      and every dropped in assignments.dropped(stored.calendar, fresh.calendar, roster, now) {
        dropped.hearing.key() != aside.key()
      }
      and every added in assignments.added(stored.calendar, fresh.calendar, roster, now) {
        added.hearing.key() != aside.key()
      }
  }
}

pub fn Docket.may_be_ours(self, aside: SetAside, roster: Roster) -> Bool {
  claim result
    == (aside.attorneys is none or any name: Text {
      (aside.attorneys is some(numbers) and roster.is_among(name, numbers))
        or (@calendar.hearings.get(aside.key()) is some(kept)
          and roster.is_among(name, kept.attorneys))
    })

  var numbers = copy (aside.attorneys else return true)
  if @calendar.hearings.get(aside.key()) is some(kept) { numbers.extend(kept.attorneys) }
  roster.names_for(numbers).first() is not none
}
