// What the watcher keeps of a court from one poll to the next.
import ./calendar { Calendar }
import ./listings { Listing, SetAside }
import ./roster { Roster }

// `set_aside` has every firm's, since the config's attorneys may change while the tag still
// matches.
pub data Docket { calendar: Calendar, set_aside: List<SetAside> = [], tag: Text? }

// Takes the listing's sound hearings, and keeps the stored version of each that it sets aside.
pub fn Docket.of(take listing: Listing, tag: Text?, stored: Docket?) -> Docket {
  var docket = Docket { calendar: Calendar.empty(), tag }
  for key, entry in take listing.into_entries() {
    match take entry {
      :sound(hearing) => docket.calendar.put(hearing)
      :set_aside(aside) => {
        if stored is some(earlier) and earlier.calendar.hearings.get(key) is some(kept) {
          docket.calendar.put(kept)
        }

        docket.set_aside.push(aside)
      }
    }
  }

  docket
}

pub fn Docket.may_be_ours(self, aside: SetAside, roster: Roster) -> Bool {
  numbers = aside.attorneys else return true
  roster.has_any(numbers)
    or (@calendar.hearings.get(aside.key()) is some(kept) and roster.has_any(kept.attorneys))
}
