// What a court's reply lists. A hearing that's faulty or listed twice is set aside.
import json { Json, RawJson }
import ./calendar { Hearing, HearingKey, Name }

// `attorneys` has the bar numbers in all of the hearing's entries, or is none if some can't be
// read.
pub data SetAside { case: Text, id: Text, attorneys: List<Text>?, reason: Text }

pub fn SetAside.key(self) -> HearingKey { HearingKey { case: @case, id: @id } }

pub type Entry = sound(Hearing) | set_aside(SetAside)

pub fn Entry.key(self) -> HearingKey {
  match self {
    :sound(hearing) => hearing.key()
    :set_aside(aside) => aside.key()
  }
}

// Moves the bar numbers out, since copying them at each repeat would be slow for a long run of
// them.
fn Entry.take_attorneys(edit self) -> List<Text>? {
  match edit self {
    :sound(hearing) => replace(edit hearing.attorneys, [])
    :set_aside(aside) => aside.attorneys.take()
  }
}

// Numbers that can't be read could be anyone's, whatever the other entry lists.
fn joined(take earlier: List<Text>?, take later: List<Text>?) -> List<Text>? {
  var numbers = try earlier
  numbers.append(try later)
  numbers
}

// One entry for each hearing, in the order in which the court first lists them.
pub type Listing { pub readonly entries: Map<HearingKey, Entry> }
  claim every key, entry in @entries { key == entry.key() }

pub fn Listing.into_entries(take self) -> List<(HearingKey, Entry)> { @entries.into_list() }

// The entry lists this bar number, or may do so.
spec fn Entry.may_list(self, number: Text) -> Bool {
  match self {
    :sound(hearing) => hearing.attorneys.has(number)
    :set_aside(aside) => aside.attorneys is not some(numbers) or numbers.has(number)
  }
}

// Sets aside a hearing that's listed again, since there's no telling which of its entries is right.
fn Entry.repeat(edit self, take again: Entry) {
  claim self is :set_aside(_) and @key() == (old self).key()
  claim every number: Text {
    @may_list(number) == ((old self).may_list(number) or (old again).may_list(number))
  }

  HearingKey { case, id } = @key()
  attorneys = joined(@take_attorneys(), again.take_attorneys())
  self = :set_aside(SetAside { case, id, attorneys, reason: "it's listed twice" })
}

pub fn Listing.of(take listed: List<Entry>) -> Listing {
  // No hearing is lost or made up. One that's listed once stays as it is, whatever the others are
  // like, and one that's listed again is set aside.
  claim every key: HearingKey {
    own = listed.filter(entry => entry.key() == key)
    match own.size {
      0 => not result.entries.has(key)
      1 => result.entries.get(key) == own[0]
      else => result.entries.get(key) is some(:set_aside(_))
    }
  }

  // It keeps the attorneys of all of a hearing's entries, and no others.
  claim every key, kept in result.entries {
    every number: Text {
      kept.may_list(number) == any entry in listed { entry.key() == key and entry.may_list(number) }
    }
  }

  var entries = Map<HearingKey, Entry>()
  for entry in take listed {
    key = entry.key()
    if edit entries.get(key) is some(earlier) {
      earlier.repeat(entry)
    } else {
      entries[key] = entry
    }
  }

  Listing { entries }
}

data Body<T> { hearings: List<T> }

Body<T: Json> is Json

// The parts of a faulty entry that are read by themselves.
data Title is Json { case: Name, id: Name }
data Counsel is Json { attorneys: List<Text> }

fn read_entry(title: Title, raw: RawJson) -> Entry {
  hearing = raw.decode<Hearing>() catch fault {
    attorneys: List<Text>? = some(raw.decode<Counsel>().attorneys) catch _ { none }
    return :set_aside(SetAside { case: title.case, id: title.id, attorneys, reason: "{fault}" })
  }

  :sound(hearing)
}

// Fails at the first entry with no readable case and id, since that could be any hearing.
fn read_each(body: [u8]) -> List<Entry> {
  titles = json.decode<Body<Title>>(body).hearings
  raw = json.decode<Body<RawJson>>(body).hearings
  List.filled_by(titles.size, i => read_entry(titles[i], raw[i]))
}

// Reads the body of a court's reply. One with no faults is read in a single pass, which is quicker.
pub fn parse(body: [u8]) -> Listing {
  whole = json.decode<Body<Hearing>>(body) catch _ { return Listing.of(read_each(body)) }
  var entries = List<Entry>()
  for hearing in take whole.hearings { entries.push(:sound(hearing)) }
  Listing.of(entries)
}
