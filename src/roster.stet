// The firm's attorneys, and how to recognize them in a calendar.
import json { Json }
import unicode
import ./calendar { Name }

// An attorney who is admitted in several jurisdictions has a number in each.
pub data Attorney is Json { name: Name, bar_numbers: List<Name> }
  where not bar_numbers.is_empty(), "needs a bar number"

pub type Roster { names_by_number: Map<Text, Text> }

// Two bar numbers match if they have the same key. It ignores case, and leaves out spaces, hyphens
// and then the leading zeros of each run of digits. A run of nothing but zeros keeps one.
fn key_of(number: Str) -> Text {
  var key = "", is_after_leading_zero = false
  for char in unicode.name_key(number).chars {
    if char.is_space() or char is '-' | '\u{2010}' | '\u{2011}' { continue }
    if is_after_leading_zero and char.is_digit() { _ = key.pop() }
    is_after_leading_zero = char == '0' and key.bytes.last() is not some('0'..='9')
    key.push_char(char)
  }

  key
}

// Whether this bar number, however it's spelled, is the named attorney's.
pub spec fn Roster.has_number(self, name: Str, number: Str) -> Bool {
  @names_by_number.get(key_of(number)) is some(owner) and owner == name
}

pub spec fn Roster.is_among(self, name: Str, bar_numbers: [Text]) -> Bool {
  any number in bar_numbers { @has_number(name, number) }
}

pub spec fn Roster.has_name(self, name: Str) -> Bool {
  any _, owner in @names_by_number { owner == name }
}

pub data ListedTwice { text: Text }

ListedTwice is Shown {
  fn text(self) -> LogLine { "{@text} is listed twice among the attorneys" }
}

// Reports go by name, so two attorneys with one name are refused, as are two with one number.
pub fn Roster.of(attorneys: [Attorney]) -> Roster {
  // Each attorney is known by all of their numbers, and by no others.
  claim if succeeds {
    every attorney in attorneys {
      every number in attorney.bar_numbers { result.has_number(attorney.name, number) }
    }
  }

  claim if succeeds {
    every key, name in result.names_by_number {
      any attorney in attorneys {
        attorney.name == name and any number in attorney.bar_numbers { key_of(number) == key }
      }
    }
  }

  var names = Set<Text>(), names_by_number = Map<Text, Text>()
  for attorney in attorneys {
    if not names.add(attorney.name) { fail ListedTwice { text: attorney.name } }
    for number in attorney.bar_numbers {
      key = key_of(number)
      if names_by_number.get(key) is some(owner) and owner != attorney.name {
        fail ListedTwice { text: number }
      }

      names_by_number[key] = attorney.name
    }
  }

  Roster { names_by_number }
}

// Returns the names of the firm's attorneys who have any of these numbers, once each.
pub fn Roster.names_for(self, bar_numbers: [Text]) -> List<Text> {
  claim every name: Text { result.has(name) == @is_among(name, bar_numbers) }
  claim result.all_distinct(name => name)

  var names = List<Text>()
  for number in bar_numbers {
    if @names_by_number.get(key_of(number)) is some(name) { names.push_unique(name) }
  }

  names
}

// Returns the names of all of the firm's attorneys, once each, in character-code order.
pub fn Roster.names(self) -> List<Text> {
  claim every name: Text { result.has(name) == @has_name(name) }

  Set.of(@names_by_number.values()).keys().sorted()
}
