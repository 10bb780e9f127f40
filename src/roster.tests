import ./samples { sample_roster }

test "attorneys are found by any of their numbers, whatever the case or padding" {
  expect sample_roster().names_for(["X9", " b2", "A1", "FED-A"]) == ["Bo", "Ada"]
  expect sample_roster().names_for(["A", "A11", ""]).is_empty()
}

test "two attorneys can't have one name or one number" {
  ada = Attorney { name: "Ada", bar_numbers: ["A1"] }
  other = each(
    Attorney { name: "Ada", bar_numbers: ["B2"] },
    Attorney { name: "Bo", bar_numbers: ["a1"] },
  )
  expect Roster.of([ada, other]) fails ListedTwice { .. }
}

// ## Any spelling of any number

// These are close enough to be mixed up by a rule that leaves out too much.
table Series | letters: Str {
  bare       | ""
  state      | "ny"
  district   | "sdny"
}

table Serial | digits: Str {
  zero       | "0"
  short      | "101"
  plain      | "1001"
  long       | "10010"
}

data Number { series: Series, serial: Serial, part: Serial? }

table Gap     | chars: Str {
  tight       | ""
  space       | " "
  hyphen      | "-"
  wide        | " -- "
  tab         | "\t"
  no_break    | "\u{a0}"
  true_hyphen | "\u{2010}"
  hard_hyphen | "\u{2011}"
}

type Zeros = Int where 0 <= it <= 2

// The gaps and the capitals repeat along the number.
data Spelling { zeros: [Zeros; 2], gaps: [Gap; 5], capitals: [Bool; 3] }

fn Number.spelled(self, spelling: Spelling) -> Text {
  var plain = "{@series.letters}{"0".repeat(spelling.zeros[0])}{@serial.digits}"
  if @part is some(part) { plain += "b{"0".repeat(spelling.zeros[1])}{part.digits}" }

  var text = copy spelling.gaps[4].chars
  for i, char in plain.char_list() {
    text.push_char(if spelling.capitals[i % 3] { char.upper_ascii() } else { char })
    text.add(spelling.gaps[i % 5].chars)
  }

  text
}

// The number itself, and each that differs from it in one part.
fn Number.with_neighbors(self) -> List<Number> {
  Series.all.map(series => Number { ..self, series })
    + Serial.all.map(serial => Number { ..self, serial })
    + Serial.all.map(part => Number { ..self, part })
    + [Number { ..self, part: none }]
}

test "an attorney is found by any spelling of their number, and by no other number" (
  number: Number,
  in_config: Spelling,
  in_calendar: Spelling,
) {
  roster = Roster.of([Attorney { name: "Ada", bar_numbers: [number.spelled(in_config)] }])
  for listed in number.with_neighbors() {
    expect roster.names_for([listed.spelled(in_calendar)]).has("Ada") == (listed == number)
  }
}

test "one attorney may repeat a number in any spelling, but two may not share it" (
  number: Number,
  spellings: [Spelling; 3],
) {
  first = number.spelled(spellings[0])
  ada = Attorney { name: "Ada", bar_numbers: [first, number.spelled(spellings[1]), first] }
  expect Roster.of([ada]).names_for(ada.bar_numbers) == ["Ada"]

  for other in number.with_neighbors() {
    bo = Attorney { name: "Bo", bar_numbers: [other.spelled(spellings[2])] }
    if other == number {
      expect Roster.of([ada, bo]) fails ListedTwice { .. }
    } else {
      expect Roster.of([ada, bo]).names_for(bo.bar_numbers) == ["Bo"]
    }
  }
}
