import ./samples { at, hearing }

fn sample_table() -> TravelTable {
  travel.parse("from,to,minutes\nMain,Annex,20\nMain,Island,900")
}

// Judges a hearing against one in Main from 09:00 to 10:00, in both orders.
fn verdict_for(start: Str, end: Str, building: Str) -> Verdict {
  fixed = hearing("CV-1", "09:00", "10:00")
  other = hearing("CV-2", start, end, building)
  verdict = judge(fixed, other, sample_table())
  expect judge(other, fixed, sample_table()) == verdict
  verdict
}

test verdict_for {
  "10:00", "11:00", "Main"     => :clear
  "09:59", "11:00", "Main"     => :conflict
  "09:00", "10:00", "Main"     => :conflict
  "09:15", "09:30", "Main"     => :conflict
  "10:20", "11:00", "Annex"    => :clear
  "10:19", "11:00", "Annex"    => :conflict
  "08:00", "08:40", "Annex"    => :clear
  "08:00", "08:41", "Annex"    => :conflict
  "23:00", "23:30", "Island"   => :conflict
  "09:30", "11:00", "Unlisted" => :conflict
  "10:00", "11:00", "Unlisted" => :unchecked
  "21:59", "23:00", "Unlisted" => :unchecked
  "22:00", "23:00", "Unlisted" => :clear
}

fn clashing_cases(hearings: [Hearing]) -> List<(Text, Text)> {
  bookings = hearings.map(hearing => Booking { court: "county", hearing })
  clashes(bookings, sample_table(), now: at("00:00"))
    .map(clash => (clash.first.hearing.case, clash.second.hearing.case))
}

test "a long hearing clashes with each one inside it" {
  day = [
    hearing("late", "14:00", "15:00"),
    hearing("trial", "09:00", "17:00"),
    hearing("early", "10:00", "11:00"),
  ]
  expect clashing_cases(day) == [("trial", "early"), ("trial", "late")]
}

test "hearings that start together give the same clash in either order" {
  (a, b) = (hearing("a", "09:00", "10:00"), hearing("b", "09:00", "10:00"))
  expect clashing_cases([a, b]) == [("a", "b")]
  expect clashing_cases([b, a]) == [("a", "b")]
}

type Building = main | annex | island
type Start = Int where 0 <= it <= 200
type Length = Int where 1 <= it <= 30

// Times are counted in steps of ten minutes.
data Slot { start: Start, length: Length, building: Building }
type Slots = List<Slot> where it.size <= 40

table model_steps(from: Building, to: Building) -> Int {
  :main   | :annex  => 2
  :annex  | :main   => 2
  :main   | :island => 90
  :island | :main   => 90
  :annex  | :island => 72  // There's no row for these, so they're flagged within 12 hours.
  :island | :annex  => 72
  _       | _       => 0
}

table building_name(building: Building) -> Str {
  :main   => "Main"
  :annex  => "Annex"
  :island => "Island"
}

test "the clashes are those of a plain check of every pair, once each" (slots: Slots) {
  var hearings = List<Hearing>()
  for i, slot in slots {
    start = at("00:00") + 10m * slot.start
    sample = hearing("{i}", "09:00", "10:00", building_name(slot.building))
    hearings.push(Hearing { ..sample, start, end: start + 10m * slot.length })
  }

  found = clashing_cases(hearings)
  var expected = 0
  for i, a in slots {
    for j, b in slots[..i] {
      (early, late) = if a.start < b.start { (a, b) } else { (b, a) }
      if late.start - (early.start + early.length) < model_steps(a.building, b.building) {
        expected += 1
        expect found.has(("{i}", "{j}")) or found.has(("{j}", "{i}"))
      }
    }
  }

  expect found.size == expected
}
