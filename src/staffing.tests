import ./samples { cv1_cover, hearing, sample_roster }

// Returns who's booked for CV-1, which starts at 02:00 UTC on 2027-03-02, given rows that have a
// date, an attorney and a colleague.
fn booked(numbers: [Text], rows: [Text], posix_zone: Str = "UTC0") -> List<Text> {
  listed = Calendar.of([hearing("CV-1", "02:00", "06:00", counsel: numbers)])
  local = zone.parse_posix(posix_zone) else panic("that's a zone")
  diaries = bookings_in("county", listed, Map(), sample_roster(), cv1_cover(rows), local).diaries
  diaries.keys().sorted().flat_map(name => List.filled(diaries[name].size, name))
}

test "a colleague is booked in place of one attorney, and nobody is booked twice" {
  expect booked(["A1"], ["2027-03-02,Ada,Bo"]) == ["Bo"]
  expect booked(["A1", "C3"], ["2027-03-02,Ada,Bo"]) == ["Bo", "Cy"]
  expect booked(["A1", "B2"], ["2027-03-02,Ada,Bo"]) == ["Bo"]
  expect booked(["A1", "C3"], ["2027-03-02,Ada,Bo", "2027-03-02,Cy,Bo"]) == ["Bo"]
}

test "each row replaces only a listing by the court" {
  expect booked(["A1"], ["2027-03-02,Ada,Bo", "2027-03-02,Bo,Cy"]) == ["Bo"]
  expect booked(["A1", "B2"], ["2027-03-02,Ada,Bo", "2027-03-02,Bo,Cy"]) == ["Bo", "Cy"]
  expect booked(["A1", "B2"], ["2027-03-02,Ada,Bo", "2027-03-02,Bo,Ada"]) == ["Ada", "Bo"]
  expect booked(["X9"], ["2027-03-02,Ada,Bo"]).is_empty()
}

test "a row's date is the day that the hearing starts on, in the reports' time zone" {
  expect booked(["A1"], ["2027-03-01,Ada,Bo"]) == ["Ada"]
  expect booked(["A1"], ["2027-03-01,Ada,Bo"], "EST5") == ["Bo"]
  expect booked(["A1"], ["2027-03-02,Ada,Bo"], "EST5") == ["Ada"]
}
