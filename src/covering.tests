import ./board { Board }
import ./calendar { Calendar, Hearing }
import ./report
import ./samples { at, cv1_cover, hearing, new_york, sample_roster }
import ./travel { TravelTable }

fn board_with(rows: [Text], take listed: List<Hearing>) -> Board {
  var all = Board.new(sample_roster(), new_york(), TravelTable.empty(), cv1_cover(rows))
  all.set_calendar("county", Calendar.of(listed))
  all
}

fn Board.lines(edit self, now: Str = "06:00") -> Text {
  report.review_text(@review(at(now)), new_york())
}

fn cv1() -> Hearing { hearing("CV-1", "14:00", "15:00") }

const bo_covers =
  "COVERING Bo for Ada: county CV-1 hearing 1 (2027-03-02 09:00-10:00 EST, Main room 1)\n"

fn lapsed(reason: Str, date: Str = "2027-03-02") -> Text {
  "LAPSED Bo for Ada: county CV-1 hearing 1 on {date}: {reason}\n"
}

test "a row that holds is printed until the moment that its hearing ends" {
  (now, expected) = each(("14:59", bo_covers), ("15:00", ""))
  var all = board_with(["2027-03-02,Ada,Bo"], [cv1()])
  expect all.lines(now) == expected
}

test "a lapsed row is printed until its date is over in the reports' time zone" {
  (now, is_printed) = each(("04:59", true), ("05:00", false))
  ended = hearing("CV-1", "01:00", "02:00", counsel: ["X9"])
  (listed, reason) = each(([ended][..], "attorney not listed"), ([], "not on the calendar"))
  var all = board_with(["2027-03-01,Ada,Bo"], listed)
  expect all.lines(now) == if is_printed { lapsed(reason, "2027-03-01") } else { "" }
}

test "a lapsed row with a past date is printed until the moment that its hearing ends" {
  (now, expected) = each(("14:59", lapsed("on another day", "2027-03-01")), ("15:00", ""))
  var all = board_with(["2027-03-01,Ada,Bo"], [Hearing { ..cv1(), attorneys: ["X9"] }])
  expect all.lines(now) == expected
}

test "a row's line is printed again only when it differs" {
  var all = board_with(["2027-03-02,Ada,Bo"], [cv1()])
  expect all.lines() == bo_covers
  for (listed, expected) in [
    (Hearing { ..cv1(), attorneys: ["FED-A", "X9"] }, ""),
    (Hearing { ..cv1(), room: "2" }, bo_covers.replace("room 1", "room 2")),
    (Hearing { ..cv1(), attorneys: ["X9"] }, lapsed("attorney not listed")),
    (Hearing { ..cv1(), attorneys: ["B2"], room: "3" }, ""),
    (cv1(), bo_covers),
  ] {
    all.set_calendar("county", Calendar.of([listed]))
    expect all.lines() == expected
  }
}

test "a row that's given to someone else is removed, ahead of the other rows' lines" {
  var all = board_with(["2027-03-02,Ada,Bo"], [cv1()])
  expect all.lines() == bo_covers
  all.set_cover(cv1_cover(["2027-03-03,Ada,Bo", "2027-03-02,Ada,Cy"]))
  expect all.lines()
    == lapsed("row removed")
      + lapsed("on another day", "2027-03-03")
      + bo_covers.replace("Bo", "Cy")
  expect all.lines() == ""
}

test "a row that's taken out as its hearing changes is removed, unless the hearing is over" {
  var all = board_with(["2027-03-02,Ada,Bo"], [cv1()])
  expect all.lines() == bo_covers
  (end, now, is_removed) = each(
    ("15:00", "14:59", true),
    ("15:00", "15:00", false),
    ("16:00", "15:00", true),
    ("14:30", "14:30", false),
    ("", "14:59", true),
    ("", "15:00", false),
  )
  var listed = List<Hearing>()
  if not end.is_empty() { listed.push(hearing("CV-1", "14:00", end)) }
  all.set_calendar("county", Calendar.of(listed))
  all.set_cover(Cover {})
  expect all.lines(now) == if is_removed { lapsed("row removed") } else { "" }
}

test "a row for a trial that began on an earlier day is removed too" {
  var all = board_with(["2027-03-01,Ada,Bo"], [Hearing { ..cv1(), start: at("14:00") - 24h }])
  expect all.lines().starts_with("COVERING Bo for Ada: ")
  all.set_cover(Cover {})
  expect all.lines() == lapsed("row removed", "2027-03-01")
}

test "rows that only change places are no news, but their next lines come in the new order" {
  var all = board_with(["2027-03-03,Ada,Bo", "2027-03-04,Ada,Bo"], [])
  expect all.lines()
    == lapsed("not on the calendar", "2027-03-03") + lapsed("not on the calendar", "2027-03-04")
  all.set_cover(cv1_cover(["2027-03-04,Ada,Bo", "2027-03-03,Ada,Bo"]))
  expect all.lines() == ""
  all.set_calendar("county", Calendar.of([cv1()]))
  expect all.lines()
    == lapsed("on another day", "2027-03-04") + lapsed("on another day", "2027-03-03")
}

test "a lapsed row is taken out and put back silently" {
  var all = board_with(["2027-03-02,Ada,Bo"], [])
  expect all.lines() == lapsed("not on the calendar")
  all.set_cover(Cover {})
  expect all.lines() == ""
  all.set_cover(cv1_cover(["2027-03-02,Ada,Bo"]))
  expect all.lines() == ""
}
