// Which pairs of hearings get a line, at the edges of the rule.
import server/scenarios { Peers, write_file }
import ../calendar { Hearing }
import ./harness {
  Courts, hearing_at, output_when_down, stored_court, suggesting, with_firm, write_config,
}

with scenarios, Peers = Courts {}

test "a pair has no line if it has just enough time, is 12 hours apart or is over" {
  with_firm(() => {
    write_file("travel.csv", "from,to,minutes\nMain,Annex,20\n")
    third = hearing_at("11:20", "CV-3", length: 40m)
    county = [
      hearing_at("09:00", "CV-1"),
      hearing_at("10:20", "CV-2", length: 40m, building: "Annex", room: "B"),
      Hearing { ..third, start: third.start - 1s },
      hearing_at("08:00", "CV-4", day: "2099-03-09"),
      hearing_at("21:00", "CV-5", day: "2099-03-09", building: "Island", room: "1"),
      hearing_at("08:00", "CV-6", day: "2099-03-12"),
      hearing_at("20:59", "CV-7", day: "2099-03-12", length: 61m, building: "Island", room: "1"),
      hearing_at("09:00", "CV-8", day: "2020-01-06"),
      hearing_at("09:30", "CV-9", day: "2020-01-06"),
    ]
    write_config([stored_court("county", county)])
    expect output_when_down()
      == "CONFLICT Ada Lin: county CV-2 hearing 1 (2099-03-04 10:20-11:00 UTC, Annex room B) "
        + "and county CV-3 hearing 1 (2099-03-04 11:19:59-12:00 UTC, Main room 4): "
        + "19m59s apart, but travel takes 20 min\n"
        + "UNCHECKED Ada Lin: county CV-6 hearing 1 (2099-03-12 08:00-09:00 UTC, Main room 4) "
        + "and county CV-7 hearing 1 (2099-03-12 20:59-22:00 UTC, Island room 1): "
        + "719 min apart, and the travel table has no time between these buildings\n"
  })
}

test "a trial of several days conflicts with a hearing inside it, and may leave nobody free" {
  with_firm(() => {
    county = [
      hearing_at("09:00", "CV-1", length: 56h),
      hearing_at("10:00", "CV-2", day: "2099-03-05", room: "5"),
      hearing_at("14:00", "CV-3", ["NY-1002"], day: "2099-03-05", room: "6"),
    ]
    write_config([stored_court("county", county)])
    expect output_when_down(suggesting)
      == "CONFLICT Ada Lin: county CV-1 hearing 1 "
        + "(2099-03-04 09:00 to 2099-03-06 17:00 UTC, Main room 4) "
        + "and county CV-2 hearing 1 (2099-03-05 10:00-11:00 UTC, Main room 5): they overlap\n"
        + "FREE for county CV-1 hearing 1: nobody\n"
        + "FREE for county CV-2 hearing 1: Bo Park\n"
  })
}
