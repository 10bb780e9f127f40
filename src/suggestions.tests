import zone { Zone }
import ./board { Board }
import ./calendar { Calendar, Hearing }
import ./report
import ./samples { at, hearing, sample_roster }

fn new_board() -> Board {
  times = travel.parse("from,to,minutes\nMain,Annex,20\nMain,Island,900")
  Board.new(sample_roster(), Zone.new_utc(), times, should_suggest: true)
}

// Gives the county this calendar, and returns the FREE lines without their first words.
fn Board.free(edit self, take listed: List<Hearing>, now: Str = "00:00") -> List<Text> {
  @set_calendar("county", Calendar.of(listed))
  text = report.review_text(@review(at(now)), Zone.new_utc())
  text.lines().filter_map(line => Text(try line.strip_prefix("FREE for county ")))
}

fn adas_conflict() -> List<Hearing> {
  [hearing("CV-1", "09:00", "10:00"), hearing("CV-2", "09:30", "10:30")]
}

test "a hearing's line comes again when its names change, or after it was out of conflict" {
  var all = new_board()
  both: List<Text> = ["CV-1 hearing 1: Bo, Cy", "CV-2 hearing 1: Bo, Cy"]
  expect all.free(adas_conflict()) == both
  expect all.free([hearing("CV-1", "09:10", "10:00"), adas_conflict()[1]]).is_empty()
  expect all.free(adas_conflict() + [hearing("CV-3", "10:00", "11:00", counsel: ["B2"])])
    == ["CV-2 hearing 1: Cy"]
  expect all.free([hearing("CV-1", "09:00", "10:00")]).is_empty()
  expect all.free(adas_conflict()) == both
}

test "an ended hearing gets no line, but still keeps its attorney from being free" {
  var all = new_board()
  ended = hearing("CV-3", "08:00", "09:20", "Annex", counsel: ["B2"])
  expect all.free(adas_conflict() + [ended], now: "10:00") == ["CV-2 hearing 1: Cy"]
}

test "nobody is free who has a long journey ahead, or a long trial under way" {
  var all = new_board()
  trial = Hearing {
    ..hearing("TRIAL", "09:00", "17:00", counsel: ["B2"]),
    start: at("09:00") - 24h * 30,
  }

  others = [trial, hearing("CV-3", "23:00", "23:30", "Island", counsel: ["C3"])]
  expect all.free(adas_conflict() + others) == ["CV-1 hearing 1: nobody", "CV-2 hearing 1: nobody"]
}

test "a pair that's only unchecked gets no lines" {
  var all = new_board()
  expect all.free([hearing("CV-1", "09:00", "10:00"), hearing("CV-2", "11:00", "12:00", "Moon")])
    .is_empty()
}
