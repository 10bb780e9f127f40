import ./samples { at, hearing, sample_roster }

fn walk_of(minutes: Int) -> TravelTable { travel.parse("from,to,minutes\nMain,Annex,{minutes}") }

fn Board.list(edit self, court: Str, take hearings: List<Hearing>) {
  @set_bookings(court, bookings_in(court, Calendar.of(hearings), sample_roster()))
}

// Reviews the board, and returns "+name" for each raised finding and "-name" for each resolved one.
fn Board.changes(edit self, now: Str = "06:00") -> Text {
  news = @review(at(now))
  raised = news.raised.map(finding => "+{finding.attorney}")
  (raised + news.resolved.map(finding => "-{finding.attorney}")).join(" ")
}

// Ada has ten minutes for a walk that takes twenty, and that has been reported.
fn board_with_conflict() -> Board {
  var board = Board.new(walk_of(20))
  board.list("county", [hearing("CV-1", "09:00", "10:00")])
  board.list("federal", [hearing("CV-1", "10:10", "11:00", "Annex")])
  expect board.changes() == "+Ada"
  board
}

test "only an attorney of the firm who is in both hearings is double-booked" {
  var board = Board.new(walk_of(20))
  first = Hearing { ..hearing("CV-1", "09:00", "10:00"), attorneys: ["A1", "FED-A", "B2", "X9"] }
  board.list("county", [first])
  expect board.changes() == ""

  board.list("federal", [Hearing { ..first, attorneys: ["FED-A", "X9"] }])
  expect board.changes() == "+Ada"
}

test "a conflict is reported once, even if the other side's counsel changes" {
  var board = board_with_conflict()
  expect board.changes() == ""

  board.list("county", [Hearing { ..hearing("CV-1", "09:00", "10:00"), attorneys: ["A1", "X9"] }])
  expect board.changes() == ""
}

test "a conflict that changes is reported again, and isn't called resolved" {
  var board = board_with_conflict()
  board.list("county", [hearing("CV-1", "10:30", "11:30")])
  expect board.changes() == "+Ada"
}

test "a conflict is resolved by a move, a dropped hearing or a shorter walk" {
  var board = board_with_conflict()
  match each(0..3) {
    0 => board.list("county", [hearing("CV-1", "08:00", "09:00")])
    1 => board.list("county", [])
    else => board.set_travel(walk_of(10))
  }

  expect board.changes() == "-Ada"
  expect board.changes() == ""
}

test "a conflict lapses quietly once both hearings have ended" {
  var board = board_with_conflict()
  expect board.findings(at("10:59")).size == 1
  expect board.changes(now: "11:00") == ""
  expect board.reported.is_empty()
}
