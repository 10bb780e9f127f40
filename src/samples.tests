// Sample data for the tests of single modules. The tests of the whole program have their own, in
// end_to_end/harness.tests. A test's clock starts on 2027-03-01, the day before these times.
import json
import test_peers { Step }
import time
import zone { Zone }
import ./board { Board }
import ./calendar { Hearing }
import ./cover { Cover }
import ./roster { Attorney, Roster }
import ./travel { TravelTable }

// Returns a time such as "09:30" on 2027-03-02, in UTC.
pub fn at(time_of_day: Str) -> Moment {
  time.parse("2027-03-02T{time_of_day}:00Z") else panic("a test gave a bad time")
}

// Returns the first hearing of a case, in room 1. It's Ada's unless `counsel` has other numbers.
pub fn hearing(
  case: Str,
  start: Str,
  end: Str,
  building: Str = "Main",
  counsel: [Text] = ["A1"],
) -> Hearing {
  Hearing { case, id: "1", start: at(start), end: at(end), building, room: "1", attorneys: counsel }
}

pub fn new_york() -> Zone {
  zone.parse_posix("EST5EDT,M3.2.0,M11.1.0") else panic("that's a zone")
}

pub fn sample_roster() -> Roster {
  ada = Attorney { name: "Ada", bar_numbers: ["A1", "FED-A"] }
  bo = Attorney { name: "Bo", bar_numbers: ["B2"] }
  cy = Attorney { name: "Cy", bar_numbers: ["C3"] }
  Roster.of([ada, bo, cy]) catch _ { panic("the sample roster is valid") }
}

pub fn sample_board(take travel: TravelTable) -> Board {
  Board.new(sample_roster(), Zone.new_utc(), travel)
}

pub const cover_header = "court,case,id,date,attorney,covered_by\n"

pub fn cover_csv(rows: [Text]) -> Text { cover_header + rows.join("\n") }

pub fn parse_cover(text: Str) -> Cover { cover.parse(text, ["county", "federal"], sample_roster()) }

// Each row has a date, an attorney and a colleague, for the county's CV-1.
pub fn cv1_cover(rows: [Text]) -> Cover {
  parse_cover(cover_csv(rows.map(row => "county,CV-1,1,{row}")))
}

pub fn calendar_json(hearings: [Hearing]) -> Text {
  json.object().raw_list("hearings", hearings.map(listed => json.encode(listed))).finish()
}

// A scripted court's reply, which leaves the connection open. Each header ends with CR LF.
pub fn http_reply(status: Int, headers: Str = "", body: Str = "", after_ms: Int = 0) -> List<Step> {
  length = if status == 304 { "" } else { "content-length: {body.size}\r\n" }
  [test_peers.send(after_ms, "HTTP/1.1 {status} Status\r\n{length}{headers}\r\n{body}")]
}
