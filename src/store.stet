// The state folder. Each court has files of its own, and noting a request never touches its
// calendar.
import io
import json { Json }
import ./calendar { Calendar, Hearing }
import ./config { Court }
import ./dockets { Docket }
import ./listings { SetAside }
import ./pacing { LastRequest }
import ./report { Line }

pub data SavedCalendar {
  url_hash: Text,
  tag: Text?,
  hearings: List<Hearing>,
  set_aside: List<SetAside> = [],
}

// A calendar with nothing set aside is saved in a form that earlier versions can read too.
pub SavedCalendar is Json {
  is_saved = true
  omits_defaults = true
}

// The lines that runs for one attorney have left out, and no run has printed yet, oldest first.
pub data HeldLines { lines: List<Line> }

pub HeldLines is Json { is_saved = true }

// A damaged file is never taken for a missing one, which could hide a move or break a limit.
pub data Damaged { file_name: Text, reason: LogLine }

Damaged is Shown {
  fn text(self) -> LogLine { "{@file_name} in the state folder is damaged: {@reason}" }
}

fn calendar_file(court: Court) -> Text { "{court.name}.calendar.json" }

fn pending_file(court: Court) -> Text { "{court.name}.pending.json" }

fn held_file(court: Court) -> Text { "{court.name}.held.json" }

fn request_file(court: Court) -> Text { "{court.name}.request.json" }

fn load<T: Json + Owned>(folder: Path, file_name: Str) -> T? {
  saved = io.read("{folder}/{file_name}") catch io.Error { reason: :missing, .. } { return none }
  json.decode_saved<T>(saved) catch e { fail Damaged { file_name, reason: "{e}" } }
}

fn load_docket_from(folder: Path, file_name: Str, court: Court) -> Docket? {
  saved = try load<SavedCalendar>(folder, file_name)

  // A tag means nothing at another URL, where it might match by chance.
  tag = if saved.url_hash == court.endpoint.url_hash { saved.tag } else { none }
  listed = Calendar.of(saved.hearings) catch e { fail Damaged { file_name, reason: "{e}" } }
  Docket { calendar: listed, set_aside: saved.set_aside, tag }
}

// Returns none if the court has never been fetched, which isn't the same as an empty calendar.
pub fn load_docket(folder: Path, court: Court) -> Docket? {
  load_docket_from(folder, calendar_file(court), court)
}

pub fn load_pending(folder: Path, court: Court) -> Docket? {
  load_docket_from(folder, pending_file(court), court)
}

// A fresh calendar waits beside the stored one while its changes are reported.
pub fn save_pending(folder: Path, court: Court, docket: Docket) {
  saved = SavedCalendar {
    url_hash: court.endpoint.url_hash,
    tag: docket.tag,
    hearings: docket.calendar.hearings.values(),
    set_aside: docket.set_aside,
  }

  io.save("{folder}/{pending_file(court)}", json.encode(saved))
}

// Makes the pending calendar the stored one.
pub fn keep_pending(folder: Path, court: Court) {
  io.rename("{folder}/{pending_file(court)}", "{folder}/{calendar_file(court)}")
}

pub fn load_held(folder: Path, court: Court) -> List<Line> {
  held = load<HeldLines>(folder, held_file(court)) else return []
  held.lines
}

// Replaces the court's held lines. There's only a file while there are some.
pub fn save_held(folder: Path, court: Court, take lines: List<Line>) {
  if lines.is_empty() { return io.remove("{folder}/{held_file(court)}") }
  io.save("{folder}/{held_file(court)}", json.encode(HeldLines { lines }))
}

pub fn load_last_request(folder: Path, court: Court) -> LastRequest? {
  load<LastRequest>(folder, request_file(court))
}

pub fn save_last_request(folder: Path, court: Court, last: LastRequest) {
  io.save("{folder}/{request_file(court)}", json.encode(last))
}
