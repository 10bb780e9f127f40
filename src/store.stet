// The state folder. Each court has two files, so that noting a request never touches its calendar.
import io
import json { Json }
import ./calendar { Calendar, Hearing }
import ./config { Court }
import ./dockets { Docket }
import ./listings { SetAside }
import ./pacing { LastRequest }

pub data SavedCalendar {
  url_hash: Text,
  tag: Text?,
  hearings: List<Hearing>,
  set_aside: List<SetAside> = [],
}

// A calendar with nothing set aside is saved in a form that earlier versions can read too.
pub SavedCalendar is Json {
  is_saved = true
  omits_defaults = true
}

// A damaged file is never taken for a missing one, which could hide a move or break a limit.
pub data Damaged { file_name: Text, reason: LogLine }

Damaged is Shown {
  fn text(self) -> LogLine { "{@file_name} in the state folder is damaged: {@reason}" }
}

fn calendar_file(court: Court) -> Text { "{court.name}.calendar.json" }

fn request_file(court: Court) -> Text { "{court.name}.request.json" }

fn load<T: Json + Owned>(folder: Path, file_name: Str) -> T? {
  saved = io.read("{folder}/{file_name}") catch io.Error { reason: :missing, .. } { return none }
  json.decode_saved<T>(saved) catch e { fail Damaged { file_name, reason: "{e}" } }
}

// Returns none if the court has never been fetched, which isn't the same as an empty calendar.
pub fn load_docket(folder: Path, court: Court) -> Docket? {
  file_name = calendar_file(court)
  saved = try load<SavedCalendar>(folder, file_name)

  // A tag means nothing at another URL, where it might match by chance.
  tag = if saved.url_hash == court.endpoint.url_hash { saved.tag } else { none }
  listed = Calendar.of(saved.hearings) catch e { fail Damaged { file_name, reason: "{e}" } }
  Docket { calendar: listed, set_aside: saved.set_aside, tag }
}

pub fn save_docket(folder: Path, court: Court, docket: Docket) {
  saved = SavedCalendar {
    url_hash: court.endpoint.url_hash,
    tag: docket.tag,
    hearings: docket.calendar.hearings.values(),
    set_aside: docket.set_aside,
  }

  io.save("{folder}/{calendar_file(court)}", json.encode(saved))
}

pub fn load_last_request(folder: Path, court: Court) -> LastRequest? {
  load<LastRequest>(folder, request_file(court))
}

pub fn save_last_request(folder: Path, court: Court, last: LastRequest) {
  io.save("{folder}/{request_file(court)}", json.encode(last))
}
