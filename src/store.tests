import system { FakeDisk }
import ./endpoint
import ./pacing { Limit }
import ./samples { at, hearing }

with Fs, Disk, FileInfo, FileControl = FakeDisk.new()

fn county_at(url: Url) -> Court {
  limit = Limit { requests: 6, per_seconds: 60 }
  Court { name: "county", endpoint: endpoint.at(url), poll_interval: 1m, limit }
}

fn county() -> Court { county_at("https://county.example/?key=hush") }

fn sample_docket() -> Docket {
  Docket { calendar: Calendar.of([hearing("CV-1", "09:00", "10:00")]), tag: `"v1"` }
}

fn save_docket(folder: Path, court: Court, docket: Docket) {
  save_pending(folder, court, docket)
  keep_pending(folder, court)
}

test "a pending calendar isn't the stored one until it's kept" {
  io.make_folders("state")
  save_pending("state", county(), sample_docket())
  expect load_pending("state", county()) == sample_docket()
    and load_docket("state", county()) is none
  keep_pending("state", county())
  expect load_docket("state", county()) == sample_docket()
    and load_pending("state", county()) is none
}

test "a new court has no calendar and no last request" {
  io.make_folders("state")
  expect load_docket("state", county()) is none
  expect load_last_request("state", county()) is none
}

test "what's saved is read back, and doesn't have the URL in it" {
  io.make_folders("state")
  last = LastRequest { noted_at: at("09:00") + 1us, arrives_within: 30s, retry_after: 1500ms }
  save_docket("state", county(), sample_docket())
  save_last_request("state", county(), last)
  expect load_docket("state", county()) == sample_docket()
  expect load_last_request("state", county()) == last
  expect not io.read_text("state/county.calendar.json").contains("hush")
}

// Anything that was lost or rounded here would be reported as a move after a restart.
test "any docket is read back exactly" (listed: Hearing, set_aside: List<SetAside>, tag: Text?) {
  io.make_folders("state")
  docket = Docket { calendar: Calendar.of([listed]), set_aside, tag }
  save_docket("state", county(), docket)
  expect load_docket("state", county()) == docket
}

test "any held lines are read back exactly, in place of the earlier ones" (
  earlier: Line,
  lines: List<Line>,
) {
  io.make_folders("state")
  save_held("state", county(), [earlier])
  save_held("state", county(), lines)
  expect load_held("state", county()) == lines
  expect io.exists("state/county.held.json") == not lines.is_empty()
}

test "any note of a request is read back exactly" (last: LastRequest) {
  io.make_folders("state")
  save_last_request("state", county(), last)
  expect load_last_request("state", county()) == last
}

test "a court whose URL has changed keeps its calendar, but not its tag" {
  io.make_folders("state")
  save_docket("state", county(), sample_docket())
  expect load_docket("state", county_at("https://new.example"))
    == Docket { ..sample_docket(), tag: none }
}

test "a calendar from before hearings were set aside is read, and saved as it was" {
  io.make_folders("state")
  earlier = `{"url_hash":"HASH","tag":"\"v1\"","hearings":[{"case":"CV-1","id":"1",`
    + `"start":"2027-03-02T09:00:00.000Z","end":"2027-03-02T10:00:00.000Z",`
    + `"building":"Main","room":"1","attorneys":["A1"]}]}`
  saved = earlier.replace("HASH", county().endpoint.url_hash)
  io.save("state/county.calendar.json", saved)
  expect load_docket("state", county()) == sample_docket()

  save_docket("state", county(), sample_docket())
  expect io.read_text("state/county.calendar.json") == saved
}

test "a damaged file is a failure" {
  io.make_folders("state")
  io.save("state/county.calendar.json", "\{")
  io.save("state/county.request.json", "")
  expect load_docket("state", county()) fails Damaged { .. }
  expect load_last_request("state", county()) fails Damaged { .. }
}

test "a saved calendar that lists a hearing twice is damaged" {
  io.make_folders("state")
  twice = hearing("CV-1", "09:00", "10:00")
  saved = SavedCalendar { url_hash: "", tag: none, hearings: [twice, twice] }
  io.save("state/county.calendar.json", json.encode(saved))
  expect load_docket("state", county()) fails Damaged { .. }
}

test "a file that can't be read isn't taken for a missing one" {
  io.make_folders("state/county.calendar.json")
  io.make_folders("state/county.request.json")
  expect load_docket("state", county()) fails io.Error { .. }
  expect load_last_request("state", county()) fails io.Error { .. }
}
