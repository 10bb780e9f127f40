import system { FakeDisk }
import ./pacing { Limit }
import ./samples { at, hearing }

with Fs, Disk, FileInfo, FileControl = FakeDisk.new()

fn county_at(url: Url) -> Court {
  limit = Limit { requests: 6, per_seconds: 60 }
  Court { name: "county", endpoint: endpoint.at(url), poll_interval: 1m, limit }
}

fn county() -> Court { county_at("https://county.example/?key=hush") }

fn sample_docket() -> Docket {
  Docket { calendar: Calendar.of([hearing("CV-1", "09:00", "10:00")]), tag: `"v1"` }
}

test "a new court has an empty calendar and no last request" {
  io.make_folders("state")
  expect load_docket("state", county()) == Docket { calendar: Calendar.empty(), tag: none }
  expect load_last_request("state", county()) is none
}

test "what's saved is read back, and doesn't have the URL in it" {
  io.make_folders("state")
  last = LastRequest { noted_at: at("09:00") + 1us, arrives_within: 30s, retry_after: 1500ms }
  save_docket("state", county(), sample_docket())
  save_last_request("state", county(), last)
  expect load_docket("state", county()) == sample_docket()
  expect load_last_request("state", county()) == last
  expect not io.read_text("state/county.calendar.json").contains("hush")
}

test "a court whose URL has changed keeps its calendar, but not its tag" {
  io.make_folders("state")
  save_docket("state", county(), sample_docket())
  expect load_docket("state", county_at("https://new.example"))
    == Docket { ..sample_docket(), tag: none }
}

test "a damaged file is a failure" {
  io.make_folders("state")
  io.save("state/county.calendar.json", "\{")
  io.save("state/county.request.json", "")
  expect load_docket("state", county()) fails Damaged { .. }
  expect load_last_request("state", county()) fails Damaged { .. }
}
