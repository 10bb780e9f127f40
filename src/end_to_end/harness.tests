// The tests in this folder run the real main against fake courts, on a simulated disk, network and
// clock. Each file has one subject. What several of them need is here, apart from the lines that
// they expect, which are in lines.tests, and the model in calendar_model.tests.
//
// A new test starts from `with_firm`, or a scene that's built on it, and uses `hearing_at`.
import json { Json }
import time
import server/scenarios {
  CommandResult, FakeResponse, PeerRequest, Peers, peer_address, run_command, set_peer, write_file,
}
import ../calendar { Hearing }
import ../main
import ../samples { calendar_json, cover_csv }

with scenarios, Peers = Courts {}

// ## Hearings

// Returns a case's first hearing, which is Ada's unless `counsel` has other bar numbers.
pub fn hearing_at(
  time_of_day: Str,
  case: Str,
  counsel: [Text] = ["NY-1001"],
  day: Str = "2099-03-04",
  length: Duration = 1h,
  building: Str = "Main",
  room: Str = "4",
) -> Hearing {
  start = time.parse("{day}T{time_of_day}:00Z") else panic("a test gave a bad time")
  Hearing { case, id: "1", start, end: start + length, building, room, attorneys: counsel }
}

// Ada's hearing is listed at one of these times, or not at all.
pub fn cv1_at(time_of_day: Str?) -> List<Hearing> {
  [hearing_at(time_of_day else return [], "CV-1")]
}

// Returns the hearing's JSON, with one member changed, or left out if `value` is empty.
pub fn spoiled(listed: Hearing, member: Str, value: Str = "null") -> Text {
  var entry = json.parse(json.encode(listed)).tree()
  _ = entry.remove(member)
  if not value.is_empty() { _ = entry.put(member, json.parse(value).tree()) }
  entry.json()
}

// ## The fake courts

pub data Visit { court: Text, at: MonotonicTime, status: Int }

// A court's entity tag is the number of calendars that it has published. One that's in `busy`
// answers 429, and asks the watcher to stay away for that many seconds.
pub shared data Courts {
  published: Map<Text, List<Text>> = Map(),
  busy: Map<Text, Int> = Map(),
  visits: List<Visit> = [],
}

pub Courts is Peers {
  fn respond(edit self, request: PeerRequest) -> FakeResponse {
    // Whatever a test does, no court gets more than its limit of three requests in a minute. That's
    // by elapsed time, and not by `request.at`, which jumps with the watcher's clock.
    now = Clock.monotonic()
    expect @visits.count(visit => visit.court == request.peer and now - visit.at <= 1m) < 3

    if @busy.get(request.peer) is some(seconds) {
      @visits.push(Visit { court: request.peer, at: now, status: 429 })
      return FakeResponse { status: 429, headers: [("retry-after", "{seconds}")] }
    }

    versions = @published[request.peer]
    tag = "\"{versions.size}\""
    status = if request.header("if-none-match") == tag { 304 } else { 200 }
    @visits.push(Visit { court: request.peer, at: now, status })
    FakeResponse { status, headers: [("etag", tag)], body: versions[versions.size - 1] }
  }
}

pub fn publish_body(court: Str, body: Str) { Peers.published.get_or_insert(court, []).push(body) }

pub fn publish(court: Str, hearings: [Hearing]) { publish_body(court, calendar_json(hearings)) }

pub fn publish_entries(entries: [Text]) {
  publish_body("county", json.object().raw_list("hearings", entries).finish())
}

pub fn statuses(court: Str) -> List<Int> {
  Peers.visits.filter(visit => visit.court == court).map(visit => visit.status)
}

// ## The config

// These repeat the program's own types, so that a change to the file's format fails the tests.
pub data AttorneyEntry { name: Text, bar_numbers: List<Text> }
pub data RequestLimit { requests: Int, per_seconds: Int }

pub data CourtEntry {
  name: Text,
  url: Text,
  poll_seconds: Int,
  limit: RequestLimit,
  buildings: Map<Text, Text> = Map(),
}

data ConfigJson { attorneys: List<AttorneyEntry>, courts: List<CourtEntry> }

ConfigJson is Json
CourtEntry is Json { omits_defaults = true }

pub const ada = AttorneyEntry { name: "Ada Lin", bar_numbers: ["NY-1001", "SDNY-77"] }
pub const bo = AttorneyEntry { name: "Bo Park", bar_numbers: ["NY-1002"] }
pub const cy = AttorneyEntry { name: "Cy Doe", bar_numbers: ["NY-1003"] }
pub const di = AttorneyEntry { name: "Di Roy", bar_numbers: ["NY-1004"] }

const ada_and_bo: List<AttorneyEntry> = [ada, bo]
pub const all_four: List<AttorneyEntry> = [di, cy, ada, bo]

const three_a_minute = RequestLimit { requests: 3, per_seconds: 60 }

// This also creates the fake court, so it has to come before any `set_peer` for it.
pub fn court_entry(
  name: Str,
  poll_seconds: Int = 5,
  limit: RequestLimit = three_a_minute,
  buildings: [(Text, Text)] = [],
) -> CourtEntry {
  url = peer_address(name)
  CourtEntry { name, url, poll_seconds, limit, buildings: Map.of_pairs(buildings) }
}

pub fn write_config(courts: [CourtEntry], attorneys: [AttorneyEntry] = ada_and_bo) {
  write_file("config.json", json.encode(ConfigJson { attorneys, courts }))
}

// ## The cover file

pub const bo_for_cv1 = "county,CV-1,1,2099-03-04,Ada Lin,Bo Park"
pub const bo_for_cr7 = "federal,CR-7,1,2099-03-04,Ada Lin,Bo Park"
pub const cy_for_cr7 = "federal,CR-7,1,2099-03-04,Ada Lin,Cy Doe"

pub fn write_cover(rows: [Text]) { write_file("cover.csv", cover_csv(rows)) }

// ## The state folder

fn saved_json(hearings: [Hearing]) -> Text {
  entries = hearings.map(listed => json.encode(listed))
  json.object().text("url_hash", "0").raw("tag", "null").raw_list("hearings", entries).finish()
}

pub fn store_calendar(court: Str, hearings: [Hearing]) {
  write_file("state/{court}.calendar.json", saved_json(hearings))
}

// Leaves a fresh calendar as a run would that was stopped while it reported the changes.
pub fn store_pending(court: Str, hearings: [Hearing]) {
  write_file("state/{court}.pending.json", saved_json(hearings))
}

// Stores the court's calendar, takes the court down, and returns its entry for the config.
pub fn stored_court(name: Str, hearings: [Hearing], buildings: [(Text, Text)] = []) -> CourtEntry {
  store_calendar(name, hearings)
  entry = court_entry(name, 300, buildings: buildings)
  set_peer(name, :down)
  entry
}

// ## Running the watcher

pub const continuously = "--config config.json --travel travel.csv --state state"
pub const once = continuously + " --once"
pub const covered = " --cover cover.csv"
pub const suggesting = " --suggest"

pub fn only(name: Str) -> Text { " --attorney '{name}'" }

pub fn pass_on(hearings: [Hearing]) -> CommandResult {
  publish("county", hearings)
  run_command(once)
}

// Returns the output of a pass in which some court is down, so that its stored calendar counts.
pub fn output_when_down(options: Str = "") -> Text {
  pass = run_command(once + options)
  expect pass.exit_code == 1 and pass.stderr.contains("checked")
  pass.stdout
}

// ## Scenes

// Ada Lin and Bo Park appear in the county court, which hasn't been polled yet.
pub fn with_firm(scene: fn()) {
  files: [(Str, [u8])] = [("travel.csv", "from,to,minutes\n")]
  scenarios.run(main.main, autostart: false, files: files, () => {
    write_config([court_entry("county")])
    scene()
  })
}

// The county's first calendar has just Ada's CV-1, at 09:00.
pub fn after_first_calendar(scene: fn()) {
  with_firm(() => {
    expect pass_on(cv1_at("09:00")) == CommandResult {}
    scene()
  })
}

// Ada's CV-1 at 09:00 overlaps her CV-2, and Bo covers it. The county hasn't been polled yet.
pub fn with_cv1_covered(scene: fn()) {
  with_firm(() => {
    publish("county", [hearing_at("09:00", "CV-1"), hearing_at("09:30", "CV-2")])
    write_cover([bo_for_cv1])
    scene()
  })
}

// Ada has an hour between her two hearings, and needs twenty minutes. The county court is set to be
// polled more often than its limit allows.
pub fn with_two_courts(scene: fn()) {
  with_firm(() => {
    publish("county", cv1_at("09:00"))
    publish("federal", [hearing_at("11:00", "CR-2", building: "Annex")])
    write_config([court_entry("county"), court_entry("federal", 60)])
    write_file("travel.csv", "from,to,minutes\nMain,Annex,20\n")
    scene()
  })
}

// Leaves Ada ten minutes between the hearings of `with_two_courts`.
pub fn move_into_conflict() { publish("county", cv1_at("09:50")) }
