// A running watcher notices edits of the two tables, even while no court may be asked.
import server/scenarios { Peers, run_command, set_peer, start_command, wait, write_file }
import ../calendar { Hearing }
import ../samples { cover_header }
import ./harness {
  CourtEntry, Courts, RequestLimit, bo_for_cv1, continuously, court_entry, covered, cv1_at,
  hearing_at, move_into_conflict, once, publish, statuses, store_calendar, stored_court, suggesting,
  with_cv1_covered, with_firm, with_two_courts, write_config, write_cover,
}
import ./lines {
  ada_added, ada_overlaps, at_nine, bo_covers_cv1, conflict, cv1_lapsed, resolved, too_soon,
}

with scenarios, Peers = Courts {}

test "an edit of the travel table takes effect, unless it's broken" {
  with_two_courts(() => {
    move_into_conflict()
    watcher = start_command(continuously)
    wait(5s)
    write_file("travel.csv", "from,to,minutes\nMain,Annex,ten\n")
    wait(1m)
    expect watcher.stdout() == conflict and watcher.stderr().contains("last good travel table")

    write_file("travel.csv", "from,to,minutes\nMain,Annex,10\n")
    wait(1m)
    expect watcher.stdout() == conflict + resolved
    watcher.signal(:term)
  })
}

test "an edit of the cover file takes effect, unless it's broken" {
  with_cv1_covered(() => {
    watcher = start_command(continuously + covered + suggesting)
    wait(30s)
    expect watcher.stdout() == bo_covers_cv1 and statuses("county") == [200, 304]

    write_file("cover.csv", "nonsense")
    wait(20s)
    expect watcher.stdout() == bo_covers_cv1 and watcher.stderr().contains("last good cover file")

    write_cover([])
    wait(20s)
    uncovered = "{cv1_lapsed}row removed\n"
      + "CONFLICT Ada Lin: county CV-1 hearing 1 {at_nine} "
      + "and county CV-2 hearing 1 (2099-03-04 09:30-10:30 UTC, Main room 4): they overlap\n"
      + "FREE for county CV-1 hearing 1: Bo Park\n"
      + "FREE for county CV-2 hearing 1: Bo Park\n"
    expect watcher.stdout() == bo_covers_cv1 + uncovered

    write_cover([bo_for_cv1])
    wait(20s)
    settled = "RESOLVED Ada Lin: county CV-1 hearing 1 and county CV-2 hearing 1\n"
    expect watcher.stdout() == bo_covers_cv1 + uncovered + bo_covers_cv1 + settled
    watcher.signal(:term)
  })
}

test "a poll of one court brings in a row for another, which is still waiting for its turn" {
  with_firm(() => {
    county = stored_court("county", cv1_at("09:00"))
    publish("federal", [])
    write_config([county, court_entry("federal")])
    write_cover([])
    watcher = start_command(continuously + covered)
    wait(10s)
    write_cover([bo_for_cv1])
    wait(20s)
    expect watcher.stdout() == bo_covers_cv1
    watcher.signal(:term)
  })
}

test "a timed check and a poll that come together tell each thing once" {
  with_cv1_covered(() => {
    write_config([court_entry("county", 30)])
    simulate(only: [], () => {
      watcher = start_command(continuously + covered)
      wait(20s)
      write_cover([])
      publish("county", [
        hearing_at("09:00", "CV-1"),
        hearing_at("09:30", "CV-2"),
        hearing_at("14:00", "CV-3"),
      ])
      wait(1m)
      news = "{cv1_lapsed}row removed\n{ada_overlaps}{ada_added.replace("CV-1", "CV-3")}"
      expect watcher.stdout().lines().sorted() == "{bo_covers_cv1}{news}".lines().sorted()
      watcher.signal(:term)
    })
  })
}

// ## While no court may be asked

// Bo covers Ada's CV-1, which overlaps her CV-2. The county will say to stay away for a day.
fn with_county_busy(scene: fn()) {
  with_firm(() => {
    county = [hearing_at("09:00", "CV-1"), hearing_at("09:30", "CV-2")]
    store_calendar("county", county)
    write_config([court_entry("county", 1, RequestLimit { requests: 10, per_seconds: 1 })])
    write_cover([bo_for_cv1])
    Peers.busy["county"] = 86400
    scene()
  })
}

test "a row that's taken out is noticed while the only court can't be asked" {
  with_county_busy(() => {
    watcher = start_command(continuously + covered)
    wait(2s)
    expect watcher.stdout() == bo_covers_cv1
    write_cover([])
    wait(5s)
    expect watcher.stdout() == "{bo_covers_cv1}{cv1_lapsed}row removed\n{ada_overlaps}"
    expect statuses("county") == [429]
    watcher.signal(:term)
  })
}

test "a restarted watcher says that a court can't be asked yet, and keeps running" {
  with_county_busy(() => {
    _ = run_command(once + covered)
    write_cover([])
    watcher = start_command(continuously + covered)
    for pause in [1s, 5m] {
      wait(pause)
      expect watcher.stdout() == ada_overlaps and watcher.stderr() == too_soon
    }

    expect watcher.exit_code() is none and statuses("county") == [429]
    watcher.signal(:term)
  })
}

test "a timed check that can't be printed stops the watcher, though no poll is due" {
  with_county_busy(() => {
    watcher = start_command(continuously + covered)
    wait(2s)
    watcher.close_output()
    write_cover([])
    expect watcher.wait_for_exit(5s) == 3
  })
}

type Trouble = answers | busy | strict | hangs | down
type PollSeconds = Int where 5 <= it <= 45
type Pause = Int where 0 <= it <= 40_000  // in milliseconds

fn troubled_court(
  name: Str,
  hearings: [Hearing],
  poll: PollSeconds,
  trouble: Trouble,
) -> CourtEntry {
  store_calendar(name, hearings)
  publish(name, hearings)
  entry = court_entry(name, poll)
  match trouble {
    :answers => {}
    :busy => Peers.busy[name] = 86400
    :strict => return CourtEntry {
      ..entry,
      limit: RequestLimit { requests: 3, per_seconds: 86400 },
    }
    :hangs => set_peer(name, :stall)
    :down => set_peer(name, :down)
  }

  entry
}

test "whatever the courts do, an edit of either table shows within the shortest poll_seconds" (
  polls: [PollSeconds; 2],
  troubles: [Trouble; 2],
  pauses: [Pause; 4],
) {
  set_time_limit(120s)
  with_firm(() => {
    federal = [hearing_at("11:00", "CR-2", building: "Annex")]
    county = cv1_at("09:50")
    write_config([
      troubled_court("county", county, polls[0], troubles[0]),
      troubled_court("federal", federal, polls[1], troubles[1]),
    ])
    write_file("travel.csv", "from,to,minutes\nMain,Annex,10\n")
    write_cover([])
    watcher = start_command(continuously + covered)

    edits: [(Str, Str, Str)] = [
      ("travel.csv", "from,to,minutes\nMain,Annex,20\n", "CONFLICT"),
      ("cover.csv", cover_header + bo_for_cv1, "COVERING RESOLVED"),
      ("cover.csv", cover_header, "LAPSED CONFLICT"),
      ("travel.csv", "from,to,minutes\nMain,Annex,10\n", "RESOLVED"),
    ]
    var expected = List<Text>()
    for i, (file, text, kinds) in edits {
      wait(1ms * pauses[i])
      write_file(file, text)
      wait(1s * min(polls[0], polls[1]) + 100ms)
      expected += kinds.words().map(kind => copy kind)
      expect watcher.stdout().lines().map(line => copy line.cut(' ').0) == expected
    }

    for i, name in ["county", "federal"] {
      if troubles[i] is :busy | :strict { expect statuses(name).size == 1 }
    }

    watcher.signal(:term)
  })
}
