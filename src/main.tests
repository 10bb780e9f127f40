// These tests run the real main against two fake courts, on a simulated disk, network and clock.
import tasks
import server/scenarios {
  CommandResult, Peers, move_clock, run_command, set_disk_fault, set_peer, start_command, wait,
  write_file,
}
import ./calendar { Hearing }
import ./end_to_end/harness {
  CourtEntry, Courts, RequestLimit, after_first_calendar, bo_for_cv1, continuously, court_entry,
  covered, cv1_at, hearing_at, move_into_conflict, once, only, pass_on, publish, statuses,
  store_calendar, stored_court, suggesting, with_cv1_covered, with_firm, with_two_courts,
  write_config, write_cover,
}
import ./end_to_end/lines {
  ada_added, ada_dropped, ada_moved, ada_overlaps, at_nine, at_two, bo_covers_cv1, conflict,
  cv1_lapsed, rescheduled, resolved, too_soon,
}

with scenarios, Peers = Courts {}

// ## Cover

test "an edit of the cover file takes effect, unless it's broken" {
  with_cv1_covered(() => {
    watcher = start_command(continuously + covered + suggesting)
    wait(30s)
    expect watcher.stdout() == bo_covers_cv1 and statuses("county") == [200, 304]

    write_file("cover.csv", "nonsense")
    wait(20s)
    expect watcher.stdout() == bo_covers_cv1 and watcher.stderr().contains("last good cover file")

    write_cover([])
    wait(20s)
    uncovered = "{cv1_lapsed}row removed\n"
      + "CONFLICT Ada Lin: county CV-1 hearing 1 {at_nine} "
      + "and county CV-2 hearing 1 (2099-03-04 09:30-10:30 UTC, Main room 4): they overlap\n"
      + "FREE for county CV-1 hearing 1: Bo Park\n"
      + "FREE for county CV-2 hearing 1: Bo Park\n"
    expect watcher.stdout() == bo_covers_cv1 + uncovered

    write_cover([bo_for_cv1])
    wait(20s)
    settled = "RESOLVED Ada Lin: county CV-1 hearing 1 and county CV-2 hearing 1\n"
    expect watcher.stdout() == bo_covers_cv1 + uncovered + bo_covers_cv1 + settled
    watcher.signal(:term)
  })
}

test "a poll of one court brings in a row for another, which is still waiting for its turn" {
  with_firm(() => {
    county = stored_court("county", cv1_at("09:00"))
    publish("federal", [])
    write_config([county, court_entry("federal")])
    write_cover([])
    watcher = start_command(continuously + covered)
    wait(10s)
    write_cover([bo_for_cv1])
    wait(20s)
    expect watcher.stdout() == bo_covers_cv1
    watcher.signal(:term)
  })
}

// ## Watching

test "each court is polled on its schedule, or as often as its limit allows" {
  with_two_courts(() => {
    watcher = start_command(continuously)
    wait(290s)
    expect statuses("federal") == [200, 304, 304, 304, 304] and statuses("county").size == 15
    expect watcher.stdout() == "" and watcher.stderr() == ""
    watcher.signal(:term)
  })
}

test "a conflict is reported when it appears and when it's resolved" {
  with_two_courts(() => {
    watcher = start_command(continuously)
    wait(1m)
    move_into_conflict()
    wait(3m)
    expect watcher.stdout() == rescheduled + conflict

    publish("federal", [])
    wait(2m)
    dropped = "DROPPED Ada Lin: federal CR-2 hearing 1 (2099-03-04 11:00-12:00 UTC, Annex room 4)\n"
    expect watcher.stdout() == rescheduled + conflict + dropped + resolved
    watcher.signal(:term)
  })
}

test "a court that hangs holds up no other, and is caught up with afterward" {
  with_two_courts(() => {
    set_peer("federal", :stall)
    watcher = start_command(continuously)
    wait(5s)
    move_into_conflict()
    wait(20s)
    expect watcher.stdout() == rescheduled

    set_peer("federal", :ok)
    wait(2m)
    expect watcher.stdout() == rescheduled + conflict
    watcher.signal(:term)
  })
}

test "an edit of the travel table takes effect, unless it's broken" {
  with_two_courts(() => {
    move_into_conflict()
    watcher = start_command(continuously)
    wait(5s)
    write_file("travel.csv", "from,to,minutes\nMain,Annex,ten\n")
    wait(1m)
    expect watcher.stdout() == conflict and watcher.stderr().contains("last good travel table")

    write_file("travel.csv", "from,to,minutes\nMain,Annex,10\n")
    wait(1m)
    expect watcher.stdout() == conflict + resolved
    watcher.signal(:term)
  })
}

test "a restarted watcher reports the standing conflicts at once" {
  with_two_courts(() => {
    move_into_conflict()
    _ = run_command(once)
    watcher = start_command(continuously)
    wait(1s)
    expect watcher.stdout() == conflict and statuses("county") == [200]
    watcher.signal(:term)
  })
}

// ## While no court may be asked

// Bo covers Ada's CV-1, which overlaps her CV-2. The county will say to stay away for a day.
fn with_county_busy(scene: fn()) {
  with_firm(() => {
    county = [hearing_at("09:00", "CV-1"), hearing_at("09:30", "CV-2")]
    store_calendar("county", county)
    write_config([court_entry("county", 1, RequestLimit { requests: 10, per_seconds: 1 })])
    write_cover([bo_for_cv1])
    Peers.busy["county"] = 86400
    scene()
  })
}

test "a row that's taken out is noticed while the only court can't be asked" {
  with_county_busy(() => {
    watcher = start_command(continuously + covered)
    wait(2s)
    expect watcher.stdout() == bo_covers_cv1
    write_cover([])
    wait(5s)
    expect watcher.stdout() == "{bo_covers_cv1}{cv1_lapsed}row removed\n{ada_overlaps}"
    expect statuses("county") == [429]
    watcher.signal(:term)
  })
}

test "a restarted watcher says that a court can't be asked yet, and keeps running" {
  with_county_busy(() => {
    _ = run_command(once + covered)
    write_cover([])
    watcher = start_command(continuously + covered)
    for pause in [1s, 5m] {
      wait(pause)
      expect watcher.stdout() == ada_overlaps and watcher.stderr() == too_soon
    }

    expect watcher.exit_code() is none and statuses("county") == [429]
    watcher.signal(:term)
  })
}

type Trouble = answers | busy | strict | hangs | down
type PollSeconds = Int where 5 <= it <= 45
type Pause = Int where 0 <= it <= 40_000  // in milliseconds

fn troubled_court(
  name: Str,
  hearings: [Hearing],
  poll: PollSeconds,
  trouble: Trouble,
) -> CourtEntry {
  store_calendar(name, hearings)
  publish(name, hearings)
  entry = court_entry(name, poll)
  match trouble {
    :answers => {}
    :busy => Peers.busy[name] = 86400
    :strict => return CourtEntry {
      ..entry,
      limit: RequestLimit { requests: 3, per_seconds: 86400 },
    }
    :hangs => set_peer(name, :stall)
    :down => set_peer(name, :down)
  }

  entry
}

test "whatever the courts do, an edit of either table shows within the shortest poll_seconds" (
  polls: [PollSeconds; 2],
  troubles: [Trouble; 2],
  pauses: [Pause; 4],
) {
  set_time_limit(120s)
  with_firm(() => {
    federal = [hearing_at("11:00", "CR-2", building: "Annex")]
    county = cv1_at("09:50")
    write_config([
      troubled_court("county", county, polls[0], troubles[0]),
      troubled_court("federal", federal, polls[1], troubles[1]),
    ])
    write_file("travel.csv", "from,to,minutes\nMain,Annex,10\n")
    write_cover([])
    watcher = start_command(continuously + covered)

    header = "court,case,id,date,attorney,covered_by\n"
    edits: [(Str, Str, Str)] = [
      ("travel.csv", "from,to,minutes\nMain,Annex,20\n", "CONFLICT"),
      ("cover.csv", "{header}county,CV-1,1,2099-03-04,Ada Lin,Bo Park", "COVERING RESOLVED"),
      ("cover.csv", header, "LAPSED CONFLICT"),
      ("travel.csv", "from,to,minutes\nMain,Annex,10\n", "RESOLVED"),
    ]
    var expected = List<Text>()
    for i, (file, text, kinds) in edits {
      wait(1ms * pauses[i])
      write_file(file, text)
      wait(1s * min(polls[0], polls[1]) + 100ms)
      expected += kinds.words().map(kind => copy kind)
      expect watcher.stdout().lines().map(line => copy line.cut(' ').0) == expected
    }

    for i, name in ["county", "federal"] {
      if troubles[i] is :busy | :strict { expect statuses(name).size == 1 }
    }

    watcher.signal(:term)
  })
}

test "a timed check that can't be printed stops the watcher, though no poll is due" {
  with_county_busy(() => {
    watcher = start_command(continuously + covered)
    wait(2s)
    watcher.close_output()
    write_cover([])
    expect watcher.wait_for_exit(5s) == 3
  })
}

test "a timed check and a poll that come together tell each thing once" {
  with_cv1_covered(() => {
    write_config([court_entry("county", 30)])
    simulate(only: [], () => {
      watcher = start_command(continuously + covered)
      wait(20s)
      write_cover([])
      publish("county", [
        hearing_at("09:00", "CV-1"),
        hearing_at("09:30", "CV-2"),
        hearing_at("14:00", "CV-3"),
      ])
      wait(1m)
      news = "{cv1_lapsed}row removed\n{ada_overlaps}{ada_added.replace("CV-1", "CV-3")}"
      expect watcher.stdout().lines().sorted() == "{bo_covers_cv1}{news}".lines().sorted()
      watcher.signal(:term)
    })
  })
}

// In tens of seconds. Five more keep it clear of two minutes exactly.
type RetryAfter = Int where 3 <= it <= 30

test "a watcher says once if a first turn is over two minutes off, and takes it when it comes" (
  retry_after: RetryAfter,
  is_polled_seldom: Bool,
) {
  set_time_limit(120s)
  seconds = retry_after * 10 + 5
  with_firm(() => {
    write_config([court_entry("county", if is_polled_seldom { 3600 } else { 10 })])
    Peers.busy["county"] = seconds
    _ = run_command(once)

    watcher = start_command(continuously)
    said = if seconds > 120 { too_soon } else { "" }
    wait(1s)
    expect watcher.stderr() == said
    wait(1s * (seconds - 3))
    expect watcher.stderr() == said and statuses("county") == [429]
    wait(4s)
    expect statuses("county") == [429, 429]

    // The wait for a later turn follows a line of its own, which says why.
    wait(1s * seconds)
    expect watcher.stderr().count("too soon") == said.lines().size
    watcher.signal(:term)
  })
}

// ## Against a model

// Ada has one hearing at most in each court. It lasts an hour, and starts at `hour`.
type Hour = Int where 10 <= it <= 13
data Listing { hour: Hour, is_upstairs: Bool }

table ModelCourt | case: Str | building: Str {
  county         | "CV-1"    | "Main"
  federal        | "CR-2"    | "Annex"
}

type Event =
  | list(ModelCourt, Listing)
  | drop(ModelCourt)
  | break_down(ModelCourt)
  | recover(ModelCourt)
  | restart

fn Listing.room(self) -> Str {
  if @is_upstairs { "2" } else { "1" }
}

fn Listing.shown(self, court: ModelCourt) -> Text {
  "(2099-03-04 {@hour}:00-{@hour + 1}:00 UTC, {court.building} room {@room()})"
}

fn ModelCourt.title(self) -> Text { "{@name} {@case} hearing 1" }

fn publish_listing(court: ModelCourt, listing: Listing?) {
  listed = listing else return publish(court.name, [])
  hearing =
    hearing_at("{listed.hour}:00", court.case, building: court.building, room: listed.room())
  publish(court.name, [hearing])
}

// The line for the conflict between these listings, and the one for when it's gone.
data Standing { raised: Text, resolved: Text }

fn model_conflict(listings: [Listing?]) -> Standing? {
  [some(county), some(federal)] = listings else return none
  if (county.hour - federal.hour).abs() > 1 { return none }

  var sides = [(ModelCourt.county, county), (ModelCourt.federal, federal)]
  if federal.hour < county.hour { sides.reverse() }
  pair = sides.map(((court, listing)) => "{court.title()} {listing.shown(court)}").join(" and ")
  why = if county.hour == federal.hour {
    "they overlap"
  } else {
    "0 min apart, but travel takes 20 min"
  }

  Standing {
    raised: "CONFLICT Ada Lin: {pair}: {why}\n",
    resolved: "RESOLVED Ada Lin: {sides[0].0.title()} and {sides[1].0.title()}\n",
  }
}

test "a watcher prints what a model does, as courts change, fail and recover" (events: [Event; 8]) {
  set_time_limit(120s)
  with_two_courts(() => {
    var published: List<Listing?> = [
      Listing { hour: 10, is_upstairs: false },
      Listing { hour: 12, is_upstairs: false },
    ]
    var known = copy published, is_down = [false, false], told: Standing? = none, expected = ""
    for court in ModelCourt.all { publish_listing(court, published[Int(court)]) }
    var watcher = start_command(continuously)
    wait(1s)

    for event in events {
      match event {
        :list(court, listing) => {
          published[Int(court)] = listing
          publish_listing(court, listing)
        }
        :drop(court) => {
          published[Int(court)] = none
          publish_listing(court, none)
        }
        :break_down(court) => {
          is_down[Int(court)] = true
          set_peer(court.name, :status(503))
        }
        :recover(court) => {
          is_down[Int(court)] = false
          set_peer(court.name, :ok)
        }
        :restart => {
          watcher.signal(:kill)
          _ = watcher.wait_for_exit(1s)
          watcher = start_command(continuously)
          (told, expected) = (none, "")
        }
      }

      for i, court in ModelCourt.all {
        if is_down[i] { continue }
        if known[i] is some(from) and published[i] is some(to) and from != to {
          expected += "RESCHEDULED Ada Lin: {court.title()} moved from {from.shown(court)} to {to.shown(court)}\n"
        }

        if known[i] is some(from) and published[i] is none {
          expected += "DROPPED Ada Lin: {court.title()} {from.shown(court)}\n"
        }

        if known[i] is none and published[i] is some(to) {
          expected += "ADDED Ada Lin: {court.title()} {to.shown(court)}\n"
        }

        known[i] = published[i]
      }

      standing = model_conflict(known)
      if standing != told { expected += standing?.raised else told?.resolved else "" }
      told = standing

      // That's long enough for either court's next poll, even after a kill during a request.
      wait(90s)
      expect watcher.stdout() == expected
    }

    watcher.signal(:term)
  })
}

// ## Failures

// Each story makes at least four requests to a court, so that the fake can see a broken limit.
test "whatever fails, the move is reported and the limits hold" {
  set_time_limit(120s)
  with_two_courts(() => {
    _ = run_command(once)
    move_into_conflict()

    // A clock that jumps forward between two runs looks just like time that has passed. The other
    // jumps have their own tests below.
    faulty = simulate(except: [:clock_jump], () => run_command(once))

    retried = run_command(once)
    expect faulty.stdout.contains(rescheduled) or retried.stdout.contains(rescheduled)
    expect retried.exit_code == 0 and retried.stdout.ends_with(conflict)
    expect run_command(once) == CommandResult { stdout: conflict }
  })
}

test "whatever fails, an attorney is told of being put on or taken off a hearing" {
  set_time_limit(120s)
  after_first_calendar(() => {
    publish("county", [hearing_at("14:00", "CV-2")])
    faulty = simulate(except: [:clock_jump], () => run_command(once))

    news = ada_dropped + ada_added.replace("CV-1", "CV-2")
    retried = run_command(once)
    expect retried == CommandResult { stdout: news }
      or (faulty.stdout == news and retried == CommandResult {})
    expect run_command(once) == CommandResult {}
  })
}

test "whatever fails, a colleague is told of a move" {
  set_time_limit(120s)
  after_first_calendar(() => {
    write_cover([bo_for_cv1])
    publish("county", cv1_at("14:00"))
    faulty = simulate(except: [:clock_jump], () => run_command(once + covered))

    output = faulty.stdout + run_command(once + covered).stdout
    expect output.contains(ada_moved + ada_moved.replace("Ada Lin", "Bo Park"))
    expect output.ends_with(bo_covers_cv1.replace(at_nine, at_two))
  })
}

test "a hearing that's back after a kill is added, once its attorney was told it was dropped" {
  after_first_calendar(() => {
    publish("county", [])
    set_disk_fault(:slow(1s))
    watcher = start_command(continuously)
    while watcher.stdout() != ada_dropped { wait(100ms) }
    watcher.signal(:kill)
    _ = watcher.wait_for_exit(1m)

    set_disk_fault(:ok)
    expect pass_on(cv1_at("09:00")).stdout.ends_with(ada_added.replace(at_two, at_nine))
  })
}

test "whatever fails, and whatever the court lists next, the attorney's last word is true" {
  set_time_limit(120s)
  during: Str? = each(none, "14:00")
  next: Str? = each(none, "09:00", "14:00")
  after_first_calendar(() => {
    publish("county", cv1_at(during))
    faulty = simulate(except: [:clock_jump], () => run_command(once))

    output = faulty.stdout + pass_on(cv1_at(next)).stdout
    last_word = output.lines().last() else at_nine
    expect last_word.starts_with("DROPPED") == (next is none)
    if next is some(start) {
      expect last_word.ends_with(if start == "09:00" { at_nine } else { at_two })
    }
  })
}

test "whatever fails in a pass for one attorney, both they and the others are told" {
  set_time_limit(120s)
  name = each("Ada Lin", "Bo Park")
  after_first_calendar(() => {
    // Ada has a line held already when her hearing is given to Bo.
    publish("county", cv1_at("14:00"))
    _ = run_command(once + only("Bo Park"))
    publish("county", [hearing_at("14:00", "CV-1", ["NY-1002"])])
    faulty = simulate(except: [:clock_jump], () => run_command(once + only(name)))
    expect faulty.stdout.lines().all(line => line.contains(name))

    change = "county CV-1 hearing 1 {at_two}: change of attorneys"
    told = (faulty.stdout + run_command(once).stdout).lines().map(line => "{line}\n")
    expect Set.of(told)
      == Set.of([ada_moved, "DROPPED Ada Lin: {change}\n", "ADDED Bo Park: {change}\n"])
    expect told.filter(line => line.contains("Ada Lin")).last() == "DROPPED Ada Lin: {change}\n"
    expect told.all(line => told.count(other => other == line) <= 2)
    expect run_command(once) == CommandResult {}
  })
}

test "a pass for one attorney that finishes an interrupted report holds the others' lines of it" {
  after_first_calendar(() => {
    watcher = start_command(continuously)
    watcher.close_output()
    publish("county", cv1_at("14:00"))
    expect watcher.wait_for_exit(1m) == 3

    publish("county", [])
    expect run_command(once + only("Bo Park")) == CommandResult {}
    expect run_command(once)
      == CommandResult { stdout: ada_moved + ada_dropped.replace(at_nine, at_two) }
  })
}

test "a held line that can't be printed stays held" {
  after_first_calendar(() => {
    publish("county", [])
    _ = run_command(once + only("Bo Park"))
    set_disk_fault(:slow(1s))
    watcher = start_command(once)
    watcher.close_output()
    expect watcher.wait_for_exit(1m) == 3

    set_disk_fault(:ok)
    expect run_command(once) == CommandResult { stdout: ada_dropped }
  })
}

test "passes that start together stay within the limits" {
  with_two_courts(() => {
    move_into_conflict()
    passes = simulate(only: [], () => tasks.map_index(4, _ => run_command(once)))
    expect passes.any(pass => pass.exit_code == 0)
    for pass in passes {
      expect pass == CommandResult { stdout: conflict } or pass.stderr.contains("another watcher")
    }
  })
}

test "courts that change together leave the attorney with the right last word" {
  with_two_courts(() => {
    // Both courts are now polled once a minute, in step.
    write_config([court_entry("county", 60), court_entry("federal", 60)])
    move_into_conflict()
    simulate(only: [], () => {
      watcher = start_command(continuously)
      wait(30s)
      expect watcher.stdout() == conflict

      // Either move alone would resolve the conflict, but together they make it again.
      publish("county", cv1_at("14:00"))
      publish("federal", [hearing_at("15:10", "CR-2", length: 50m, building: "Annex")])
      wait(1m)
      output = watcher.stdout()
      expect output.count("RESCHEDULED") == 2 and output.count("CONFLICT") == 2
      expect output.ends_with(
        conflict.replace("09:50-10:50", "14:00-15:00").replace("11:00-12:00", "15:10-16:00")
      )
      watcher.signal(:term)
    })
  })
}

test "a watcher that's killed during each request stays within the limits" {
  with_two_courts(() => {
    set_peer("county", :slow(900ms))
    for _ in 0..200 {
      watcher = start_command(continuously)
      wait(500ms)
      watcher.signal(:kill)
      _ = watcher.wait_for_exit(1s)
    }

    expect statuses("county").size == 2
  })
}

test "a move that can't be printed isn't stored" {
  with_two_courts(() => {
    watcher = start_command(continuously)
    wait(1s)
    watcher.close_output()
    move_into_conflict()
    expect watcher.wait_for_exit(1m) == 3
    expect run_command(once) == CommandResult { stdout: rescheduled + conflict }
  })
}

test "no request is sent unless it can be noted" {
  with_two_courts(() => {
    _ = run_command(once)
    set_disk_fault(:full)
    expect run_command(once).exit_code == 3 and Peers.visits.size == 2
  })
}

test "no request is sent once a slow disk has used up the time that its note allows" {
  with_two_courts(() => {
    _ = run_command(once)
    set_disk_fault(:slow(31s))
    watcher = start_command(once)
    expect watcher.wait_for_exit(1h) == 1 and Peers.visits.size == 2
  })
}

test "a clock that's set back between runs neither stops the polling nor breaks a limit" {
  with_two_courts(() => {
    for _ in 0..4 {
      expect run_command(once) == CommandResult {}
      move_clock(-240h)
    }

    expect statuses("county") == [200, 304, 304, 304]
  })
}

// Each court then gets one request in this many seconds.
fn limit_courts_to_one_in(seconds: Int) {
  limit = RequestLimit { requests: 1, per_seconds: seconds }
  write_config([court_entry("county", 5, limit), court_entry("federal", 60, limit)])
}

test "single passes go on checking a court with a long spacing after the clock is set back" {
  with_two_courts(() => {
    limit_courts_to_one_in(300)
    _ = run_command(once)
    move_clock(-240h)
    move_into_conflict()
    _ = run_command(once)
    wait(1h)
    expect run_command(once) == CommandResult { stdout: rescheduled + conflict }
  })
}

type Spacing = Int where 1 <= it <= 20         // in minutes
type Setback = Int where 0 <= it <= 5_000_000  // in minutes

test "however the clock is set back, regular passes check a court soon and within its limit" (
  spacing: Spacing,
  setbacks: [Setback; 3],
) {
  set_time_limit(120s)
  with_two_courts(() => {
    limit_courts_to_one_in(spacing * 60)
    _ = run_command(once)
    for setback in setbacks {
      move_clock(-1m * setback)
      visits_before = statuses("county").size

      // The passes are five minutes apart, and go on for a little over twice the spacing.
      for _ in 0..spacing * 2 / 5 + 3 {
        _ = run_command(once)
        wait(5m)
      }

      expect statuses("county").size > visits_before
    }

    times = Peers.visits.filter(visit => visit.court == "county").map(visit => visit.at)
    for i in 1..times.size { expect times[i] - times[i - 1] > 1m * spacing }
  })
}

test "a clock that's behind for one pass, as after a boot, doesn't shorten the wait" {
  with_two_courts(() => {
    limit_courts_to_one_in(3600)
    _ = run_command(once)
    move_clock(-240h)
    expect run_command(once).exit_code == 1
    move_clock(240h)
    expect run_command(once).exit_code == 1 and statuses("county") == [200]
    wait(1h)
    expect run_command(once) == CommandResult {}
  })
}

test "a clock that jumps during a run doesn't change the pace" {
  jump = each(1h, -1h)
  with_two_courts(() => {
    watcher = start_command(continuously)
    for _ in 0..10 {
      wait(7s)
      move_clock(jump)
    }

    expect statuses("county").size == 4 and statuses("federal").size == 2
    watcher.signal(:term)
  })
}
