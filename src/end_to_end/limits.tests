// No court gets more requests than its limit. The fake courts check that at every request.
import tasks
import server/scenarios {
  CommandResult, Peers, move_clock, run_command, set_disk_fault, set_peer, start_command, wait,
  write_file,
}
import ./harness {
  Courts, RequestLimit, continuously, court_entry, hearing_at, move_into_conflict, once, statuses,
  store_calendar, with_firm, with_two_courts, write_config,
}
import ./lines { ada_overlaps, conflict, rescheduled, too_soon }

with scenarios, Peers = Courts {}

// ## Restarts and failures

test "passes that start together stay within the limits" {
  with_two_courts(() => {
    move_into_conflict()
    passes = simulate(only: [], () => tasks.map_index(4, _ => run_command(once)))
    expect passes.any(pass => pass.exit_code == 0)
    for pass in passes {
      expect pass == CommandResult { stdout: conflict } or pass.stderr.contains("another watcher")
    }
  })
}

test "a watcher that's killed during each request stays within the limits" {
  with_two_courts(() => {
    set_peer("county", :slow(900ms))
    for _ in 0..200 {
      watcher = start_command(continuously)
      wait(500ms)
      watcher.signal(:kill)
      _ = watcher.wait_for_exit(1s)
    }

    expect statuses("county").size == 2
  })
}

test "no request is sent unless it can be noted" {
  with_two_courts(() => {
    _ = run_command(once)
    set_disk_fault(:full)
    expect run_command(once).exit_code == 3 and Peers.visits.size == 2
  })
}

test "no request is sent once a slow disk has used up the time that its note allows" {
  with_two_courts(() => {
    _ = run_command(once)
    set_disk_fault(:slow(31s))
    watcher = start_command(once)
    expect watcher.wait_for_exit(1h) == 1 and Peers.visits.size == 2
  })
}

// In tens of seconds. Five more keep it clear of two minutes exactly.
type RetryAfter = Int where 3 <= it <= 30

test "a watcher says once if a first turn is over two minutes off, and takes it when it comes" (
  retry_after: RetryAfter,
  is_polled_seldom: Bool,
) {
  set_time_limit(120s)
  seconds = retry_after * 10 + 5
  with_firm(() => {
    write_config([court_entry("county", if is_polled_seldom { 3600 } else { 10 })])
    Peers.busy["county"] = seconds
    _ = run_command(once)

    watcher = start_command(continuously)
    said = if seconds > 120 { too_soon } else { "" }
    wait(1s)
    expect watcher.stderr() == said
    wait(1s * (seconds - 3))
    expect watcher.stderr() == said and statuses("county") == [429]
    wait(4s)
    expect statuses("county") == [429, 429]

    // The wait for a later turn follows a line of its own, which says why.
    wait(1s * seconds)
    expect watcher.stderr().count("too soon") == said.lines().size
    watcher.signal(:term)
  })
}

// ## A clock that jumps

// Each court then gets one request in this many seconds.
fn limit_courts_to_one_in(seconds: Int) {
  limit = RequestLimit { requests: 1, per_seconds: seconds }
  write_config([court_entry("county", 5, limit), court_entry("federal", 60, limit)])
}

test "a clock that's set back between runs neither stops the polling nor breaks a limit" {
  with_two_courts(() => {
    for _ in 0..4 {
      expect run_command(once) == CommandResult {}
      move_clock(-240h)
    }

    expect statuses("county") == [200, 304, 304, 304]
  })
}

test "single passes go on checking a court with a long spacing after the clock is set back" {
  with_two_courts(() => {
    limit_courts_to_one_in(300)
    _ = run_command(once)
    move_clock(-240h)
    move_into_conflict()
    _ = run_command(once)
    wait(1h)
    expect run_command(once) == CommandResult { stdout: rescheduled + conflict }
  })
}

type Spacing = Int where 1 <= it <= 20         // in minutes
type Setback = Int where 0 <= it <= 5_000_000  // in minutes

test "however the clock is set back, regular passes check a court soon and within its limit" (
  spacing: Spacing,
  setbacks: [Setback; 3],
) {
  set_time_limit(120s)
  with_two_courts(() => {
    limit_courts_to_one_in(spacing * 60)
    _ = run_command(once)
    for setback in setbacks {
      move_clock(-1m * setback)
      visits_before = statuses("county").size

      // The passes are five minutes apart, and go on for a little over twice the spacing.
      for _ in 0..spacing * 2 / 5 + 3 {
        _ = run_command(once)
        wait(5m)
      }

      expect statuses("county").size > visits_before
    }

    times = Peers.visits.filter(visit => visit.court == "county").map(visit => visit.at)
    for i in 1..times.size { expect times[i] - times[i - 1] > 1m * spacing }
  })
}

test "a clock that's behind for one pass, as after a boot, doesn't shorten the wait" {
  with_two_courts(() => {
    limit_courts_to_one_in(3600)
    _ = run_command(once)
    move_clock(-240h)
    expect run_command(once).exit_code == 1
    move_clock(240h)
    expect run_command(once).exit_code == 1 and statuses("county") == [200]
    wait(1h)
    expect run_command(once) == CommandResult {}
  })
}

test "a clock that jumps during a run doesn't change the pace" {
  jump = each(1h, -1h)
  with_two_courts(() => {
    watcher = start_command(continuously)
    for _ in 0..10 {
      wait(7s)
      move_clock(jump)
    }

    expect statuses("county").size == 4 and statuses("federal").size == 2
    watcher.signal(:term)
  })
}

test "a court's wait of a day holds even if its note is dated far ahead of the clock" {
  with_firm(() => {
    store_calendar("county", [hearing_at("09:00", "CV-1"), hearing_at("09:30", "CV-2")])
    note = `{"noted_at": "2099-01-01T00:00:00.000Z", "arrives_within": 0, "retry_after": 86400}`
    write_file("state/county.request.json", note)
    expect run_command(once)
      == CommandResult { exit_code: 1, stdout: ada_overlaps, stderr: too_soon }
    expect Peers.visits.is_empty()
  })
}
