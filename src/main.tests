// These tests run the real main against two fake courts, on a simulated disk, network and clock.
import tasks
import server/scenarios {
  CommandResult, Peers, move_clock, run_command, set_disk_fault, set_peer, start_command, wait,
}
import ./end_to_end/harness {
  Courts, RequestLimit, after_first_calendar, bo_for_cv1, continuously, court_entry, covered,
  cv1_at, hearing_at, move_into_conflict, once, only, pass_on, publish, statuses, with_firm,
  with_two_courts, write_config, write_cover,
}
import ./end_to_end/lines {
  ada_added, ada_dropped, ada_moved, at_nine, at_two, bo_covers_cv1, conflict, rescheduled,
  too_soon,
}

with scenarios, Peers = Courts {}

// ## While no court may be asked

// In tens of seconds. Five more keep it clear of two minutes exactly.
type RetryAfter = Int where 3 <= it <= 30

test "a watcher says once if a first turn is over two minutes off, and takes it when it comes" (
  retry_after: RetryAfter,
  is_polled_seldom: Bool,
) {
  set_time_limit(120s)
  seconds = retry_after * 10 + 5
  with_firm(() => {
    write_config([court_entry("county", if is_polled_seldom { 3600 } else { 10 })])
    Peers.busy["county"] = seconds
    _ = run_command(once)

    watcher = start_command(continuously)
    said = if seconds > 120 { too_soon } else { "" }
    wait(1s)
    expect watcher.stderr() == said
    wait(1s * (seconds - 3))
    expect watcher.stderr() == said and statuses("county") == [429]
    wait(4s)
    expect statuses("county") == [429, 429]

    // The wait for a later turn follows a line of its own, which says why.
    wait(1s * seconds)
    expect watcher.stderr().count("too soon") == said.lines().size
    watcher.signal(:term)
  })
}

// ## Failures

// Each story makes at least four requests to a court, so that the fake can see a broken limit.
test "whatever fails, the move is reported and the limits hold" {
  set_time_limit(120s)
  with_two_courts(() => {
    _ = run_command(once)
    move_into_conflict()

    // A clock that jumps forward between two runs looks just like time that has passed. The other
    // jumps have their own tests below.
    faulty = simulate(except: [:clock_jump], () => run_command(once))

    retried = run_command(once)
    expect faulty.stdout.contains(rescheduled) or retried.stdout.contains(rescheduled)
    expect retried.exit_code == 0 and retried.stdout.ends_with(conflict)
    expect run_command(once) == CommandResult { stdout: conflict }
  })
}

test "whatever fails, an attorney is told of being put on or taken off a hearing" {
  set_time_limit(120s)
  after_first_calendar(() => {
    publish("county", [hearing_at("14:00", "CV-2")])
    faulty = simulate(except: [:clock_jump], () => run_command(once))

    news = ada_dropped + ada_added.replace("CV-1", "CV-2")
    retried = run_command(once)
    expect retried == CommandResult { stdout: news }
      or (faulty.stdout == news and retried == CommandResult {})
    expect run_command(once) == CommandResult {}
  })
}

test "whatever fails, a colleague is told of a move" {
  set_time_limit(120s)
  after_first_calendar(() => {
    write_cover([bo_for_cv1])
    publish("county", cv1_at("14:00"))
    faulty = simulate(except: [:clock_jump], () => run_command(once + covered))

    output = faulty.stdout + run_command(once + covered).stdout
    expect output.contains(ada_moved + ada_moved.replace("Ada Lin", "Bo Park"))
    expect output.ends_with(bo_covers_cv1.replace(at_nine, at_two))
  })
}

test "a hearing that's back after a kill is added, once its attorney was told it was dropped" {
  after_first_calendar(() => {
    publish("county", [])
    set_disk_fault(:slow(1s))
    watcher = start_command(continuously)
    while watcher.stdout() != ada_dropped { wait(100ms) }
    watcher.signal(:kill)
    _ = watcher.wait_for_exit(1m)

    set_disk_fault(:ok)
    expect pass_on(cv1_at("09:00")).stdout.ends_with(ada_added.replace(at_two, at_nine))
  })
}

test "whatever fails, and whatever the court lists next, the attorney's last word is true" {
  set_time_limit(120s)
  during: Str? = each(none, "14:00")
  next: Str? = each(none, "09:00", "14:00")
  after_first_calendar(() => {
    publish("county", cv1_at(during))
    faulty = simulate(except: [:clock_jump], () => run_command(once))

    output = faulty.stdout + pass_on(cv1_at(next)).stdout
    last_word = output.lines().last() else at_nine
    expect last_word.starts_with("DROPPED") == (next is none)
    if next is some(start) {
      expect last_word.ends_with(if start == "09:00" { at_nine } else { at_two })
    }
  })
}

test "whatever fails in a pass for one attorney, both they and the others are told" {
  set_time_limit(120s)
  name = each("Ada Lin", "Bo Park")
  after_first_calendar(() => {
    // Ada has a line held already when her hearing is given to Bo.
    publish("county", cv1_at("14:00"))
    _ = run_command(once + only("Bo Park"))
    publish("county", [hearing_at("14:00", "CV-1", ["NY-1002"])])
    faulty = simulate(except: [:clock_jump], () => run_command(once + only(name)))
    expect faulty.stdout.lines().all(line => line.contains(name))

    change = "county CV-1 hearing 1 {at_two}: change of attorneys"
    told = (faulty.stdout + run_command(once).stdout).lines().map(line => "{line}\n")
    expect Set.of(told)
      == Set.of([ada_moved, "DROPPED Ada Lin: {change}\n", "ADDED Bo Park: {change}\n"])
    expect told.filter(line => line.contains("Ada Lin")).last() == "DROPPED Ada Lin: {change}\n"
    expect told.all(line => told.count(other => other == line) <= 2)
    expect run_command(once) == CommandResult {}
  })
}

test "a pass for one attorney that finishes an interrupted report holds the others' lines of it" {
  after_first_calendar(() => {
    watcher = start_command(continuously)
    watcher.close_output()
    publish("county", cv1_at("14:00"))
    expect watcher.wait_for_exit(1m) == 3

    publish("county", [])
    expect run_command(once + only("Bo Park")) == CommandResult {}
    expect run_command(once)
      == CommandResult { stdout: ada_moved + ada_dropped.replace(at_nine, at_two) }
  })
}

test "a held line that can't be printed stays held" {
  after_first_calendar(() => {
    publish("county", [])
    _ = run_command(once + only("Bo Park"))
    set_disk_fault(:slow(1s))
    watcher = start_command(once)
    watcher.close_output()
    expect watcher.wait_for_exit(1m) == 3

    set_disk_fault(:ok)
    expect run_command(once) == CommandResult { stdout: ada_dropped }
  })
}

test "passes that start together stay within the limits" {
  with_two_courts(() => {
    move_into_conflict()
    passes = simulate(only: [], () => tasks.map_index(4, _ => run_command(once)))
    expect passes.any(pass => pass.exit_code == 0)
    for pass in passes {
      expect pass == CommandResult { stdout: conflict } or pass.stderr.contains("another watcher")
    }
  })
}

test "a watcher that's killed during each request stays within the limits" {
  with_two_courts(() => {
    set_peer("county", :slow(900ms))
    for _ in 0..200 {
      watcher = start_command(continuously)
      wait(500ms)
      watcher.signal(:kill)
      _ = watcher.wait_for_exit(1s)
    }

    expect statuses("county").size == 2
  })
}

test "a move that can't be printed isn't stored" {
  with_two_courts(() => {
    watcher = start_command(continuously)
    wait(1s)
    watcher.close_output()
    move_into_conflict()
    expect watcher.wait_for_exit(1m) == 3
    expect run_command(once) == CommandResult { stdout: rescheduled + conflict }
  })
}

test "no request is sent unless it can be noted" {
  with_two_courts(() => {
    _ = run_command(once)
    set_disk_fault(:full)
    expect run_command(once).exit_code == 3 and Peers.visits.size == 2
  })
}

test "no request is sent once a slow disk has used up the time that its note allows" {
  with_two_courts(() => {
    _ = run_command(once)
    set_disk_fault(:slow(31s))
    watcher = start_command(once)
    expect watcher.wait_for_exit(1h) == 1 and Peers.visits.size == 2
  })
}

test "a clock that's set back between runs neither stops the polling nor breaks a limit" {
  with_two_courts(() => {
    for _ in 0..4 {
      expect run_command(once) == CommandResult {}
      move_clock(-240h)
    }

    expect statuses("county") == [200, 304, 304, 304]
  })
}

// Each court then gets one request in this many seconds.
fn limit_courts_to_one_in(seconds: Int) {
  limit = RequestLimit { requests: 1, per_seconds: seconds }
  write_config([court_entry("county", 5, limit), court_entry("federal", 60, limit)])
}

test "single passes go on checking a court with a long spacing after the clock is set back" {
  with_two_courts(() => {
    limit_courts_to_one_in(300)
    _ = run_command(once)
    move_clock(-240h)
    move_into_conflict()
    _ = run_command(once)
    wait(1h)
    expect run_command(once) == CommandResult { stdout: rescheduled + conflict }
  })
}

type Spacing = Int where 1 <= it <= 20         // in minutes
type Setback = Int where 0 <= it <= 5_000_000  // in minutes

test "however the clock is set back, regular passes check a court soon and within its limit" (
  spacing: Spacing,
  setbacks: [Setback; 3],
) {
  set_time_limit(120s)
  with_two_courts(() => {
    limit_courts_to_one_in(spacing * 60)
    _ = run_command(once)
    for setback in setbacks {
      move_clock(-1m * setback)
      visits_before = statuses("county").size

      // The passes are five minutes apart, and go on for a little over twice the spacing.
      for _ in 0..spacing * 2 / 5 + 3 {
        _ = run_command(once)
        wait(5m)
      }

      expect statuses("county").size > visits_before
    }

    times = Peers.visits.filter(visit => visit.court == "county").map(visit => visit.at)
    for i in 1..times.size { expect times[i] - times[i - 1] > 1m * spacing }
  })
}

test "a clock that's behind for one pass, as after a boot, doesn't shorten the wait" {
  with_two_courts(() => {
    limit_courts_to_one_in(3600)
    _ = run_command(once)
    move_clock(-240h)
    expect run_command(once).exit_code == 1
    move_clock(240h)
    expect run_command(once).exit_code == 1 and statuses("county") == [200]
    wait(1h)
    expect run_command(once) == CommandResult {}
  })
}

test "a clock that jumps during a run doesn't change the pace" {
  jump = each(1h, -1h)
  with_two_courts(() => {
    watcher = start_command(continuously)
    for _ in 0..10 {
      wait(7s)
      move_clock(jump)
    }

    expect statuses("county").size == 4 and statuses("federal").size == 2
    watcher.signal(:term)
  })
}
