// No line is lost to a kill, a power cut, a failing disk or output that can't be written.
import json
import server/scenarios {
  CommandResult, Peers, run_command, set_disk_fault, start_command, wait, write_file,
}
import ../calendar { Hearing }
import ./harness {
  Courts, after_first_calendar, bo_for_cv1, continuously, covered, cv1_at, hearing_at,
  move_into_conflict, once, only, output_when_down, pass_on, publish, store_pending, stored_court,
  with_firm, with_two_courts, write_config, write_cover,
}
import ./lines {
  ada_added, ada_dropped, ada_moved, at_nine, at_two, bo_covers_cv1, conflict, rescheduled,
}

with scenarios, Peers = Courts {}

// ## News of a change

// Each story makes at least four requests to a court, so that the fake can see a broken limit.
test "whatever fails, the move is reported and the limits hold" {
  set_time_limit(120s)
  with_two_courts(() => {
    _ = run_command(once)
    move_into_conflict()

    // A clock that jumps forward between two runs looks just like time that has passed. The other
    // jumps have their own tests in limits.tests.
    faulty = simulate(except: [:clock_jump], () => run_command(once))

    retried = run_command(once)
    expect faulty.stdout.contains(rescheduled) or retried.stdout.contains(rescheduled)
    expect retried.exit_code == 0 and retried.stdout.ends_with(conflict)
    expect run_command(once) == CommandResult { stdout: conflict }
  })
}

test "whatever fails, an attorney is told of being put on or taken off a hearing" {
  set_time_limit(120s)
  after_first_calendar(() => {
    publish("county", [hearing_at("14:00", "CV-2")])
    faulty = simulate(except: [:clock_jump], () => run_command(once))

    news = ada_dropped + ada_added.replace("CV-1", "CV-2")
    retried = run_command(once)
    expect retried == CommandResult { stdout: news }
      or (faulty.stdout == news and retried == CommandResult {})
    expect run_command(once) == CommandResult {}
  })
}

test "whatever fails, a colleague is told of a move" {
  set_time_limit(120s)
  after_first_calendar(() => {
    write_cover([bo_for_cv1])
    publish("county", cv1_at("14:00"))
    faulty = simulate(except: [:clock_jump], () => run_command(once + covered))

    output = faulty.stdout + run_command(once + covered).stdout
    expect output.contains(ada_moved + ada_moved.replace("Ada Lin", "Bo Park"))
    expect output.ends_with(bo_covers_cv1.replace(at_nine, at_two))
  })
}

test "a hearing that's back after a kill is added, once its attorney was told it was dropped" {
  after_first_calendar(() => {
    publish("county", [])
    set_disk_fault(:slow(1s))
    watcher = start_command(continuously)
    while watcher.stdout() != ada_dropped { wait(100ms) }
    watcher.signal(:kill)
    _ = watcher.wait_for_exit(1m)

    set_disk_fault(:ok)
    expect pass_on(cv1_at("09:00")).stdout.ends_with(ada_added.replace(at_two, at_nine))
  })
}

test "whatever fails, and whatever the court lists next, the attorney's last word is true" {
  set_time_limit(120s)
  during: Str? = each(none, "14:00")
  next: Str? = each(none, "09:00", "14:00")
  after_first_calendar(() => {
    publish("county", cv1_at(during))
    faulty = simulate(except: [:clock_jump], () => run_command(once))

    output = faulty.stdout + pass_on(cv1_at(next)).stdout
    last_word = output.lines().last() else at_nine
    expect last_word.starts_with("DROPPED") == (next is none)
    if next is some(start) {
      expect last_word.ends_with(if start == "09:00" { at_nine } else { at_two })
    }
  })
}

test "a move that can't be printed isn't stored" {
  with_two_courts(() => {
    watcher = start_command(continuously)
    wait(1s)
    watcher.close_output()
    move_into_conflict()
    expect watcher.wait_for_exit(1m) == 3
    expect run_command(once) == CommandResult { stdout: rescheduled + conflict }
  })
}

// ## Held lines

test "whatever fails in a pass for one attorney, both they and the others are told" {
  set_time_limit(120s)
  name = each("Ada Lin", "Bo Park")
  after_first_calendar(() => {
    // Ada has a line held already when her hearing is given to Bo.
    publish("county", cv1_at("14:00"))
    _ = run_command(once + only("Bo Park"))
    publish("county", [hearing_at("14:00", "CV-1", ["NY-1002"])])
    faulty = simulate(except: [:clock_jump], () => run_command(once + only(name)))
    expect faulty.stdout.lines().all(line => line.contains(name))

    change = "county CV-1 hearing 1 {at_two}: change of attorneys"
    told = (faulty.stdout + run_command(once).stdout).lines().map(line => "{line}\n")
    expect Set.of(told)
      == Set.of([ada_moved, "DROPPED Ada Lin: {change}\n", "ADDED Bo Park: {change}\n"])
    expect told.filter(line => line.contains("Ada Lin")).last() == "DROPPED Ada Lin: {change}\n"
    expect told.all(line => told.count(other => other == line) <= 2)
    expect run_command(once) == CommandResult {}
  })
}

test "a pass for one attorney that finishes an interrupted report holds the others' lines of it" {
  after_first_calendar(() => {
    watcher = start_command(continuously)
    watcher.close_output()
    publish("county", cv1_at("14:00"))
    expect watcher.wait_for_exit(1m) == 3

    publish("county", [])
    expect run_command(once + only("Bo Park")) == CommandResult {}
    expect run_command(once)
      == CommandResult { stdout: ada_moved + ada_dropped.replace(at_nine, at_two) }
  })
}

test "a held line that can't be printed stays held" {
  after_first_calendar(() => {
    publish("county", [])
    _ = run_command(once + only("Bo Park"))
    set_disk_fault(:slow(1s))
    watcher = start_command(once)
    watcher.close_output()
    expect watcher.wait_for_exit(1m) == 3

    set_disk_fault(:ok)
    expect run_command(once) == CommandResult { stdout: ada_dropped }
  })
}

test "a pending calendar is reported to one attorney, and then to the rest, while its court is down" {
  with_firm(() => {
    cv2 = hearing_at("09:00", "CV-2", day: "2099-03-05")
    cv3 = hearing_at("09:00", "CV-3", ["NY-1002"], day: "2099-03-06")
    write_config([stored_court("county", [hearing_at("09:00", "CV-1"), cv2, cv3])])
    store_pending("county", [
      Hearing { ..hearing_at("14:00", "CV-2", day: "2099-03-05"), id: "2" },
      Hearing { ..cv3, end: cv3.end + 1h },
      hearing_at("09:00", "CV-1", room: "5"),
    ])
    expect output_when_down(only("Bo Park"))
      == "RESCHEDULED Bo Park: county CV-3 hearing 1 moved from "
        + "(2099-03-06 09:00-10:00 UTC, Main room 4) to (2099-03-06 09:00-11:00 UTC, Main room 4)\n"
    expect output_when_down()
      == ada_moved.replace(at_two, "(2099-03-04 09:00-10:00 UTC, Main room 5)")
        + "DROPPED Ada Lin: county CV-2 hearing 1 (2099-03-05 09:00-10:00 UTC, Main room 4)\n"
        + "ADDED Ada Lin: county CV-2 hearing 2 (2099-03-05 14:00-15:00 UTC, Main room 4)\n"
  })
}

test "held lines come before a pending calendar's, as first worded, even for someone who has left" {
  with_firm(() => {
    write_config([stored_court("county", cv1_at("09:00"))])
    store_pending("county", [])
    for_di = "DROPPED Di Roy: county CV-9 hearing 1 (2099-03-02 09:00-10:00 EST, Main room 4)\n"
    for_ada = "ADDED Ada Lin: county CV-1 hearing 1 (2099-03-04 04:00-05:00 EST, Main room 4)\n"
    held = [
      json.object().text("attorney", "Di Roy").text("text", for_di).finish(),
      json.object().text("attorney", "Ada Lin").text("text", for_ada).finish(),
    ]
    write_file("state/county.held.json", json.object().raw_list("lines", held).finish())
    expect output_when_down() == for_di + for_ada + ada_dropped
  })
}
