// A single pass asks each court once, and makes do with the stored calendar if it can't.
import server/scenarios { CommandResult, Peers, read_file, run_command, set_peer }
import ./harness {
  Courts, RequestLimit, court_entry, move_into_conflict, once, publish_body, statuses,
  with_two_courts, write_config,
}
import ./lines { conflict, rescheduled }

with scenarios, Peers = Courts {}

test "a move is reported once, and its conflict for as long as it stands" {
  with_two_courts(() => {
    expect run_command(once) == CommandResult {}
    move_into_conflict()
    expect run_command(once) == CommandResult { stdout: rescheduled + conflict }
    expect run_command(once) == CommandResult { stdout: conflict }
    expect statuses("county") == [200, 200, 304] and statuses("federal") == [200, 304, 304]
  })
}

test "a not-modified reply leaves the stored calendar as it was" {
  with_two_courts(() => {
    _ = run_command(once)
    stored = read_file("state/county.calendar.json")
    expect run_command(once) == CommandResult {} and statuses("county") == [200, 304]
    expect stored is not none and read_file("state/county.calendar.json") == stored
  })
}

test "a court that fails keeps its last calendar, and the others are still checked" {
  with_two_courts(() => {
    _ = run_command(once)
    move_into_conflict()
    match each(0..4) {
      0 => set_peer("federal", :status(500))
      1 => set_peer("federal", :down)
      2 => set_peer("federal", :stall)
      else => publish_body("federal", "<html>")
    }

    pass = run_command(once)
    expect pass.exit_code == 1 and pass.stdout == rescheduled + conflict
    expect pass.stderr.starts_with("docket-watch: federal wasn't checked: ")
  })
}

test "a court whose turn is far off is left unchecked, and its calendar still counts" {
  with_two_courts(() => {
    move_into_conflict()
    _ = run_command(once)
    strict = RequestLimit { requests: 3, per_seconds: 600 }
    write_config([court_entry("county"), court_entry("federal", 60, strict)])
    expect run_command(once) == CommandResult {
      exit_code: 1,
      stdout: conflict,
      stderr: "docket-watch: federal wasn't checked: it's too soon for another request\n",
    }

    expect statuses("county") == [200, 304] and statuses("federal") == [200]
  })
}
