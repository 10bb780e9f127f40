// What stops the watcher from starting: a bad file, a repeated option or another watcher.
import server/scenarios { CommandResult, Peers, run_command, start_command, wait, write_file }
import ../samples { cover_header }
import ./harness {
  Courts, after_first_calendar, all_four, bo_for_cr7, continuously, court_entry, covered,
  cy_for_cr7, hearing_at, once, only, store_calendar, suggesting, with_cv1_covered, with_firm,
  with_two_courts, write_config, write_cover,
}

with scenarios, Peers = Courts {}

test "a bad file stops the watcher before it sends anything" {
  (file, text, message) = each(
    ("config.json", `{"attorneys": [], "courts": [], "cuorts": []}`, "the config: "),
    ("travel.csv", "from,to,minutes\nMain,Main,5", "the time within Main has to be 0"),
    ("state/county.request.json", "\{", `"county.request.json" in the state folder is damaged`),
    ("state/county.held.json", "\{", `"county.held.json" in the state folder is damaged`),
  )
  with_two_courts(() => {
    write_file(file, text)
    pass = run_command(once)
    expect pass.exit_code == 2 and pass.stderr.contains(message) and Peers.visits.is_empty()
  })
}

test "a bad file stops the watcher before it prints a conflict that's stored" {
  (file, text, message) = each(
    ("state/county.held.json", `{"lines": [`, "damaged"),
    ("travel.csv", "from,to,minutes\nMain,Annex,20\nAnnex,Main,25\n", "two different times"),
  )
  with_firm(() => {
    store_calendar("county", [hearing_at("09:00", "CV-1"), hearing_at("09:30", "CV-2")])
    write_file(file, text)
    pass = run_command(once)
    expect pass.exit_code == 2 and pass.stdout == "" and pass.stderr.contains(message)
  })
}

test "a cover file that's faulty or missing stops the watcher from starting" {
  (is_there, command) = (each(true, false), each(once, continuously))
  with_firm(() => {
    write_config([court_entry("federal", 300)], all_four)
    if is_there { write_cover([bo_for_cr7, cy_for_cr7]) }
    pass = run_command(command + covered)
    expect pass.exit_code == 2 and pass.stdout == "" and Peers.visits.is_empty()
    expect pass.stderr.starts_with("docket-watch: the cover file: ")
    expect pass.stderr.contains(if is_there { "as an earlier row" } else { "no such file" })
  })
}

test "an option that's given twice is refused, and no court is polled" {
  (option, more) = each(
    ("--attorney", only("Ada Lin") + only("Bo Park")),
    ("--attorney", only("Ada Lin") + only("Ada Lin")),
    ("--cover", covered + " --cover more.csv"),
    ("--config", " --config config.json"),
    ("--travel", " --travel=travel.csv"),
    ("--state", " --state other"),
  )
  with_cv1_covered(() => {
    write_file("more.csv", cover_header)
    pass = run_command(once + more)
    expect pass.exit_code == 2 and pass.stdout == "" and Peers.visits.is_empty()
    expect pass.stderr.contains("{option} was given twice")
  })
}

test "a flag may be given twice, since that loses nothing" {
  after_first_calendar(() => {
    expect run_command(once + " --once" + suggesting + suggesting) == CommandResult {}
  })
}

test "a second watcher is refused" {
  with_two_courts(() => {
    watcher = start_command(continuously)
    wait(1s)
    expect run_command(once) == CommandResult {
      exit_code: 2,
      stderr: "docket-watch: another watcher is using the state folder\n",
    }

    watcher.signal(:term)
  })
}
