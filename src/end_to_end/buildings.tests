// Buildings that share a name.
import server/scenarios { CommandResult, Peers, run_command, start_command, wait, write_file }
import ./harness {
  Courts, continuously, court_entry, cv1_at, hearing_at, move_into_conflict, once, output_when_down,
  publish, stored_court, with_firm, with_two_courts, write_config,
}
import ./lines { ambiguous, at_nine, conflict }

with scenarios, Peers = Courts {}

test "two courts' buildings that share a name can be told apart" {
  with_two_courts(() => {
    move_into_conflict()
    publish("federal", [hearing_at("11:00", "CR-2")])
    expect run_command(once) == CommandResult { stdout: ambiguous }

    federal = court_entry("federal", 60, buildings: [("Main", "Annex")])
    write_config([court_entry("county"), federal])
    expect run_command(once) == CommandResult { stdout: conflict }
  })
}

test "a name that two courts use is pointed out" {
  with_firm(() => {
    federal = stored_court("federal", [hearing_at("10:00", "CR-7")])
    write_config([federal, stored_court("county", cv1_at("09:00"))])
    expect output_when_down() == ambiguous
  })
}

test "a name isn't pointed out if the config gives it for each court where the firm is due" {
  with_firm(() => {
    others = [
      hearing_at("09:00", "CR-6", day: "2020-03-04"),
      hearing_at("09:00", "CR-7", ["NY-2002"]),
    ]
    write_config([
      stored_court("county", cv1_at("09:00"), [("Main", "Main")]),
      stored_court(
        "family",
        [hearing_at("10:00", "FA-3", building: "Courthouse")],
        [("Courthouse", "Main")],
      ),
      stored_court("federal", others),
    ])
    expect output_when_down() == ""
  })
}

test "a name isn't pointed out once one court's building is renamed" {
  with_firm(() => {
    write_file("travel.csv", "from,to,minutes\nCounty Main,Main,25\n")
    write_config([
      stored_court("county", cv1_at("09:00"), [("Main", "County Main")]),
      stored_court("federal", [hearing_at("10:00", "CR-7")]),
    ])
    expect output_when_down()
      == "CONFLICT Ada Lin: county CV-1 hearing 1 (2099-03-04 09:00-10:00 UTC, County Main room 4) "
        + "and federal CR-7 hearing 1 (2099-03-04 10:00-11:00 UTC, Main room 4): "
        + "0 min apart, but travel takes 25 min\n"
  })
}

test "shared names come in order, before the conflicts, whichever attorneys are due there" {
  with_firm(() => {
    county = [
      hearing_at("09:00", "CV-1"),
      hearing_at("09:00", "CV-2", ["NY-1002"], "2099-03-06", building: "Annex"),
    ]
    federal = [
      hearing_at("09:00", "CR-7", ["NY-1002"], "2099-03-09"),
      hearing_at("09:00", "CR-8", day: "2099-03-10", building: "Annex"),
    ]
    write_config([
      stored_court("federal", federal),
      stored_court("county", county, [("Main", "Main")]),
      stored_court(
        "family",
        [hearing_at("09:30", "FA-3", building: "Courthouse")],
        [("Courthouse", "Main")],
      ),
    ])
    expect output_when_down()
      == "AMBIGUOUS building Annex (county, federal): taken to be one building\n"
        + "AMBIGUOUS building Main (county, family, federal): taken to be one building\n"
        + "CONFLICT Ada Lin: county CV-1 hearing 1 {at_nine} "
        + "and family FA-3 hearing 1 (2099-03-04 09:30-10:30 UTC, Main room 4): they overlap\n"
  })
}

test "a running watcher points out a shared name once, even if it goes and comes back" {
  with_two_courts(() => {
    watcher = start_command(continuously)
    for building in ["Main", "Annex", "Main"] {
      publish("federal", [hearing_at("11:00", "CR-2", building: building)])
      wait(3m)
    }

    output = watcher.stdout()
    expect output.starts_with(ambiguous) and output.count("AMBIGUOUS") == 1
    expect output.count("RESCHEDULED") == 2
    watcher.signal(:term)
  })
}
