// Bar numbers that a court spells another way than the config does.
import server/scenarios { CommandResult, Peers, run_command }
import ./harness {
  AttorneyEntry, Courts, ada, after_first_calendar, bo, bo_for_cv1, court_entry, covered,
  hearing_at, once, output_when_down, publish, publish_entries, spoiled, stored_court, with_firm,
  write_config, write_cover,
}
import ./lines { ada_overlaps, bo_covers_cv1, unread }

with scenarios, Peers = Courts {}

test "a bar number that's spelled another way doesn't hide a conflict" {
  bar_numbers: List<Text> = each(["NY-1001", "SDNY-77"], ["NY-1001", "NY 001001", "SDNY-77"])
  with_firm(() => {
    county = [
      hearing_at("09:00", "CV-1"),
      hearing_at("09:30", "CV-2", ["NY-01001"]),
      hearing_at("13:00", "CV-3", ["NY 1001"]),
      hearing_at("13:30", "CV-4", ["ny1001"]),
      hearing_at("09:00", "CV-5", ["NY-10010"]),
      hearing_at("09:00", "CV-6", ["1001"]),
      hearing_at("09:00", "CV-7", ["NY-101"]),
    ]
    write_config([stored_court("county", county)], [AttorneyEntry { ..ada, bar_numbers }, bo])
    expect output_when_down()
      == ada_overlaps
        + "CONFLICT Ada Lin: county CV-3 hearing 1 (2099-03-04 13:00-14:00 UTC, Main room 4) "
        + "and county CV-4 hearing 1 (2099-03-04 13:30-14:30 UTC, Main room 4): they overlap\n"
  })
}

test "a bar number that's respelled is no news, and its cover still holds" {
  after_first_calendar(() => {
    write_cover([bo_for_cv1])
    publish("county", [hearing_at("09:00", "CV-1", ["ny 01001"])])
    expect run_command(once + covered) == CommandResult { stdout: bo_covers_cv1 }
  })
}

test "a bar number that's spelled another way doesn't hide a faulty hearing" {
  with_firm(() => {
    publish_entries([spoiled(hearing_at("09:00", "CV-1", ["NY-01001"]), "room")])
    pass = run_command(once)
    expect pass.exit_code == 1 and pass.stderr.starts_with(unread)
  })
}

test "a bar number can't be two attorneys', however it's spelled" {
  with_firm(() => {
    publish("county", [])
    write_config([court_entry("county")], [ada, AttorneyEntry { ..bo, bar_numbers: ["NY 01001"] }])
    pass = run_command(once)
    expect pass.exit_code == 2 and pass.stdout == "" and Peers.visits.is_empty()
    expect pass.stderr.contains("twice")
  })
}
