// Colleagues who cover a hearing, and who's free to.
import server/scenarios {
  CommandResult, Peers, run_command, set_peer, start_command, wait, write_file,
}
import ./harness {
  Courts, after_first_calendar, all_four, bo_for_cr7, bo_for_cv1, continuously, court_entry,
  covered, cv1_at, cy_for_cr7, hearing_at, once, output_when_down, publish, store_pending,
  stored_court, suggesting, with_cv1_covered, with_firm, write_config, write_cover,
}
import ./lines {
  ada_added, ada_adjourned, ada_dropped, ada_in_both, ada_moved, ambiguous, at_nine, at_two,
  bo_covers, bo_covers_cv1, cr7, cv1_lapsed,
}

with scenarios, Peers = Courts {}

// Ada is due in both courts at once. Bo could just get from her federal hearing to his own, Cy
// would be a minute late, and the table has no time to Di's. The courts are down.
fn with_busy_day(scene: fn()) {
  with_firm(() => {
    write_file("travel.csv", "from,to,minutes\nMain,Fed,20\n")
    county = [
      hearing_at("09:00", "CV-1", ["NY-1001", "NY-2002"]),
      hearing_at("10:50", "CV-2", ["NY-1002"], length: 40m),
      hearing_at("10:49", "CV-3", ["NY-1003"], length: 41m),
      hearing_at("14:00", "CV-4", ["NY-1004"], building: "Annex"),
      hearing_at("09:00", "CV-0", day: "2020-03-04"),
    ]
    federal = [hearing_at("09:30", "CR-7", building: "Courthouse")]
    write_config(
      [
        stored_court("county", county),
        stored_court("federal", federal, [("Courthouse", "Fed")]),
        court_entry("family", 300),
      ],
      all_four,
    )
    set_peer("family", :down)
    scene()
  })
}

const cy_covers = "COVERING Cy Doe for Ada Lin: {cr7}\n"

const cy_is_late = "CONFLICT Cy Doe: {cr7} and county CV-3 hearing 1 "
  + "(2099-03-04 10:49-11:30 UTC, Main room 4): 19 min apart, but travel takes 20 min\n"

// ## Who's booked, and who's free

test "cover settles a conflict, and the colleague's day is checked instead" {
  with_busy_day(() => {
    write_cover(["federal, CR-7 ,1,2099-03-04, Ada Lin, Bo Park"])
    expect output_when_down() == ada_in_both
    expect output_when_down(covered) == bo_covers

    write_cover([cy_for_cr7])
    expect output_when_down(covered) == cy_covers + cy_is_late
  })
}

test "each hearing in a conflict gets a line of who's free for it, counting cover" {
  with_busy_day(() => {
    expect output_when_down(suggesting)
      == ada_in_both
        + "FREE for county CV-1 hearing 1: Bo Park, Cy Doe\n"
        + "FREE for federal CR-7 hearing 1: Bo Park\n"

    write_cover(["federal, CR-7 ,1,2099-03-04, Ada Lin, Bo Park"])
    expect output_when_down(covered + suggesting) == bo_covers

    write_cover([cy_for_cr7])
    expect output_when_down(covered + suggesting)
      == cy_covers
        + cy_is_late
        + "FREE for federal CR-7 hearing 1: Bo Park\n"
        + "FREE for county CV-3 hearing 1: Ada Lin\n"
  })
}

test "rows don't chain, their lines come first, and someone who's booked can be free" {
  with_firm(() => {
    federal = [hearing_at("09:30", "CR-7"), hearing_at("08:00", "CR-8", ["NY-1003"], length: 75m)]
    write_config(
      [
        stored_court("county", [hearing_at("09:00", "CV-1", ["NY-1001", "NY-1002", "NY-1004"])]),
        stored_court("federal", federal, [("Courthouse", "Fed")]),
      ],
      all_four,
    )
    write_cover([bo_for_cv1, bo_for_cr7, "federal,CR-7,1,2099-03-04,Bo Park,Cy Doe"])
    expect output_when_down(covered + suggesting)
      == bo_covers_cv1
        + bo_covers.replace("Fed", "Main")
        + "LAPSED Cy Doe for Bo Park: federal CR-7 hearing 1 on 2099-03-04: attorney not listed\n"
        + ambiguous
        + ada_in_both.replace("Ada Lin", "Bo Park").replace("Fed", "Main")
        + "FREE for county CV-1 hearing 1: Ada Lin, Di Roy\n"
        + "FREE for federal CR-7 hearing 1: Ada Lin, Cy Doe\n"
  })
}

// ## Rows that lapse

test "a row that doesn't hold says why, unless it's past or its court has no calendar" {
  with_busy_day(() => {
    write_cover([
      "federal,CR-7,1,2099-03-03,Ada Lin,Bo Park",
      "county,CV-1,2,2099-03-04,Ada Lin,Bo Park",
      "county,CV-2,1,2099-03-04,Ada Lin,Cy Doe",
      "county,CV-1,1,2020-03-04,Ada Lin,Bo Park",
      "county,CV-0,1,2020-03-03,Ada Lin,Cy Doe",
      "county,CV-0,1,2020-03-04,Ada Lin,Bo Park",
      "family,FA-3,1,2099-03-04,Ada Lin,Bo Park",
    ])
    expect output_when_down(covered)
      == "LAPSED Bo Park for Ada Lin: federal CR-7 hearing 1 on 2099-03-03: on another day\n"
        + "LAPSED Bo Park for Ada Lin: county CV-1 hearing 2 on 2099-03-04: not on the calendar\n"
        + "LAPSED Cy Doe for Ada Lin: county CV-2 hearing 1 on 2099-03-04: attorney not listed\n"
        + "LAPSED Bo Park for Ada Lin: county CV-1 hearing 1 on 2020-03-04: on another day\n"
        + ada_in_both
  })
}

test "cover lapses when a past hearing is adjourned" {
  with_firm(() => {
    write_config([stored_court("county", [hearing_at("09:00", "CV-1", day: "2020-01-06")])])
    store_pending("county", cv1_at("09:00"))
    write_cover(["county,CV-1,1,2020-01-06,Ada Lin,Bo Park"])
    expect output_when_down(covered)
      == ada_adjourned
        + ada_adjourned.replace("Ada Lin", "Bo Park")
        + "LAPSED Bo Park for Ada Lin: county CV-1 hearing 1 on 2020-01-06: on another day\n"
  })
}

test "a row with a past date has a line only if its hearing is still to come" {
  with_firm(() => {
    county = [
      hearing_at("09:00", "CV-1"),
      hearing_at("09:00", "CV-2", day: "2020-02-03"),
      hearing_at("09:00", "CV-4", day: "2020-01-06"),
    ]
    write_config([stored_court("county", county)], all_four)
    write_cover([
      "county,CV-1,1,2020-03-04,Ada Lin,Bo Park",
      "county,CV-2,1,2020-01-06,Ada Lin,Bo Park",
      "county,CV-3,1,2020-01-06,Ada Lin,Bo Park",
      "county,CV-4,1,2020-01-06,Ada Lin,Bo Park",
      "county,CV-1,1,2099-03-04,Ada Lin,Cy Doe",
    ])
    expect output_when_down(covered)
      == "LAPSED Bo Park for Ada Lin: county CV-1 hearing 1 on 2020-03-04: on another day\n"
        + bo_covers_cv1.replace("Bo Park", "Cy Doe")
  })
}

// ## Covered hearings that change

test "a colleague is told of a move, for as long as their row holds" {
  with_cv1_covered(() => {
    expect run_command(once + covered) == CommandResult { stdout: bo_covers_cv1 }

    ten = "(2099-03-04 10:00-11:00 UTC, Main room 4)"
    next_ten = "(2099-03-05 10:00-11:00 UTC, Main room 4)"
    next_eleven = "(2099-03-05 11:00-12:00 UTC, Main room 4)"
    for (start, day, names, from, to, status) in [
      ("10:00", "2099-03-04", "Ada Lin,Bo Park", at_nine, ten, bo_covers_cv1.replace(at_nine, ten)),
      ("10:00", "2099-03-05", "Ada Lin,Bo Park", ten, next_ten, "{cv1_lapsed}on another day\n"),
      ("11:00", "2099-03-05", "Ada Lin", next_ten, next_eleven, "{cv1_lapsed}on another day\n"),
    ] {
      publish("county", [hearing_at(start, "CV-1", day: day), hearing_at("09:30", "CV-2")])
      moved = names.split(',')
        .map(name => "RESCHEDULED {name}: county CV-1 hearing 1 moved from {from} to {to}\n")
      expect run_command(once + covered) == CommandResult { stdout: moved.join("") + status }
    }
  })
}

test "a covered hearing is dropped and added for the attorney of record alone" {
  after_first_calendar(() => {
    write_cover([bo_for_cv1])
    publish("county", [])
    expect run_command(once + covered).stdout == "{ada_dropped}{cv1_lapsed}not on the calendar\n"
    publish("county", cv1_at("14:00"))
    expect run_command(once + covered).stdout == ada_added + bo_covers_cv1.replace(at_nine, at_two)
  })
}

test "a running watcher tells a move to a colleague whose row was added since it started" {
  after_first_calendar(() => {
    write_cover([])
    watcher = start_command(continuously + covered)
    wait(1s)
    write_cover([bo_for_cv1])
    wait(30s)
    publish("county", cv1_at("14:00"))
    wait(30s)
    expect watcher.stdout()
      == bo_covers_cv1
        + ada_moved
        + ada_moved.replace("Ada Lin", "Bo Park")
        + bo_covers_cv1.replace(at_nine, at_two)
    watcher.signal(:term)
  })
}

test "courts that change together with the cover file tell the colleague each thing once" {
  with_firm(() => {
    write_config([court_entry("county", 60), court_entry("federal", 60)])
    write_file("travel.csv", "from,to,minutes\nMain,Fed,20\n")
    publish("county", cv1_at("09:00"))
    publish("federal", [hearing_at("11:00", "CR-7", building: "Fed")])
    write_cover([bo_for_cv1])
    simulate(only: [], () => {
      watcher = start_command(continuously + covered + suggesting)
      wait(30s)
      expect watcher.stdout() == bo_covers_cv1

      // Bo is given the federal hearing too, just as the two move together.
      publish("county", cv1_at("14:00"))
      publish("federal", [hearing_at("14:30", "CR-7", building: "Fed")])
      write_cover([bo_for_cv1, bo_for_cr7])
      wait(2m)
      output = watcher.stdout()
      for once_only in [
        ada_moved.replace("Ada Lin", "Bo Park"),
        bo_covers_cv1.replace(at_nine, at_two),
        bo_covers.replace("09:30-10:30", "14:30-15:30"),
        "CONFLICT Bo Park: ",
      ] {
        expect output.count(once_only) == 1
      }

      expect not output.contains("LAPSED") and not output.contains("CONFLICT Ada Lin")
      expect output.ends_with(
        "FREE for county CV-1 hearing 1: Ada Lin\nFREE for federal CR-7 hearing 1: Ada Lin\n"
      )
      watcher.signal(:term)
    })
  })
}
