// A pass that prints one attorney's lines, and holds the others' news.
import tasks
import server/scenarios {
  CommandResult, Peers, read_file, run_command, set_peer, start_command, wait, write_file,
}
import ../calendar { Hearing }
import ./calendar_model { ModelRow, first_of_each, model_news }
import ./harness {
  AttorneyEntry, Courts, ada, after_first_calendar, bo, bo_for_cr7, bo_for_cv1, continuously,
  court_entry, covered, cv1_at, cy, di, hearing_at, once, only, output_when_down, pass_on, publish,
  publish_entries, spoiled, statuses, stored_court, suggesting, with_firm, write_config,
  write_cover,
}
import ./lines {
  ada_added, ada_dropped, ada_in_both, ada_moved, ambiguous, at_nine, at_two, bo_covers,
  bo_covers_cv1, unread,
}

with scenarios, Peers = Courts {}

const namesake_firm: List<AttorneyEntry> = [AttorneyEntry { ..di, name: "Ada Lind" }, cy, ada, bo]

// Ada Lin and Ada Lind each have a conflict. Bo's row holds, and Cy's doesn't. The courts are down.
fn with_two_adas(federal_building: Str, scene: fn()) {
  with_firm(() => {
    write_file("travel.csv", "from,to,minutes\nMain,Fed,20\nAnnex,Fed,30\n")
    county = [
      hearing_at("09:00", "CV-1"),
      hearing_at("13:00", "CV-2", ["NY-1004"]),
      hearing_at("13:30", "CV-3", ["NY-1004"], room: "5"),
      hearing_at("16:00", "CV-4", building: "Annex", room: "B"),
      hearing_at("10:40", "CV-5", ["NY-1002"], length: 50m, room: "6"),
    ]
    federal = [hearing_at("09:30", "CR-7", building: federal_building, room: "2")]
    write_config([stored_court("county", county), stored_court("federal", federal)], namesake_firm)
    write_cover([bo_for_cr7, "county,CV-2,1,2099-03-05,Ada Lind,Cy Doe"])
    scene()
  })
}

const ada_unchecked =
  "UNCHECKED Ada Lin: county CV-1 hearing 1 {at_nine} and county CV-4 hearing 1 "
    + "(2099-03-04 16:00-17:00 UTC, Annex room B): "
    + "360 min apart, and the travel table has no time between these buildings\n"

// ## Whose lines are printed

test "an attorney gets their own findings, and not those of a longer name" {
  with_two_adas("Fed", () => {
    expect output_when_down(only("Ada Lin"))
      == ada_in_both.replace("Fed room 4", "Fed room 2") + ada_unchecked
    expect output_when_down(only("Cy Doe")) == ""
  })
}

test "an attorney gets the FREE lines of their own conflicts, and not those that name them" {
  with_two_adas("Fed", () => {
    expect output_when_down(suggesting + only("Ada Lind"))
      == "CONFLICT Ada Lind: county CV-2 hearing 1 (2099-03-04 13:00-14:00 UTC, Main room 4) "
        + "and county CV-3 hearing 1 (2099-03-04 13:30-14:30 UTC, Main room 5): they overlap\n"
        + "FREE for county CV-2 hearing 1: Bo Park, Cy Doe\n"
        + "FREE for county CV-3 hearing 1: Bo Park, Cy Doe\n"
  })
}

test "a row's line goes to the colleague and the attorney of record, and its conflict to the first" {
  with_two_adas("Fed", () => {
    covering = bo_covers.replace("room 4", "room 2")
    expect output_when_down(covered + suggesting + only("Bo Park"))
      == covering
        + "CONFLICT Bo Park: federal CR-7 hearing 1 (2099-03-04 09:30-10:30 UTC, Fed room 2) "
        + "and county CV-5 hearing 1 (2099-03-04 10:40-11:30 UTC, Main room 6): "
        + "10 min apart, but travel takes 20 min\n"
        + "FREE for federal CR-7 hearing 1: Ada Lind, Cy Doe\n"
        + "FREE for county CV-5 hearing 1: Ada Lind, Cy Doe\n"
    expect output_when_down(covered + suggesting + only("Ada Lin")) == covering + ada_unchecked
  })
}

test "an attorney gets their lapsed row, and every shared building name" {
  with_two_adas("Main", () => {
    expect output_when_down(covered + suggesting + only("Cy Doe"))
      == "LAPSED Cy Doe for Ada Lind: county CV-2 hearing 1 on 2099-03-05: on another day\n"
        + ambiguous
  })
}

test "a hearing that's only unchecked for an attorney gets them no FREE line" {
  with_firm(() => {
    publish("county", [
      hearing_at("09:00", "CV-1", ["NY-1001", "NY-1002"]),
      hearing_at("09:30", "CV-2", ["NY-1002"]),
      hearing_at("16:00", "CV-4", building: "Annex", room: "B"),
    ])
    expect run_command(once + suggesting).stdout.contains("FREE for county CV-1 ")
    expect run_command(once + suggesting + only("Ada Lin"))
      == CommandResult { stdout: ada_unchecked }
  })
}

test "a name that isn't exactly an attorney's is refused, as is --attorney without --once" {
  unknown = "isn't an attorney's name in the config"
  (command, reason) = each(
    (once + only("ada lin"), unknown),
    (once + only("Ada"), unknown),
    (once + only("Ada Lin "), unknown),
    (once + only("NY-1001"), unknown),
    (once + only(""), unknown),
    (continuously + only("Ada Lin"), "needs --once"),
  )
  with_firm(() => {
    pass = run_command(command)
    expect pass.exit_code == 2 and pass.stdout == "" and Peers.visits.is_empty()
    expect pass.stderr.contains("--attorney") and pass.stderr.contains(reason)
  })
}

test "a pass for one attorney still warns of another's hearing that can't be read" {
  with_firm(() => {
    publish_entries([spoiled(hearing_at("09:00", "CV-1"), "room")])
    pass = run_command(once + only("Bo Park"))
    expect pass.exit_code == 1 and pass.stderr.starts_with(unread) and run_command(once) == pass
  })
}

// ## Held lines

test "an attorney is told of their move, once" {
  after_first_calendar(() => {
    publish("county", cv1_at("10:00"))
    expect run_command(once + only("Ada Lin")) == CommandResult {
      stdout: "RESCHEDULED Ada Lin: county CV-1 hearing 1 moved from "
        + "(2099-03-04 09:00-10:00 UTC, Main room 4) to (2099-03-04 10:00-11:00 UTC, Main room 4)\n",
    }

    expect run_command(once) == CommandResult {} and statuses("county") == [200, 200, 304]
  })
}

test "what a pass for one attorney leaves out is printed by the next run that shows it" {
  next = each(once, once + only("Ada Lin"))
  after_first_calendar(() => {
    for hearings in [cv1_at("14:00"), [], cv1_at("14:00")] {
      publish("county", hearings)
      expect run_command(once + only("Bo Park")) == CommandResult {}
    }

    // The lines come even if the court is down by then.
    set_peer("county", :down)
    expect run_command(next).stdout == ada_moved + ada_dropped.replace(at_nine, at_two) + ada_added
    expect run_command(once).stdout == "" and read_file("state/county.held.json") is none
  })
}

test "a running watcher begins with the held lines" {
  after_first_calendar(() => {
    publish("county", [])
    expect run_command(once + only("Bo Park")) == CommandResult {}
    publish("county", cv1_at("14:00"))
    watcher = start_command(continuously)
    wait(1m)
    expect watcher.stdout() == ada_dropped + ada_added
    watcher.signal(:term)
  })
}

test "a move is held for the colleague who covers it, and for the attorney of record" {
  bo_moved = ada_moved.replace("Ada Lin", "Bo Park")
  (name, own, held) = each(("Ada Lin", ada_moved, bo_moved), ("Bo Park", bo_moved, ada_moved))
  after_first_calendar(() => {
    write_cover([bo_for_cv1])
    publish("county", cv1_at("14:00"))
    covering = bo_covers_cv1.replace(at_nine, at_two)
    expect run_command(once + covered + only(name)) == CommandResult { stdout: own + covering }
    expect run_command(once + covered) == CommandResult { stdout: held + covering }
  })
}

test "passes for different attorneys that start together lose no line, and repeat none" {
  after_first_calendar(() => {
    publish("county", [hearing_at("09:00", "CV-1", ["NY-1002"])])
    names = ["Ada Lin", "Bo Park", "Ada Lin", "Bo Park"]
    passes = simulate(only: [], () => tasks.map(names, name => run_command(once + only(name))))
    output = passes.map(pass => pass.stdout).join("") + run_command(once).stdout
    expect output.lines().map(line => copy line.cut(':').0).sorted()
      == ["ADDED Bo Park", "DROPPED Ada Lin"]
  })
}

// ## Against a model

table Asker | title: Str {
  ada       | "Ada Lin"
  bo        | "Bo Park"
  cy        | "Cy Doe"
  namesake  | "Ada Lind"
}

fn Asker.is_addressed_by(self, line: Str) -> Bool { line.cut(':').0.cut(' ').1 == @title }

data Pass { rows: [ModelRow?; 3], asker: Asker? }

test "whoever each pass is for, every change is printed once, in order, as soon as it can be" (
  passes: [Pass; 5],
) {
  set_time_limit(120s)
  with_firm(() => {
    write_config([court_entry("county")], namesake_firm)
    _ = pass_on([])
    var stored = List<ModelRow>(), untold = List<Text>()
    for pass in passes {
      fresh = first_of_each(pass.rows)
      untold += model_news(stored, fresh).lines().map(line => "{line}\n")
      stored = fresh
      due = untold.filter(line => pass.asker?.is_addressed_by(line) else true)
      untold.retain(line => not due.has(line))

      publish("county", fresh.map(row => row.hearing()))
      option = if pass.asker is some(asker) { only(asker.title) } else { "" }
      expect run_command(once + option) == CommandResult { stdout: due.join("") }
    }

    expect run_command(once) == CommandResult { stdout: untold.join("") }
  })
}

// Picks an attorney's lines out of the whole firm's, going by their words.
fn Asker.lines_in(self, output: Str) -> Text {
  conflicts = output.lines().filter(line => line.starts_with("CONFLICT {@title}: "))
  own = output.lines().filter(line => {
    (kind, some(people)) = line.cut(':').0.cut(' ') else panic("a line has a kind")
    match kind {
      "AMBIGUOUS" => true
      "COVERING" | "LAPSED" => people.split_text(" for ").has(@title)
      "FREE" => conflicts.any(found => found.contains("{people.trim_prefix("for")} ("))
      else => people == @title
    }
  })

  own.map(line => "{line}\n").join("")
}

type SlotHour = Int where 10 <= it <= 13
data Slot { hour: SlotHour, is_in_annex: Bool, first: Asker, second: Asker, colleague: Asker }

fn Slot.hearing(self, case: Str) -> Hearing {
  counsel: List<Text> = ["NY-{1001 + Int(@first)}", "NY-{1001 + Int(@second)}"]
  building = if @is_in_annex { "Annex" } else { "Main" }
  hearing_at("{@hour}:00", case, counsel, length: 90m, building: building)
}

// Both courts use the same cases. A row for a hearing at 13:00 has the wrong date, and lapses.
fn publish_slots(courts: [[Slot?; 3]; 2]) {
  var rows = List<Text>()
  for i, court in ["county", "federal"] {
    var hearings = List<Hearing>()
    for n, drawn in courts[i] {
      slot = drawn else continue
      hearings.push(slot.hearing("CV-{n}"))
      date = if slot.hour == 13 { "2099-03-05" } else { "2099-03-04" }
      if slot.first != slot.colleague {
        rows.push("{court},CV-{n},1,{date},{slot.first.title},{slot.colleague.title}")
      }
    }

    publish(court, hearings)
  }

  write_cover(rows)
}

test "a pass for one attorney prints just their lines of what it would print for the firm" (
  rounds: [([[Slot?; 3]; 2], Asker); 3],
) {
  set_time_limit(120s)
  with_firm(() => {
    write_config([court_entry("county"), court_entry("federal")], namesake_firm)

    // The county always answers first, so that two passes have their lines in the same order.
    set_peer("federal", :slow(5s))
    for round, (courts, asker) in rounds {
      publish_slots(courts)
      for file in ["county.calendar", "county.held", "federal.calendar", "federal.held"] {
        if read_file("state/{file}.json") is some(saved) {
          write_file("copy{round}/{file}.json", saved)
        }
      }

      command = once + covered + suggesting
      whole = run_command(command.replace("--state state", "--state copy{round}"))
      expect run_command(command + only(asker.title))
        == CommandResult { ..whole, stdout: asker.lines_in(whole.stdout) }
      expect whole.exit_code == 0
      wait(2m)
    }
  })
}
