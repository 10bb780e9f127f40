// Hearings that can't be read.
import json
import server/scenarios { CommandResult, Peers, run_command, set_peer, start_command, wait }
import ./calendar_model { ModelRow, model_news, version_in }
import ./harness {
  AttorneyEntry, Courts, ada, after_first_calendar, bo, continuously, court_entry, cv1_at,
  hearing_at, once, pass_on, publish, publish_entries, spoiled, statuses, with_firm, write_config,
}
import ./lines { ada_added, ada_moved, at_nine, unread }

with scenarios, Peers = Courts {}

test "another firm's bad hearings don't hide a move" {
  after_first_calendar(() => {
    twice = json.encode(hearing_at("09:00", "CV-8", ["NY-2002"]))
    no_room = spoiled(hearing_at("09:00", "CV-9", ["NY-2002"]), "room")
    publish_entries([no_room, twice, twice, json.encode(hearing_at("14:00", "CV-1"))])
    expect run_command(once) == CommandResult { stdout: ada_moved }
    expect run_command(once) == CommandResult {} and statuses("county") == [200, 200, 304]
  })
}

test "a hearing of the firm's that can't be read goes on counting, and is warned of" {
  after_first_calendar(() => {
    second = hearing_at("09:30", "CV-2")
    publish_entries([spoiled(hearing_at("09:00", "CV-1", []), "end"), json.encode(second)])
    shown = "county CV-2 hearing 1 (2099-03-04 09:30-10:30 UTC, Main room 4)"
    overlap = "CONFLICT Ada Lin: county CV-1 hearing 1 {at_nine} and {shown}: they overlap\n"

    pass = run_command(once)
    expect pass.exit_code == 1 and pass.stdout == "ADDED Ada Lin: {shown}\n" + overlap
    expect pass.stderr.starts_with(unread) and pass.stderr.lines().size == 1
    expect run_command(once) == CommandResult { ..pass, stdout: overlap }
    expect statuses("county") == [200, 200, 304]
    expect pass_on([hearing_at("14:00", "CV-1"), second]) == CommandResult { stdout: ada_moved }
  })
}

test "a hearing that was passed over is warned of once its attorney joins the firm" {
  with_firm(() => {
    publish_entries([spoiled(hearing_at("09:00", "CV-1", ["NY-2002"]), "room")])
    expect run_command(once) == CommandResult {}

    write_config([court_entry("county")], [ada, AttorneyEntry { ..bo, bar_numbers: ["NY-2002"] }])
    pass = run_command(once)
    expect pass.exit_code == 1
      and pass.stderr.starts_with(unread)
      and statuses("county") == [200, 304]
  })
}

test "a running watcher warns at each poll that's answered, until the hearing is mended" {
  with_firm(() => {
    publish("county", [hearing_at("09:00", "CV-1"), hearing_at("14:00", "CV-1")])
    watcher = start_command(continuously)
    wait(50s)
    set_peer("county", :status(404))
    wait(20s)
    set_peer("county", :ok)
    publish("county", cv1_at("14:00"))
    wait(1m)
    expect watcher.stdout() == ada_added
    expect watcher.stderr()
      == "{unread}it's listed twice\n".repeat(3)
        + "docket-watch: county wasn't checked: unexpected status 404\n"
    watcher.signal(:term)
  })
}

test "a court's text can't start a line of its own in a warning" {
  with_firm(() => {
    publish_entries([spoiled(hearing_at("09:00", "CV-1\ndocket-watch: "), "room")])
    expect run_command(once).stderr.lines().size == 1
  })
}

// ## Against a model

table Flaw           | member: Str | value: Str {
  no_room            | "room"      | "null"
  no_end             | "end"       | ""
  blank_building     | "building"  | `" "`
  start_without_zone | "start"     | `"2099-03-04T09:00:00"`
  ends_before_start  | "end"       | `"2001-01-01T00:00:00Z"`
  no_attorneys       | "attorneys" | ""
  odd_attorney       | "attorneys" | `["NY-2002", 7]`
}

// Only an entry whose `luck` is 0 has its flaw, so that most are sound.
type Luck = Int where 0 <= it <= 3
data DrawnEntry { row: ModelRow, flaw: Flaw, luck: Luck }

fn DrawnEntry.json(self) -> Text {
  if @luck > 0 { return json.encode(@row.hearing()) }
  spoiled(@row.hearing(), @flaw.member, @flaw.value)
}

fn DrawnEntry.may_be_ours(self) -> Bool {
  not @row.names().is_empty() or (@luck == 0 and @flaw.member == "attorneys")
}

test "whichever hearings are bad, the rest are reported, and the firm's are warned of" (
  calendars: [[DrawnEntry?; 4]; 4],
) {
  set_time_limit(120s)
  with_firm(() => {
    var stored: List<ModelRow>? = none
    for drawn in calendars {
      entries = drawn.filter_map(entry => entry)
      var fresh = List<ModelRow>(), warned = List<Text>()
      for matter, group in entries.group_by(entry => entry.row.matter) {
        if group.size == 1 and group[0].luck > 0 {
          fresh.push(group[0].row)
          continue
        }

        kept = version_in(stored else [], matter)
        if kept is some(row) { fresh.push(row) }
        if group.any(entry => entry.may_be_ours())
            or (kept is some(row) and not row.names().is_empty()) {
          warned.push("docket-watch: {group[0].row.title()}")
        }
      }

      publish_entries(entries.map(entry => entry.json()))
      pass = run_command(once)
      expect pass.stdout == if stored is some(rows) { model_news(rows, fresh) } else { "" }
      expect pass.stderr.lines().map(line => copy line.cut_text(" couldn't be read: ").0) == warned
      expect pass.exit_code == if warned.is_empty() { 0 } else { 1 }

      expect run_command(once) == CommandResult { ..pass, stdout: "" }
      expect statuses("county").last() == 304
      stored = fresh
    }
  })
}
