// A watcher that keeps running, and polls each court on its own schedule.
import server/scenarios { Peers, run_command, set_peer, start_command, wait }
import ./harness {
  Courts, continuously, court_entry, cv1_at, hearing_at, move_into_conflict, once, publish,
  statuses, with_two_courts, write_config,
}
import ./lines { conflict, rescheduled, resolved }

with scenarios, Peers = Courts {}

test "each court is polled on its schedule, or as often as its limit allows" {
  with_two_courts(() => {
    watcher = start_command(continuously)
    wait(290s)
    expect statuses("federal") == [200, 304, 304, 304, 304] and statuses("county").size == 15
    expect watcher.stdout() == "" and watcher.stderr() == ""
    watcher.signal(:term)
  })
}

test "a conflict is reported when it appears and when it's resolved" {
  with_two_courts(() => {
    watcher = start_command(continuously)
    wait(1m)
    move_into_conflict()
    wait(3m)
    expect watcher.stdout() == rescheduled + conflict

    publish("federal", [])
    wait(2m)
    dropped = "DROPPED Ada Lin: federal CR-2 hearing 1 (2099-03-04 11:00-12:00 UTC, Annex room 4)\n"
    expect watcher.stdout() == rescheduled + conflict + dropped + resolved
    watcher.signal(:term)
  })
}

test "a court that hangs holds up no other, and is caught up with afterward" {
  with_two_courts(() => {
    set_peer("federal", :stall)
    watcher = start_command(continuously)
    wait(5s)
    move_into_conflict()
    wait(20s)
    expect watcher.stdout() == rescheduled

    set_peer("federal", :ok)
    wait(2m)
    expect watcher.stdout() == rescheduled + conflict
    watcher.signal(:term)
  })
}

test "a restarted watcher reports the standing conflicts at once" {
  with_two_courts(() => {
    move_into_conflict()
    _ = run_command(once)
    watcher = start_command(continuously)
    wait(1s)
    expect watcher.stdout() == conflict and statuses("county") == [200]
    watcher.signal(:term)
  })
}

test "courts that change together leave the attorney with the right last word" {
  with_two_courts(() => {
    // Both courts are now polled once a minute, in step.
    write_config([court_entry("county", 60), court_entry("federal", 60)])
    move_into_conflict()
    simulate(only: [], () => {
      watcher = start_command(continuously)
      wait(30s)
      expect watcher.stdout() == conflict

      // Either move alone would resolve the conflict, but together they make it again.
      publish("county", cv1_at("14:00"))
      publish("federal", [hearing_at("15:10", "CR-2", length: 50m, building: "Annex")])
      wait(1m)
      output = watcher.stdout()
      expect output.count("RESCHEDULED") == 2 and output.count("CONFLICT") == 2
      expect output.ends_with(
        conflict.replace("09:50-10:50", "14:00-15:00").replace("11:00-12:00", "15:10-16:00")
      )
      watcher.signal(:term)
    })
  })
}

// ## Against a model

// Ada has one hearing at most in each court. It lasts an hour, and starts at `hour`.
type Hour = Int where 10 <= it <= 13
data Placement { hour: Hour, is_upstairs: Bool }

table ModelCourt | case: Str | building: Str {
  county         | "CV-1"    | "Main"
  federal        | "CR-2"    | "Annex"
}

type Event =
  | list(ModelCourt, Placement)
  | drop(ModelCourt)
  | break_down(ModelCourt)
  | recover(ModelCourt)
  | restart

fn Placement.room(self) -> Str {
  if @is_upstairs { "2" } else { "1" }
}

fn Placement.shown(self, court: ModelCourt) -> Text {
  "(2099-03-04 {@hour}:00-{@hour + 1}:00 UTC, {court.building} room {@room()})"
}

fn ModelCourt.title(self) -> Text { "{@name} {@case} hearing 1" }

fn publish_placement(court: ModelCourt, placement: Placement?) {
  listed = placement else return publish(court.name, [])
  hearing =
    hearing_at("{listed.hour}:00", court.case, building: court.building, room: listed.room())
  publish(court.name, [hearing])
}

// The line for the conflict between these placements, and the one for when it's gone.
data Standing { raised: Text, resolved: Text }

fn model_conflict(placements: [Placement?]) -> Standing? {
  [some(county), some(federal)] = placements else return none
  if (county.hour - federal.hour).abs() > 1 { return none }

  var sides = [(ModelCourt.county, county), (ModelCourt.federal, federal)]
  if federal.hour < county.hour { sides.reverse() }
  pair = sides.map(((court, placement)) => "{court.title()} {placement.shown(court)}").join(" and ")
  why = if county.hour == federal.hour {
    "they overlap"
  } else {
    "0 min apart, but travel takes 20 min"
  }

  Standing {
    raised: "CONFLICT Ada Lin: {pair}: {why}\n",
    resolved: "RESOLVED Ada Lin: {sides[0].0.title()} and {sides[1].0.title()}\n",
  }
}

test "a watcher prints what a model does, as courts change, fail and recover" (events: [Event; 8]) {
  set_time_limit(120s)
  with_two_courts(() => {
    var published: List<Placement?> = [
      Placement { hour: 10, is_upstairs: false },
      Placement { hour: 12, is_upstairs: false },
    ]
    var known = copy published, is_down = [false, false], told: Standing? = none, expected = ""
    for court in ModelCourt.all { publish_placement(court, published[Int(court)]) }
    var watcher = start_command(continuously)
    wait(1s)

    for event in events {
      match event {
        :list(court, placement) => {
          published[Int(court)] = placement
          publish_placement(court, placement)
        }
        :drop(court) => {
          published[Int(court)] = none
          publish_placement(court, none)
        }
        :break_down(court) => {
          is_down[Int(court)] = true
          set_peer(court.name, :status(503))
        }
        :recover(court) => {
          is_down[Int(court)] = false
          set_peer(court.name, :ok)
        }
        :restart => {
          watcher.signal(:kill)
          _ = watcher.wait_for_exit(1s)
          watcher = start_command(continuously)
          (told, expected) = (none, "")
        }
      }

      for i, court in ModelCourt.all {
        if is_down[i] { continue }
        if known[i] is some(from) and published[i] is some(to) and from != to {
          expected += "RESCHEDULED Ada Lin: {court.title()} moved from {from.shown(court)} to {to.shown(court)}\n"
        }

        if known[i] is some(from) and published[i] is none {
          expected += "DROPPED Ada Lin: {court.title()} {from.shown(court)}\n"
        }

        if known[i] is none and published[i] is some(to) {
          expected += "ADDED Ada Lin: {court.title()} {to.shown(court)}\n"
        }

        known[i] = published[i]
      }

      standing = model_conflict(known)
      if standing != told { expected += standing?.raised else told?.resolved else "" }
      told = standing

      // That's long enough for either court's next poll, even after a kill during a request.
      wait(90s)
      expect watcher.stdout() == expected
    }

    watcher.signal(:term)
  })
}
