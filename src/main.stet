// docket-watch --config FILE --travel FILE --state FOLDER [--cover FILE] [--suggest]
//   [--once [--attorney NAME]]
import cli
import client
import io
import settings
import system
import zone
import ./audience { Audience }
import ./board { Board, SharedBoard }
import ./config { Config, ConfigFile }
import ./endpoint
import ./polling
import ./requests
import ./roster { Roster }
import ./setup { Setup }
import ./store
import ./tables { TableFiles }
import ./telling
import ./watch
import ./watched { Watched }

// There's no way around the functions that the rules are proved of. News that's taken from the
// board is printed, only a poll saves a calendar, which is reported before it's stored, and only a
// paced fetch reaches a court.
claim never uses board.Board.review except [telling.report_review]
claim never uses board.Board.set_calendar except [polling.post_stored, polling.poll]
claim never uses board.Board.set_cover except [TableFiles.reload]
claim never uses store.save_pending except [polling.poll]
claim never uses store.keep_pending except [telling.report_and_keep]
claim never uses telling.report_and_keep except [polling.poll, Watched.resume]
claim never uses store.save_held except [telling.hold, Watched.release_held]
claim never uses endpoint.Endpoint.fetch except [requests.fetch_in_turn]
claim never uses network except [endpoint.Endpoint.fetch]

claim never uses files except [
  files.read,
  io.make_folders,
  io.lock,
  store.save_pending,
  store.keep_pending,
  store.save_held,
  store.save_last_request,
]

// Watches court calendars, and reports rescheduled hearings and double-booked attorneys.
data Options {
  config: cli.File,  // the firm's attorneys and courts, in JSON
  travel: cli.File,  // the minutes of travel between buildings, in CSV
  state: cli.File,   // where the calendars are kept between runs
  cover: cli.File?,  // the colleagues who cover hearings, in CSV
  suggest: Bool,     // say who is free for each hearing that's in a conflict
  once: Bool,        // poll each court once, and exit
  attorney: Text?,   // with --once, print only this attorney's lines
} where once or attorney is none, "--attorney needs --once"

Options is cli.Cli { state as "--state FOLDER", attorney as "--attorney NAME" }

type Failure = cannot_start(LogLine) | cannot_go_on(LogLine)

fn load_config() -> Config {
  file = settings.load(() => settings.read_json<ConfigFile>(cli.given<Options>().config.path()))
  file.checked()
}

fn audience_for(attorney: Text?, roster: Roster) -> Audience {
  claim succeeds == (attorney is none or (attorney is some(name) and roster.has_name(name)))
  claim if succeeds {
    if attorney is some(name) { result == :attorney(name) } else { result is :firm }
  }

  name = attorney else return :firm
  if not roster.names().has(name) {
    fail Failure.cannot_start("--attorney: {name} isn't an attorney's name in the config")
  }

  :attorney(name)
}

// Returns whether every court was checked.
fn run(options: Options) -> Bool {
  config = load_config() catch e { fail Failure.cannot_start("the config: {e}") }
  shown_to = audience_for(options.attorney, config.roster)
  tables = TableFiles {
    travel_file: options.travel.path(),
    cover_file: options.cover?.path(),
    court_names: config.courts.map(court => Text(court.name)),
    roster: config.roster,
  }

  times = tables.read_travel() catch e { fail Failure.cannot_start("the travel table: {e}") }
  covered = tables.read_cover() catch e { fail Failure.cannot_start("the cover file: {e}") }
  local = zone.local(system.time_zone()) catch e { fail Failure.cannot_start("{e}") }

  // Two watchers would each use a court's whole limit.
  state = options.state.path()
  io.make_folders(state) catch e { fail Failure.cannot_start("{e}") }
  _lock = io.lock("{state}/", 0s) catch e {
    if e.reason is :busy {
      fail Failure.cannot_start("another watcher is using the state folder")
    }

    fail Failure.cannot_start("{e}")
  }

  var courts = config.courts.map(court => Watched.load(court, state)) catch e {
    fail Failure.cannot_start("{e}")
  }

  setup = Setup { roster: config.roster, tables, state, local, audience: shown_to }

  with SharedBoard = Board.new(config.roster, local, times, covered, options.suggest),
      Http = client.new_pool(quiet: true) {
    {
      for edit watched in courts {
        watched.release_held(setup)
        watched.resume(setup)
      }

      if options.once { return watch.once(courts, setup) }
      watch.continuously(courts, setup)
      true
    } catch e {
      fail Failure.cannot_go_on("{e}")
    }
  }
}

fn main() -> u8 {
  options = cli.read<Options>("docket-watch", reject_repeats: true) catch e { return cli.report(e) }
  are_all_checked = run(options) catch failure {
    return match failure {
      :cannot_start(reason) => io.report(2, "docket-watch: {reason}")
      :cannot_go_on(reason) => io.report(3, "docket-watch: had to stop: {reason}")
    }
  }

  if are_all_checked { 0 } else { 1 }
}
