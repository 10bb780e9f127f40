// The wording of what a run says on standard error as it carries on. Each warning is one line.
import system
import ./config { Court }
import ./listings { SetAside }
import ./report

pub fn not_checked(court: Court, reason: LogLine) {
  Log.line("docket-watch: {court.name} wasn't checked: {reason}")
}

pub fn too_soon(court: Court) { not_checked(court, "it's too soon for another request") }

pub fn unreadable(court: Court, aside: SetAside) {
  hearing = report.title(court.name, aside.case, aside.id)
  Log.line(system.unquoted_line("docket-watch: {hearing} couldn't be read: {aside.reason}"))
}

pub fn keeping_last_good(table_name: LogLine, reason: LogLine) {
  Log.line("docket-watch: keeping the last good {table_name}: {reason}")
}
