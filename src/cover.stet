// The firm's table of colleagues who attend a hearing in place of an attorney of record.
import csv
import time
import zone { Zone }
import ./calendar { Hearing, HearingRef, Move }
import ./roster { Roster }

// A court's listing of one attorney for a hearing that starts on this date.
pub data Duty { hearing: HearingRef, date: time.Date, attorney: Text }

// Who covers each duty, in the file's order.
pub data Cover { colleagues: Map<Duty, Text> = Map() }

pub fn day_of(moment: Moment, local: Zone) -> time.Date { local.to_local(moment).date }

fn duty_for(court: Str, hearing: Hearing, attorney: Str, local: Zone) -> Duty {
  Duty { hearing: hearing.ref_in(court), date: day_of(hearing.start, local), attorney }
}

// Whoever attends the hearing for an attorney whom the court lists.
pub spec fn Cover.attendee(self, court: Str, hearing: Hearing, listed: Text, local: Zone) -> Text {
  date = day_of(hearing.start, local)
  named = HearingRef { court, case: hearing.case, id: hearing.id }
  @colleagues.get(Duty { hearing: named, date, attorney: listed }) else listed
}

// Replaces each listed attorney who is covered with their colleague, and names nobody twice.
pub fn Cover.attendees(
  self,
  court: Str,
  hearing: Hearing,
  take listed: List<Text>,
  local: Zone,
) -> List<Text> {
  proved require listed.all_distinct(name => name)
  claim every name: Text {
    result.has(name) == any one in listed { @attendee(court, hearing, one, local) == name }
  }

  claim result.all_distinct(name => name)

  if @colleagues.is_empty() { return listed }
  var names = List<Text>()
  for one in listed {
    names.push_unique(@colleagues.get(duty_for(court, hearing, one, local)) else one)
  }

  names
}

pub spec fn Duty.is_for(self, court: Str, hearing: Hearing, local: Zone) -> Bool {
  @hearing.court == court
    and @hearing.case == hearing.case
    and @hearing.id == hearing.id
    and @date == day_of(hearing.start, local)
}

// One of this colleague's rows holds for the hearing.
pub spec fn Cover.sends(
  self,
  colleague: Text,
  court: Str,
  hearing: Hearing,
  roster: Roster,
  local: Zone,
) -> Bool {
  any duty, name in @colleagues {
    name == colleague
      and duty.is_for(court, hearing, local)
      and roster.is_among(duty.attorney, hearing.attorneys)
  }
}

// Returns the positions of the rows that hold for the hearing.
fn Cover.rows_for(self, court: Str, hearing: Hearing, roster: Roster, local: Zone) -> List<Int> {
  claim every row in result {
    0 <= row < @colleagues.size and @sends(@colleagues.value_at(row), court, hearing, roster, local)
  }

  claim every name: Text {
    if @sends(name, court, hearing, roster, local) {
      any row in result { @colleagues.value_at(row) == name }
    }
  }

  var rows = List<Int>()
  listed = roster.names_for(hearing.attorneys)
  for i, name in listed {
    invariant every row in rows {
      0 <= row < @colleagues.size
        and @sends(@colleagues.value_at(row), court, hearing, roster, local)
    }

    invariant every duty, colleague in @colleagues {
      if duty.is_for(court, hearing, local) and listed[..i].has(duty.attorney) {
        any row in rows { @colleagues.value_at(row) == colleague }
      }
    }

    if @colleagues.position(duty_for(court, hearing, name, local)) is some(row) { rows.push(row) }
  }

  rows
}

// Returns the colleague of each row that holds before a move or after it, in the file's order.
pub fn Cover.colleagues_for(
  self,
  court: Str,
  move: Move,
  roster: Roster,
  local: Zone,
) -> List<Text> {
  claim every name: Text {
    result.has(name)
      == (@sends(name, court, move.from, roster, local)
        or @sends(name, court, move.to, roster, local))
  }

  if @colleagues.is_empty() { return [] }
  rows = @rows_for(court, move.from, roster, local) + @rows_for(court, move.to, roster, local)
  rows.sorted().map(row => @colleagues.value_at(row))
}

data Row is csv.Csv {
  court: Text,
  case: Text,
  id: Text,
  date: Text,
  attorney: Text,
  covered_by: Text,
}

pub table Fault   | message: LogLine {
  blank_cell      | "has a blank cell"
  impossible_date | "doesn't have a real date, written as YYYY-MM-DD"
  unknown_court   | "names a court that isn't in the config"
  unknown_person  | "names a person who isn't in the config"
  covers_self     | "has someone covering for themselves"
  repeated        | "has the same hearing, date and attorney as an earlier row"
}

// `cells` has the row as it was read, for the firm to find it by.
pub data BadRow { cells: Text, fault: Fault }

BadRow is Shown {
  fn text(self) -> LogLine { "the row {@cells} {@fault.message}" }
}

fn Row.cells(self) -> List<Text> { [@court, @case, @id, @date, @attorney, @covered_by] }

fn Row.refusal(self, fault: Fault) -> BadRow { BadRow { cells: @cells().join(","), fault } }

fn Row.duty(self, courts: [Text], people: [Text]) -> Duty {
  if @cells().any(cell => cell.is_blank()) { fail @refusal(:blank_cell) }
  date = time.Date.parse(@date) else fail @refusal(:impossible_date)
  if not courts.has(@court) { fail @refusal(:unknown_court) }
  if not people.has(@attorney) or not people.has(@covered_by) { fail @refusal(:unknown_person) }
  if @attorney == @covered_by { fail @refusal(:covers_self) }
  Duty { hearing: HearingRef { court: @court, case: @case, id: @id }, date, attorney: @attorney }
}

fn rows_in(text: Str) -> List<Row> {
  options = csv.Options { leniency: csv.Leniency { trim_around_quotes: true } }
  csv.decode_with<Row>(text, options, records: csv.RecordOptions { trim_cells: true })
}

// Reads CSV that has the columns court, case, id, date, attorney and covered_by.
pub fn parse(text: Str, courts: [Text], roster: Roster) -> Cover {
  // A hearing is only ever handed to another of the firm's attorneys.
  claim if succeeds {
    every duty, colleague in result.colleagues {
      roster.has_name(colleague) and colleague != duty.attorney
    }
  }

  people = roster.names()
  var colleagues = Map<Duty, Text>()
  for row in rows_in(text) {
    duty = row.duty(courts, people)
    if colleagues.has(duty) { fail row.refusal(:repeated) }
    colleagues[duty] = row.covered_by
  }

  Cover { colleagues }
}
