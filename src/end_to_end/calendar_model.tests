// A plain model of the county's calendars, and of the lines that their changes call for.
import ../calendar { Hearing }
import ./harness { ada, bo, hearing_at }

// Each of these hearings has a day to itself, so there are no conflicts to report.
pub table Matter | case: Str | id: Str | day: Str {
  first          | "CV-1"    | "1"     | "03-04"
  second         | "CV-1"    | "2"     | "03-05"
  third          | "CV 2"    | "1"     | "03-06"
  fourth         | "CV-0"    | "1"     | "03-07"
}

pub table Sitting | year: Int | hour: Int {
  morning         | 2099      | 10
  afternoon       | 2099      | 14
  past            | 2020      | 10
}

// `names` has the firm's attorneys among the bar numbers.
pub table Appearance | numbers: Str              | names: Str {
  ada                | "NY-1001"                 | "Ada Lin"
  ada_twice          | "sdny-77 NY-2002 SDNY-77" | "Ada Lin"
  bo                 | "NY-1002"                 | "Bo Park"
  bo_and_ada         | "NY-1002 NY-1001"         | "Bo Park,Ada Lin"
  another_firm       | "NY-2002"                 | ""
  nobody             | ""                        | ""
}

pub data ModelRow { matter: Matter, sitting: Sitting, counsel: Appearance }

fn ModelRow.day(self) -> Text { "{@sitting.year}-{@matter.day}" }

pub fn ModelRow.hearing(self) -> Hearing {
  counsel = @counsel.numbers.words().map(number => copy number)
  listed = hearing_at("{@sitting.hour}:00", @matter.case, counsel, @day())
  Hearing { ..listed, id: @matter.id }
}

pub fn ModelRow.names(self) -> List<Text> {
  @counsel.names.split(',').map(name => copy name).filter(name => not name.is_empty())
}

pub fn ModelRow.title(self) -> Text { "county {@matter.case} hearing {@matter.id}" }

fn ModelRow.shown(self) -> Text {
  "({@day()} {@sitting.hour}:00-{@sitting.hour + 1}:00 UTC, Main room 4)"
}

pub fn version_in(rows: [ModelRow], matter: Matter) -> ModelRow? {
  rows.first_where(row => row.matter == matter)
}

// Makes a calendar of drawn rows, by leaving out any that repeats an earlier one's hearing.
pub fn first_of_each(drawn: [ModelRow?]) -> List<ModelRow> {
  var rows = List<ModelRow>()
  for row in drawn.filter_map(row => row) {
    if version_in(rows, row.matter) is none { rows.push(row) }
  }

  rows
}

// The lines for the attorneys whom `rows` list for a hearing, and `others` don't.
fn model_changes(kind: Str, rows: [ModelRow], others: [ModelRow]) -> Text {
  var lines = ""
  for row in rows {
    other = version_in(others, row.matter)
    is_adjourned = kind == "DROPPED" and other is some(fresh) and fresh.sitting is not :past
    is_over = row.sitting is :past and not is_adjourned
    for name in row.names() {
      if is_over or (other is some(listed) and listed.names().has(name)) { continue }
      why = if other is none { "" } else { ": change of attorneys" }
      lines += "{kind} {name}: {row.title()} {row.shown()}{why}\n"
    }
  }

  lines
}

pub fn model_news(stored: [ModelRow], fresh: [ModelRow]) -> Text {
  var lines = ""
  for to in fresh {
    from = version_in(stored, to.matter) else continue
    if from.sitting == to.sitting { continue }
    for name in Set.of(from.names() + to.names()) {
      lines += "RESCHEDULED {name}: {to.title()} moved from {from.shown()} to {to.shown()}\n"
    }
  }

  lines + model_changes("DROPPED", stored, fresh) + model_changes("ADDED", fresh, stored)
}
