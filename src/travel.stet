// The firm's table of travel times between buildings.
import csv
import ./calendar { Name }

pub data Route { from: Text, to: Text }

// Each row of the file is stored in both directions.
pub type TravelTable { pub readonly times: Map<Route, Duration>, pub readonly longest: Duration }
  claim every route, time in @times { @times.get(Route { from: route.to, to: route.from }) == time }
  claim every _, time in @times { 0s <= time <= @longest }

pub fn TravelTable.empty() -> TravelTable { TravelTable { times: Map(), longest: 0s } }

// Returns none if the buildings differ and the table has no row for them.
pub fn TravelTable.time_between(self, from: Str, to: Str) -> Duration? {
  claim result == if from == to { 0s } else { @times.get(Route { from, to }) }

  if from == to { 0s } else { @times.get(Route { from, to }) }
}

type Minutes = Int where it >= 0

// Returns false, and changes nothing, if these buildings already have another travel time.
pub fn TravelTable.add(edit self, from: Str, to: Str, minutes: Minutes) -> Bool {
  time = 1m * minutes
  if @time_between(from, to) is some(known) { return known == time }

  @longest = max(@longest, time)
  @times[Route { from, to }] = time
  @times[Route { from: to, to: from }] = time
  true
}

data Row is csv.Csv { from: Name, to: Name, minutes: Minutes }

pub data Contradiction { from: Text, to: Text }

Contradiction is Shown {
  fn text(self) -> LogLine {
    if @from == @to { return "the time within {@from} has to be 0" }
    "there are two different times between {@from} and {@to}"
  }
}

// Reads CSV that has the columns from, to and minutes.
pub fn parse(text: Str) -> TravelTable {
  var travel = TravelTable.empty()
  for row in csv.decode<Row>(text, ',') {
    (from, to) = (row.from.trim(), row.to.trim())
    if not travel.add(from, to, row.minutes) { fail Contradiction { from, to } }
  }

  travel
}
