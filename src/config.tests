const county = CourtEntry {
  name: "county",
  url: "https://county.example/calendar?key=hush",
  poll_seconds: 300,
  limit: Limit { requests: 60, per_seconds: 3600 },
}

fn file_with(take courts: List<CourtEntry>) -> ConfigFile {
  ConfigFile { attorneys: [Attorney { name: "Ada", bar_numbers: ["A1"] }], courts }
}

test "each court has its own schedule" {
  federal = CourtEntry { ..county, name: "federal", url: "https://f.example", poll_seconds: 60 }
  expect file_with([county, federal]).checked().courts.map(court => court.poll_interval) == [5m, 1m]
}

test "a court can't be listed twice" {
  other = each(
    CourtEntry { ..county, name: "other" },
    CourtEntry { ..county, url: "https://other.example" },
  )
  expect file_with([county, other]).checked() fails Invalid { .. }
}

test "a court can't be listed again with its host in capitals" {
  again = CourtEntry { ..county, name: "other", url: "https://County.example/calendar?key=hush" }
  expect file_with([county, again]).checked() fails Invalid { .. }
}

// The URLs in one group all make the same request, and no two groups do.
fn spellings() -> List<List<system.Setting>> {
  [
    ["https://a.example", "HTTPS://A.Example/", "https://a.example:443/", "https://a.example./"],
    ["http://a.example", "Http://a.example:80"],
    ["http://a.example:443"],
    ["https://a.example:8443", "https://A.example:8443/"],
    ["https://b.example"],
    ["https://a.example/civil", "https://A.EXAMPLE:443/civil"],
    ["https://a.example/Civil"],
    ["https://a.example?part=a", "https://a.example/?part=a"],
    ["https://a.example?part=A"],
    ["http://[::a]", "http://[::A]:80/"],
  ]
}

test "two courts are refused exactly when their URLs make the same request" {
  for i, group in spellings() {
    for j, other_group in spellings() {
      for address in group {
        for other_address in other_group {
          file = file_with([
            CourtEntry { ..county, url: address },
            CourtEntry { ..county, name: "other", url: other_address },
          ])
          if i == j { expect file.checked() fails Invalid { .. } } else { _ = file.checked() }
        }
      }
    }
  }
}

test "an attorney's number can't be listed twice" {
  ada = Attorney { name: "Ada", bar_numbers: ["A1"] }
  file = ConfigFile { attorneys: [ada, Attorney { ..ada, name: "Bo" }], courts: [county] }
  expect file.checked() fails Invalid { message }
    and "{message}" == `"A1" is listed twice among the attorneys`
}

test "a bad URL is refused, and isn't repeated in the message" {
  entry = CourtEntry { ..county, url: "ftp://county.example/?key=hush" }
  expect file_with([entry]).checked() fails Invalid { message }
    and "{message}" == "the url of county isn't a plain http or https URL"
}

test "a config with nothing to watch is refused" {
  expect file_with([]).checked() fails Invalid { .. }
  expect ConfigFile { attorneys: [], courts: [county] }.checked() fails Invalid { .. }
}

test "a court's name can't be a path" { expect CourtName.of(each("", "../a", "A", "a.b")) is none }
