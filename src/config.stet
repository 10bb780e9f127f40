// The firm's config file, which lists its attorneys and the courts to watch.
import json { Json }
import settings
import system
import url as urls
import ./calendar { Name }
import ./endpoint { Endpoint }
import ./pacing { Limit, Seconds }
import ./roster { Attorney, Roster }

// A court's name is part of its files' names, so it has to be safe on any disk.
pub type CourtName = Text
  where 1 <= it.size <= 100 and it.bytes.all(byte => byte is 'a'..='z' | '0'..='9' | '-'),
    "has to be 1 to 100 lower-case letters, digits or hyphens"

data CourtEntry {
  name: CourtName,
  url: system.Setting,
  poll_seconds: Seconds,
  limit: Limit,
  buildings: Map<Text, Name> = Map(),
}

pub data ConfigFile is Json { attorneys: List<Attorney>, courts: List<CourtEntry> }

// `buildings` gives the firm's name for any building that the court calls something else. Two
// courts may each have a "Main", or have two names for a building that they share.
pub data Court {
  name: CourtName,
  endpoint: Endpoint,
  poll_interval: Duration,
  limit: Limit,
  buildings: Map<Text, Name> = Map(),
}

pub data Config { roster: Roster, courts: List<Court> }

// The message never has a URL in it, since that may hold a key.
pub data Invalid { message: LogLine }

Invalid is Shown {
  fn text(self) -> LogLine { @message }
}

fn CourtEntry.court(self) -> Court {
  bad_url = Invalid { message: "the url of {@name} isn't a plain http or https URL" }
  url = settings.parse_url(@url) else fail bad_url
  Court {
    name: @name,
    endpoint: endpoint.at(url) catch _ { fail bad_url },
    poll_interval: Duration.from_seconds(@poll_seconds),
    limit: @limit,
    buildings: @buildings,
  }
}

// This is the same for URLs that differ only in how they spell the scheme, the host, the port or an
// empty path. A URL that's too odd to take apart stands for itself.
fn url_key(url: Str) -> Text {
  parts = urls.parse(url) else return url
  (some(scheme), some(host)) = (parts.normalized_scheme(), parts.normalized_host()) else return url
  port = parts.port else if scheme == "https" { 443 } else { 80 }
  path = if parts.path.is_empty() { "/" } else { parts.path }
  "{scheme}://{host}:{port}{path}?{parts.query else ""}"
}

pub fn ConfigFile.checked(self) -> Config {
  // Every court is watched under its own limit, and no two share a name, and so their saved files.
  claim if succeeds {
    result.courts.size == @courts.size and every i, court in result.courts {
      court.name == @courts[i].name and court.limit == @courts[i].limit
    }
  }

  claim if succeeds { result.courts.all_distinct(court => court.name) }

  if @attorneys.is_empty() { fail Invalid { message: "no attorneys are listed" } }
  if @courts.is_empty() { fail Invalid { message: "no courts are listed" } }
  roster = Roster.of(@attorneys) catch e { fail Invalid { message: "{e}" } }

  // A court that was listed twice would get twice its limit.
  var url_keys = Set<Text>()
  for i, entry in @courts {
    if @courts[..i].any(earlier => earlier.name == entry.name)
        or not url_keys.add(url_key(entry.url)) {
      fail Invalid { message: "{entry.name} has the name or the url of an earlier court" }
    }
  }

  var courts = List<Court>()
  for entry in @courts { courts.push(entry.court()) }
  Config { roster, courts }
}
