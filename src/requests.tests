import client
import fake_net
import io
import system { FakeDisk }
import test_peers { Step, with_peers }
import ./pacing { Limit }
import ./samples { http_reply }

with fake_net, Http = client.new_pool(quiet: true), Fs, Disk, FileInfo, FileControl = FakeDisk.new()

// This court allows three requests a minute.
fn county() -> Court {
  limit = Limit { requests: 3, per_seconds: 60 }
  Court { name: "county", endpoint: endpoint.at("http://court:80"), poll_interval: 1s, limit }
}

// Starts from the state folder, as a new process does, and fetches as often as it's allowed to.
// Returns how many of the fetches got a turn.
fn run_watcher(fetches: Int, patience: Duration = forever) -> Int {
  io.make_folders("state")
  with Turns = limiter_for(county(), store.load_last_request("state", county()), "state") {
    List
      .filled_by(fetches, _ => fetch_in_turn(county(), `"v1"`, "state", patience))
      .count(reply => reply is not none)
  }
}

type CourtDay = prompt | slow_to_connect | slow_to_reply | silent | hangs_up | broken | busy

fn steps_for(day: CourtDay) -> List<Step> {
  match day {
    :prompt | :slow_to_connect => http_reply(304)
    :slow_to_reply => http_reply(304, after_ms: 9000)
    :silent => []
    :hangs_up => [Step { action: :close }]
    :broken => http_reply(504)
    :busy => http_reply(429, "retry-after: 300\r\n")
  }
}

// Returns the times in milliseconds at which the court received each request.
fn arrivals(days: [CourtDay], program: concurrent fn()) -> List<Int> {
  var times = List<Int>()
  dials =
    days.map(day => fake_net.ConnectOutcome.delay(if day is :slow_to_connect { 9000 } else { 0 }))
  outcome = with_peers(24h, [test_peers.Server { port: 80, dials }], [], (event, received) => {
    if test_peers.read_http_message(edit received) is none { return [] }
    times.push(event.at_ms)
    steps_for(days[times.size - 1])
  }, program)

  expect outcome.result is not none and times.size == days.size
  times
}

type Days = List<CourtDay> where it.size <= 10

test "no minute has four requests, however the court behaves" (days: Days, restarts: Bool) {
  times = arrivals(days, () => {
    if restarts {
      for _ in days { _ = run_watcher(1) }
    } else {
      _ = run_watcher(days.size)
    }
  })

  for time in times {
    expect times.count(other => time <= other <= time + 60_000) <= 3
  }
}

// The whole seconds between a first request and a prompt second one, with or without a restart.
fn seconds_after(day: CourtDay) -> Int {
  runs: List<Int> = each([2], [1, 1])
  times = arrivals([day, :prompt], () => for fetches in runs { _ = run_watcher(fetches) })
  (times[1] - times[0]) / 1000
}

test "the wait counts from the latest time that the request can have arrived" {
  (day, seconds) = each(
    (CourtDay.prompt, 20),
    (:slow_to_connect, 20),
    (:slow_to_reply, 29),
    (:hangs_up, 50),
    (:broken, 50),
    (:silent, 80),
    (:busy, 300),
  )
  expect seconds_after(day) == seconds
}

test "a fetch that won't wait long enough isn't sent" {
  _ = arrivals([:busy], () => { expect run_watcher(2, patience: 2m) == 1 })
}
