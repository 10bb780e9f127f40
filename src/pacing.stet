// How long to wait between requests to a court.
//
// Requests are spread evenly, since a burst would leave the watcher blind for the rest of the
// window. Each wait counts from the latest time at which the last request can have arrived, so a
// slow request can't bring two closer together.
import json { Json }
import time

pub type Seconds = Int where 1 <= it <= 365 * 24 * 60 * 60
pub type RequestCount = Int where it >= 1

// A court allows this many requests in any window of this length.
pub data Limit is Json { requests: RequestCount, per_seconds: Seconds }

// The least time between two requests.
pub fn Limit.spacing(self) -> Duration {
  claim result.micros() * @requests > @per_seconds * 1_000_000

  // No more of the allowance is given up than a millisecond for each request.
  claim (result.micros() - 1000) * @requests <= @per_seconds * 1_000_000

  Duration.from_ms(@per_seconds * 1000 / @requests + 1)
}

// If requests arrive at least `spacing` apart, no window has one more than the limit in it, even
// counting both of its ends. The times are in microseconds.
pub proof fn spacing_keeps_the_limit(limit: Limit, arrivals: [Int], first: Int) {
  require every i in 1..arrivals.size { arrivals[i] - arrivals[i - 1] >= limit.spacing().micros() }
  require 0 <= first and first + limit.requests < arrivals.size

  claim arrivals[first + limit.requests] - arrivals[first] > limit.per_seconds * 1_000_000

  gaps_add_up(arrivals, limit.spacing().micros(), first, limit.requests)
}

proof fn gaps_add_up(times: [Int], gap: Int, first: Int, count: Int) {
  require every i in 1..times.size { times[i] - times[i - 1] >= gap }
  require 0 <= first and 0 <= count and first + count < times.size

  claim times[first + count] - times[first] >= gap * count

  if count > 0 { gaps_add_up(times, gap, first, count - 1) }
}

// All that a later run has to know to keep within the limit. The durations count from `noted_at`.
pub data LastRequest {
  noted_at: Moment,
  arrives_within: time.Seconds,
  retry_after: time.Seconds,  // how long the court asked the watcher to stay away
}

pub LastRequest is Json { is_saved = true }

// How long to wait for the next request, once `elapsed` has passed since the note was made.
pub fn LastRequest.wait(self, limit: Limit, elapsed: Duration) -> Duration {
  whole = max(@arrives_within + limit.spacing(), @retry_after)

  // If the clock was set back, there's no knowing how much time has passed, so none is counted.
  max(whole - max(elapsed, 0s), 0s)
}
