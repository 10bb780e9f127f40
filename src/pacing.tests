fn spacing_of(requests: RequestCount, per_seconds: Seconds) -> Duration {
  Limit { requests, per_seconds }.spacing()
}

test spacing_of {
  60, 3600                 => 60_001ms
  3, 10                    => 3334ms
  1, 31_536_000            => 31_536_000_001ms
  9_000_000_000_000_000, 1 => 1ms
}

fn wait_after(arrives_within: Duration, retry_after: Duration, elapsed: Duration) -> Duration {
  last = LastRequest { noted_at: Moment.epoch(), arrives_within, retry_after }
  last.wait(Limit { requests: 6, per_seconds: 60 }, elapsed)
}

test wait_after {
  0s, 0s, 0s   => 10_001ms
  0s, 0s, 4s   => 6001ms
  0s, 0s, 1h   => 0s
  0s, 0s, -24h => 10_001ms
  30s, 0s, 4s  => 36_001ms
  0s, 2s, 0s   => 10_001ms
  0s, 90s, 4s  => 86s
}
