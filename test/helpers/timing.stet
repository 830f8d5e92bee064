// What the scripts that time the package share.

pub fn ensure(holds: Bool, what: Str) {
  if not holds { panic("not so: {what}") }
}

// Returns the quickest of three runs, so that a pause on a busy machine doesn't count.
pub fn best_time(work: fn()) -> Duration {
  var best: Duration = 24h
  for _ in 0..3 {
    start = Clock.monotonic()
    work()
    best = min(best, Clock.monotonic() - start)
  }

  best
}
