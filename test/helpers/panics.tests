import runtime
import sim
import tasks

// Returns the kind of the query's panic, or none if it answers.
pub fn panic_of(query: concurrent fn() -> Size) -> Text? {
  sim.allow_panics(1)
  _ = tasks.isolated(() => query()) catch tasks.StopReport(_) { return runtime.last_stop()?.kind }

  none
}
