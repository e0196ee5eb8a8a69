// The time limit of the scripts beside this file, which isn't a script itself.

// Each timed job takes under a second, and would take minutes if it were quadratic. So this leaves
// room for a slow machine.
const time_limit = 10s

pub fn check_time(job: Str, started: MonotonicTime) {
  if Clock.monotonic() - started >= time_limit { panic("{job} is too slow") }
}
