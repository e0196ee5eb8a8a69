// Patches logs of millions of entries and epochs, which any quadratic step would never finish.

import bytes
import diverged { Epoch, Patch, Replica, plan_repair }

const million = 1_000_000

// A million shared entries, and then a million more that each have an epoch of their own.
fn long_log(side: Int) -> Replica<Int> {
  var log = Replica<Int>.new()
  for n in 0..million { log.append(0, n) }
  for n in 1..=million { log.append(Epoch(2 * n + side), n) }
  log
}

fn check_repair(take follower: Replica<Int>, leader: Replica<Int>) {
  started = Clock.monotonic()
  plan = plan_repair(follower.summary, leader.summary)
  message = bytes.encode(leader.patch_for(plan.fork))
  repair =
    follower.apply(bytes.try_decode<Patch<Int>>(message) else panic("the patch can't be read"))
  Console.print("{plan.steps()} took {Clock.monotonic() - started}")

  if repair.abandoned.size != million { panic("the fork is in the wrong place") }
  if follower.entries != leader.entries or follower.summary.history != leader.summary.history {
    panic("the logs don't match")
  }
}

// The follower compares the leader's history with its own, here for a million shared epochs,
// without a snapshot and then with one.
fn check_long_shared_history() {
  var follower = long_log(0), leader = long_log(0)
  for n in 0..million { follower.append(Epoch(2 * million), n) }
  leader.append(Epoch(2 * million + 1), 0)
  check_repair(follower, leader)

  leader.commit(leader.summary.end())
  leader.compact(leader.summary.end(), "state")
  check_repair(follower, leader)
}

fn main() {
  var leader = long_log(0)
  check_repair(long_log(1), leader)

  leader.commit(2 * million)
  leader.compact(million + million / 2, "state")
  check_repair(long_log(1), leader)

  check_long_shared_history()
}
