// Giving a cluster a state to start from.

import diverged { OutOfRange, Replica }
import ./helpers/samples { log_of }

test "a log can't be compacted at offset 0" {
  var log = log_of(each("", "1a"))
  log.commit(log.summary.end())
  before = copy log
  var summary = copy log.summary

  keep = each(0, 1)
  expect log.compact(0, each("", "seed"), keep) fails OutOfRange { offset: 0, .. }
  expect summary.compact(0, keep) fails OutOfRange { offset: 0, .. }
  expect log == before and summary == before.summary
}

test "a leader that compacts past a committed entry seeds an empty follower" {
  var follower = Replica<Text>.new(), leader = log_of("1a")
  leader.commit(1)
  leader.compact(1, "seed")
  leader.append(1, "b")
  expect follower.repair_from(leader).plan.steps().map(step => "{step}")
    == ["install a snapshot of 0..1", "catch up on 1..2"]
  expect follower.snapshot.utf8() == "seed" and follower.entries == log_of("1b").entries
}
