// Giving a cluster a state to start from.

import diverged { OutOfRange, Replica }
import json
import ./helpers/network { fetch_piece }
import ./helpers/samples { log_of }

test "a log can't be compacted at offset 0" {
  var log = log_of(each("", "1a"))
  log.commit(log.summary.end())
  before = copy log
  var summary = copy log.summary

  keep = each(0, 1)
  expect log.compact(0, each("", "seed"), keep) fails OutOfRange { offset: 0, .. }
  expect summary.compact(0, keep) fails OutOfRange { offset: 0, .. }
  expect log == before and summary == before.summary
}

test "a leader that compacts past a committed entry seeds an empty follower" {
  var follower = Replica<Text>.new(), leader = log_of("1a")
  leader.commit(1)
  leader.compact(1, "seed")
  leader.append(1, "b")
  expect follower.repair_from(leader).plan.steps().map(step => "{step}")
    == ["install a snapshot of 0..1", "catch up on 1..2"]
  expect follower.snapshot.utf8() == "seed" and follower.entries == log_of("1b").entries
}

test "a log that was saved with a state at offset 0 still opens, and can pass that state on" {
  var leader = json.decode<Replica<Text>>(
    `{"summary":{"history":{"runs":[{"epoch":1,"start":0,"end":1}]},"retained_from":0,`
      + `"snapshot_end":0,"committed":0},"snapshot":"c2VlZA==","entries":[{"epoch":1,"value":"a"}]}`
  )
  expect leader.snapshot.utf8() == "seed" and leader.entries == log_of("1a").entries

  // Until then it repairs followers without the state, by a patch or by a transfer.
  var patched = Replica<Text>.new(), transferred = Replica<Text>.new()
  var (transfer, _) = transferred.start_transfer(patched.repair_from(leader).plan)
  _ = transferred.receive(edit transfer, fetch_piece(transfer, leader))
  expect patched == log_of("1a") and transferred == patched

  leader.commit(1)
  leader.compact(1, leader.snapshot)
  var follower = Replica<Text>.new()
  _ = follower.repair_from(leader)
  expect follower.snapshot.utf8() == "seed"
}
