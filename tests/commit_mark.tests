// What a patch or a plan does to the follower's commit mark. transfers.tests has the rest.

import diverged { OutOfRange }
import ./helpers/network { fetch_patch, fetch_plan }
import ./helpers/samples { entries_of, log_of }

test "a patch passes the leader's mark on, which allows a compaction and protects the entries" {
  var follower = log_of("1a 1x")
  leader = log_of("1a 2b 2c 2d", committed: 3)
  is_on_one_server = each(true, false)
  repair = if is_on_one_server {
    follower.repair_from(leader)
  } else {
    follower.apply(fetch_patch(follower, leader))
  }

  expect repair.abandoned == entries_of("1x") and follower.summary.committed == 3

  expect follower.compact(4, "abcd") fails OutOfRange { offset: 4, highest: 3, .. }
  follower.compact(3, "abc")

  var shown = ""
  _ = follower.repair_from(log_of("1a 3z")) catch refusal { shown = "{refusal}" }
  expect shown == "the leader lacks committed entries 1..3"
}

test "a patch with no steps raises a lower mark, and leaves a higher one" {
  (before, after) = each((1, 2), (3, 3))
  var follower = log_of("1a 1b 1c", committed: before)
  patch = fetch_patch(follower, log_of("1a 1b 1c", committed: 2))
  expect follower.apply(patch).plan.steps() == [] and follower.summary.committed == after
}

test "a plan raises the mark when it's prepared, and not over entries that the caller appends" {
  var follower = log_of("1a 1b").summary
  plan = fetch_plan(follower, log_of("1a 1b 2c 2d", committed: 3).summary)
  expect plan.leader_committed == 3

  plan.check(follower)
  expect follower.committed == 0
  plan.prepare(edit follower)
  expect follower.committed == 2
  follower.append(2, count: 2)
  expect follower.committed == 2
}

test "a stale patch passes no mark on" {
  var follower = log_of("1a")
  patch = fetch_patch(follower, log_of("1a 1b 1c", committed: 2))
  follower.append(1, "b")
  expect follower.apply(patch) fails :stale
  expect follower.summary.committed == 0
}
