import diverged { plan_repair }
import ./helpers/samples { entries_of, log_of }

test "a returning leader gives up the entries that nobody else saw" {
  var follower = log_of("1a 1b 1x 2y")
  leader = log_of("1a 1b 3c")
  repair = follower.repair_from(leader)
  expect repair.plan.steps() == [:truncate(2, 4), :catch_up(2, 3)]
  expect repair.abandoned == entries_of("1x 2y")
  expect follower.entries == leader.entries
}

test "shared entries that a snapshot replaces don't count as abandoned" {
  var follower = log_of("1a 1b 1x")
  leader = log_of("1a 1b 2c 2d", compacted: 3, state: "abc")
  expect follower.repair_from(leader).abandoned == entries_of("1x")
  expect follower.snapshot.utf8() == "abc" and follower.entries == log_of("2d").entries
  expect follower.summary.committed == 3
}

test "a follower that has compacted more than the leader keeps its own snapshot" {
  var follower = log_of("1a 1b 1x", compacted: 2, state: "ab")
  _ = follower.repair_from(log_of("1a 1b 2c"))
  expect follower.snapshot.utf8() == "ab" and follower.entries == log_of("2c").entries
}

test "the abandoned entries can be inspected before anything is cut" {
  follower = log_of("1a 1x")
  plan = plan_repair(follower.summary, log_of("1a 2b").summary)
  expect follower.abandoned_by(plan) == entries_of("1x")
}

test "a patch that arrives twice doesn't cut what came after it" {
  var follower = log_of("1a 1x")
  leader = log_of("1a 2b")
  patch = leader.patch_for(plan_repair(follower.summary, leader.summary).fork)
  _ = follower.apply(patch)
  follower.append(2, "c")
  expect follower.apply(patch) fails :stale
  expect follower.entries == log_of("1a 2b 2c").entries
}

test "the leader can append and compact while the follower searches" {
  var follower = log_of("1a 1x"), leader = log_of("1a 2b")
  fork = plan_repair(follower.summary, leader.summary).fork
  leader.append(2, "c")
  leader.commit(2)
  leader.compact(2, "ab")
  expect follower.apply(leader.patch_for(fork)).plan.steps()
    == [:truncate(1, 2), :install_snapshot(2), :catch_up(2, 3)]
}

test "a follower that appended without being repaired isn't told that it matches" {
  // It missed the whole of epoch 2, and then took the next entry because its offset fitted.
  var follower = log_of("1a 1x 3c")
  leader = log_of(each("1a 2b 3c", "1a 2b 3c 3d"))
  expect plan_repair(follower.summary, leader.summary) fails :unrelated_logs(3)
  expect follower.repair_from(leader) fails :unrelated_logs(3)
  expect follower == log_of("1a 1x 3c")
}
