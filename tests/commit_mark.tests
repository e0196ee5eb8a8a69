// What a patch, a plan or a transfer does to the follower's commit mark.

import diverged { OutOfRange }
import ./helpers/network { fetch_patch, fetch_plan }
import ./helpers/pair { Pair, finished }
import ./helpers/samples { entries_of, log_of }

test "a patch passes the leader's mark on, which allows a compaction and protects the entries" {
  var follower = log_of("1a 1x")
  leader = log_of("1a 2b 2c 2d", committed: 3)
  is_on_one_server = each(true, false)
  repair = if is_on_one_server {
    follower.repair_from(leader)
  } else {
    follower.apply(fetch_patch(follower, leader))
  }

  expect repair.abandoned == entries_of("1x") and follower.summary.committed == 3

  expect follower.compact(4, "abcd") fails OutOfRange { offset: 4, highest: 3, .. }
  follower.compact(3, "abc")

  var shown = ""
  _ = follower.repair_from(log_of("1a 3z")) catch refusal { shown = "{refusal}" }
  expect shown == "the leader lacks committed entries 1..3"
}

test "a patch with no steps raises a lower mark, and leaves a higher one" {
  (before, after) = each((1, 2), (3, 3))
  var follower = log_of("1a 1b 1c", committed: before)
  patch = fetch_patch(follower, log_of("1a 1b 1c", committed: 2))
  expect follower.apply(patch).plan.steps() == [] and follower.summary.committed == after
}

test "a plan raises the mark when it's prepared, and not over entries that the caller appends" {
  var follower = log_of("1a 1b").summary
  plan = fetch_plan(follower, log_of("1a 1b 2c 2d", committed: 3).summary)
  expect plan.leader_committed == 3

  plan.check(follower)
  expect follower.committed == 0
  plan.prepare(edit follower)
  expect follower.committed == 2
  follower.append(2, count: 2)
  expect follower.committed == 2
}

test "a stale patch passes no mark on" {
  var follower = log_of("1a")
  patch = fetch_patch(follower, log_of("1a 1b 1c", committed: 2))
  follower.append(1, "b")
  expect follower.apply(patch) fails :stale
  expect follower.summary.committed == 0
}

test "a transfer with no steps raises a lower mark, and leaves a higher one" {
  (before, after) = each((1, 2), (3, 3))
  var pair = Pair.new(log_of("1a 1b 1c"), log_of("1a 1b 1c"))
  pair.follower.commit(before)
  pair.leader.commit(2)
  expect pair.start() == [] and pair.status() == finished and pair.mark() == after
}

test "the mark follows the entries up to the plan's, even if their sender's is lower" {
  var pair = Pair.new(log_of(""), log_of("1a 1b 1c 1d 1e"))
  other = copy pair.leader
  pair.leader.commit(3)
  expect pair.start() == [] and pair.mark() == 0
  if each(false, true) { pair.leader = other }
  expect pair.marks() == [2, 3, 3]
}

test "pieces pass on what the leader has committed since its plan, across restarts too" {
  var pair = Pair.new(log_of(""), log_of("1a 1b 1c 1d 1e"))
  pair.leader.commit(3)
  expect pair.start() == [] and pair.step() == ("0..2", []) and pair.mark() == 2

  pair.leader.add("1f")
  pair.leader.commit(6)
  expect pair.marks(restarts: each(false, true)) == [4, 5]
  expect pair.follower.entries() == entries_of("1a 1b 1c 1d 1e")
}

test "the mark waits for the whole of a snapshot" {
  var pair = Pair.new(log_of(""), log_of("1a 1b 1c 1d 1e 1f"))
  pair.leader.commit(5)
  pair.leader.compact(2, "0123456789", 0)
  _ = pair.start()
  for (piece, mark) in [("0123", 0), ("4567", 0), ("89", 2), ("2..4", 4), ("4..6", 5)] {
    expect pair.step().0 == piece and pair.mark() == mark
  }

  expect pair.status() == finished
}

test "until the cut, the mark stops at the fork" {
  var pair = Pair.new()
  pair.leader.commit(5)
  has_snapshot = each(false, true)
  if has_snapshot { pair.leader.compact(4, "0123456789", 0) }
  expect pair.start() == [] and pair.mark() == 1
  expect pair.marks() == if has_snapshot { [1, 1, 4, 5] } else { [3, 5, 5] }
}

test "a piece that's ignored or refused passes no mark on" {
  var pair = Pair.new()
  _ = pair.start()
  first = pair.fetch()
  pair.leader.commit(6)
  repeat = pair.fetch()
  _ = pair.receive(first)
  expect pair.receive(repeat) == [] and pair.mark() == 0

  pair.follower.add("2d")
  expect pair.step() fails :stale
  expect pair.mark() == 0
}

test "a late piece's mark doesn't commit later entries, which its sender may never have had" {
  var pair = Pair.new(log_of(""), log_of("1a 1b"))
  var earlier = copy pair
  earlier.leader.add("1x 1y")
  earlier.leader.commit(4)
  pair.leader.add("2c 2d")
  expect earlier.start() == [] and pair.start() == []

  expect pair.receive(earlier.fetch()) == [] and pair.mark() == 2
  expect pair.marks() == [2]
}
