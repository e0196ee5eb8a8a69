// How a transfer goes, and what disturbs it.

import diverged { Plan, plan_repair }
import ./helpers/network { sent }
import ./helpers/pair { Pair, fetching_snapshot, finished }
import ./helpers/samples { entries_of, log_of }
import ./helpers/storage { Log, Status }

// The usual pair, after the first piece of its entries.
fn catching_up() -> Pair {
  var pair = Pair.new()
  expect pair.start() == [] and pair.step() == ("1..3", entries_of("1x 1y"))
  pair
}

test "entries come in pieces, and the first cuts the follower's log, once" {
  var pair = Pair.new()
  before = copy pair.follower
  expect pair.start() == [] and pair.follower == before
  expect pair.status() == Status { entries_left: 5 }

  first = pair.fetch()
  expect first.range() == (1, 3) and pair.receive(first) == entries_of("1x 1y")
  expect pair.follower.entries() == entries_of("1a 2b 2c")
  expect pair.status() == Status { entries_left: 3 }

  after_first = copy pair
  expect pair.receive(first) == [] and pair == after_first

  expect pair.step() == ("3..5", []) and pair.step() == ("5..6", [])
  expect pair.status() == finished and pair.follower == pair.leader
}

test "both servers can go on working, and the transfer ends where its plan does" {
  var pair = catching_up()
  pair.leader.add("2g")
  pair.leader.commit(3)
  pair.leader.compact(3, "abc", 0)
  pair.follower.commit(3)
  pair.follower.compact(2, "ab", 0)
  pair.finish()
  expect pair.follower.summary().end() == 6 and pair.follower.entries() == entries_of("2c 2d 2e 2f")
}

test "a leader that has compacted what's needed is stale, and a new repair abandons nothing" {
  var pair = catching_up()
  pair.leader.commit(4)
  pair.leader.compact(4, "abcd", 0)
  expect pair.fetch() fails :stale
  expect pair.steps() == "install a snapshot of 0..4, catch up on 4..6"
  expect pair.start() == [] and pair.step() == ("abcd", [])
}

test "a leader that has been repaired is stale, and a new repair builds on what has come" {
  var pair = catching_up()
  newer = Log.new(pair.storage, log_of("1a 2b 2c 3p 3q 3r"))
  for entry in pair.leader.repair_from(newer).awaited { pair.leader.append(entry) }
  expect pair.leader == newer

  expect pair.finish() fails :stale
  expect pair.follower.entries() == entries_of("1a 2b 2c") and pair.steps() == "catch up on 3..6"
}

test "committing an entry that's yet to be cut is refused as it is for a patch" {
  var pair = fetching_snapshot()
  if each(false, true) { _ = pair.step() }
  pair.follower.commit(2)
  before = copy pair.follower
  expect pair.finish() fails :would_discard_committed(1, 2)
  expect pair.follower == before
}

test "appending to the follower makes a transfer stale" {
  var pair = fetching_snapshot()
  if each(false, true) { _ = pair.step() }
  pair.follower.add("1z")
  before = copy pair.follower
  expect pair.finish() fails :stale
  expect pair.follower == before
}

test "a transfer with nothing to fetch is finished at its start" {
  var pair = Pair.new(log_of("1a 1b"), log_of("1a"))
  expect pair.start() == entries_of("1b")
  expect pair.status() == finished and pair.follower == pair.leader
}

test "a transfer that's finished doesn't look at the log, and a new search repairs that" {
  var pair = Pair.new(log_of("1a 1x"), log_of("1a 2b 2c"))
  old_log = copy pair.follower
  _ = pair.start()
  pair.finish()

  pair.follower = old_log
  pair.restart()
  expect pair.status() == finished and pair.follower.entries() == entries_of("1a 1x")

  expect pair.steps() == "truncate 1..2, catch up on 1..3"
  expect pair.start() == [] and pair.step() == ("1..3", entries_of("1x"))
  expect pair.follower == pair.leader
}

test "unrelated logs are refused before any piece" {
  var pair = Pair.new(log_of("1a 1x 3c"), log_of("1a 2b 3c"))
  before = copy pair.follower

  // The fork is all that the leader sees, so it makes a plan, which the follower has to refuse.
  fork = plan_repair(before.summary(), before.summary()).fork
  plan = sent(Plan.new(pair.leader.summary(), fork))
  expect pair.follower.start_transfer(plan) fails :unrelated_logs(3)
  expect pair.follower == before
}

test "a follower that's only cut back keeps its own snapshot, though it then retains no entry" {
  var pair = Pair.new(
    log_of("1a 1b 1c 1d", compacted: 2, state: "f"),
    log_of("1a 1b", compacted: 2, state: "l"),
  )

  expect pair.steps() == "truncate 2..4"
  expect pair.start() == entries_of("1c 1d") and pair.status() == finished
  expect pair.follower.entries() == [] and pair.follower.snapshot().utf8() == "f"
}

test "entries that the leader keeps behind its snapshot are sent in place of it" {
  var pair = Pair.new(log_of("1a 1b 1x"), log_of("1a 1b 2c 2d", compacted: 4, keep: 2))
  expect pair.start() == [] and pair.mark() == 2
  expect pair.step() == ("2..4", entries_of("1x")) and pair.status() == finished
  expect pair.follower.entries() == entries_of("1a 1b 2c 2d") and pair.mark() == 4
  expect pair.follower.snapshot().is_empty() and pair.follower.summary().snapshot_end == 0
}

test "a third server with the same snapshot can send the rest, and passes on its own mark" {
  var pair = Pair.new(log_of(""), log_of("1a 1b 1c", compacted: 2, state: "0123456789"))
  var third = copy pair.leader
  third.commit(3)
  expect pair.start() == [] and pair.step() == ("0123", []) and pair.mark() == 0

  pair.leader = third
  for (piece, mark) in [("4567", 0), ("89", 2), ("2..3", 3)] {
    expect pair.step().0 == piece and pair.mark() == mark
  }

  expect pair.status() == finished and pair.follower == third
}

test "a piece that runs past the plan's end is stale, and the right one can follow it" {
  var pair = Pair.new(log_of("1a 1x"), log_of("1a 2b"))
  expect pair.start() == []
  pair.leader.add("2c")
  var newer = copy pair
  expect newer.start() == [] and newer.fetch().range() == (1, 3)

  expect pair.receive(newer.fetch()) fails :stale
  expect pair.follower.entries() == entries_of("1a 1x")
  expect pair.step() == ("1..2", entries_of("1x")) and pair.status() == finished
}

test "after the follower appends, a repeated piece is still ignored, but the next is stale" {
  var pair = Pair.new(log_of(""), log_of("1a 1b 1c 1d"))
  expect pair.start() == []
  first = pair.fetch()
  expect first.range() == (0, 2) and pair.receive(first) == []

  pair.follower.add("2z")
  before = copy pair
  expect pair.receive(first) == [] and pair.fetch().range() == (2, 4)
  expect pair.step() fails :stale
  expect pair == before and pair.steps() == "truncate 2..3, catch up on 2..4"
  expect pair.start() == [] and pair.step() == ("2..4", entries_of("2z"))
}
