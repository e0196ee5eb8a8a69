// Compacts long logs a little at a time. If a compaction moved the entries that it keeps, each of
// these would take minutes.

import diverged { Entry, Offset, Replica, plan_repair }
import ./time_limit { check_time }

const million = 1_000_000

fn add_committed(edit log: Replica<Text>, take value: Text) {
  log.append(1, value)
  log.commit(log.summary.end())
}

fn committed_log(count: Offset) -> Replica<Text> {
  var log = Replica<Text>.new()
  for n in 0..count { add_committed(edit log, "v{n}") }
  log
}

fn check_retains(log: Replica<Text>, start: Offset, end: Offset) {
  if (log.summary.retained_from, log.entries.size) != (start, end - start) {
    panic("the log doesn't retain just {start}..{end}")
  }

  for n in start..end {
    if log.get(n) != (Entry<Text> { epoch: 1, value: "v{n}" }) { panic("entry {n} is wrong") }
  }
}

type Side = leader | follower

// One side compacts at the follower's end after each piece.
fn check_transfer(compacting: Side) {
  var leader = committed_log(3 * million), follower = Replica<Text>.new(), pieces = 0
  started = Clock.monotonic()
  var (transfer, _) = follower.start_transfer(plan_repair(follower.summary, leader.summary))
  while transfer.request(max_entries: 100, max_bytes: 4) is some(request) {
    _ = follower.receive(edit transfer, leader.piece_for(request))
    match compacting {
      :leader => leader.compact(follower.summary.end(), "s")
      :follower => follower.compact(follower.summary.end(), "s", keep: million)
    }

    pieces += 1
    check_time("compacting", started)
  }

  Console.print("a transfer whose {compacting} compacts took {Clock.monotonic() - started}")
  if pieces != 30_000 { panic("the pieces aren't as large as they can be") }
  check_retains(leader, if compacting == :leader { 3 * million } else { 0 }, 3 * million)
  check_retains(follower, if compacting == :follower { 2 * million } else { 0 }, 3 * million)
}

fn check_last_million() {
  var log = committed_log(million)
  end = million + 30_000
  started = Clock.monotonic()
  for n in million..end {
    add_committed(edit log, "v{n}")
    log.compact(n + 1, "s", keep: million)
    check_time("compacting", started)
  }

  Console.print("keeping the last million took {Clock.monotonic() - started}")
  if log.get(29_999) is not none { panic("a dropped entry can be read") }
  check_retains(log, 30_000, end)

  var compacted_once = committed_log(end)
  compacted_once.compact(end, "s", keep: million)
  if log != compacted_once { panic("dropped entries make equal logs differ") }
}

fn main() {
  check_last_million()
  for side in Side.all { check_transfer(side) }
}
