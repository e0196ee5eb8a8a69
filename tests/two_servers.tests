// Repairs in which each message is written out and read back.

import bytes { Bytes }
import diverged { Fork, Offset, Patch, Plan, Refusal, Replica, Search, Summary, plan_repair }
import json { Json }
import ./repair { log_of }

// The message as it's read at the other end, here after a trip through each format.
pub fn sent<T: Json + Bytes<bytes.Anywhere> + Owned>(message: T) -> T {
  read = bytes.try_decode<T>(bytes.encode(message)) else panic("the bytes can't be read")
  json.try_decode<T>(json.encode(read)) else panic("the JSON can't be read")
}

data Exchange { fork: Fork, questions: Int }

fn exchange(follower: Summary, leader: Summary) -> Exchange {
  var search = Search.new(follower), questions = 0
  loop {
    match search.progress() {
      :ask(question) => search.receive(sent(sent(question).answer(leader)))
      :found(fork) => return Exchange { fork: sent(fork), questions }
    }

    questions += 1
  }
}

pub fn fetch_plan(follower: Summary, leader: Summary) -> Plan {
  sent(Plan.new(leader, exchange(follower, leader).fork))
}

pub fn fetch_patch(follower: Replica<Text>, leader: Replica<Text>) -> Patch<Text> {
  sent(leader.patch_for(exchange(follower.summary, leader.summary).fork))
}

fn compacted_log(words: Str, end: Offset) -> Replica<Text> {
  var log = log_of(words)
  log.commit(end)
  log.compact(end, "state")
  log
}

test "logs that differ before their last shared epoch are refused" {
  (before, leader, epoch) = each(
    (log_of("1a 1x 3c"), log_of("1a 2b 3c"), 3),
    (log_of("1a 3c"), log_of("2b 3c"), 3),
    (log_of("1a 1x 3c 4d 5e"), log_of("1a 2b 3c 4d 6f"), 4),
    (compacted_log("1a 1x 2c 3d", 4), compacted_log("1a 2b 2c 3d 3e", 4), 3),
  )

  var follower = copy before, summary = copy before.summary
  expect follower.apply(fetch_patch(before, leader)) fails :unrelated_logs(u64(epoch))
  expect fetch_plan(before.summary, leader.summary).prepare(edit summary) fails :unrelated_logs(
    u64(epoch)
  )
  expect follower == before and summary == before.summary
}

test "related logs need no more questions when their shared epochs are compacted" {
  var follower = log_of("1a 2b 3c 4d")
  leader = compacted_log("1a 2b 3c 5e 5f", 3)
  expect exchange(follower.summary, leader.summary).questions == 2
  repair = follower.apply(fetch_patch(follower, leader))
  expect repair.plan.steps().map(step => "{step}") == ["truncate 3..4", "catch up on 3..5"]
  expect repair.abandoned == log_of("4d").entries.into_list()
}

// Every log that has at most `max_size` entries, from the epochs 1 to 4.
fn all_logs(max_size: Size) -> List<Replica<Text>> {
  var logs: List<Replica<Text>> = [Replica.new()], next = 0
  while logs[next].entries.size < max_size {
    log = copy logs[next]
    for epoch in (log.summary.history.last_epoch() else 1)..=4 {
      var longer = copy log
      longer.append(epoch, "v")
      logs.push(longer)
    }

    next += 1
  }

  logs
}

// The log as it is, and committed and compacted up to each of its entries.
fn compactions_of(log: Replica<Text>) -> List<Replica<Text>> {
  var logs: List<Replica<Text>> = [log], compacted = copy log
  for end in 1..=log.summary.end() {
    compacted.commit(end)
    compacted.compact(end, "state")
    logs.push(compacted)
  }

  logs
}

fn refusal_of(call: fn() fails Refusal) -> Refusal? {
  call() catch refusal { return refusal }
  none
}

// Gives a patch to a copy of the follower, and its plan to a copy of the summary. Each call has to
// give the same verdict, and leave the log unchanged or with the leader's epochs.
fn verdict_on(patch: Patch<Text>, before: Replica<Text>, leader: Summary) -> Refusal? {
  var follower = copy before, summary = copy before.summary
  verdict = refusal_of(() => { _ = follower.apply(patch) })
  expect refusal_of(() => { _ = before.abandoned_by(patch.plan) }) == verdict
  expect refusal_of(() => patch.plan.check(summary)) == verdict
  expect refusal_of(() => patch.plan.prepare(edit summary)) == verdict

  if verdict is none {
    for entry in patch.entries { summary.append(entry.epoch) }
    expect follower.summary.history == leader.history and summary.history == leader.history
  } else {
    expect follower == before and summary == before.summary
  }

  verdict
}

fn verdict_between(follower: Replica<Text>, leader: Replica<Text>) -> Refusal? {
  patch = fetch_patch(follower, leader) catch refusal { return sent(refusal) }
  verdict_on(patch, follower, leader.summary)
}

test "two servers refuse just what one does, for every pair of short logs" {
  logs = all_logs(4).flat_map(log => compactions_of(log))
  for follower in logs {
    for leader in logs {
      var repaired = copy follower
      expected = refusal_of(() => { _ = repaired.repair_from(leader) })
      expect refusal_of(() => { _ = plan_repair(follower.summary, leader.summary) }) == expected

      // If there are two reasons to refuse, either will do.
      verdict = verdict_between(follower, leader)
      if expected is some(:unrelated_logs(_)) and verdict != expected {
        shared = exchange(follower.summary, leader.summary).fork.shared
        committed = follower.summary.committed
        expect shared < committed and verdict == :would_discard_committed(shared, committed)
      } else {
        expect verdict == expected
      }
    }
  }
}

test "whatever the follower's log has become, a late patch is refused or leaves the leader's epochs" {
  logs = all_logs(3)
  for searched in logs {
    for leader in logs.flat_map(log => compactions_of(log)) {
      patch = fetch_patch(searched, leader) catch _ { continue }
      for follower in logs { _ = verdict_on(patch, follower, leader.summary) }
    }
  }
}
