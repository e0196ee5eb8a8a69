// Repairs in which each message is written out and read back.

import diverged { Patch, Refusal, Replica, Summary, plan_repair }
import ./helpers/network { exchange, fetch_patch, fetch_plan, sent }
import ./helpers/samples { all_logs, entries_of, log_of, log_of_epochs }

test "logs that differ before their last shared epoch are refused" {
  (before, leader, epoch) = each(
    (log_of("1a 1x 3c"), log_of("1a 2b 3c"), 3),
    (log_of("1a 3c"), log_of("2b 3c"), 3),
    (log_of("1a 1x 3c 4d 5e"), log_of("1a 2b 3c 4d 6f"), 4),
    (log_of("1a 1x 2c 3d", compacted: 4), log_of("1a 2b 2c 3d 3e", compacted: 4), 3),
  )

  var follower = copy before, summary = copy before.summary
  expect follower.apply(fetch_patch(before, leader)) fails :unrelated_logs(u64(epoch))
  expect fetch_plan(before.summary, leader.summary).prepare(edit summary) fails :unrelated_logs(
    u64(epoch)
  )
  expect follower == before and summary == before.summary
}

test "related logs need no more questions when their shared epochs are compacted" {
  var follower = log_of("1a 2b 3c 4d")
  leader = log_of("1a 2b 3c 5e 5f", compacted: 3)
  expect exchange(follower.summary, leader.summary).questions == 2
  repair = follower.apply(fetch_patch(follower, leader))
  expect repair.plan.steps().map(step => "{step}") == ["truncate 3..4", "catch up on 3..5"]
  expect repair.abandoned == entries_of("4d")
}

// The logs that have at most `max_size` entries, from the epochs 1 to 4.
fn short_replicas(max_size: Size) -> List<Replica<Text>> {
  all_logs(max_size, 4).map(epochs => log_of_epochs(epochs.map(epoch => epoch + 1)))
}

// The log as it is, and committed and compacted up to each of its entries.
fn compactions_of(log: Replica<Text>) -> List<Replica<Text>> {
  var logs: List<Replica<Text>> = [log], compacted = copy log
  for end in 1..=log.summary.end() {
    compacted.commit(end)
    compacted.compact(end, "state")
    logs.push(compacted)
  }

  logs
}

fn refusal_of(call: fn() fails Refusal) -> Refusal? {
  call() catch refusal { return refusal }
  none
}

// Gives a patch to a copy of the follower, and its plan to a copy of the summary. Each call has to
// give the same verdict, and leave the log unchanged or with the leader's epochs.
fn verdict_on(patch: Patch<Text>, before: Replica<Text>, leader: Summary) -> Refusal? {
  var follower = copy before, summary = copy before.summary
  verdict = refusal_of(() => { _ = follower.apply(patch) })
  expect refusal_of(() => { _ = before.abandoned_by(patch.plan) }) == verdict
  expect refusal_of(() => patch.plan.check(summary)) == verdict
  expect refusal_of(() => patch.plan.prepare(edit summary)) == verdict

  if verdict is none {
    for entry in patch.entries { summary.append(entry.epoch) }
    expect follower.summary.history == leader.history and summary.history == leader.history
  } else {
    expect follower == before and summary == before.summary
  }

  verdict
}

fn verdict_between(follower: Replica<Text>, leader: Replica<Text>) -> Refusal? {
  patch = fetch_patch(follower, leader) catch refusal { return sent(refusal) }
  verdict_on(patch, follower, leader.summary)
}

test "two servers refuse just what one does, for every pair of short logs" {
  logs = short_replicas(4).flat_map(log => compactions_of(log))
  for follower in logs {
    for leader in logs {
      var repaired = copy follower
      expected = refusal_of(() => { _ = repaired.repair_from(leader) })
      expect refusal_of(() => { _ = plan_repair(follower.summary, leader.summary) }) == expected

      // If there are two reasons to refuse, either will do.
      verdict = verdict_between(follower, leader)
      if expected is some(:unrelated_logs(_)) and verdict != expected {
        shared = exchange(follower.summary, leader.summary).fork.shared
        committed = follower.summary.committed
        expect shared < committed and verdict == :would_discard_committed(shared, committed)
      } else {
        expect verdict == expected
      }
    }
  }
}

test "whatever the follower's log has become, a late patch is refused or leaves the leader's epochs" {
  logs = short_replicas(3)
  for searched in logs {
    for leader in logs.flat_map(log => compactions_of(log)) {
      patch = fetch_patch(searched, leader) catch _ { continue }
      for follower in logs { _ = verdict_on(patch, follower, leader.summary) }
    }
  }
}
