// Decides how to repair a follower, or why not to.

part transfer_checks

import bytes { Bytes }
import json { Json }
import ./fork { Fork, agree_at, are_related, part_at, shared_epochs_begin_together }
import ./history { Epoch, History, Offset }
import ./search { find_fork }
import ./summary { Summary, keeps_committed }

// What the follower has to do to its storage.
pub type Step =
  // Drop the abandoned entries, which are all those from `start` on.
  | truncate(start: Offset, end: Offset)
  // Replace the whole log with the leader's snapshot of the entries before `end`.
  | install_snapshot(end: Offset)
  // Append these entries of the leader's.
  | catch_up(start: Offset, end: Offset)

Step is Shown {
  fn text(self) -> Text {
    match self {
      :truncate(start, end) => "truncate {start}..{end}"
      :install_snapshot(end) => "install a snapshot of 0..{end}"
      :catch_up(start, end) => "catch up on {start}..{end}"
    }
  }
}

pub type Refusal =
  // The leader lacks these entries, which the follower has committed.
  | would_discard_committed(start: Offset, end: Offset)
  // Both logs have this epoch, but they differ on what comes before it. So two leaders used it, or
  // a follower appended before it was repaired, and entries that look the same may not be.
  | unrelated_logs(epoch: Epoch)
  // The follower's log or the leader changed during the repair. Search again.
  | stale

pub Refusal is Json, Bytes

Refusal is Shown {
  fn text(self) -> Text {
    match self {
      :would_discard_committed(start, end) => "the leader lacks committed entries {start}..{end}"
      :unrelated_logs(epoch) => "the logs disagree on what comes before epoch {epoch}"
      :stale => "a log has changed since the search began"
    }
  }
}

// `snapshot` and `kept` are one history in two shapes, since both fields are public, and are saved
// and sent. Code reads that history by `history_before_catch_up`. Only the claims below spell it
// out, since `stet add` can't prove the package for an importer if they call that method.
pub type Plan {
  pub readonly fork: Fork,
  // If the follower needs the leader's snapshot, this is the history of the entries in it.
  pub readonly snapshot: History?,
  // Otherwise the follower keeps the entries before the fork, and this is the leader's history of
  // those. So either way, the follower can compare every epoch that they're meant to share.
  pub readonly kept: History,
  // The history of the entries that the leader has to send, counted from the first of them.
  pub readonly catch_up: History,
  pub readonly leader_end: Offset,
  // The leader's commit mark, as it was when the plan was made.
  pub readonly leader_committed: Offset,
}
  claim @fork.committed <= @fork.shared <= @leader_end
  claim if @snapshot is some(history) { @fork.shared < history.end() <= @leader_end }
  // A snapshot holds only committed entries.
  claim (@snapshot?.end() else 0) <= @leader_committed <= @leader_end
  claim @kept.end() == if @snapshot is none { @fork.shared } else { 0 }
  claim @fork.is_confirmed_by(@snapshot else @kept)
  claim @catch_up.end() == @leader_end - (@snapshot else @kept).end()
  // No epoch goes back, and the catch-up doesn't begin with an entry that the leader lacks.
  claim if @catch_up.epoch_at(0) is some(first)
      and (@snapshot else @kept).last_epoch() is some(last) {
        last <= first
      }
  claim if @snapshot is none and @catch_up.epoch_at(0) is some(first) { @fork.next_epoch != first }

pub Plan is Json, Bytes

// The leader makes the plan, since only it knows which entries it still has.
pub fn Plan.new(leader: Summary, fork: Fork) -> Plan fails Refusal {
  claim if succeeds { result.fork == fork and result.is_from(leader) }

  // A snapshot is chosen just when an entry that the follower lacks is no longer retained.
  claim if succeeds {
    (result.snapshot is none) == (leader.retained_from <= fork.shared)
  }

  // Whatever answers led to the fork, it's only accepted if the logs really part there.
  claim every follower: History {
    if succeeds and fork.describes(follower) { part_at(follower, leader.history, fork.shared) }
  }

  // A true fork between related logs is only refused to save a committed entry.
  claim every follower: History {
    if fork.describes(follower)
        and part_at(follower, leader.history, fork.shared)
        and are_related(follower, leader.history) {
      if fork.shared < fork.committed { fails :would_discard_committed(_, _) } else { succeeds }
    }
  }

  // However stale the fork is, logs from one cluster are never reported as unrelated.
  claim every follower: History {
    if fork.describes(follower) and are_related(follower, leader.history) {
      never fails :unrelated_logs(_)
    }
  }

  if fork.next_epoch is some(epoch) and leader.epoch_at(fork.shared) == epoch { fail :stale }
  if fork.last_shared is some(run) {
    own = leader.history.run_at(fork.shared - 1) else fail :stale
    if own.epoch != run.epoch { fail :stale }
    prove every follower: History {
      if fork.describes(follower) and are_related(follower, leader.history) {
        own.start == run.start
      }
    } by {
      shared_epochs_begin_together(follower, leader.history, fork.shared - 1)
    }

    if own.start != run.start { fail :unrelated_logs(run.epoch) }
  }

  protect_committed(fork.shared, fork.committed)
  needs_snapshot = fork.shared < leader.retained_from
  from = if needs_snapshot { leader.snapshot_end } else { fork.shared }
  Plan {
    fork,
    snapshot: if needs_snapshot { leader.history.prefix(from) } else { none },
    kept: if needs_snapshot { History.new() } else { leader.history.prefix(from) },
    catch_up: leader.history.slice(from, leader.end()),
    leader_end: leader.end(),
    leader_committed: leader.committed,
  }
}

// The fork, for a caller that has both summaries. It compares the epochs before the fork at once,
// so that unrelated logs are reported as such, even if a committed entry would be cut too.
pub fn find_checked_fork(follower: Summary, leader: Summary) -> Fork fails Refusal {
  claim if are_related(follower.history, leader.history) { succeeds }
  claim if succeeds { result == find_fork(follower, leader) }
  claim if succeeds {
    every offset in 0..result.shared { agree_at(follower.history, leader.history, offset) }
  }

  fork = find_fork(follower, leader)
  compare_earlier_runs(fork, follower.history, leader.history)
  fork
}

// A fork only shows the last shared run, so this compares the ones before it.
fn compare_earlier_runs(fork: Fork, follower: History, leader: History) fails Refusal {
  require fork.shared <= follower.end() and fork.shared <= leader.end()

  if fork.last_shared is some(run) and not follower.agrees_before(leader, fork.shared) {
    fail :unrelated_logs(run.epoch)
  }
}

fn protect_committed(shared: Offset, committed: Offset) fails Refusal {
  if shared < committed { fail :would_discard_committed(shared, committed) }
}

// The offset of the first entry that the leader has to send.
pub fn Plan.catch_up_from(self) -> Offset { @snapshot?.end() else @fork.shared }

// The leader's history of the entries before that one, whether they're kept or in the snapshot.
fn Plan.history_before_catch_up(self) -> read History { @snapshot else @kept }

// The epoch of an entry in the leader's log, as it was when the plan was made.
internal fn Plan.epoch_at(self, offset: Int) -> Epoch? {
  from = @catch_up_from()
  if offset < from {
    @history_before_catch_up().epoch_at(offset)
  } else {
    @catch_up.epoch_at(offset - from)
  }
}

// How many entries the follower abandons, and how many the leader sends.
internal fn Plan.abandoned_count(self) -> Offset { @fork.end - @fork.shared }
internal fn Plan.catch_up_count(self) -> Offset { @leader_end - @catch_up_from() }

// The steps in order, without any that would do nothing. So there are none if the logs match.
pub fn Plan.steps(self) -> List<Step> {
  claim end_after(result, @fork.end) == @leader_end
  claim every step in result {
    if step is :truncate(start, _) { start == @fork.shared }
  }

  claim result.any(step => step is :truncate(_, _)) == (@fork.shared < @fork.end)
  claim result.any(step => step is :install_snapshot(_)) == (@snapshot is not none)

  var steps = List<Step>()
  if @fork.shared < @fork.end { steps.push(:truncate(@fork.shared, @fork.end)) }
  if @snapshot is some(history) { steps.push(:install_snapshot(history.end())) }
  if @catch_up_from() < @leader_end { steps.push(:catch_up(@catch_up_from(), @leader_end)) }
  steps
}

// Fails if the follower has appended since its search, or committed an entry that would be cut, or
// if the leader has another epoch for an entry before the fork.
pub fn Plan.check(self, follower: Summary) fails Refusal {
  claim succeeds == @fits(follower)

  @check_comparing(:all_epochs, follower)
}

// Comparing only the fork doesn't go through the epochs, so a transfer can do it for every piece.
internal type Comparison = all_epochs | only_the_fork

internal fn Plan.check_comparing(self, comparison: Comparison, follower: Summary) fails Refusal {
  // If there are several reasons to refuse, callers get the first of these.
  if not @fork.describes(follower.history) { fail :stale }
  if comparison == :all_epochs {
    compare_earlier_runs(@fork, follower.history, @history_before_catch_up())
  }

  protect_committed(@fork.shared, follower.committed)
}

// Checks the plan, and records its truncation and its snapshot in the follower's summary, whose
// commit mark rises to the plan's, as far as the log then goes. Both of those steps have to be
// saved in one atomic write with the summary. The catch-up is left to ordinary appends and commits,
// so that the entries can arrive a few at a time.
pub fn Plan.prepare(self, edit follower: Summary) fails Refusal {
  spec before = old follower

  claim succeeds == @fits(before)
  claim if fails { follower == before } else { follower.end() == @catch_up_from() }

  claim if succeeds {
    follower.committed == max(before.committed, min(@leader_committed, follower.end()))
  }

  // Whoever made the plan, and whatever happened to it on the way, it spares what's committed.
  claim keeps_committed(before, follower)
  claim if succeeds {
    every offset in 0..follower.end() {
      follower.epoch_at(offset) == (@snapshot else before.history).epoch_at(offset)
    }
  }

  @check(follower)
  if @snapshot is some(history) {
    follower = Summary.of_snapshot(history)
  } else {
    follower.truncate(@fork.shared)
  }

  follower.raise_mark(@leader_committed)
}

// The plan was made for this log, agrees with it before the fork, and cuts nothing committed.
pub spec fn Plan.fits(self, follower: Summary) -> Bool {
  @fork.describes(follower.history)
    and follower.committed <= @fork.shared
    and every offset in 0..@fork.shared {
      follower.epoch_at(offset) == @history_before_catch_up().epoch_at(offset)
    }
}

// The log has an entry at this offset, with the epoch that the plan gives it.
pub spec fn Plan.shares(self, log: History, offset: Int) -> Bool {
  log.epoch_at(offset) is some(epoch) and @epoch_at(offset) == epoch
}

// The leader's log, as it was when the plan was made, has all of this log's epochs.
pub spec fn Plan.has_prefix(self, log: History) -> Bool {
  log.end() <= @leader_end
    and every offset in 0..log.end() { log.epoch_at(offset) == @epoch_at(offset) }
}

// The plan has this leader's epochs and its commit mark, asks only for what it has, and ends where
// its log does.
pub spec fn Plan.is_from(self, leader: Summary) -> Bool {
  @leader_end == leader.end()
    and @leader_committed == leader.committed
    and leader.retained_from <= @catch_up_from()
    and (@snapshot is none or @catch_up_from() == leader.snapshot_end)
    and every offset in 0..@leader_end { @epoch_at(offset) == leader.epoch_at(offset) }
}

// Where a log ends after these steps, or none if one of them doesn't follow on from the last.
spec fn end_after(steps: [Step], first_end: Int) -> Int? {
  last = steps.last() else return first_end
  reached = try end_after(steps[..steps.size - 1], first_end)
  match last {
    :truncate(start, end) => if reached == end { start } else { none }
    :install_snapshot(end) => if reached < end { end } else { none }
    :catch_up(start, end) => if reached == start { end } else { none }
  }
}
