// The point at which a follower's log parts from its leader's.

import bytes { Bytes }
import json { Json }
import ./history { Epoch, History, Offset, Run }
import ./summary { Summary }

// What a follower reports after its search. The epochs on both sides of the fork let the leader
// confirm it, without trusting the answers that led to it.
pub type Fork {
  // The two logs share the entries before this offset.
  pub readonly shared: Offset,
  // The follower's run that holds the last shared entry, and the epoch of its next entry.
  pub readonly last_shared: Run?,
  pub readonly next_epoch: Epoch?,
  // The follower's log as it was when the search began.
  pub readonly committed: Offset,
  pub readonly end: Offset,
  pub readonly last_epoch: Epoch?,
}
  // A reader tests these claims, and together they say that some log has this fork.
  claim @shared <= @end and @committed <= @end
  claim if @last_shared is some(run) { run.start < @shared <= run.end } else { @shared == 0 }
  claim (@next_epoch is none) == (@shared == @end)
  claim (@last_epoch is none) == (@end == 0)
  claim if @last_shared is some(run) { run.end <= @end and (run.start == 0 or run.epoch > 0) }
  claim if @last_shared is some(run) and @next_epoch is some(next) {
    is_possible_epoch(run, @shared, next)
  }
  claim if @last_shared is some(run) and @last_epoch is some(last) {
    is_possible_epoch(run, @end - 1, last)
  }
  claim if @next_epoch is some(next) and @last_epoch is some(last) {
    if @shared == @end - 1 { next == last } else { next <= last }
  }

pub Fork is Json, Bytes

// An entry inside a run has the run's epoch, and an entry after it has a later one.
spec fn is_possible_epoch(run: Run, offset: Int, epoch: Epoch) -> Bool {
  if offset < run.end { epoch == run.epoch } else { epoch > run.epoch }
}

internal fn Fork.at(follower: Summary, shared: Offset) -> Fork {
  require shared <= follower.end()
  claim result.shared == shared and result.committed == follower.committed
  claim result.describes(follower.history)

  Fork {
    shared,
    last_shared: follower.history.run_at(shared - 1),
    next_epoch: follower.epoch_at(shared),
    committed: follower.committed,
    end: follower.end(),
    last_epoch: follower.history.last_epoch(),
  }
}

// Whether a log is the one that this fork was found in.
internal fn Fork.describes(self, follower: History) -> Bool {
  @last_shared == follower.run_at(@shared - 1)
    and @next_epoch == follower.epoch_at(@shared)
    and @end == follower.end()
    and @last_epoch == follower.last_epoch()
}

// Whether a leader's log has the last shared entry, in a run that starts where the follower's does,
// and doesn't have the follower's next entry.
internal spec fn Fork.is_confirmed_by(self, leader: History) -> Bool {
  own = leader.run_at(@shared - 1)
  own?.epoch == @last_shared?.epoch
    and own?.start == @last_shared?.start
    and (@next_epoch is none or leader.epoch_at(@shared) != @next_epoch)
}

// Both logs have an entry at this offset, from the same epoch.
pub spec fn agree_at(a: History, b: History, offset: Offset) -> Bool {
  a.epoch_at(offset) is some(epoch) and b.epoch_at(offset) == epoch
}

// The logs agree just before this offset, and not at it.
pub spec fn part_at(a: History, b: History, offset: Offset) -> Bool {
  (offset == 0 or agree_at(a, b, offset - 1)) and not agree_at(a, b, offset)
}

// Wherever the logs agree, they also agree on all that came before. That's Raft's Log Matching
// Property. It holds if each epoch has one leader, and followers are repaired before they append.
pub spec fn are_related(a: History, b: History) -> Bool {
  every offset in 0..a.end() {
    every earlier in 0..offset {
      if agree_at(a, b, offset) { agree_at(a, b, earlier) }
    }
  }
}

// If an epoch began sooner in one log, the two would disagree just before it began in the other.
internal proof fn shared_epochs_begin_together(a: History, b: History, offset: Offset) {
  require are_related(a, b) and agree_at(a, b, offset)
  claim a.run_at(offset)?.start == b.run_at(offset)?.start

  if a.run_at(offset) is some(in_a) and b.run_at(offset) is some(in_b) {
    later_start = max(in_a.start, in_b.start)
    prove if later_start > 0 { agree_at(a, b, later_start - 1) }
  }
}
