// What a repair promises, in terms of the logs before and after it, or of the steps that a server
// with its own storage is told to take. Nothing here looks at how a plan is made.

import ./fork { agree_at, are_related }
import ./history { Offset }
import ./plan { Step }
import ./replica { Entry, Replica }
import ./summary { Summary, is_same_log }

pub spec fn share<T: Owned + Copy>(a: Replica<T>, b: Replica<T>, offset: Offset) -> Bool {
  agree_at(a.summary.history, b.summary.history, offset)
}

// What the rules assume: each epoch had one leader, which wrote one value at each offset.
pub spec fn are_from_one_cluster<T: Owned + Copy>(a: Replica<T>, b: Replica<T>) -> Bool {
  are_related(a.summary.history, b.summary.history)
    and every offset in max(a.summary.retained_from, b.summary.retained_from)..a.summary.end() {
      if share(a, b, offset) { identical(a.get(offset), b.get(offset)) }
    }
}

// The logs end at the same offset, and have the same epoch at every offset.
pub spec fn epochs_match<T: Owned + Copy>(a: Replica<T>, b: Replica<T>) -> Bool {
  a.summary.end() == b.summary.end() and every offset in 0..a.summary.end() { share(a, b, offset) }
}

// They also have the same entry wherever both retain one.
pub spec fn logs_match<T: Owned + Copy>(a: Replica<T>, b: Replica<T>) -> Bool {
  epochs_match(a, b)
    and every offset in max(a.summary.retained_from, b.summary.retained_from)..a.summary.end() {
      identical(a.get(offset), b.get(offset))
    }
}

// The entries and the snapshot are as they were, though the commit mark may not be.
pub spec fn is_untouched<T: Owned + Copy>(before: Replica<T>, after: Replica<T>) -> Bool {
  is_same_log(before.summary, after.summary)
    and after.snapshot == before.snapshot
    and identical(after.entries, before.entries)
}

// The follower has some of the leader's log, from its start, and nothing else.
pub spec fn is_prefix<T: Owned + Copy>(follower: Replica<T>, leader: Replica<T>) -> Bool {
  (every offset in 0..follower.summary.end() { share(follower, leader, offset) })
    and every offset in max(
      follower.summary.retained_from, leader.summary.retained_from,
    )..follower.summary.end() {
      identical(follower.get(offset), leader.get(offset))
    }
}

pub spec fn shares_all_committed<T: Owned + Copy>(
  follower: Replica<T>,
  leader: Replica<T>,
) -> Bool {
  every offset in 0..follower.summary.committed { share(follower, leader, offset) }
}

// The other server has the follower's entry at this offset, and has committed it.
pub spec fn is_committed_on<T: Owned + Copy>(
  other: Replica<T>,
  follower: Replica<T>,
  offset: Offset,
) -> Bool {
  offset < other.summary.committed and share(follower, other, offset)
}

// If the follower had every entry that the leader has compacted, it keeps its own snapshot and all
// the entries that they shared. Only otherwise does it get the leader's snapshot.
pub spec fn keeps_what_it_can<T: Owned + Copy>(
  before: Replica<T>,
  after: Replica<T>,
  leader: Replica<T>,
) -> Bool {
  can_catch_up = every offset in 0..leader.summary.retained_from { share(before, leader, offset) }
  if not can_catch_up {
    return after.snapshot == leader.snapshot
      and after.summary.snapshot_end == leader.summary.snapshot_end
  }

  after.snapshot == before.snapshot
    and after.summary.snapshot_end == before.summary.snapshot_end
    and every offset in 0..before.summary.end() {
      if share(before, leader, offset) { identical(after.get(offset), before.get(offset)) }
    }
}

// `abandoned` is the end of the follower's log, and has just the entries that the leader lacks.
pub spec fn are_the_unshared<T: Owned + Copy>(
  abandoned: [Entry<T>],
  follower: Replica<T>,
  leader: Replica<T>,
) -> Bool {
  first = follower.summary.end() - abandoned.size
  abandoned.size <= follower.entries.size
    and identical(abandoned, follower.entries.items()[follower.entries.size - abandoned.size..])
    and every offset in 0..follower.summary.end() {
      share(follower, leader, offset) == (offset < first)
    }
}

// The leader has each of the follower's entries before `end`, if only in its snapshot.
pub spec fn share_up_to(follower: Summary, leader: Summary, end: Offset) -> Bool {
  every offset in 0..end { agree_at(follower.history, leader.history, offset) }
}

// The steps truncate each of the follower's entries that the leader lacks.
pub spec fn cut_all_the_unshared(steps: [Step], follower: Summary, leader: Summary) -> Bool {
  every offset in 0..follower.end() {
    agree_at(follower.history, leader.history, offset)
      or steps.any(step => step is :truncate(start, end) and start <= offset < end)
  }
}

// They truncate those, and no other.
pub spec fn cut_just_the_unshared(steps: [Step], follower: Summary, leader: Summary) -> Bool {
  every offset in 0..follower.end() {
    agree_at(follower.history, leader.history, offset)
      != steps.any(step => step is :truncate(start, end) and start <= offset < end)
  }
}

// The steps install a snapshot just if the follower lacks an entry that the leader has compacted.
pub spec fn use_snapshot_just_if_needed(steps: [Step], follower: Summary, leader: Summary) -> Bool {
  steps.any(step => step is :install_snapshot(_))
    != share_up_to(follower, leader, leader.retained_from)
}

// No step cuts a committed entry, or asks the leader for something that it doesn't have.
pub spec fn can_be_taken(steps: [Step], follower: Summary, leader: Summary) -> Bool {
  every step in steps {
    match step {
      :truncate(start, end) => follower.committed <= start < end and end == follower.end()
      :install_snapshot(end) => follower.committed < end and end == leader.snapshot_end
      :catch_up(start, end) => leader.retained_from <= start < end and end == leader.end()
    }
  }
}
