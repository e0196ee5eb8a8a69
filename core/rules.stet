// What a repair promises, in terms of the logs before and after it. Nothing here looks at a plan.

import ./fork { agree_at, are_related }
import ./history { Offset }
import ./replica { Entry, Replica }

pub spec fn share<T: Owned + Copy>(a: Replica<T>, b: Replica<T>, offset: Offset) -> Bool {
  agree_at(a.summary.history, b.summary.history, offset)
}

// What the rules assume: each epoch had one leader, which wrote one value at each offset.
pub spec fn are_from_one_cluster<T: Owned + Copy>(a: Replica<T>, b: Replica<T>) -> Bool {
  are_related(a.summary.history, b.summary.history)
    and every offset in max(a.summary.retained_from, b.summary.retained_from)..a.summary.end() {
      if share(a, b, offset) { identical(a.get(offset), b.get(offset)) }
    }
}

// The logs have the same epoch at every offset, and the same entry wherever both retain one.
pub spec fn logs_match<T: Owned + Copy>(a: Replica<T>, b: Replica<T>) -> Bool {
  a.summary.end() == b.summary.end()
    and (every offset in 0..a.summary.end() { share(a, b, offset) })
    and every offset in max(a.summary.retained_from, b.summary.retained_from)..a.summary.end() {
      identical(a.get(offset), b.get(offset))
    }
}

pub spec fn shares_all_committed<T: Owned + Copy>(
  follower: Replica<T>,
  leader: Replica<T>,
) -> Bool {
  every offset in 0..follower.summary.committed { share(follower, leader, offset) }
}

// If the follower had every entry that the leader has compacted, it keeps its own snapshot and all
// the entries that they shared. Only otherwise does it get the leader's snapshot.
pub spec fn keeps_what_it_can<T: Owned + Copy>(
  before: Replica<T>,
  after: Replica<T>,
  leader: Replica<T>,
) -> Bool {
  can_catch_up = every offset in 0..leader.summary.retained_from { share(before, leader, offset) }
  if not can_catch_up {
    return after.snapshot == leader.snapshot
      and after.summary.snapshot_end == leader.summary.snapshot_end
  }

  after.snapshot == before.snapshot
    and after.summary.snapshot_end == before.summary.snapshot_end
    and every offset in 0..before.summary.end() {
      if share(before, leader, offset) { identical(after.get(offset), before.get(offset)) }
    }
}

// `abandoned` is the end of the follower's log, and has just the entries that the leader lacks.
pub spec fn are_the_unshared<T: Owned + Copy>(
  abandoned: [Entry<T>],
  follower: Replica<T>,
  leader: Replica<T>,
) -> Bool {
  first = follower.summary.end() - abandoned.size
  abandoned.size <= follower.entries.size
    and identical(abandoned, follower.entries[follower.entries.size - abandoned.size..])
    and every offset in 0..follower.summary.end() {
      share(follower, leader, offset) == (offset < first)
    }
}
