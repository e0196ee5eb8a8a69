// Carries out a plan on a Replica.

part of replica

// A plan, and all that the follower needs from the leader to carry it out.
pub type Patch<T: Owned + Copy> {
  pub readonly plan: Plan,
  pub readonly snapshot: List<u8>?,
  pub readonly entries: List<Entry<T>>,
}
  claim (@snapshot is none) == (@plan.snapshot is none)
  claim @entries.size == @plan.leader_end - @plan.catch_up_from()
  claim every run in @plan.catch_up.runs {
    every i in run.start..run.end { @entries.get(i)?.epoch == run.epoch }
  }

pub Patch<T: Json> is Json
pub Patch<T: Bytes<For>> is Bytes

// What a repair did. The first abandoned entry was at the offset plan.fork.shared.
pub data Repair<T: Owned + Copy> { plan: Plan, abandoned: List<Entry<T>> }

// The leader's reply to a follower's fork.
pub fn Replica.patch_for(self, fork: Fork) -> Patch<T> fails Refusal {
  claim if succeeds { result.plan.fork == fork and result.plan.is_from(@summary) }
  claim if succeeds {
    every offset in result.plan.catch_up_from()..@summary.end() {
      identical(result.entries.get(offset - result.plan.catch_up_from()), @get(offset))
    }
  }

  plan = Plan.new(@summary, fork)
  Patch {
    snapshot: if plan.snapshot is none { none } else { @snapshot },
    entries: deques.last_items(@entries, plan.catch_up_count()),
    plan,
  }
}

// The entries that a plan would abandon, so that they can be saved or looked at before it's
// applied.
pub fn Replica.abandoned_by(self, plan: Plan) -> List<Entry<T>> fails Refusal {
  claim succeeds == plan.fits(@summary)
  claim if succeeds {
    identical(result, @entries.items()[plan.fork.shared - @summary.retained_from..])
  }

  plan.check(@summary)
  deques.last_items(@entries, plan.abandoned_count())
}

// Carries out the whole of the patch's plan, or none of it. The commit mark rises to the plan's.
pub fn Replica.apply(edit self, patch: Patch<T>) -> Repair<T> fails Refusal {
  claim succeeds == patch.plan.fits(old @summary)
  claim if fails { identical(self, old self) } else { @summary.end() == patch.plan.leader_end }

  claim if succeeds {
    every offset in @summary.retained_from..@summary.end() {
      sent = offset - patch.plan.catch_up_from()
      identical(
        @get(offset),
        if sent < 0 { (old self).get(offset) } else { patch.entries.get(sent) },
      )
    }
  }

  claim if succeeds {
    every offset in 0..patch.plan.catch_up_from() {
      @summary.epoch_at(offset) == (patch.plan.snapshot else old @summary.history).epoch_at(offset)
    }
  }

  claim if succeeds { patch.plan.has_prefix(@summary.history) }
  claim if succeeds {
    @summary.committed == max(old @summary.committed, patch.plan.leader_committed)
  }

  abandoned = @abandoned_by(patch.plan)
  patch.plan.prepare(edit @summary)
  deques.keep_first(edit @entries, @summary.retained_count())
  if patch.snapshot is some(snapshot) { @snapshot = snapshot }

  @summary.extend(patch.plan.catch_up)
  deques.extend(edit @entries, patch.entries)
  @summary.raise_mark(patch.plan.leader_committed)
  Repair { plan: patch.plan, abandoned }
}

// The whole repair in one call, for a caller that has both logs.
pub fn Replica.repair_from(edit self, leader: Replica<T>) -> Repair<T> fails Refusal {
  spec before = old self
  spec is_one_cluster = rules.are_from_one_cluster(before, leader)

  // A repair is refused just when it would discard a committed entry, and then nothing changes.
  claim if is_one_cluster { succeeds == rules.shares_all_committed(before, leader) }
  claim if fails { identical(self, before) }

  // For any logs at all, it doesn't report success while their epochs differ.
  claim if succeeds { rules.epochs_match(self, leader) }
  claim if succeeds {
    @summary.committed == max(before.summary.committed, leader.summary.committed)
  }

  claim if is_one_cluster and succeeds { rules.logs_match(self, leader) }
  claim if is_one_cluster and succeeds { rules.keeps_what_it_can(before, self, leader) }
  claim if is_one_cluster and succeeds { rules.are_the_unshared(result.abandoned, before, leader) }

  @apply(leader.patch_for(find_checked_fork(@summary, leader.summary)))
}
