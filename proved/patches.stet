// Proves that a patch is right or refused, whatever fork it answers, and however late or often it
// comes.

part of proved

// Over a network, a fork can come from stale answers, from two leaders, or from an older state of
// the follower. So this takes any fork at all, and shows that the repair is either right or
// refused.
pub fn repair_at_any_fork(
  edit follower: Replica<Text>,
  leader: Replica<Text>,
  fork: Fork,
) -> Repair<Text> fails Refusal {
  spec before = old follower

  claim if fails { identical(follower, before) }

  // For any logs at all, it doesn't report success while their epochs differ.
  claim if succeeds { rules.epochs_match(follower, leader) }
  claim if succeeds {
    follower.summary.committed == max(before.summary.committed, leader.summary.committed)
  }

  claim if succeeds and rules.are_from_one_cluster(before, leader) {
    rules.shares_all_committed(before, leader)
      and rules.logs_match(follower, leader)
      and rules.keeps_what_it_can(before, follower, leader)
      and rules.are_the_unshared(result.abandoned, before, leader)
  }

  follower.apply(leader.patch_for(fork))
}

// A patch is only applied to the log that searched, so a late one can't cut entries that the
// follower has been sent since.
pub fn apply_late(
  edit follower: Replica<Text>,
  searched: Summary,
  leader: Replica<Text>,
) -> Repair<Text> fails Refusal {
  spec before = (old follower).summary

  claim if succeeds and are_related(before.history, searched.history) {
    before.end() == searched.end() and rules.share_up_to(before, searched, before.end())
  }

  // Lateness is never mistaken for unrelated logs.
  claim if are_related(searched.history, leader.summary.history)
      and are_related(before.history, leader.summary.history) {
    never fails :unrelated_logs(_)
  }

  follower.apply(leader.patch_for(find_fork(searched, leader.summary)))
}

// When any patch at all comes twice in a row, the second copy is refused, or has nothing to do.
pub fn repeat_is_harmless(take follower: Replica<Text>, patch: Patch<Text>) -> Bool {
  claim result

  _ = follower.apply(patch) catch _ { return true }
  again = follower.apply(patch) catch refusal { return refusal == :stale }
  again.plan.steps().is_empty()
}
