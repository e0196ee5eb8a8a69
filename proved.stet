// This file is only here for its proofs. The package's users can't import it.

import ./core/rules
import ./diverged { Fork, Refusal, Repair, Replica }

// Over a network, a fork can come from stale answers, from two leaders, or from an older state of
// the follower. So this takes any fork at all, and shows that the repair is either right or
// refused.
pub fn repair_at_any_fork(
  edit follower: Replica<Text>,
  leader: Replica<Text>,
  fork: Fork,
) -> Repair<Text> fails Refusal {
  spec before = old follower

  claim if fails { identical(follower, before) }
  claim if succeeds and rules.are_from_one_cluster(before, leader) {
    rules.shares_all_committed(before, leader)
      and rules.logs_match(follower, leader)
      and rules.keeps_what_it_can(before, follower, leader)
      and rules.are_the_unshared(result.abandoned, before, leader)
  }

  follower.apply(leader.patch_for(fork))
}
