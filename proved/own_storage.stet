// Proves that taking the steps of a prepared plan repairs a server with its own storage.

part of proved

// A server with storage of its own. That's a list of every entry's value, whose first items stand
// for the snapshot.
pub type Server { summary: Summary, values: List<Text> }
  claim @values.size == @summary.end()

spec fn Server.shares(self, other: Server, offset: Offset) -> Bool {
  agree_at(@summary.history, other.summary.history, offset)
}

// Each epoch had one leader, which wrote one value at each offset.
spec fn Server.is_in_cluster_with(self, other: Server) -> Bool {
  are_related(@summary.history, other.summary.history) and every offset in 0..@values.size {
    if @shares(other, offset) { @values[offset] == other.values[offset] }
  }
}

// Plans a repair from any fork at all, prepares it, and takes its steps to the end of the catch-up.
// It returns the values that were truncated.
pub fn repair_own_storage(edit follower: Server, leader: Server, fork: Fork) -> List<Text>
    fails Refusal {
  spec before = old follower
  spec is_one_cluster = before.is_in_cluster_with(leader)

  claim never panics
  claim if fails { follower == before }
  claim keeps_committed(before.summary, follower.summary)

  // The mark rises to the leader's, but not over the entries that the caller appends.
  claim if succeeds {
    prepared_end = max(fork.shared, follower.summary.snapshot_end)
    follower.summary.committed
      == max(before.summary.committed, min(leader.summary.committed, prepared_end))
  }

  // A fresh fork is only refused to save a committed entry.
  claim if is_one_cluster and fork == find_fork(before.summary, leader.summary) {
    succeeds == rules.share_up_to(before.summary, leader.summary, before.summary.committed)
  }

  // Any two logs match in their epochs, and those of one cluster in their values too.
  claim if succeeds {
    follower.summary.end() == leader.summary.end()
      and every offset in 0..follower.values.size { follower.shares(leader, offset) }
  }

  claim if is_one_cluster and succeeds { follower.values == leader.values }

  // What was truncated is just what the leader lacked.
  claim if is_one_cluster and succeeds {
    result == before.values[fork.shared..] and every offset in 0..before.values.size {
      before.shares(leader, offset) == (offset < fork.shared)
    }
  }

  // The snapshot is replaced just if the follower lacked an entry that the leader had compacted.
  claim if is_one_cluster and succeeds {
    can_catch_up = rules.share_up_to(before.summary, leader.summary, leader.summary.retained_from)
    follower.summary.snapshot_end
      == (if can_catch_up { before } else { leader }).summary.snapshot_end
  }

  plan = Plan.new(leader.summary, fork)
  plan.prepare(edit follower.summary)
  prove every offset in 0..plan.catch_up_from() {
    follower.summary.epoch_at(offset) == leader.summary.epoch_at(offset)
  }

  take_steps(plan, edit follower.summary, edit follower.values, leader)
}

// Only the steps say what to cut and what to fetch.
fn take_steps(
  plan: Plan,
  edit summary: Summary,
  edit values: List<Text>,
  leader: Server,
) -> List<Text> {
  spec from = plan.catch_up_from()
  spec cut = (old values)[plan.fork.shared..]
  spec kept = if plan.snapshot is none { (old values)[..from] } else { leader.values[..from] }

  proved require plan.is_from(leader.summary) and values.size == plan.fork.end
  proved require summary.end() == from and follows_on(summary, leader.summary)
  claim never panics
  claim result == cut and values == kept + leader.values[from..]
  claim has_caught_up(old summary, summary, leader.summary, leader.summary.end())

  var abandoned = List<Text>()
  steps = plan.steps()
  for at, step in steps {
    invariant abandoned == if steps.get(at) is some(:truncate(_, _)) { [] } else { cut }
    invariant if at < steps.size {
      summary == old summary
    } else {
      has_caught_up(old summary, summary, leader.summary, leader.summary.end())
    }

    invariant match steps.get(at) {
      some(:truncate(_, _)) => values == old values
      some(:install_snapshot(_)) => true
      some(:catch_up(_, _)) => values == kept
      none => values == kept + leader.values[from..]
    }

    match step {
      :truncate(start, _) => abandoned = values.split_off(start)
      :install_snapshot(_) => values = leader.values[..leader.summary.snapshot_end]
      :catch_up(start, end) => {
        retained = leader.values[leader.summary.retained_from..]
        values.extend(
          retained[start - leader.summary.retained_from..end - leader.summary.retained_from]
        )
        append_epochs(edit summary, leader.summary, start, end)
      }
    }
  }

  abandoned
}

fn append_epochs(edit summary: Summary, leader: Summary, start: Offset, end: Offset) {
  proved require summary.end() == start <= end <= leader.end() and follows_on(summary, leader)
  claim never panics
  claim has_caught_up(old summary, summary, leader, end)

  for offset in start..end {
    invariant has_caught_up(old summary, summary, leader, offset) and follows_on(summary, leader)

    epoch = leader.epoch_at(offset) else panic("the leader has this entry")
    summary.append(epoch) catch _ { panic("the leader's epochs don't go back") }
  }
}

// The leader's log has the follower's last entry, if there is one.
spec fn follows_on(follower: Summary, leader: Summary) -> Bool {
  follower.epoch_at(follower.end() - 1) == leader.epoch_at(follower.end() - 1)
}

// The leader's entries up to `end` have been appended, and nothing else has changed.
spec fn has_caught_up(before: Summary, after: Summary, leader: Summary, end: Int) -> Bool {
  after.end() == end
    and after.committed == before.committed
    and after.snapshot_end == before.snapshot_end
    and every offset in 0..end {
      after.epoch_at(offset)
        == (if offset < before.end() { before } else { leader }).epoch_at(offset)
    }
}
