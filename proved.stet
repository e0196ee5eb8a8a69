// This file is only here for its proofs. The package's users can't import it.

import ./core/fork { agree_at, are_related }
import ./core/rules
import ./core/search { find_fork }
import ./core/summary { keeps_committed }
import ./diverged {
  Action, BarePiece, BareTransfer, Entry, Fork, Limit, Offset, OutOfRange, Patch, Piece, Plan,
  Refusal, Repair, Replica, Request, SnapshotId, Summary, Transfer,
}

// Over a network, a fork can come from stale answers, from two leaders, or from an older state of
// the follower. So this takes any fork at all, and shows that the repair is either right or
// refused.
pub fn repair_at_any_fork(
  edit follower: Replica<Text>,
  leader: Replica<Text>,
  fork: Fork,
) -> Repair<Text> fails Refusal {
  spec before = old follower

  claim if fails { identical(follower, before) }

  // For any logs at all, it doesn't report success while their epochs differ.
  claim if succeeds { rules.epochs_match(follower, leader) }
  claim if succeeds {
    follower.summary.committed == max(before.summary.committed, leader.summary.committed)
  }

  claim if succeeds and rules.are_from_one_cluster(before, leader) {
    rules.shares_all_committed(before, leader)
      and rules.logs_match(follower, leader)
      and rules.keeps_what_it_can(before, follower, leader)
      and rules.are_the_unshared(result.abandoned, before, leader)
  }

  follower.apply(leader.patch_for(fork))
}

// Those rules are about the leader's log as it was, so they'd let a late patch cut entries that the
// follower has been sent since. This shows that a patch is only applied to the log that searched.
pub fn apply_late(
  edit follower: Replica<Text>,
  searched: Summary,
  leader: Replica<Text>,
) -> Repair<Text> fails Refusal {
  spec before = (old follower).summary

  claim if succeeds and are_related(before.history, searched.history) {
    before.end() == searched.end() and rules.share_up_to(before, searched, before.end())
  }

  // Lateness is never mistaken for unrelated logs.
  claim if are_related(searched.history, leader.summary.history)
      and are_related(before.history, leader.summary.history) {
    never fails :unrelated_logs(_)
  }

  follower.apply(leader.patch_for(find_fork(searched, leader.summary)))
}

// When any patch at all comes twice in a row, the second copy is refused, or has nothing to do.
pub fn repeat_is_harmless(take follower: Replica<Text>, patch: Patch<Text>) -> Bool {
  claim result

  _ = follower.apply(patch) catch _ { return true }
  again = follower.apply(patch) catch refusal { return refusal == :stale }
  again.plan.steps().is_empty()
}

// If a leader accepts a state, and keeps none of its entries, a new follower gets that state.
pub fn seed_follower(take leader: Replica<Text>, end: Offset, state: [u8]) -> Replica<Text> {
  claim if succeeds { result.snapshot == state } else { fails OutOfRange }

  leader.compact(end, state)
  var follower = Replica<Text>.new()
  _ = follower.repair_from(leader)
  follower
}

// A transfer's start, from any fork at all. It returns the entries that were abandoned.
pub fn start_at_any_fork(
  edit follower: Replica<Text>,
  leader: Replica<Text>,
  fork: Fork,
) -> (Transfer, List<Entry<Text>>) fails Refusal {
  spec before = old follower

  claim if succeeds { result.0.plan().is_from(leader.summary) }
  claim if fails { identical(follower, before) }
  claim if succeeds and not result.0.is_finished() { rules.is_untouched(before, follower) }
  claim if succeeds and result.0.is_finished() { rules.epochs_match(follower, leader) }
  claim if succeeds and result.0.is_finished() and rules.are_from_one_cluster(before, leader) {
    rules.logs_match(follower, leader) and rules.are_the_unshared(result.1, before, leader)
  }

  // It commits just those of the follower's entries that the leader has, and has committed.
  claim if succeeds and are_related(before.summary.history, leader.summary.history) {
    every offset in before.summary.committed..follower.summary.end() {
      (offset < follower.summary.committed) == rules.is_committed_on(leader, follower, offset)
    }
  }

  follower.start_transfer(Plan.new(leader.summary, fork))
}

// One piece of a transfer whose plan was made from the log `planned`. The piece may be late or
// repeated, so it answers any request at all, and comes from any log. The follower may have done
// anything since the last piece. So these rules hold wherever a transfer stops.
pub fn receive_any_piece(
  edit follower: Replica<Text>,
  edit transfer: Transfer,
  planned: Replica<Text>,
  sender: Replica<Text>,
  request: Request,
) -> List<Entry<Text>> fails Refusal {
  spec before = old follower
  spec was_unfinished = not (old transfer).is_finished()
  spec is_one_cluster =
    rules.are_from_one_cluster(before, planned) and rules.are_from_one_cluster(sender, planned)

  proved require transfer.plan().is_from(planned.summary)
  claim transfer.plan() == (old transfer).plan()
  claim if fails { identical(follower, before) }

  // For any logs at all, it doesn't finish while the epochs differ.
  claim if was_unfinished and transfer.is_finished() { rules.epochs_match(follower, planned) }

  claim if is_one_cluster {
    rules.is_untouched(before, follower) or rules.is_prefix(follower, planned)
  }

  claim if is_one_cluster and was_unfinished and transfer.is_finished() {
    rules.logs_match(follower, planned)
  }

  claim if is_one_cluster and succeeds and not result.is_empty() {
    rules.are_the_unshared(result, before, planned)
  }

  // The mark never passes all those that were sent, and ends no lower than the plan's.
  claim before.summary.committed
    <= follower.summary.committed
    <= max(before.summary.committed, max(planned.summary.committed, sender.summary.committed))
  claim if was_unfinished and transfer.is_finished() {
    follower.summary.committed >= planned.summary.committed
  }

  // A mark is only an offset, but it never commits an entry other than the one that it stood for.
  claim if is_one_cluster {
    every offset in before.summary.committed..follower.summary.committed {
      rules.is_committed_on(planned, follower, offset)
        or rules.is_committed_on(sender, follower, offset)
    }
  }

  piece = sender.piece_for(request)
  abandoned = follower.receive(edit transfer, piece)
  spec has_appended = not identical(follower, before) and not piece.entries.is_empty()
  spec start = piece.range().0
  prove if has_appended and start > 0 { rules.share(before, planned, start - 1) }
  prove if is_one_cluster and has_appended {
    every offset in 0..start { rules.share(before, planned, offset) }
  }

  prove if is_one_cluster and has_appended {
    every offset in 0..follower.summary.end() { rules.share(follower, planned, offset) }
  }

  prove if has_appended {
    every offset in start..follower.summary.end() {
      identical(follower.get(offset), sender.get(offset))
    }
  }

  prove if has_appended {
    every offset in start..follower.summary.end() { rules.share(sender, planned, offset) }
  }

  prove if is_one_cluster and has_appended { rules.is_prefix(follower, planned) }

  // The sender has the last entry of its piece, and so all those before it.
  spec last = follower.summary.end() - 1
  prove if has_appended { rules.share(sender, planned, last) }
  prove if is_one_cluster and has_appended {
    every offset in 0..follower.summary.end() { rules.share(sender, planned, offset) }
  }

  prove if not has_appended {
    follower.summary.committed <= max(before.summary.committed, planned.summary.committed)
  }

  abandoned
}

pub data Limits { entries: Limit, bytes: Limit }

// Those rules would allow every piece to be refused. This shows that the next one is taken, and is
// as large as the follower's limit and any of the leader's allow, whatever else the leader has
// appended, committed or compacted.
pub fn fetch_next_piece(
  edit follower: Summary,
  edit transfer: BareTransfer,
  leader: Summary,
  snapshot: SnapshotId,
  asked: Limits,
  own: Limits?,
) fails Refusal {
  spec before = old transfer
  spec max_entries = min(asked.entries, (own else asked).entries)
  spec max_bytes = min(asked.bytes, (own else asked).bytes)
  spec is_undisturbed =
    before.is_in_step_with(old follower) and before.can_go_on_with(leader, snapshot)

  claim if is_undisturbed { succeeds and transfer.is_in_step_with(follower) }
  claim if is_undisturbed and before.bytes_left() == 0 {
    transfer.entries_left() == max(before.entries_left() - max_entries, 0)
  }

  claim if is_undisturbed and before.bytes_left() != 0 {
    transfer.bytes_left() == max((before.bytes_left() else snapshot.size) - max_bytes, 0)
      and transfer.entries_left() == before.entries_left()
  }

  // Once the log is cut, its mark keeps up with the leader's.
  claim if is_undisturbed and not before.is_finished() and transfer.bytes_left() == 0 {
    sent = max(before.plan.leader_committed, leader.committed)
    follower.committed == max((old follower).committed, min(sent, follower.end()))
  }

  var request = transfer.request(asked.entries, asked.bytes) else return
  if own is some(most) { request = request.limited_to(most.entries, most.bytes) }
  _ = transfer.receive(request.answer(leader, snapshot), edit follower)
}

// Whatever a follower asks, a leader with limits copies no more than either of them allows.
pub fn answer_within(leader: Replica<Text>, request: Request, own: Limits) -> Piece<Text>
    fails Refusal {
  claim if succeeds {
    result.entries.size <= own.entries and result.bytes.size <= own.bytes
  }

  claim every transfer: Transfer {
    every asked: Limits {
      if succeeds and transfer.request(asked.entries, asked.bytes) == request {
        result.entries.size <= asked.entries and result.bytes.size <= asked.bytes
      }
    }
  }

  leader.piece_for(request.limited_to(own.entries, own.bytes))
}

// What a follower's own storage holds: the entries in first..end, and a snapshot.
spec data Stored { first: Int, end: Int, snapshot_end: Int }

spec fn stored_for(summary: Summary) -> Stored {
  Stored { first: summary.retained_from, end: summary.end(), snapshot_end: summary.snapshot_end }
}

// The storage after these actions, or none if one of them can't be taken.
spec fn stored_after(actions: [Action], before: Stored) -> Stored? {
  last = actions.last() else return before
  now = try stored_after(actions[..actions.size - 1], before)
  match last {
    :store_bytes(_, _) => now
    :truncate(start, end) => if now.first <= start <= end and end == now.end {
      Stored { ..now, end: start }
    } else {
      none
    }
    :install_snapshot(end) => Stored { first: end, end, snapshot_end: end }
    :append(start, end) => if start == now.end { Stored { ..now, end } } else { none }
  }
}

// README.md has a follower save all of a call's actions in one write with its summary. These two
// show that if its storage had what the summary said before that write, it does afterward.
pub fn start_and_save(edit follower: Summary, plan: Plan) -> List<Action> fails Refusal {
  claim if succeeds {
    stored_after(result, stored_for(old follower)) == stored_for(follower)
  }

  BareTransfer.start(plan, edit follower).1
}

pub fn receive_and_save(
  edit follower: Summary,
  edit transfer: BareTransfer,
  piece: BarePiece,
) -> List<Action> fails Refusal {
  claim if succeeds {
    stored_after(result, stored_for(old follower)) == stored_for(follower)
  }

  transfer.receive(piece, edit follower)
}

// A server with storage of its own. That's a list of every entry's value, whose first items stand
// for the snapshot.
pub type Server { summary: Summary, values: List<Text> }
  claim @values.size == @summary.end()

spec fn Server.shares(self, other: Server, offset: Offset) -> Bool {
  agree_at(@summary.history, other.summary.history, offset)
}

// Each epoch had one leader, which wrote one value at each offset.
spec fn Server.is_in_cluster_with(self, other: Server) -> Bool {
  are_related(@summary.history, other.summary.history) and every offset in 0..@values.size {
    if @shares(other, offset) { @values[offset] == other.values[offset] }
  }
}

// The path that README.md gives such a server, from any fork at all to the end of the catch-up. It
// returns the values that were truncated.
pub fn repair_own_storage(edit follower: Server, leader: Server, fork: Fork) -> List<Text>
    fails Refusal {
  spec before = old follower
  spec is_one_cluster = before.is_in_cluster_with(leader)

  claim never panics
  claim if fails { follower == before }
  claim keeps_committed(before.summary, follower.summary)

  // The mark rises to the leader's, but not over the entries that the caller appends.
  claim if succeeds {
    prepared_end = max(fork.shared, follower.summary.snapshot_end)
    follower.summary.committed
      == max(before.summary.committed, min(leader.summary.committed, prepared_end))
  }

  // A fresh fork is only refused to save a committed entry.
  claim if is_one_cluster and fork == find_fork(before.summary, leader.summary) {
    succeeds == rules.share_up_to(before.summary, leader.summary, before.summary.committed)
  }

  // Any two logs match in their epochs, and those of one cluster in their values too.
  claim if succeeds {
    follower.summary.end() == leader.summary.end()
      and every offset in 0..follower.values.size { follower.shares(leader, offset) }
  }

  claim if is_one_cluster and succeeds { follower.values == leader.values }

  // What was truncated is just what the leader lacked.
  claim if is_one_cluster and succeeds {
    result == before.values[fork.shared..] and every offset in 0..before.values.size {
      before.shares(leader, offset) == (offset < fork.shared)
    }
  }

  // The snapshot is replaced just if the follower lacked an entry that the leader had compacted.
  claim if is_one_cluster and succeeds {
    can_catch_up = rules.share_up_to(before.summary, leader.summary, leader.summary.retained_from)
    follower.summary.snapshot_end
      == (if can_catch_up { before } else { leader }).summary.snapshot_end
  }

  plan = Plan.new(leader.summary, fork)
  plan.prepare(edit follower.summary)
  prove every offset in 0..plan.catch_up_from() {
    follower.summary.epoch_at(offset) == leader.summary.epoch_at(offset)
  }

  take_steps(plan, edit follower.summary, edit follower.values, leader)
}

// Only the steps say what to cut and what to fetch.
fn take_steps(
  plan: Plan,
  edit summary: Summary,
  edit values: List<Text>,
  leader: Server,
) -> List<Text> {
  spec from = plan.catch_up_from()
  spec cut = (old values)[plan.fork.shared..]
  spec kept = if plan.snapshot is none { (old values)[..from] } else { leader.values[..from] }

  proved require plan.is_from(leader.summary) and values.size == plan.fork.end
  proved require summary.end() == from and follows_on(summary, leader.summary)
  claim never panics
  claim result == cut and values == kept + leader.values[from..]
  claim has_caught_up(old summary, summary, leader.summary, leader.summary.end())

  var abandoned = List<Text>()
  steps = plan.steps()
  for at, step in steps {
    invariant abandoned == if steps.get(at) is some(:truncate(_, _)) { [] } else { cut }
    invariant if at < steps.size {
      summary == old summary
    } else {
      has_caught_up(old summary, summary, leader.summary, leader.summary.end())
    }

    invariant match steps.get(at) {
      some(:truncate(_, _)) => values == old values
      some(:install_snapshot(_)) => true
      some(:catch_up(_, _)) => values == kept
      none => values == kept + leader.values[from..]
    }

    match step {
      :truncate(start, _) => abandoned = values.split_off(start)
      :install_snapshot(_) => values = leader.values[..leader.summary.snapshot_end]
      :catch_up(start, end) => {
        retained = leader.values[leader.summary.retained_from..]
        values.extend(
          retained[start - leader.summary.retained_from..end - leader.summary.retained_from]
        )
        append_epochs(edit summary, leader.summary, start, end)
      }
    }
  }

  abandoned
}

fn append_epochs(edit summary: Summary, leader: Summary, start: Offset, end: Offset) {
  proved require summary.end() == start <= end <= leader.end() and follows_on(summary, leader)
  claim never panics
  claim has_caught_up(old summary, summary, leader, end)

  for offset in start..end {
    invariant has_caught_up(old summary, summary, leader, offset) and follows_on(summary, leader)

    epoch = leader.epoch_at(offset) else panic("the leader has this entry")
    summary.append(epoch) catch _ { panic("the leader's epochs don't go back") }
  }
}

// The leader's log has the follower's last entry, if there is one.
spec fn follows_on(follower: Summary, leader: Summary) -> Bool {
  follower.epoch_at(follower.end() - 1) == leader.epoch_at(follower.end() - 1)
}

// The leader's entries up to `end` have been appended, and nothing else has changed.
spec fn has_caught_up(before: Summary, after: Summary, leader: Summary, end: Int) -> Bool {
  after.end() == end
    and after.committed == before.committed
    and after.snapshot_end == before.snapshot_end
    and every offset in 0..end {
      after.epoch_at(offset)
        == (if offset < before.end() { before } else { leader }).epoch_at(offset)
    }
}
