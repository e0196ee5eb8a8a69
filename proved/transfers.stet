// Proves that a transfer is right wherever it stops, that it goes on if nothing disturbs it, and
// that its pieces keep to their limits.

part of proved

// A transfer's start, from any fork at all. It returns the entries that were abandoned.
pub fn start_at_any_fork(
  edit follower: Replica<Text>,
  leader: Replica<Text>,
  fork: Fork,
) -> (Transfer, List<Entry<Text>>) fails Refusal {
  spec before = old follower

  claim if succeeds { result.0.plan().is_from(leader.summary) }
  claim if fails { identical(follower, before) }
  claim if succeeds and not result.0.is_finished() { rules.is_untouched(before, follower) }
  claim if succeeds and result.0.is_finished() { rules.epochs_match(follower, leader) }
  claim if succeeds and result.0.is_finished() and rules.are_from_one_cluster(before, leader) {
    rules.logs_match(follower, leader) and rules.are_the_unshared(result.1, before, leader)
  }

  // It commits just those of the follower's entries that the leader has, and has committed.
  claim if succeeds and are_related(before.summary.history, leader.summary.history) {
    every offset in before.summary.committed..follower.summary.end() {
      (offset < follower.summary.committed) == rules.is_committed_on(leader, follower, offset)
    }
  }

  follower.start_transfer(Plan.new(leader.summary, fork))
}

// One piece of a transfer whose plan was made from the log `planned`. The piece may be late or
// repeated, so it answers any request at all, and comes from any log. The follower may have done
// anything since the last piece. So these rules hold wherever a transfer stops.
pub fn receive_any_piece(
  edit follower: Replica<Text>,
  edit transfer: Transfer,
  planned: Replica<Text>,
  sender: Replica<Text>,
  request: Request,
) -> List<Entry<Text>> fails Refusal {
  spec before = old follower
  spec was_unfinished = not (old transfer).is_finished()
  spec is_one_cluster =
    rules.are_from_one_cluster(before, planned) and rules.are_from_one_cluster(sender, planned)

  proved require transfer.plan().is_from(planned.summary)
  claim transfer.plan() == (old transfer).plan()
  claim if fails { identical(follower, before) }

  // For any logs at all, it doesn't finish while the epochs differ.
  claim if was_unfinished and transfer.is_finished() { rules.epochs_match(follower, planned) }

  claim if is_one_cluster {
    rules.is_untouched(before, follower) or rules.is_prefix(follower, planned)
  }

  claim if is_one_cluster and was_unfinished and transfer.is_finished() {
    rules.logs_match(follower, planned)
  }

  claim if is_one_cluster and succeeds and not result.is_empty() {
    rules.are_the_unshared(result, before, planned)
  }

  // The mark never passes all those that were sent, and ends no lower than the plan's.
  claim before.summary.committed
    <= follower.summary.committed
    <= max(before.summary.committed, max(planned.summary.committed, sender.summary.committed))
  claim if was_unfinished and transfer.is_finished() {
    follower.summary.committed >= planned.summary.committed
  }

  // A mark is only an offset, but it never commits an entry other than the one that it stood for.
  claim if is_one_cluster {
    every offset in before.summary.committed..follower.summary.committed {
      rules.is_committed_on(planned, follower, offset)
        or rules.is_committed_on(sender, follower, offset)
    }
  }

  piece = sender.piece_for(request)
  abandoned = follower.receive(edit transfer, piece)

  // The rest is steps of the proof. The hard case is a piece of entries that was taken.
  spec has_appended = not identical(follower, before) and not piece.entries.is_empty()
  spec start = piece.range().0

  // The entry before the piece was the planned log's, so related logs share all that came before.
  prove if has_appended and start > 0 { rules.share(before, planned, start - 1) }
  prove if is_one_cluster and has_appended {
    every offset in 0..start { rules.share(before, planned, offset) }
  }

  // The new entries have the plan's epochs, so now the whole log does.
  prove if is_one_cluster and has_appended {
    every offset in 0..follower.summary.end() { rules.share(follower, planned, offset) }
  }

  // The new values are the sender's.
  prove if has_appended {
    every offset in start..follower.summary.end() {
      identical(follower.get(offset), sender.get(offset))
    }
  }

  // The sender has the planned log's epochs at those offsets.
  prove if has_appended {
    every offset in start..follower.summary.end() { rules.share(sender, planned, offset) }
  }

  // In one cluster, an epoch and an offset decide a value, so the values match too.
  prove if is_one_cluster and has_appended { rules.is_prefix(follower, planned) }

  // The sender has the last entry of its piece, and so all those before it. Its mark therefore
  // stands for the very entries that the follower has.
  spec last = follower.summary.end() - 1
  prove if has_appended { rules.share(sender, planned, last) }
  prove if is_one_cluster and has_appended {
    every offset in 0..follower.summary.end() { rules.share(sender, planned, offset) }
  }

  // A piece of a snapshot only commits what the snapshot holds, which the plan's mark covers.
  prove if not has_appended {
    follower.summary.committed <= max(before.summary.committed, planned.summary.committed)
  }

  abandoned
}

pub data Limits { entries: Limit, bytes: Limit }

// A transfer makes progress. If the leader has what's still needed, the next piece is taken, and is
// as large as the follower's limit and any of the leader's allow, whatever else the leader has
// appended, committed or compacted.
pub fn fetch_next_piece(
  edit follower: Summary,
  edit transfer: BareTransfer,
  leader: Summary,
  snapshot: SnapshotId,
  asked: Limits,
  own: Limits?,
) fails Refusal {
  spec before = old transfer
  spec max_entries = min(asked.entries, (own else asked).entries)
  spec max_bytes = min(asked.bytes, (own else asked).bytes)
  spec is_undisturbed =
    before.is_in_step_with(old follower) and before.can_go_on_with(leader, snapshot)

  claim if is_undisturbed { succeeds and transfer.is_in_step_with(follower) }
  claim if is_undisturbed and before.bytes_left() == 0 {
    transfer.entries_left() == max(before.entries_left() - max_entries, 0)
  }

  claim if is_undisturbed and before.bytes_left() != 0 {
    transfer.bytes_left() == max((before.bytes_left() else snapshot.size) - max_bytes, 0)
      and transfer.entries_left() == before.entries_left()
  }

  // Once the log is cut, its mark keeps up with the leader's.
  claim if is_undisturbed and not before.is_finished() and transfer.bytes_left() == 0 {
    sent = max(before.plan.leader_committed, leader.committed)
    follower.committed == max((old follower).committed, min(sent, follower.end()))
  }

  var request = transfer.request(asked.entries, asked.bytes) else return
  if own is some(most) { request = request.limited_to(most.entries, most.bytes) }
  _ = transfer.receive(request.answer(leader, snapshot), edit follower)
}

// Whatever a follower asks, a leader with limits copies no more than either of them allows.
pub fn answer_within(leader: Replica<Text>, request: Request, own: Limits) -> Piece<Text>
    fails Refusal {
  claim if succeeds {
    result.entries.size <= own.entries and result.bytes.size <= own.bytes
  }

  claim every transfer: Transfer {
    every asked: Limits {
      if succeeds and transfer.request(asked.entries, asked.bytes) == request {
        result.entries.size <= asked.entries and result.bytes.size <= asked.bytes
      }
    }
  }

  leader.piece_for(request.limited_to(own.entries, own.bytes))
}
