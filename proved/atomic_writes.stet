// README.md has a follower save all of a call's actions in one write with its summary. This proves
// that if its storage had the offsets that the summary gave before that write, it does afterward.

part of proved

// What a follower's own storage holds: the entries in first..end, and a snapshot.
spec data Stored { first: Int, end: Int, snapshot_end: Int }

spec fn stored_for(summary: Summary) -> Stored {
  Stored { first: summary.retained_from, end: summary.end(), snapshot_end: summary.snapshot_end }
}

// The storage after these actions, or none if one of them can't be taken.
spec fn stored_after(actions: [Action], before: Stored) -> Stored? {
  last = actions.last() else return before
  now = try stored_after(actions[..actions.size - 1], before)
  match last {
    :store_bytes(_, _) => now
    :truncate(start, end) => if now.first <= start <= end and end == now.end {
      Stored { ..now, end: start }
    } else {
      none
    }
    :install_snapshot(end) => Stored { first: end, end, snapshot_end: end }
    :append(start, end) => if start == now.end { Stored { ..now, end } } else { none }
  }
}

// The actions of a transfer's start bring the storage to where the summary is.
pub fn start_and_save(edit follower: Summary, plan: Plan) -> List<Action> fails Refusal {
  claim if succeeds {
    stored_after(result, stored_for(old follower)) == stored_for(follower)
  }

  BareTransfer.start(plan, edit follower).1
}

// The actions for any piece at all bring the storage to where the summary is.
pub fn receive_and_save(
  edit follower: Summary,
  edit transfer: BareTransfer,
  piece: BarePiece,
) -> List<Action> fails Refusal {
  claim if succeeds {
    stored_after(result, stored_for(old follower)) == stored_for(follower)
  }

  transfer.receive(piece, edit follower)
}
