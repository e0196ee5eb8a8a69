// Carries out a plan on a Replica, piece by piece. A BareTransfer decides what to do, and the
// Replica takes its actions, as a server with its own storage would.

part of replica

// The follower's side of a transfer. It holds the bytes of a snapshot until they've all come.
pub type Transfer { internal readonly bare: BareTransfer, internal readonly bytes: List<u8> }
  claim @bytes.size == @bare.stored_count()

pub Transfer is Json, Bytes

pub fn Transfer.plan(self) -> read Plan { @bare.plan }
pub fn Transfer.entries_left(self) -> Offset { @bare.entries_left() }

// This doesn't look at the log, so after a crash it doesn't show that the log was saved.
pub fn Transfer.is_finished(self) -> Bool { @bare.is_finished() }

// The bytes of the snapshot that have yet to come. That's unknown until its first piece has.
pub fn Transfer.bytes_left(self) -> Offset? { @bare.bytes_left() }

// What to send to the leader next, or none if the transfer is finished.
pub fn Transfer.request(self, max_entries: Limit, max_bytes: Limit) -> Request? {
  @bare.request(max_entries, max_bytes)
}

// Refuses whatever `abandoned_by` would. A plan with nothing to fetch is carried out at once, and
// only then are any abandoned entries returned with the transfer. The commit mark rises to the
// plan's, as far as the fork.
pub fn Replica.start_transfer(edit self, take plan: Plan) -> (Transfer, List<Entry<T>>)
    fails Refusal {
  spec shared = (old plan).fork.shared

  claim succeeds == (old plan).fits(old @summary)
  claim if fails { identical(self, old self) }
  claim if succeeds and not result.0.is_finished() { rules.is_untouched(old self, self) }
  claim if succeeds {
    @summary.committed == max(old @summary.committed, min((old plan).leader_committed, shared))
  }

  claim if succeeds {
    result.0.plan() == old plan and result.0.is_finished() == (shared == (old plan).leader_end)
  }

  claim if succeeds {
    identical(old @entries.items(), @entries.items() + result.1) and @snapshot == old @snapshot
  }

  claim if succeeds and result.0.is_finished() { @summary.end() == shared }

  (bare, actions) = BareTransfer.start(plan, edit @summary)
  abandoned = update_entries(edit @entries, bare.plan, actions, [])
  (Transfer { bare, bytes: [] }, abandoned)
}

// Returns the abandoned entries, if this is the piece that cuts them. A piece that doesn't start
// where the follower has got to is ignored, and a refusal changes nothing. A piece that's taken
// raises the commit mark to its own or the plan's, whichever is higher, as far as this log has the
// leader's entries.
pub fn Replica.receive(edit self, edit transfer: Transfer, piece: Piece<T>) -> List<Entry<T>>
    fails Refusal {
  spec before = old self
  spec plan = (old transfer).plan()
  spec is_taken = succeeds and (old transfer).bare.awaits(piece.bare)
  spec was_uncut = not (old transfer).bare.has_cut()

  claim transfer.plan() == plan
  claim if not (old transfer).bare.awaits(piece.bare) { succeeds }
  claim if not is_taken { identical(self, before) and transfer == old transfer }
  claim if not transfer.bare.has_cut() { rules.is_untouched(before, self) }
  claim if is_taken {
    transfer.bare.has_passed_mark(piece.bare, before.summary, @summary)
  }

  // The abandoned entries are handed back by the piece that cuts them, and by no other.
  claim if succeeds and not (was_uncut and transfer.bare.has_cut()) { result.is_empty() }
  claim if succeeds and was_uncut and transfer.bare.has_cut() {
    piece_rules.are_cut_by(result, plan, before)
  }

  // A snapshot's bytes are collected in order, and installed once they're all there and match
  // their tag. No other piece changes the snapshot.
  claim if is_taken and piece.bare is :snapshot(part) and part.end == part.id.size {
    piece_rules.has_installed(self, plan, old transfer.bytes + piece.bytes, part)
      and tag_of(old transfer.bytes, piece.bytes) == part.id.tag
  } else {
    @snapshot == before.snapshot
      and (not is_taken or transfer.bytes == old transfer.bytes + piece.bytes)
  }

  claim if is_taken and piece.bare is :entries(part) {
    piece_rules.follows_plan(before.summary, @summary, plan, part)
  }

  claim if is_taken and piece.bare is :entries(part) {
    piece_rules.has_appended(before, self, piece.entries, part)
  }

  if not transfer.bare.awaits(piece.bare) { return [] }
  piece.check_hash(transfer.bytes)

  actions = transfer.bare.receive(piece.bare, edit @summary)

  // These steps only make the proof quicker, which an importer's release may have to repeat.
  prove if piece.bare is :entries(part) {
    every i, entry in piece.entries { part.epochs.epoch_at(i) == entry.epoch }
  }

  prove every i, entry in piece.entries { @summary.epoch_at(piece.range().0 + i) == entry.epoch }

  update_snapshot(edit @snapshot, edit transfer.bytes, actions, piece.bytes)
  update_entries(edit @entries, transfer.plan(), actions, piece.entries)
}
