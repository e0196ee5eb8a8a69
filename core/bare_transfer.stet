// Carries out a plan piece by piece on a summary, and says what to do to the storage beside it.

import bytes { Bytes }
import json { Json }
import ./history { Offset }
import ./plan { Plan, Refusal }
import ./request { Arrived, BarePiece, EntriesPart, Limit, Position, Request, SnapshotPart }
import ./summary { Summary }

// What the follower has to do to its storage.
pub type Action =
  // Keep the piece's bytes apart from the log, as start..end of the snapshot that's coming.
  | store_bytes(start: Offset, end: Offset)
  // Drop the abandoned entries, which are all those from `start` on.
  | truncate(start: Offset, end: Offset)
  // Replace the whole log with the stored bytes, which are the snapshot of the entries before
  // `end`.
  | install_snapshot(end: Offset)
  // Append the piece's entries.
  | append(start: Offset, end: Offset)

Action is Shown {
  fn text(self) -> Text {
    match self {
      :store_bytes(start, end) => "store bytes {start}..{end}"
      :truncate(start, end) => "truncate {start}..{end}"
      :install_snapshot(end) => "install a snapshot of 0..{end}"
      :append(start, end) => "append {start}..{end}"
    }
  }
}

// A transfer for a follower with its own storage. It holds no values, and none of a snapshot's
// bytes.
pub type BareTransfer { pub readonly plan: Plan, internal readonly position: Position }
  claim match @position {
    :snapshot(end, _) => @plan.snapshot?.end() == end
    :entries(start) => @plan.catch_up_from() <= start <= @plan.leader_end
  }

pub BareTransfer is Json, Bytes

// Refuses whatever `Plan.check` would. A plan with nothing to fetch is carried out at once, and
// only then can there be an action.
pub fn BareTransfer.start(take plan: Plan, edit follower: Summary) -> (BareTransfer, List<Action>)
    fails Refusal {
  plan.check(follower)
  from = plan.catch_up_from()
  position: Position = if plan.snapshot is none { :entries(from) } else { :snapshot(from, none) }
  transfer = BareTransfer { plan, position }
  actions = if transfer.is_finished() { cut(transfer.plan, edit follower) } else { [] }
  (transfer, actions)
}

pub fn BareTransfer.is_finished(self) -> Bool {
  @position is :entries(start) and start == @plan.leader_end
}

pub fn BareTransfer.entries_left(self) -> Offset {
  if @position is :entries(start) { @plan.leader_end - start } else { @plan.catch_up_count() }
}

// The bytes of the snapshot that have yet to come. That's unknown until its first piece has.
pub fn BareTransfer.bytes_left(self) -> Offset? {
  :snapshot(_, arrived) = @position else return 0
  arrived.map(earlier => earlier.id.size - earlier.count)
}

// What to send to the leader next, or none if the transfer is finished.
pub fn BareTransfer.request(self, max_entries: Limit, max_bytes: Limit) -> Request? {
  if @is_finished() { return none }
  Request {
    position: @position,
    limit: if @position is :entries(_) { max_entries } else { max_bytes },
    plan_end: @plan.leader_end,
    last_epoch: try @plan.epoch_at(@plan.leader_end - 1),
  }
}

// How many bytes of a snapshot are waiting for the rest.
internal fn BareTransfer.stored_count(self) -> Offset {
  if @position is :snapshot(_, some(earlier)) { earlier.count } else { 0 }
}

// Whether the plan's truncation and its snapshot have been carried out.
internal fn BareTransfer.has_cut(self) -> Bool {
  @position is :entries(start) and (start > @plan.fork.shared or @is_finished())
}

// Whether a piece starts where the follower has got to.
internal fn BareTransfer.awaits(self, piece: BarePiece) -> Bool {
  match piece {
    :snapshot(part) => @position is :snapshot(_, _) and part.start == @stored_count()
    :entries(part) => @position == :entries(part.start) and not @is_finished()
  }
}

// Checks a piece, records it in the follower's summary, and returns the actions to take, in order.
// There are none for a piece that doesn't start where the follower has got to, since networks delay
// and repeat them. A refusal changes nothing.
pub fn BareTransfer.receive(edit self, piece: BarePiece, edit follower: Summary) -> List<Action>
    fails Refusal {
  if not @awaits(piece) { return [] }
  match piece {
    :snapshot(part) => @receive_bytes(part, edit follower)
    :entries(part) => @receive_entries(part, edit follower)
  }
}

fn BareTransfer.receive_bytes(edit self, part: SnapshotPart, edit follower: Summary) -> List<Action>
    fails Refusal {
  proved require @position is :snapshot(_, _)

  if part.snapshot_end != @plan.catch_up_from() { fail :stale }
  if @plan.epoch_at(part.snapshot_end - 1) != part.last_epoch { fail :stale }
  if @position is :snapshot(_, some(earlier)) and earlier.id != part.id { fail :stale }

  var actions: List<Action> = [:store_bytes(part.start, part.end)]
  if part.is_last() {
    actions.append(cut(@plan, edit follower))
    @position = :entries(part.snapshot_end)
  } else {
    @plan.check_fork(follower)
    @position = :snapshot(part.snapshot_end, Arrived { id: part.id, count: part.end })
  }

  actions
}

fn BareTransfer.receive_entries(
  edit self,
  part: EntriesPart,
  edit follower: Summary,
) -> List<Action> fails Refusal {
  proved require @position == :entries(part.start)

  if not @plan.has_entries(part.start, part.epochs) { fail :stale }

  var actions = List<Action>()
  if not @has_cut() {
    actions = cut(@plan, edit follower)
  } else {
    // A related log that has this entry has all those before it. Comparing every epoch each time
    // would be quadratic, so an unrelated log may only be noticed at the last piece.
    if follower.end() != part.start { fail :stale }
    if follower.history.last_epoch() != @plan.epoch_at(part.start - 1) { fail :stale }
    if part.end == @plan.leader_end and not @plan.begins_with(follower.history) { fail :stale }
  }

  follower.extend(part.epochs)
  @position = :entries(part.end)
  actions.push(:append(part.start, part.end))
  actions
}

// Records the plan's truncation and its snapshot.
fn cut(plan: Plan, edit follower: Summary) -> List<Action> fails Refusal {
  // The epochs agreed when the transfer started. If they don't now, the follower's log has changed.
  plan.prepare(edit follower) catch :unrelated_logs(_) { fail Refusal.stale }

  var actions = List<Action>()
  if plan.fork.shared < plan.fork.end { actions.push(:truncate(plan.fork.shared, plan.fork.end)) }
  if plan.snapshot is some(history) { actions.push(:install_snapshot(history.end())) }
  actions
}
