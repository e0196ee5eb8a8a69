// Carries out a plan piece by piece on a summary, and says what to do to the storage beside it.

import bytes { Bytes }
import json { Json }
import ./action { Action, appends, are_in_order, installs, stores, truncates }
import ./history { Offset }
import ./plan { Plan, Refusal, Step }
import ./request {
  Arrived, BarePiece, EntriesPart, Limit, Position, Request, SnapshotId, SnapshotPart,
}
import ./summary { Summary, is_same_log, keeps_committed }

// A transfer for a follower with its own storage. It holds no values, and none of a snapshot's
// bytes.
pub type BareTransfer { pub readonly plan: Plan, internal readonly position: Position }
  claim match @position {
    :snapshot(end, _) => @plan.snapshot?.end() == end
    :entries(start) => @plan.catch_up_from() <= start <= @plan.leader_end
  }

pub BareTransfer is Json, Bytes

// Refuses whatever `Plan.check` would. A plan with nothing to fetch is carried out at once, and
// only then can there be an action. The follower's commit mark rises to the plan's, as far as the
// fork.
pub fn BareTransfer.start(take plan: Plan, edit follower: Summary) -> (BareTransfer, List<Action>)
    fails Refusal {
  claim succeeds == (old plan).fits(old follower)
  claim if succeeds {
    result.0.plan == old plan and result.0.is_in_step_with(follower)
  }

  claim if succeeds {
    result.0.is_finished() == (result.0.plan.leader_end == result.0.plan.fork.shared)
  }

  claim if fails { follower == old follower }
  claim if succeeds and not result.0.is_finished() { is_same_log(old follower, follower) }
  claim keeps_committed(old follower, follower)
  claim if succeeds {
    mark = min((old plan).leader_committed, (old plan).fork.shared)
    follower.committed == max((old follower).committed, mark)
  }

  plan.check(follower)
  from = plan.catch_up_from()
  position: Position = if plan.snapshot is none { :entries(from) } else { :snapshot(from, none) }
  transfer = BareTransfer { plan, position }
  actions = if transfer.is_finished() { cut(transfer.plan, edit follower) } else { [] }
  follower.raise_mark(min(transfer.plan.leader_committed, transfer.shared_end()))
  (transfer, actions)
}

// This doesn't look at the log, so after a crash it doesn't show that the log was saved.
pub fn BareTransfer.is_finished(self) -> Bool {
  @position is :entries(start) and start == @plan.leader_end
}

pub fn BareTransfer.entries_left(self) -> Offset {
  if @position is :entries(start) { @plan.leader_end - start } else { @plan.catch_up_count() }
}

// The bytes of the snapshot that have yet to come. That's unknown until its first piece has.
pub fn BareTransfer.bytes_left(self) -> Offset? {
  :snapshot(_, arrived) = @position else return 0
  arrived.map(earlier => earlier.id.size - earlier.count)
}

// What to send to the leader next, or none if the transfer is finished.
pub fn BareTransfer.request(self, max_entries: Limit, max_bytes: Limit) -> Request? {
  claim (result is none) == @is_finished()

  if @is_finished() { return none }
  Request {
    position: @position,
    limit: @position.limit_among(max_entries, max_bytes),
    plan_end: @plan.leader_end,
    last_epoch: try @plan.epoch_at(@plan.leader_end - 1),
  }
}

// How many bytes of a snapshot are waiting for the rest.
internal fn BareTransfer.stored_count(self) -> Offset {
  if @position is :snapshot(_, some(earlier)) { earlier.count } else { 0 }
}

// Whether the plan's truncation and its snapshot have been carried out.
internal fn BareTransfer.has_cut(self) -> Bool {
  @position is :entries(start) and (start > @plan.fork.shared or @is_finished())
}

// The follower has the leader's entries before this offset. Any others are yet to be cut.
internal fn BareTransfer.shared_end(self) -> Offset {
  if @position is :entries(start) { start } else { @plan.fork.shared }
}

// Whether a piece starts where the follower has got to.
internal fn BareTransfer.awaits(self, piece: BarePiece) -> Bool {
  match piece {
    :snapshot(part) => @position is :snapshot(_, _) and part.start == @stored_count()
    :entries(part) => @position == :entries(part.start) and not @is_finished()
  }
}

// Checks a piece, records it in the follower's summary, and returns the actions to take, in order.
// There are none for a piece that doesn't start where the follower has got to, since networks delay
// and repeat them. A refusal changes nothing. A piece that's taken raises the follower's commit
// mark to its own or the plan's, whichever is higher, as far as the follower has the leader's
// entries.
pub fn BareTransfer.receive(edit self, piece: BarePiece, edit follower: Summary) -> List<Action>
    fails Refusal {
  spec before = old follower
  spec is_taken = succeeds and (old self).awaits(piece)

  claim @plan == old @plan
  claim if not (old self).awaits(piece) { succeeds and result.is_empty() }
  claim if not is_taken { self == old self and follower == before }
  claim never fails :unrelated_logs(_)

  // Whatever the piece is, it spares what's committed, and only the mark changes before the cut.
  claim keeps_committed(before, follower)
  claim if not @has_cut() { is_same_log(before, follower) }

  claim if is_taken { @has_passed_mark(piece, before, follower) }

  // The cut is made once, and that's the only time that the storage is told to truncate.
  claim if (old self).has_cut() { @has_cut() }
  claim if @has_cut() and not (old self).has_cut() { @plan.fits(before) }
  claim if succeeds {
    truncates(result)
      == (@has_cut() and not (old self).has_cut() and @plan.fork.shared < @plan.fork.end)
  }

  // The stored bytes follow each other and have one id, and they're only installed when complete.
  claim if is_taken and piece is :snapshot(part) {
    result.first() == :store_bytes(part.start, part.end)
      and match old @position {
        :snapshot(_, some(earlier)) => earlier.id == part.id and earlier.count == part.start
        :snapshot(_, none) => part.start == 0
        :entries(_) => false
      }
      and if part.end < part.id.size {
        @position is :snapshot(_, some(now)) and now.id == part.id and now.count == part.end
      }
  }

  claim if succeeds {
    installs(result) == (is_taken and piece is :snapshot(part) and part.end == part.id.size)
  }

  claim if succeeds and installs(result) {
    follower.retained_from == follower.end() and @plan.has_prefix(follower.history)
  }

  // The bytes or the entries of a piece that's taken reach the storage, once.
  claim if succeeds {
    are_in_order(result)
      and stores(result) == (is_taken and piece is :snapshot(_))
      and appends(result) == (is_taken and piece is :entries(_))
  }

  // The summary ends where a piece of entries does, and has the piece's epochs.
  claim if is_taken and piece is :entries(part) {
    follower.retained_from == before.retained_from
      and follower.end() == part.end
      and before.end() == if (old self).has_cut() { part.start } else { @plan.fork.end }
      and every offset in part.start..part.end {
        follower.epoch_at(offset) == part.epochs.epoch_at(offset - part.start)
      }
  }

  // A log stays in step. Whatever has happened to it, it's in step if this piece is the last.
  claim if (old self).is_in_step_with(before) or (is_taken and @is_finished()) {
    @is_in_step_with(follower)
  }

  if not @awaits(piece) { return [] }
  earlier_end = @shared_end()
  actions = match piece {
    :snapshot(part) => @receive_bytes(part, edit follower)
    :entries(part) => @receive_entries(part, edit follower)
  }

  // The log may have become an unrelated one since the last piece, and a commit can't be taken
  // back. So the earlier entries are compared with the plan as the mark passes them.
  mark = min(max(@plan.leader_committed, piece.sender_committed()), @shared_end())
  if @plan.shares_range(follower.history, follower.committed, min(mark, earlier_end)) {
    follower.raise_mark(mark)
  }

  actions
}

fn BareTransfer.receive_bytes(edit self, part: SnapshotPart, edit follower: Summary) -> List<Action>
    fails Refusal {
  require @position is :snapshot(_, _)

  if part.snapshot_end != @plan.catch_up_from() { fail :stale }
  if @plan.epoch_at(part.snapshot_end - 1) != part.last_epoch { fail :stale }
  if @position is :snapshot(_, some(earlier)) and earlier.id != part.id { fail :stale }

  var actions: List<Action> = [:store_bytes(part.start, part.end)]
  if part.is_last() {
    actions.append(cut(@plan, edit follower))
    @position = :entries(part.snapshot_end)
  } else {
    @plan.check_comparing(:only_the_fork, follower)
    @position = :snapshot(part.snapshot_end, Arrived { id: part.id, count: part.end })
  }

  actions
}

fn BareTransfer.receive_entries(
  edit self,
  part: EntriesPart,
  edit follower: Summary,
) -> List<Action> fails Refusal {
  require @position == :entries(part.start) and not @is_finished()
  claim if succeeds {
    follower.end() == part.end and every offset in part.start..part.end {
      follower.epoch_at(offset) == @plan.epoch_at(offset)
    }
  }

  claim if succeeds {
    every offset in 0..part.start { follower.epoch_at(offset) == (old follower).epoch_at(offset) }
  }

  claim if succeeds and ((old self).is_in_step_with(old follower) or @is_finished()) {
    @is_in_step_with(follower)
  }

  if not @plan.expects_entries(part.start, part.epochs) { fail :stale }

  var actions = List<Action>()
  if not @has_cut() {
    actions = cut(@plan, edit follower)
  } else {
    // A related log that has this entry has all those before it. Comparing every epoch each time
    // would be quadratic, so an unrelated log may only be noticed at the last piece.
    if follower.end() != part.start { fail :stale }
    if follower.history.last_epoch() != @plan.epoch_at(part.start - 1) { fail :stale }
    if part.end == @plan.leader_end and not @plan.shares_whole_log(follower.history) { fail :stale }
  }

  // The checks above leave a log that these entries can follow.
  prove follower.end() == part.start
  prove follower.history.last_epoch() == @plan.epoch_at(part.start - 1)
  prove part.epochs.epoch_at(0) == @plan.epoch_at(part.start)
  prove part.epochs.can_follow(follower.history)

  follower.extend(part.epochs)
  @position = :entries(part.end)
  actions.push(:append(part.start, part.end))
  actions
}

// Records the plan's truncation and its snapshot, and returns them as actions.
fn cut(plan: Plan, edit follower: Summary) -> List<Action> fails Refusal {
  claim if succeeds { are_cut_of(result, plan) }

  // The epochs agreed when the transfer started. If they don't now, the follower's log has changed.
  plan.prepare(edit follower) catch :unrelated_logs(_) { fail Refusal.stale }

  plan.steps().filter_map(step => action_at_cut(step))
}

fn action_at_cut(step: Step) -> Action? {
  match step {
    :truncate(start, end) => :truncate(start, end)
    :install_snapshot(end) => :install_snapshot(end)
    :catch_up(_, _) => none  // Each piece appends its own entries.
  }
}

// The actions are just the plan's truncation and then its snapshot, whichever it has.
spec fn are_cut_of(actions: [Action], plan: Plan) -> Bool {
  truncate = Action.truncate(plan.fork.shared, plan.fork.end)
  install = Action.install_snapshot(plan.catch_up_from())
  match (plan.fork.shared < plan.fork.end, plan.snapshot is not none) {
    (true, true) => actions == [truncate, install]
    (true, false) => actions == [truncate]
    (false, true) => actions == [install]
    (false, false) => actions.is_empty()
  }
}

// Until the cut, the log is the one that the plan was made for. After it, the log has the leader's
// epochs, and lacks just the entries that are left.
pub spec fn BareTransfer.is_in_step_with(self, follower: Summary) -> Bool {
  if not @has_cut() { return @plan.fits(follower) }
  @plan.has_prefix(follower.history) and follower.end() + @entries_left() == @plan.leader_end
}

// What the piece that this transfer has just taken did to the follower's commit mark. If the log is
// in step, the mark rose as far as it could. In any log, it rose no further, and only over entries
// that have the plan's epochs.
pub spec fn BareTransfer.has_passed_mark(
  self,
  piece: BarePiece,
  before: Summary,
  after: Summary,
) -> Bool {
  sent = max(@plan.leader_committed, piece.sender_committed())
  kept_end = if @has_cut() { after.end() } else { @plan.fork.shared }
  highest = max(before.committed, min(sent, kept_end))
  (if @is_in_step_with(after) { after.committed == highest } else { after.committed <= highest })
    and every offset in before.committed..after.committed { @plan.shares(after.history, offset) }
}

// The leader has every epoch of the plan, and the snapshot or the entries that come next.
pub spec fn BareTransfer.can_go_on_with(self, leader: Summary, snapshot: SnapshotId) -> Bool {
  (every offset in 0..@plan.leader_end { leader.epoch_at(offset) == @plan.epoch_at(offset) })
    and match @position {
      :snapshot(end, arrived) =>
        leader.snapshot_end == end and (arrived?.id else snapshot) == snapshot
      :entries(start) => leader.retained_from <= start
    }
}
