import ./history { Epoch }
import /diverged { plan_repair }
import ./request { SnapshotId }
import /tests/helpers/samples { summary_of }

const six_bytes = SnapshotId { size: 6, tag: [1] }

fn transfer_for(take follower: Summary, leader: Summary) -> BareTransfer {
  BareTransfer.start(plan_repair(follower, leader), edit follower).0
}

fn BareTransfer.fetch(self, leader: Summary, id: SnapshotId = six_bytes) -> BarePiece {
  request = @request(max_entries: 2, max_bytes: 4) else panic("the transfer is finished")
  request.answer(leader, id)
}

fn BareTransfer.advance(edit self, edit follower: Summary, leader: Summary) -> Text {
  @receive(@fetch(leader), edit follower).map(action => "{action}").join(", ")
}

test "a transfer says what to store, cut, install and append" {
  var follower = summary_of([1, 1, 1])
  leader = summary_of([1, 2, 2, 2, 3, 4], compacted: 3)
  var transfer = transfer_for(follower, leader)
  expect transfer.advance(edit follower, leader) == "store bytes 0..4"
  expect follower == summary_of([1, 1, 1], committed: 1)
  expect transfer.advance(edit follower, leader)
    == "store bytes 4..6, truncate 1..3, install a snapshot of 0..3"
  expect transfer.advance(edit follower, leader) == "append 3..5"
  expect transfer.advance(edit follower, leader) == "append 5..6"
  expect follower == leader and transfer.request(1, 1) is none
}

test "without a snapshot, the truncation comes with the first entries" {
  var follower = summary_of([1, 1, 1])
  leader = summary_of([1, 2, 2, 2])
  var transfer = transfer_for(follower, leader)
  expect transfer.advance(edit follower, leader) == "truncate 1..3, append 1..3"
  expect transfer.advance(edit follower, leader) == "append 3..4"
}

test "a plan with nothing to fetch is carried out at the start" {
  var follower = summary_of([1, 1])
  leader = summary_of([1])
  (transfer, actions) = BareTransfer.start(plan_repair(follower, leader), edit follower)
  expect transfer.is_finished() and actions == [:truncate(1, 2)] and follower == leader
}

test "entries from another leader are refused unless they're all the plan's" {
  var follower = summary_of([1, 1])
  leader = summary_of([1, 3])
  var transfer = transfer_for(follower, leader)
  other = summary_of(each<List<Epoch>>([1, 2], [1, 4], [1, 3, 3]))
  piece = transfer_for(follower, other).fetch(other)
  expect transfer.receive(piece, edit follower) fails :stale
  expect follower == summary_of([1, 1])
  expect transfer.advance(edit follower, leader) == "truncate 1..2, append 1..2"
}

test "a snapshot from another leader is refused unless it's of the plan's entries" {
  var follower = Summary.new()
  var transfer = transfer_for(follower, summary_of([1, 2, 2], compacted: 2))
  other = each(summary_of([1, 3, 3], compacted: 2), summary_of([1, 2, 2], compacted: 3))
  expect transfer.receive(transfer_for(follower, other).fetch(other), edit follower) fails :stale
}

test "a late piece of another snapshot of the same entries is refused" {
  var follower = Summary.new()
  leader = summary_of([1], compacted: 1)
  var transfer = transfer_for(follower, leader), other = transfer_for(follower, leader)
  id = each(SnapshotId { ..six_bytes, size: 7 }, SnapshotId { ..six_bytes, tag: [2] })
  _ = other.receive(other.fetch(leader, id), edit follower)
  _ = transfer.advance(edit follower, leader)
  expect transfer.receive(other.fetch(leader, id), edit follower) fails :stale
  expect follower == Summary.new()
}

test "a log that has changed in an early epoch alone is stale when it would be cut" {
  leader = summary_of([1, 2, 3, 5], compacted: each(0, 4))
  var transfer = transfer_for(summary_of([1, 2, 3, 4]), leader), follower = summary_of([1, 1, 3, 4])
  if transfer.plan.snapshot is not none { _ = transfer.advance(edit follower, leader) }
  expect transfer.advance(edit follower, leader) fails :stale
  expect follower == summary_of([1, 1, 3, 4])
}

test "a log that has changed after the cut never finishes the transfer" {
  var follower = summary_of([1])
  leader = summary_of([1, 2, 3, 4])
  var transfer = transfer_for(follower, leader)
  expect transfer.advance(edit follower, leader) == "append 1..3"

  follower = summary_of(each<List<Epoch>>([1, 2], [1, 2, 2], [1, 2, 3, 4], [0, 2, 3], [1, 1, 3]))
  before = copy follower
  expect transfer.advance(edit follower, leader) fails :stale
  expect follower == before
}

test "a piece of a snapshot raises the mark of a log that was saved before the start" {
  var follower = summary_of([1, 1])
  leader = summary_of([1, 2], compacted: 2)
  var transfer = transfer_for(follower, leader)
  expect transfer.advance(edit follower, leader) == "store bytes 0..4"
  expect follower == summary_of([1, 1], committed: 1)
}

test "no piece commits an entry that the leader lacks, even if the log has become unrelated" {
  var follower = summary_of([1]), leader = summary_of([1, 2, 3, 3, 3, 3])
  var transfer = transfer_for(follower, leader)
  expect transfer.advance(edit follower, leader) == "append 1..3"

  follower = summary_of([1, 1, 3])
  leader.commit(6)
  expect transfer.advance(edit follower, leader) == "append 3..5"
  expect transfer.advance(edit follower, leader) fails :stale
  expect follower.committed == 0
}
