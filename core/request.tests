import /tests/helpers/samples { summary_of }

const ten_bytes = SnapshotId { size: 10, tag: [1] }

// A request from a transfer whose plan has the epochs 1 2 2 3 3.
fn request_at(take position: Position, limit: Limit) -> Request {
  Request { position, limit, plan_end: 5, last_epoch: 3 }
}

fn after_bytes(count: Offset) -> Position { :snapshot(3, Arrived { id: ten_bytes, count }) }

test "a piece has as many entries as its limit allows, and none from past the plan's end" {
  leader = summary_of([1, 2, 2, 3, 3, 3, 4])
  expect request_at(:entries(2), 2).answer(leader, ten_bytes) == :entries(EntriesPart {
    start: 2,
    end: 4,
    epochs: summary_of([2, 3]).history,
    sender_committed: 0,
  })

  expect request_at(:entries(4), 2).answer(leader, ten_bytes).range() == (4, 5)
  expect request_at(:entries(1), Int.max_value()).answer(leader, ten_bytes).range() == (1, 5)
}

test "a piece has as many bytes as its limit allows" {
  leader = summary_of([1, 2, 2, 3, 3], compacted: 3)
  expect request_at(:snapshot(3, none), 4).answer(leader, ten_bytes) == :snapshot(SnapshotPart {
    snapshot_end: 3,
    last_epoch: 2,
    id: ten_bytes,
    start: 0,
    end: 4,
    sender_committed: 3,
  })

  expect request_at(after_bytes(8), 4).answer(leader, ten_bytes).range() == (8, 10)
  expect request_at(after_bytes(1), Int.max_value()).answer(leader, ten_bytes).range() == (1, 10)

  empty = SnapshotId { size: 0, tag: [] }
  expect request_at(:snapshot(3, none), 4).answer(leader, empty).range() == (0, 0)
}

test "a piece has its sender's commit mark, even if that's past the plan's end" {
  mark = each(3..=6)
  leader = summary_of([1, 2, 2, 3, 3, 3], committed: mark, compacted: 3)
  request = request_at(each(Position.entries(3), after_bytes(4)), 1)
  expect request.answer(leader, ten_bytes).sender_committed() == mark
}

test "a request is stale once the leader has compacted the entries that it needs" {
  var leader = summary_of([1, 2, 2, 3, 3], committed: 5)
  leader.compact(5, keep: 3)
  expect request_at(:entries(2), 1).answer(leader, ten_bytes).range() == (2, 3)
  expect request_at(:entries(1), 1).answer(leader, ten_bytes) fails :stale
}

test "a request is stale once the leader lacks the plan's last entry" {
  leader = each(summary_of([1, 2, 2, 3], compacted: 3), summary_of([1, 2, 2, 3, 4], compacted: 3))
  position = each(Position.entries(3), after_bytes(4))
  expect request_at(position, 1).answer(leader, ten_bytes) fails :stale
}

test "a request is stale once the snapshot has another offset, size or tag" {
  (compacted, id) = each(
    (4, ten_bytes),
    (3, SnapshotId { ..ten_bytes, size: 2 }),
    (3, SnapshotId { ..ten_bytes, tag: [2] }),
  )

  leader = summary_of([1, 2, 2, 3, 3], compacted: compacted)
  expect request_at(after_bytes(4), 4).answer(leader, id) fails :stale
}
