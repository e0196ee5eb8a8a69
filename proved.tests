import ./tests/helpers/samples { entries_of, log_of }

fn server_of(words: Str, compacted: Offset = 0) -> Server {
  values = entries_of(words).map(entry => entry.value)
  Server { summary: log_of(words, compacted: compacted).summary, values }
}

test "the path that's proved for a server's own storage runs, with and without a snapshot" {
  var follower = server_of("1a 1x 2y")
  leader = server_of("1a 3b 3c", compacted: each(0..=3))
  fork = find_fork(follower.summary, leader.summary)
  expect repair_own_storage(edit follower, leader, fork) == ["x", "y"]
  expect follower.values == ["a", "b", "c"] and follower.summary.history == leader.summary.history
  expect repair_own_storage(edit follower, leader, fork) fails :stale
}

test "the paths that are proved for a transfer run, with and without a snapshot" {
  var follower = log_of("1x")
  leader = log_of("2a 2b 2c", committed: 2, compacted: each(0, 2), state: "ab")

  var summary = copy follower.summary
  var (transfer, abandoned) =
    start_at_any_fork(edit follower, leader, find_fork(summary, leader.summary))
  var (bare, _) = BareTransfer.start(transfer.plan(), edit summary)
  (snapshot, ones) = (SnapshotId { size: 2, tag: [] }, Limits { entries: 1, bytes: 1 })
  while transfer.request(1, 1) is some(request) {
    abandoned.append(receive_any_piece(edit follower, edit transfer, leader, leader, request))
    fetch_next_piece(edit summary, edit bare, leader.summary, snapshot, ones, ones)
    expect answer_within(leader, request, ones) == leader.piece_for(request)
    expect summary == follower.summary
  }

  expect abandoned == [Entry { epoch: 1, value: "x" }] and follower.entries == leader.entries
}

test "the paths that are proved for one write run" {
  var follower = log_of("1a 1x").summary
  leader = log_of("1a 2b 2c").summary
  plan = Plan.new(leader, find_fork(follower, leader))
  expect start_and_save(edit follower, plan) == []

  var (transfer, _) = BareTransfer.start(plan, edit follower)
  request = transfer.request(2, 4) else panic("there are entries to fetch")
  piece = request.answer(leader, SnapshotId { size: 0, tag: [] })
  expect receive_and_save(edit follower, edit transfer, piece) == [:truncate(1, 2), :append(1, 3)]
}
