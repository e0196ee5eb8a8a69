// How a transfer sends a snapshot, and what happens if the leader replaces it meanwhile.

import ./helpers/network { fetch_piece, transfer_for }
import ./helpers/pair { Pair, fetching_snapshot, finished }
import ./helpers/samples { entries_of, log_of, usual_leader }
import ./helpers/storage { Status }

test "a snapshot comes first, and goes on from where it was after a restart" {
  var pair = fetching_snapshot()
  expect pair.step() == ("4567", []) and pair.follower.entries() == entries_of("1a 1x 1y")
  expect pair.follower.snapshot().is_empty()
  expect pair.status() == Status { bytes_left: 2, entries_left: 2 }

  pair.restart()
  expect pair.step() == ("89", entries_of("1x 1y"))
  expect pair.follower.snapshot().utf8() == "0123456789" and pair.follower.entries() == []

  expect pair.step() == ("4..6", [])
  expect pair.status() == finished and pair.follower == pair.leader
}

test "a snapshot of no bytes is installed too" {
  var pair = Pair.new(log_of(""), log_of("1a", compacted: 1, state: ""))
  expect pair.start() == [] and pair.step() == ("0..0", [])
  expect pair.status() == finished and pair.follower.summary().snapshot_end == 1
}

test "a snapshot that's replaced before its first piece doesn't disturb a transfer" {
  var pair = Pair.new(log_of(""), log_of("1a 1b 1c", compacted: 2, state: "0123456789"))
  expect pair.start() == []
  pair.leader.compact(2, "abcdef", 0)
  expect pair.pieces() == "abcd ef 2..3"
  expect pair.follower.snapshot().utf8() == "abcdef" and pair.follower.entries() == entries_of("1c")
}

test "a snapshot that's replaced by one of the same offset and length is stale" {
  var pair = fetching_snapshot()
  before = copy pair.follower
  pair.leader.compact(4, "abcdefghij", 0)
  expect pair.finish() fails :stale
  expect pair.follower == before and before.entries() == entries_of("1a 1x 1y")

  _ = pair.start()
  pair.finish()
  expect pair.follower.snapshot().utf8() == "abcdefghij"
}

test "a snapshot that's replaced and then put back isn't mixed with the other" {
  var follower = log_of("1a 1x")
  (leader, meanwhile) = (usual_leader(state: "0123456789"), usual_leader(state: "abcdefghij"))
  var transfer = transfer_for(follower, leader)
  _ = follower.receive(edit transfer, fetch_piece(transfer, leader))
  _ = follower.receive(edit transfer, fetch_piece(transfer, meanwhile))
  expect follower.receive(edit transfer, fetch_piece(transfer, leader)) fails :stale
  expect follower == log_of("1a 1x", committed: 1)
}

test "a replaced snapshot is stale even if it only differs in the bytes that have come" {
  var follower = log_of("1a 1x")
  var transfer = transfer_for(follower, usual_leader(state: "01234567"))
  _ = follower.receive(edit transfer, fetch_piece(transfer, usual_leader(state: "01234567")))
  expect fetch_piece(transfer, usual_leader(state: "abcd4567")) fails :stale
}

test "a snapshot that's stored again with the same bytes doesn't disturb a transfer" {
  var follower = log_of("1a 1x"), leader = usual_leader(state: "01234567")
  var transfer = transfer_for(follower, leader)
  _ = follower.receive(edit transfer, fetch_piece(transfer, leader))
  leader.compact(4, "01234567")
  expect follower.receive(edit transfer, fetch_piece(transfer, leader)) == entries_of("1x")
  expect follower.snapshot.utf8() == "01234567"
}
