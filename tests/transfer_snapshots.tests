// Transfers between replicas.

import ./helpers/network { fetch_piece, transfer_for }
import ./helpers/samples { entries_of, log_of, usual_leader }

test "a transfer ends as a whole patch does, whatever its limits" {
  var follower = log_of(each("", "1a", "1a 1x 1y", "1a 2b 2c 2d 2e 2f 2g", "1a 2b 2c 2d 3x"))
  leader = each(usual_leader(), usual_leader(state: ""), usual_leader(state: "0123456"))
  (max_entries, max_bytes) = each((1, 1), (2, 7), (3, 4), (Int.max_value(), Int.max_value()))
  var patched = copy follower
  repair = patched.repair_from(leader)

  var (transfer, abandoned) = follower.start_transfer(repair.plan)
  while transfer.request(max_entries, max_bytes) is some(request) {
    abandoned.append(follower.receive(edit transfer, leader.piece_for(request)))
  }

  expect follower == patched and abandoned == repair.abandoned and transfer.plan() == repair.plan
}

test "a snapshot that's replaced and then put back isn't mixed with the other" {
  var follower = log_of("1a 1x")
  (leader, meanwhile) = (usual_leader(state: "0123456789"), usual_leader(state: "abcdefghij"))
  var transfer = transfer_for(follower, leader)
  _ = follower.receive(edit transfer, fetch_piece(transfer, leader))
  _ = follower.receive(edit transfer, fetch_piece(transfer, meanwhile))
  expect follower.receive(edit transfer, fetch_piece(transfer, leader)) fails :stale
  expect follower == log_of("1a 1x", committed: 1)
}

test "a replaced snapshot is stale even if it only differs in the bytes that have come" {
  var follower = log_of("1a 1x")
  var transfer = transfer_for(follower, usual_leader(state: "01234567"))
  _ = follower.receive(edit transfer, fetch_piece(transfer, usual_leader(state: "01234567")))
  expect fetch_piece(transfer, usual_leader(state: "abcd4567")) fails :stale
}

test "a snapshot that's stored again with the same bytes doesn't disturb a transfer" {
  var follower = log_of("1a 1x"), leader = usual_leader(state: "01234567")
  var transfer = transfer_for(follower, leader)
  _ = follower.receive(edit transfer, fetch_piece(transfer, leader))
  leader.compact(4, "01234567")
  expect follower.receive(edit transfer, fetch_piece(transfer, leader)) == entries_of("1x")
  expect follower.snapshot.utf8() == "01234567"
}
