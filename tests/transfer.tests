// Transfers between replicas.

import diverged { Entry, Offset, Piece, Replica, Transfer, plan_repair }
import ./repair { log_of }

// A leader that has compacted `1a 2b 2c 2d` into this state, and has `2e 2f` after it.
pub fn leader_with(state: Str) -> Replica<Text> {
  var log = log_of("1a 2b 2c 2d 2e 2f")
  log.commit(4)
  log.compact(4, state)
  log
}

pub fn transfer_for(take follower: Replica<Text>, leader: Replica<Text>) -> Transfer {
  follower.start_transfer(plan_repair(follower.summary, leader.summary)).0
}

pub fn fetch(transfer: Transfer, leader: Replica<Text>) -> Piece<Text> {
  leader.piece_for(transfer.request(max_entries: 2, max_bytes: 4) else panic("it's finished"))
}

test "a transfer ends as a whole patch does, whatever its limits" {
  var follower = log_of(each("", "1a", "1a 1x 1y", "1a 2b 2c 2d 2e 2f 2g", "1a 2b 2c 2d 3x"))
  leader = each(log_of("1a 2b 2c 2d 2e 2f"), leader_with(""), leader_with("0123456"))
  (max_entries, max_bytes) = each((1, 1), (2, 7), (3, 4), (Int.max_value(), Int.max_value()))
  var patched = copy follower
  repair = patched.repair_from(leader)

  var (transfer, abandoned) = follower.start_transfer(repair.plan)
  while transfer.request(max_entries, max_bytes) is some(request) {
    abandoned.append(follower.receive(edit transfer, leader.piece_for(request)))
  }

  expect follower == patched and abandoned == repair.abandoned and transfer.plan() == repair.plan
}

test "a snapshot that's replaced and then put back isn't mixed with the other" {
  var follower = log_of("1a 1x")
  (leader, meanwhile) = (leader_with("0123456789"), leader_with("abcdefghij"))
  var transfer = transfer_for(follower, leader)
  _ = follower.receive(edit transfer, fetch(transfer, leader))
  _ = follower.receive(edit transfer, fetch(transfer, meanwhile))
  expect follower.receive(edit transfer, fetch(transfer, leader)) fails :stale
  expect follower == log_of("1a 1x", committed: 1)
}

test "a replaced snapshot is stale even if it only differs in the bytes that have come" {
  var follower = log_of("1a 1x")
  var transfer = transfer_for(follower, leader_with("01234567"))
  _ = follower.receive(edit transfer, fetch(transfer, leader_with("01234567")))
  expect fetch(transfer, leader_with("abcd4567")) fails :stale
}

test "a snapshot that's stored again with the same bytes doesn't disturb a transfer" {
  var follower = log_of("1a 1x"), leader = leader_with("01234567")
  var transfer = transfer_for(follower, leader)
  _ = follower.receive(edit transfer, fetch(transfer, leader))
  leader.compact(4, "01234567")
  expect follower.receive(edit transfer, fetch(transfer, leader))
    == log_of("1x").entries.into_list()
  expect follower.snapshot.utf8() == "01234567"
}
