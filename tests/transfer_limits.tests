// How the limits of a follower and a leader decide the size of each piece.

import ./helpers/pair { Pair, finished }
import ./helpers/samples { log_of, usual_leader }
import ./helpers/storage { Limits }

test "a transfer ends as a whole patch does, whatever its limits" {
  var follower = log_of(each("", "1a", "1a 1x 1y", "1a 2b 2c 2d 2e 2f 2g", "1a 2b 2c 2d 3x"))
  leader = each(usual_leader(), usual_leader(state: ""), usual_leader(state: "0123456"))
  (max_entries, max_bytes) = each((1, 1), (2, 7), (3, 4), (Int.max_value(), Int.max_value()))
  var patched = copy follower
  repair = patched.repair_from(leader)

  var (transfer, abandoned) = follower.start_transfer(repair.plan)
  while transfer.request(max_entries, max_bytes) is some(request) {
    abandoned.append(follower.receive(edit transfer, leader.piece_for(request)))
  }

  expect follower == patched and abandoned == repair.abandoned and transfer.plan() == repair.plan
}

test "a piece has as many entries as the lower of the follower's limit and the leader's" {
  (asked, has_limits, pieces) =
    each((100, true, "0..2 2..4 4..5"), (1, true, "0..1 1..2 2..3 3..4 4..5"), (100, false, "0..5"))

  var pair = Pair.new(log_of(""), log_of("1a 1b 1c 1d 1e"))
  pair.asked.entries = asked
  if has_limits { pair.leader_limits = Limits { entries: 2, bytes: 1 } }
  expect pair.start() == [] and pair.pieces() == pieces and pair.follower == pair.leader
}

test "either side's limits can change from piece to piece" {
  var pair = Pair.new(log_of(""), log_of("1a 1b 1c 1d 1e", compacted: 2, state: "0123456789"))
  expect pair.start() == []

  // Each turn has the leader's limits, the bytes that the follower asks for, and the piece.
  turns: List<(Limits?, Int, Text)> = [
    (Limits { entries: 1, bytes: 1 }, 4, "0"),
    (Limits { entries: 1, bytes: 100 }, 4, "1234"),
    (none, 100, "56789"),
    (Limits { entries: 1, bytes: 1 }, 4, "2..3"),
    (Limits { entries: 100, bytes: 1 }, 4, "3..5"),
  ]

  for (own, asked_bytes, piece) in turns {
    (pair.leader_limits, pair.asked.bytes) = (own, asked_bytes)
    expect pair.step() == (piece, [])
  }

  expect pair.status() == finished and pair.follower == pair.leader
}

// The follower asks for 1,000 bytes at a time, and the leader only sends 4.
fn limited_by_leader() -> Pair {
  var pair = Pair.new(log_of(""), log_of("1a 1b 1c", compacted: 2, state: "0123456789"))
  pair.asked.bytes = 1000
  pair.leader_limits = Limits { entries: 2, bytes: 4 }
  expect pair.start() == []
  pair
}

test "a leader's limit splits a snapshot that the follower would take whole" {
  var pair = limited_by_leader()
  expect pair.pieces() == "0123 4567 89 2..3" and pair.follower == pair.leader
}

test "a snapshot that's split by the leader's limit is stale if it's replaced" {
  var pair = limited_by_leader()
  empty = copy pair.follower
  expect pair.step() == ("0123", [])
  pair.leader.compact(2, "abcdefghij", 0)
  expect pair.finish() fails :stale
  expect pair.follower == empty and empty.summary().end() == 0
}
