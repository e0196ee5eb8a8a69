// Transfers a million entries and a large snapshot in small pieces. Any step that went through the
// whole plan or the whole snapshot for each piece would take minutes.

import bytes
import diverged {
  BareTransfer, Epoch, Limit, Piece, Replica, Request, SnapshotId, Summary, plan_repair,
}
import ./time_limit { check_time }

const million = 1_000_000

// A million entries of 100 bytes, each in an epoch of its own.
fn long_log() -> Replica<Text> {
  var log = Replica<Text>.new()
  for n in 1..=million { log.append(Epoch(n), n.zero_pad(100)) }
  log
}

// The follower asks for up to `asked_bytes`, but the leader sends no more than 10,000.
fn check_transfer(
  take follower: Replica<Text>,
  leader: Replica<Text>,
  expected_pieces: Int,
  asked_bytes: Limit = 10_000,
) {
  started = Clock.monotonic()
  var (transfer, _) = follower.start_transfer(plan_repair(follower.summary, leader.summary))
  var pieces = 0
  while transfer.request(max_entries: 100, max_bytes: asked_bytes) is some(request) {
    asked = bytes.encode(request)
    heard = bytes.try_decode<Request>(asked) else panic("the request can't be read")
    reply =
      bytes.encode(leader.piece_for(heard.limited_to(max_entries: million, max_bytes: 10_000)))
    piece = bytes.try_decode<Piece<Text>>(reply) else panic("the piece can't be read")
    _ = follower.receive(edit transfer, piece)

    if asked.size >= 1000 or reply.size >= 20_000 { panic("a message is too large") }
    pieces += 1
  }

  Console.print("{transfer.plan().steps()} took {Clock.monotonic() - started}, in {pieces} pieces")
  check_time("the transfer", started)
  if pieces != expected_pieces { panic("the pieces aren't as large as they can be") }
  if follower != leader { panic("the logs don't match") }
}

// With one's own storage, and the smallest limits, so that there's a piece for each entry and byte.
fn check_bare_transfer(take follower: Summary, leader: Summary) {
  started = Clock.monotonic()
  var (transfer, _) = BareTransfer.start(plan_repair(follower, leader), edit follower)
  snapshot = SnapshotId { size: million, tag: [1] }
  while transfer.request(max_entries: 1, max_bytes: 1) is some(request) {
    _ = transfer.receive(request.answer(leader, snapshot), edit follower)
  }

  Console.print("{transfer.plan.steps()} took {Clock.monotonic() - started}, with own storage")
  if follower != leader { panic("the summaries don't match") }
}

// The leader commits one more entry before each piece, so the mark trails far behind the catch-up.
fn check_trailing_mark(take follower: Summary, take leader: Summary) {
  started = Clock.monotonic()
  var (transfer, _) = BareTransfer.start(plan_repair(follower, leader), edit follower)
  no_snapshot = SnapshotId { size: 0, tag: [] }
  while transfer.request(max_entries: 1, max_bytes: 1) is some(request) {
    leader.commit(leader.committed + 1)
    _ = transfer.receive(request.answer(leader, no_snapshot), edit follower)
    if follower.committed != leader.committed { panic("the mark was left behind") }
  }

  Console.print("{transfer.plan.steps()} took {Clock.monotonic() - started}, with a trailing mark")
  check_time("the transfer", started)
}

fn main() {
  var leader = long_log()
  check_transfer(Replica.new(), leader, expected_pieces: 10_000)
  check_bare_transfer(Summary.new(), leader.summary)

  // The follower shares a quarter of a million epochs.
  var follower = Replica<Text>.new()
  for entry in leader.entries.into_list()[..million / 4] {
    follower.append(entry.epoch, entry.value)
  }

  check_trailing_mark(follower.summary, leader.summary)

  // Now it needs a snapshot of 100 MB.
  leader.commit(million)
  leader.compact(million / 2, List.filled_by(100 * million, n => u8.wrap(n)))
  check_bare_transfer(follower.summary, leader.summary)
  check_transfer(follower, leader, expected_pieces: 15_000)
  check_transfer(follower, leader, expected_pieces: 15_000, asked_bytes: Int.max_value())
}
