// Requests, pieces and saved transfers that have been tampered with.

import bytes
import diverged { BarePiece, BareTransfer, Piece, Replica, Request, Transfer }
import json
import ./helpers/network { fetch_piece, transfer_for }
import ./helpers/samples { log_of, usual_follower, usual_leader }

data Midway { follower: Replica<Text>, transfer: Transfer, leader: Replica<Text> }

// The first three pieces are of the snapshot, and the fourth has the entries 4..6.
fn after_pieces(
  count: Size,
  take leader: Replica<Text> = usual_leader(state: "0123456789"),
) -> Midway {
  var follower = usual_follower(committed: 1)
  var transfer = transfer_for(follower, leader)
  for _ in 0..count {
    _ = follower.receive(edit transfer, fetch_piece(transfer, leader))
  }

  Midway { follower, transfer, leader }
}

fn piece_after(count: Size) -> Piece<Text> {
  midway = after_pieces(count)
  fetch_piece(midway.transfer, midway.leader)
}

// The JSON of the bare piece or the bare transfer, which comes before the bytes.
fn bare_part(text: Str) -> Str { text.trim_prefix(`{"bare":`).cut_text(`,"bytes":`).0 }

test "a piece whose offsets or epochs contradict each other is rejected, bare or not" {
  (count, good, bad) = each(
    (1, `"size":10`, `"size":7`),
    (1, `"start":4`, `"start":8`),
    (1, `"start":4`, `"start":9`),
    (1, `"snapshot_end":4`, `"snapshot_end":0`),
    (1, `"sender_committed":4`, `"sender_committed":3`),
    (3, `"sender_committed":4`, `"sender_committed":-1`),
    (3, `"start":4`, `"start":3`),
    (3, `"start":0`, `"start":1`),
    (
      3,
      `"end":6,"epochs":{"runs":[{"epoch":2,"start":0,"end":2}]}`,
      `"end":4,"epochs":{"runs":[]}`,
    ),
  )

  text = json.encode(piece_after(count))
  expect json.try_decode<BarePiece>(bare_part(text)) is not none
  expect json.try_decode<BarePiece>(bare_part(text).replace(good, bad)) is none
  expect json.try_decode<Piece<Text>>(text.replace(good, bad)) is none
}

test "a piece is rejected unless it holds just what it says" {
  (count, good, bad) = each(
    (1, `"bytes":"NDU2Nw=="`, `"bytes":"NDU2"`),
    (1, `"entries":[]`, `"entries":[{"epoch":2,"value":"e"}]`),
    (3, `"bytes":""`, `"bytes":"NDU2"`),
    (3, `,{"epoch":2,"value":"f"}`, ""),
    (3, `"value":"f"}`, `"value":"f"},{"epoch":2,"value":"g"}`),
    (3, `"epoch":2,"value":"f"`, `"epoch":3,"value":"f"`),
  )

  expect json.try_decode<Piece<Text>>(json.encode(piece_after(count)).replace(good, bad)) is none
}

test "a transfer that isn't within its plan is rejected, bare or not" {
  (count, good, bad) = each(
    (0, `"snapshot":[4`, `"snapshot":[5`),
    (1, `"count":4`, `"count":0`),
    (1, `"size":10`, `"size":4`),
    (3, `"entries":4`, `"entries":3`),
    (3, `"entries":4`, `"entries":7`),
  )

  text = json.encode(after_pieces(count).transfer)
  expect json.try_decode<BareTransfer>(bare_part(text)) is not none
  expect json.try_decode<BareTransfer>(bare_part(text).replace(good, bad)) is none
  expect json.try_decode<Transfer>(text.replace(good, bad)) is none
}

test "a transfer is rejected unless it holds just the bytes that have come" {
  (count, good, bad) = each(
    (0, `"bytes":""`, `"bytes":"MDEy"`),
    (1, `"bytes":"MDEyMw=="`, `"bytes":"MDEy"`),
    (3, `"bytes":""`, `"bytes":"MDEy"`),
  )

  text = json.encode(after_pieces(count).transfer)
  expect json.try_decode<Transfer>(text.replace(good, bad)) is none
}

test "a request for nothing, or for something past its plan, is rejected" {
  (count, good, bad) = each(
    (1, `"limit":4`, `"limit":0`),
    (1, `"plan_end":6`, `"plan_end":3`),
    (1, `"count":4`, `"count":10`),
    (3, `"plan_end":6`, `"plan_end":4`),
  )

  text = json.encode(after_pieces(count).transfer.request(2, 4) else panic("it isn't finished"))
  expect json.try_decode<Request>(text.replace(good, bad)) is none
}

test "a transfer that's read back with an older or a newer log is stale" {
  leader = usual_leader()
  (of_log, of_transfer) = each((0, 1), (1, 0), (1, 2), (2, 1))
  var follower = after_pieces(of_log, leader).follower
  var transfer = after_pieces(of_transfer, leader).transfer
  expect follower.receive(edit transfer, fetch_piece(transfer, leader)) fails :stale
}

test "a piece with any one byte changed never harms the committed entry or the snapshot" {
  midway = each(after_pieces(each(0..=3)), after_pieces(0, log_of("1a 2b 2c 2d")))
  message = bytes.encode(fetch_piece(midway.transfer, midway.leader))
  for at in 0..message.size {
    for byte in 0..=255 {
      var damaged = copy message
      damaged[at] = u8(byte)
      piece = bytes.try_decode<Piece<Text>>(damaged) else continue

      var follower = copy midway.follower, transfer = copy midway.transfer
      _ = follower.receive(edit transfer, piece) catch _ {
        expect follower == midway.follower and transfer == midway.transfer
        continue
      }

      while not transfer.is_finished() {
        _ = follower.receive(edit transfer, fetch_piece(transfer, midway.leader)) catch _ { break }
      }

      expect follower.summary.committed >= midway.follower.summary.committed
      if transfer.is_finished() {
        expect follower.summary.history == midway.leader.summary.history
        expect follower.snapshot == midway.leader.snapshot
        expect follower.get(0) == midway.leader.get(0)
      } else {
        expect follower == midway.follower
      }
    }
  }
}
