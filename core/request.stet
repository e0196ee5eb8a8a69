// What a follower asks for during a transfer, and what the leader has to read for it.

import bytes { Bytes }
import json { Json }
import ./history { Epoch, History, Offset }
import ./plan { Refusal }
import ./summary { Summary }

// The most entries, or the most bytes of a snapshot, that one piece may hold.
pub type Limit = Int where it >= 1

// Tells a snapshot from any other of the same entries. The tag has to change with its bytes.
pub data SnapshotId { size: Offset, tag: List<u8> }

// The bytes before `count` have come, and the rest haven't.
pub data Arrived { id: SnapshotId, count: Offset } where 0 < count < id.size

// Where a follower has got to, which is where its next piece starts.
pub type Position =
  // It needs the snapshot of the entries before `end`, of which some bytes may have arrived.
  | snapshot(end: Offset, arrived: Arrived?)
  | entries(start: Offset)

// The limit that applies to a piece that starts here.
internal fn Position.limit_among(self, max_entries: Limit, max_bytes: Limit) -> Limit {
  if self is :entries(_) { max_entries } else { max_bytes }
}

// The bytes in start..end of the snapshot of the entries before `snapshot_end`. The last of those
// entries is of `last_epoch`. Only an empty snapshot has an empty part.
pub data SnapshotPart {
  snapshot_end: Offset,
  last_epoch: Epoch,
  id: SnapshotId,
  start: Offset,
  end: Offset,
  sender_committed: Offset,
}
  where 0 < snapshot_end <= sender_committed
    and start <= end <= id.size
    and (start < end or id.size == 0)

internal fn SnapshotPart.is_last(self) -> Bool { @end == @id.size }

// The entries in start..end. `epochs` is their history, counted from the first of them.
pub data EntriesPart { start: Offset, end: Offset, epochs: History, sender_committed: Offset }
  where start < end and epochs.end() == end - start

// A piece without its bytes or values, which a server with its own storage sends beside it.
pub type BarePiece = snapshot(SnapshotPart) | entries(EntriesPart)

pub BarePiece is Json, Bytes

// The start and the end of the piece's bytes in their snapshot, or of its entries in their log.
pub fn BarePiece.range(self) -> (Offset, Offset) {
  match self {
    :snapshot(part) => (part.start, part.end)
    :entries(part) => (part.start, part.end)
  }
}

// The sender's commit mark, as it was when the piece was made. It may be past the plan's end.
pub fn BarePiece.sender_committed(self) -> Offset {
  match self {
    :snapshot(part) => part.sender_committed
    :entries(part) => part.sender_committed
  }
}

pub type Request {
  internal position: Position,
  internal limit: Limit,
  // Where the plan ends, and the epoch of its last entry. A related log that has that entry has all
  // of the plan's, so the rest of the epochs needn't be sent.
  internal plan_end: Offset,
  internal last_epoch: Epoch,
}
  where match position {
    :snapshot(end, _) => 0 < end <= plan_end
    :entries(start) => start < plan_end
  }

pub Request is Json, Bytes

// The same request, for no more than a leader is willing to send in one piece. `max_bytes` only
// limits a snapshot's bytes, since values are never measured.
pub fn Request.limited_to(take self, max_entries: Limit, max_bytes: Limit) -> Request {
  Request { ..self, limit: min(@limit, @position.limit_among(max_entries, max_bytes)) }
}

// Says what the leader has to read and send. `snapshot` describes the one that it has now. The
// leader keeps no state for a transfer, so a request can be sent again if its piece is lost.
pub fn Request.answer(self, leader: Summary, snapshot: SnapshotId) -> BarePiece fails Refusal {
  claim if fails { fails :stale } else { result.sender_committed() == leader.committed }
  claim if succeeds and result is :entries(part) {
    leader.retained_from <= part.start
      and part.end <= leader.end()
      and every offset in part.start..part.end {
        part.epochs.epoch_at(offset - part.start) == leader.epoch_at(offset)
      }
  }

  if leader.epoch_at(@plan_end - 1) != @last_epoch { fail :stale }

  sender_committed = leader.committed
  match @position {
    :snapshot(snapshot_end, arrived) => {
      if leader.snapshot_end != snapshot_end { fail :stale }
      if arrived is some(earlier) and earlier.id != snapshot { fail :stale }
      last_epoch = leader.epoch_at(snapshot_end - 1) else fail :stale
      start = arrived?.count else 0
      end = start + min(@limit, snapshot.size - start)
      :snapshot(SnapshotPart {
        snapshot_end,
        last_epoch,
        id: snapshot,
        start,
        end,
        sender_committed,
      })
    }
    :entries(start) => {
      if start < leader.retained_from { fail :stale }
      end = start + min(@limit, @plan_end - start)
      epochs = leader.history.slice(start, end)
      :entries(EntriesPart { start, end, epochs, sender_committed })
    }
  }
}
