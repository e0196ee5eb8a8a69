// A log that's kept in memory, together with its summary.
//
// An importer's release proves the guards in generic code again, without this package's claims. So
// the code here gets its counts from Summary and Plan, and uses them in calls that can't panic. The
// claims prove that each count is exact, and test/importers.sh tries such a release.

part piece, repair, transfer

import bytes { Bytes }
import json { Json }
import sha256 { Sha256 }
import ./bare_transfer { BareTransfer }
import ./deques
import ./fork { Fork }
import ./history { AppendError, Epoch, Offset }
import ./in_memory { update_entries, update_snapshot }
import ./piece_rules
import ./plan { Plan, Refusal, find_checked_fork }
import ./request { BarePiece, Limit, Request, SnapshotId }
import ./rules
import ./summary { OutOfRange, Summary, keeps_committed }

pub data Entry<T: Owned + Copy> { epoch: Epoch, value: T }

pub Entry<T: Json> is Json
pub Entry<T: Bytes<For>> is Bytes

pub type Replica<T: Owned + Copy> {
  pub readonly summary: Summary,
  // The application's state after the entries before summary.snapshot_end, in its own format.
  pub readonly snapshot: List<u8>,
  // The entries from summary.retained_from on. A Deque drops its first without moving the rest.
  pub readonly entries: Deque<Entry<T>>,
}
  claim @entries.size == @summary.end() - @summary.retained_from
  claim every i, entry in @entries { @summary.epoch_at(@summary.retained_from + i) == entry.epoch }

  // No call stores a state that stands for no entries, which a repair would never send.
  claim every method { @summary.snapshot_end > 0 or @snapshot == old @snapshot }

  // No call harms a committed entry, whatever it's given. It can only be compacted away.
  claim every method { keeps_committed((old self).summary, @summary) }
  claim every method {
    every offset in @summary.retained_from..(old self).summary.committed {
      identical(@get(offset), (old self).get(offset))
    }
  }

pub Replica<T: Json> is Json
pub Replica<T: Bytes<For>> is Bytes

pub fn Replica.new() -> Replica<T> {
  Replica { summary: Summary.new(), snapshot: [], entries: Deque() }
}

// Returns none if the entry hasn't been written, or has been compacted away.
pub fn Replica.get(self, offset: Offset) -> read Entry<T>? {
  claim (result is not none) == (@summary.retained_from <= offset < @summary.end())
  claim if result is some(entry) {
    identical(entry, @entries[offset - @summary.retained_from])
      and @summary.epoch_at(offset) == entry.epoch
  }

  @entries.get(offset - @summary.retained_from)
}

pub fn Replica.append(edit self, epoch: Epoch, take value: T) fails AppendError {
  claim if fails { identical(self, old self) }
  claim if succeeds {
    identical(@entries.items(), old @entries.items() + [Entry { epoch, value: old value }])
  }

  @summary.append(epoch)
  @entries.push_back(Entry { epoch, value })
}

// Marks the entries before `end` as committed.
pub fn Replica.commit(edit self, end: Offset) fails OutOfRange { @summary.commit(end) }

// Stores a snapshot of the committed entries before `end`, and drops all but the last `keep` of
// them. It fails if `end` is 0.
pub fn Replica.compact(edit self, end: Offset, snapshot: [u8], keep: Offset = 0) fails OutOfRange {
  claim succeeds == (end > 0 and old @summary.snapshot_end <= end <= @summary.committed)
  claim if fails { identical(self, old self) } else { @snapshot == snapshot }
  claim every offset in max(end - keep, 0)..@summary.end() {
    identical(@get(offset), (old self).get(offset))
  }

  @summary.compact(end, keep)
  deques.keep_last(edit @entries, @summary.retained_count())
  @snapshot = snapshot
}
