// All that planning a repair needs to know about a log. It holds no entries, so it can be kept
// beside a log in any kind of storage.

import bytes { Bytes }
import json { Json }
import ./history { AppendError, Epoch, History, Offset }

pub type Summary {
  pub readonly history: History,
  // The entries before this offset have been compacted away.
  pub readonly retained_from: Offset,
  // The snapshot stands for the entries before this offset. It's 0 if there's no snapshot.
  pub readonly snapshot_end: Offset,
  // The entries before this offset are committed.
  pub readonly committed: Offset,
}
  // Each entry is retained or in the snapshot, and a snapshot holds only committed entries.
  claim @retained_from <= @snapshot_end <= @committed <= @history.end()
  claim every method { keeps_committed(old self, self) }

pub Summary is Json, Bytes

// What was committed still is, and has the same epochs.
pub spec fn keeps_committed(before: Summary, after: Summary) -> Bool {
  after.committed >= before.committed
    and every offset in 0..before.committed { after.epoch_at(offset) == before.epoch_at(offset) }
}

// Nothing differs, unless it's the commit mark.
pub spec fn is_same_log(before: Summary, after: Summary) -> Bool {
  after.history == before.history
    and after.retained_from == before.retained_from
    and after.snapshot_end == before.snapshot_end
}

// An offset wasn't between `lowest` and `highest`, which are both allowed. Until an entry is
// committed, no offset is allowed for a compaction, and then `lowest` is the greater.
pub data OutOfRange { offset: Offset, lowest: Offset, highest: Offset }

OutOfRange is Shown {
  fn text(self) -> Text {
    if @lowest > @highest {
      return "can't compact at offset {@offset}: nothing is committed yet"
    }

    "offset {@offset} isn't between {@lowest} and {@highest}"
  }
}

pub fn Summary.new() -> Summary {
  claim result.end() == 0

  Summary { history: History.new(), retained_from: 0, snapshot_end: 0, committed: 0 }
}

// The offset that the next entry will get.
pub fn Summary.end(self) -> Offset { @history.end() }

internal fn Summary.retained_count(self) -> Offset { @end() - @retained_from }

// This knows the epochs of compacted entries too.
pub fn Summary.epoch_at(self, offset: Int) -> Epoch? { @history.epoch_at(offset) }

// Records `count` new entries.
pub fn Summary.append(edit self, epoch: Epoch, count: Offset = 1) fails AppendError {
  claim self == Summary { ..old self, history: @history }
  claim if fails { self == old self } else { @end() == (old self).end() + count }
  claim every offset in 0..@end() {
    @epoch_at(offset) == if offset < (old self).end() { (old self).epoch_at(offset) } else { epoch }
  }

  @history.append(epoch, count)
}

// Marks the entries before `end` as committed. Notices of commits can arrive out of order, so an
// earlier offset is accepted, and takes nothing back.
pub fn Summary.commit(edit self, end: Offset) fails OutOfRange {
  claim fails == (end > @end())
  claim @committed == if succeeds { max(old @committed, end) } else { old @committed }

  if end > @end() { fail OutOfRange { offset: end, lowest: 0, highest: @end() } }
  @committed = max(@committed, end)
}

// Records a snapshot of the entries before `end`, and that all but the last `keep` of them are
// gone. There has to be at least one, since a repair only sends a snapshot in place of entries.
pub fn Summary.compact(edit self, end: Offset, keep: Offset = 0) fails OutOfRange {
  claim succeeds == (end > 0 and old @snapshot_end <= end <= @committed)
  claim @history == old @history and @committed == old @committed
  claim if fails { self == old self } else { @snapshot_end == end }
  claim if succeeds { @retained_from == max(old @retained_from, end - keep) }

  lowest = max(@snapshot_end, 1)
  if not lowest <= end <= @committed {
    fail OutOfRange { offset: end, lowest, highest: @committed }
  }

  @snapshot_end = end
  @retained_from = max(@retained_from, end - keep)
}

// Records new entries, given their history as a log of their own.
internal fn Summary.extend(edit self, entries: History) {
  claim self == Summary { ..old self, history: @history }
  claim every offset in 0..(old self).end() { @epoch_at(offset) == (old self).epoch_at(offset) }
  claim if entries.can_follow(old @history) {
    @history.is_joined(old @history, entries, entries.end())
  }

  @history.extend(entries)
}

// Raises the commit mark to another server's, as far as this log goes.
internal fn Summary.raise_mark(edit self, mark: Offset) {
  @committed = max(@committed, min(mark, @end()))
}

// Drops the entries from `end` on.
internal fn Summary.truncate(edit self, end: Offset) {
  require @committed <= end <= @end()

  @history = @history.prefix(end)
}

// A log that has a snapshot and nothing else.
internal fn Summary.of_snapshot(take history: History) -> Summary {
  end = history.end()
  Summary { history, retained_from: end, snapshot_end: end, committed: end }
}
