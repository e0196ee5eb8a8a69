// Which epoch wrote each entry of a log, stored as one run for each epoch.

import bytes { Bytes }
import json { Json }

// A number that rises whenever leadership changes. Raft calls it a term.
pub type Epoch = u64

// An entry's place in its log, counted from 0. A range includes its start and leaves out its end.
pub type Offset = Int where it >= 0

// The entries of a log that were written in one epoch.
pub data Run { epoch: Epoch, start: Offset, end: Offset } where start < end

// Covers every entry that a log has, including those that have been compacted away.
pub type History { pub readonly runs: List<Run> }
  claim are_consecutive(@runs)

pub History is Json, Bytes

// The runs start at 0 and leave no gaps, and their epochs rise.
spec fn are_consecutive(runs: [Run]) -> Bool {
  (runs.size == 0 or runs[0].start == 0) and every i in 1..runs.size {
    runs[i - 1].end == runs[i].start and runs[i - 1].epoch < runs[i].epoch
  }
}

pub type AppendError = epoch_went_back(epoch: Epoch, latest: Epoch) | out_of_offsets

AppendError is Shown {
  fn text(self) -> Text {
    match self {
      :epoch_went_back(epoch, latest) => "epoch {epoch} can't follow epoch {latest}"
      :out_of_offsets => "the log has run out of offsets"
    }
  }
}

pub fn History.new() -> History {
  claim result.end() == 0

  History { runs: [] }
}

// The offset that the next entry will get.
pub fn History.end(self) -> Offset { @runs.last()?.end else 0 }

pub fn History.last_epoch(self) -> Epoch? {
  claim result == @epoch_at(@end() - 1)

  @runs.last()?.epoch
}

pub fn History.epoch_at(self, offset: Int) -> Epoch? { @run_at(offset)?.epoch }

pub fn History.run_at(self, offset: Int) -> Run? {
  claim (result is not none) == (0 <= offset < @end())
  claim if result is some(run) { @runs.has(run) and run.start <= offset < run.end }
  claim every run in @runs {
    if run.start <= offset < run.end { result == run }
  }

  proof runs_are_ordered(@runs)
  if not 0 <= offset < @end() { return none }
  @runs[@runs.partition_point(run => run.end <= offset)]
}

pub fn History.append(edit self, epoch: Epoch, count: Offset) fails AppendError {
  spec goes_back = (old self).last_epoch() is some(latest) and epoch < latest

  claim fails == (goes_back or (old self).end() + count > Int.max_value())
  claim if fails { self == old self } else { @end() == (old self).end() + count }
  claim every offset in 0..(old self).end() { @epoch_at(offset) == (old self).epoch_at(offset) }
  claim every offset in (old self).end()..@end() { @epoch_at(offset) == epoch }

  if @last_epoch() is some(latest) and epoch < latest { fail :epoch_went_back(epoch, latest) }
  if count == 0 { return }

  start = @end()
  end = start.checked_add(count) else fail :out_of_offsets
  if @last_epoch() == epoch {
    @runs[@runs.size - 1].end = end
  } else {
    @runs.push(Run { epoch, start, end })
  }
}

// Appends entries, given their history as a log of their own. They have to be able to follow. That
// isn't a `proved require`, since an importer's release would then lose this package's guards.
internal fn History.extend(edit self, entries: History) {
  spec can_follow = entries.can_follow(old self)

  claim @end() >= (old self).end()
  claim every offset in 0..(old self).end() { @epoch_at(offset) == (old self).epoch_at(offset) }
  claim if can_follow { @is_joined(old self, entries, entries.end()) }

  // The claim proves that no append fails. A `panic` here would stop an importer's release.
  for at, run in entries.runs {
    invariant if can_follow {
      @is_joined(old self, entries, entries.runs.get(at)?.start else entries.end())
    }

    invariant if can_follow and entries.runs.get(at) is some(next) and @last_epoch() is some(last) {
      last <= next.epoch
    }

    proof runs_are_ordered(entries.runs)
    @append(run.epoch, run.end - run.start) catch _ {}
  }
}

// After the entries of `earlier`, this log has the first `count` of `entries`, and no more.
internal spec fn History.is_joined(self, earlier: History, entries: History, count: Int) -> Bool {
  @end() == earlier.end() + count and every offset in earlier.end()..@end() {
    @epoch_at(offset) == entries.epoch_at(offset - earlier.end())
  }
}

// These entries can be appended to `earlier`, since no epoch would go back, nor offset overflow.
internal spec fn History.can_follow(self, earlier: History) -> Bool {
  earlier.end() + @end() <= Int.max_value()
    and if @epoch_at(0) is some(first) and earlier.last_epoch() is some(last) { last <= first }
}

// The history of the entries before `end`.
internal fn History.prefix(self, end: Offset) -> History {
  require end <= @end()
  claim result.end() == end
  claim every offset in 0..end { result.epoch_at(offset) == @epoch_at(offset) }
  claim every offset in 0..end { result.run_at(offset)?.start == @run_at(offset)?.start }

  if end == 0 { return History.new() }
  last = @runs.partition_point(run => run.end < end)
  History { runs: @runs[..last] + [Run { ..@runs[last], end }] }
}

// The history that the entries in start..end would have as a log of their own.
internal fn History.slice(self, start: Offset, end: Offset) -> History {
  require start <= end <= @end()
  claim result.end() == end - start
  claim every offset in 0..result.end() { result.epoch_at(offset) == @epoch_at(start + offset) }

  if start == end { return History.new() }
  first = @runs.partition_point(run => run.end <= start)
  last = @runs.partition_point(run => run.end < end)
  History {
    runs: @runs[first..last + 1].map(run => Run {
      epoch: run.epoch,
      start: max(run.start, start) - start,
      end: min(run.end, end) - start,
    }),
  }
}

// Whether the two logs have the same epoch at each offset before `end`.
internal fn History.agrees_before(self, other: History, end: Offset) -> Bool {
  require end <= @end() and end <= other.end()
  claim result == every offset in 0..end { @epoch_at(offset) == other.epoch_at(offset) }

  var index = 0, checked = 0
  while checked < end {
    // The logs agree before `checked`, where the next run begins in both.
    invariant every offset in 0..checked { @epoch_at(offset) == other.epoch_at(offset) }
    invariant if checked < end {
      @runs.get(index)?.start == checked and other.runs.get(index)?.start == checked
    }

    decreases end - checked

    (own, theirs) = (@runs[index], other.runs[index])
    prove @epoch_at(checked) == own.epoch and other.epoch_at(checked) == theirs.epoch
    if own.epoch != theirs.epoch { return false }
    spec first_end = min(own.end, theirs.end)
    prove if own.end != theirs.end { @epoch_at(first_end) != other.epoch_at(first_end) }
    if min(own.end, end) != min(theirs.end, end) { return false }
    checked = min(own.end, end)
    index += 1
  }

  true
}

proof fn runs_are_ordered(runs: [Run]) {
  require are_consecutive(runs)
  claim every j in 0..runs.size {
    every i in 0..j {
      runs[i].end <= runs[j].start and runs[i].epoch < runs[j].epoch
    }
  }
}
