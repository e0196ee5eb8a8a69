// The exchange of questions by which a follower finds its fork.
//
// Each question names one of the follower's runs, and the leader says how much of it is in its own
// log. The leader has all of the early runs, perhaps part of the next, and none of the rest, so the
// follower can search for the boundary. It starts at its newest run, since most forks are recent.

part question_bound

import bytes { Bytes }
import json { Json }
import ./fork { Fork, agree_at, are_related, part_at }
import ./history { History, Offset, Run }
import ./summary { Summary }

// "How much of this run of mine do you have?"
pub data Question { run: Run }

// "The entries of that run before `shared_end`."
pub data Answer { run: Run, shared_end: Offset } where run.start <= shared_end <= run.end

pub Question is Json, Bytes
pub Answer is Json, Bytes

// The leader keeps no state for an exchange, so a question can be sent again if its answer is lost.
pub fn Question.answer(self, leader: Summary) -> Answer {
  claim result.run == @run and result.is_true_of(leader.history)

  if leader.history.run_at(@run.start) is some(own) and own.epoch == @run.epoch {
    Answer { run: @run, shared_end: min(own.end, @run.end) }
  } else {
    Answer { run: @run, shared_end: @run.start }
  }
}

pub type Progress = ask(Question) | found(Fork)

// The follower's side of an exchange.
pub type Search {
  follower: Summary,
  // The follower's runs in low..high are still in doubt.
  low: Size,
  high: Size,
  // The leader has confirmed the entries before this offset.
  confirmed: Offset,
}
  claim @low <= @high <= @follower.history.runs.size
  claim @confirmed <= @follower.end()
  claim if @low > 0 { @confirmed <= @follower.history.runs[@low - 1].end } else { @confirmed == 0 }

pub fn Search.new(take follower: Summary) -> Search {
  Search { low: 0, high: follower.history.runs.size, confirmed: 0, follower }
}

// What to send to the leader next. It stays the same until an answer is accepted.
pub fn Search.progress(self) -> Progress {
  if @low == @high { return :found(Fork.at(@follower, @confirmed)) }
  :ask(Question { run: @follower.history.runs[@probe()] })
}

// An answer to any question but the current one is ignored, since networks delay and repeat them.
pub fn Search.receive(edit self, answer: Answer) {
  claim @follower == old @follower
  claim if (old self).progress() is :ask(question) and question.run == answer.run {
    @high - @low < old (@high - @low)
  } else {
    self == old self
  }

  claim every leader: History {
    if (old self).is_true_of(leader) and answer.is_true_of(leader) { @is_true_of(leader) }
  }

  claim every count: Size {
    if (old self).is_on_pace(count) and self != old self { @is_on_pace(count + 1) }
  }

  if @low == @high { return }
  probe = @probe()
  run = @follower.history.runs[probe]
  if answer.run != run { return }

  if answer.shared_end == run.start {
    @high = probe
    return
  }

  @confirmed = answer.shared_end
  @low = probe + 1
  if answer.shared_end < run.end { @high = @low }
}

// The index of the run to ask about. The stride back from the newest run doubles until it would
// pass the middle of those in doubt, and from then on this is a binary search.
fn Search.probe(self) -> Size {
  require @low < @high
  claim @low <= result < @high

  ruled_out = @follower.history.runs.size - @high
  max(@high - max(ruled_out, 1), (@low + @high) / 2)
}

// Runs a whole exchange, for a caller that has both summaries.
pub fn find_fork(follower: Summary, leader: Summary) -> Fork {
  claim terminates
  claim result.describes(follower.history) and result.committed == follower.committed
  claim part_at(follower.history, leader.history, result.shared)

  // The logs agree on every entry before the fork, and on none after it.
  claim if are_related(follower.history, leader.history) {
    every offset in 0..follower.end() {
      agree_at(follower.history, leader.history, offset) == (offset < result.shared)
    }
  }

  var search = Search.new(follower)
  loop {
    invariant search.follower == follower and search.is_true_of(leader.history)
    decreases search.high - search.low

    match search.progress() {
      :ask(question) => search.receive(question.answer(leader))
      :found(fork) => return fork
    }
  }
}

spec fn Answer.is_true_of(self, leader: History) -> Bool {
  (@shared_end == @run.start or leader.epoch_at(@shared_end - 1) == @run.epoch)
    and (@shared_end == @run.end or leader.epoch_at(@shared_end) != @run.epoch)
}

// The logs agree just before the entries that are in doubt, and don't agree just after them.
spec fn Search.is_true_of(self, leader: History) -> Bool {
  own = @follower.history
  if @low == @high { return part_at(own, leader, @confirmed) }

  @confirmed == own.runs[@low].start
    and (@confirmed == 0 or agree_at(own, leader, @confirmed - 1))
    and not agree_at(own, leader, own.runs[@high - 1].end)
}
