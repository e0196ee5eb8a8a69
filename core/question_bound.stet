// Proves that an exchange is short. The package's users can't call anything here.

part of search

// Runs an exchange as a follower does, and returns the number of questions. An answer that's
// ignored changes nothing, so a network can only add the questions that are sent again.
pub fn questions_asked(follower: Summary, leader: Summary) -> Size {
  // The count is of the whole exchange, up to the point where the fork is found.
  claim result == Question.answer.calls.size
  claim last Search.progress returned :found(_)

  // There's one question if the leader saw the follower's last epoch. Otherwise there are at most
  // two for each binary digit in the number of the follower's epochs that it missed.
  claim if are_related(follower.history, leader.history) {
    missed = follower.history.runs.count(run => leader.epoch_at(run.start) != run.epoch)
    result <= max(1, 2 * binary_digits(missed))
  }

  var search = Search.new(follower), count: Size = 0
  while search.progress() is :ask(question) {
    invariant search.follower == follower and search.is_true_of(leader.history)
    invariant count == Question.answer.calls.size and search.is_on_pace(count)
    invariant count + search.high - search.low <= follower.history.runs.size
    decreases search.high - search.low

    search.receive(question.answer(leader))
    count += 1
  }

  spec runs = follower.history.runs
  prove if are_related(follower.history, leader.history) {
    runs.size - search.high <= runs.count(run => leader.epoch_at(run.start) != run.epoch)
  } by {
    prove every i in search.high..runs.size { search.confirmed <= runs[i].start }
    prove every i in search.high..runs.size { follower.epoch_at(runs[i].start) == runs[i].epoch }
    prove every i in search.high..runs.size { leader.epoch_at(runs[i].start) != runs[i].epoch }
    prove runs[search.high..].count(run => leader.epoch_at(run.start) != run.epoch)
      == runs.size - search.high
  }

  count
}

// Whether a search that has taken `count` questions to get here will end within the bound.
spec fn Search.is_on_pace(self, count: Int) -> Bool {
  ruled_out = @follower.history.runs.size - @high
  in_doubt = @high - @low
  if ruled_out == 0 {
    return count <= if in_doubt == 0 { 1 } else { 0 }
  }

  // Each question of the binary search takes a digit off the number of runs in doubt.
  if in_doubt < 2 * ruled_out {
    return count + binary_digits(in_doubt) <= 2 * binary_digits(ruled_out)
  }

  // Before that, each question doubles the number ruled out, so that's a power of two.
  count <= binary_digits(ruled_out) and binary_digits(ruled_out - 1) < binary_digits(ruled_out)
}

// For a positive n, that's log2(n) + 1, rounded down.
spec fn binary_digits(n: Int) -> Int {
  claim result >= 0
  decreases max(n, 0)

  if n <= 0 { 0 } else { binary_digits(n / 2) + 1 }
}

proof fn digits_never_shrink(a: Int, b: Int) {
  about binary_digits(a), binary_digits(b)

  require a <= b

  claim binary_digits(a) <= binary_digits(b)

  decreases max(b, 0)

  if a > 0 { digits_never_shrink(a / 2, b / 2) }
}
