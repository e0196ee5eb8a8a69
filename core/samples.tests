// Logs for the other tests to use.

import ./history { Epoch, Offset }
import ./summary { Summary }

// A log with one entry for each of `epochs`. What's compacted is committed too.
pub fn summary_of(epochs: [Epoch], committed: Offset = 0, compacted: Offset = 0) -> Summary {
  var log = Summary.new()
  for epoch in epochs { log.append(epoch) }
  log.commit(max(committed, compacted))
  if compacted > 0 { log.compact(compacted) }
  log
}

// The epochs of every log that has at most `max_size` entries, from epochs below `epoch_limit`.
pub fn all_logs(max_size: Size, epoch_limit: Epoch) -> List<List<Epoch>> {
  var logs: List<List<Epoch>> = [[]], next = 0
  while next < logs.size and logs[next].size < max_size {
    log = copy logs[next]
    for epoch in (log.last() else 0)..epoch_limit { logs.push(log + [epoch]) }
    next += 1
  }

  logs
}
