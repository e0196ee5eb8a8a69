// Logs for the other tests to use.

import ./history { Epoch, Offset }
import ./summary { Summary }

// A log with one entry for each of `epochs`. What's compacted is committed too.
pub fn summary_of(epochs: [Epoch], committed: Offset = 0, compacted: Offset = 0) -> Summary {
  var log = Summary.new()
  for epoch in epochs { log.append(epoch) }
  log.commit(max(committed, compacted))
  log.compact(compacted)
  log
}
