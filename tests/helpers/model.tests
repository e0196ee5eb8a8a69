// The plain model that both simulations compare a log with. It uses none of the package's logic.

import diverged { Entry }
import ./storage { Log }

// Every entry of a log, even those that it has compacted.
pub type Model = List<Entry<Text>>

pub fn common_prefix(a: [Entry<Text>], b: [Entry<Text>]) -> Int {
  var size = 0
  while size < a.size and size < b.size and a[size] == b[size] { size += 1 }
  size
}

pub fn expect_matches(log: Log, model: Model) {
  summary = log.summary()
  expect summary.end() == model.size
  for offset, entry in model { expect summary.epoch_at(offset) == entry.epoch }
  expect log.entries() == model[summary.retained_from..]
}
