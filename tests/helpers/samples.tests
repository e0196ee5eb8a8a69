// Builds the logs that tests start from.

import diverged { Entry, Epoch, Offset, Replica, Summary }

// Each word is an epoch's digit followed by a value, as in "1a 1b 2c".
pub fn entries_of(words: Str) -> List<Entry<Text>> {
  words.words().map(word => Entry<Text> { epoch: Epoch(word[0] - '0'), value: word[1..] })
}

// The entries before `compacted` are committed too, and `state` stands for them. The last `keep` of
// them are retained.
pub fn log_of_entries(
  entries: [Entry<Text>],
  committed: Offset = 0,
  compacted: Offset = 0,
  state: Str = "",
  keep: Offset = 0,
) -> Replica<Text> {
  var log = Replica<Text>.new()
  for entry in entries { log.append(entry.epoch, entry.value) }
  log.commit(max(committed, compacted))
  if compacted > 0 { log.compact(compacted, state, keep) }
  log
}

// The same, for entries that are written as words.
pub fn log_of(
  words: Str,
  committed: Offset = 0,
  compacted: Offset = 0,
  state: Str = "state",
  keep: Offset = 0,
) -> Replica<Text> {
  log_of_entries(entries_of(words), committed, compacted, state, keep)
}

// The two logs that most tests of transfers use. They share only their first entry.
pub fn usual_follower(committed: Offset = 0) -> Replica<Text> { log_of("1a 1x 1y", committed) }

// If there's a state, the leader has compacted its first four entries into it.
pub fn usual_leader(state: Str? = none) -> Replica<Text> {
  words = "1a 2b 2c 2d 2e 2f"
  if state is some(snapshot) { log_of(words, compacted: 4, state: snapshot) } else { log_of(words) }
}

// The two logs whose JSON and bytes are spelled out in tests of patches and saved logs.
pub fn old_leader() -> Replica<Text> { log_of("1a 2x", committed: 1) }
pub fn new_leader() -> Replica<Text> { log_of("1a 3b 3c 3d", compacted: 2, state: "ab") }

// A log with one entry for each of `epochs`, all with the same value.
pub fn log_of_epochs(
  epochs: [Epoch],
  committed: Offset = 0,
  compacted: Offset = 0,
) -> Replica<Text> {
  log_of_entries(epochs.map(epoch => Entry<Text> { epoch, value: "v" }), committed, compacted)
}

pub fn summary_of(epochs: [Epoch], committed: Offset = 0, compacted: Offset = 0) -> Summary {
  log_of_epochs(epochs, committed, compacted).summary
}

// The epochs of every log that has at most `max_size` entries, from epochs below `epoch_limit`.
pub fn all_logs(max_size: Size, epoch_limit: Epoch) -> List<List<Epoch>> {
  var logs: List<List<Epoch>> = [[]], next = 0
  while next < logs.size and logs[next].size < max_size {
    log = copy logs[next]
    for epoch in (log.last() else 0)..epoch_limit { logs.push(log + [epoch]) }
    next += 1
  }

  logs
}
