import ./diverged { Epoch }

// Each word is an epoch's digit followed by a value, as in "1a 1b 2c".
fn server_of(words: Str, compacted: Offset = 0) -> Server {
  var summary = Summary.new(), values = List<Text>()
  for word in words.words() {
    summary.append(Epoch(word[0] - '0'))
    values.push(word[1..])
  }

  summary.commit(compacted)
  if compacted > 0 { summary.compact(compacted) }
  Server { summary, values }
}

test "the path that's proved for a server's own storage runs, with and without a snapshot" {
  var follower = server_of("1a 1x 2y")
  leader = server_of("1a 3b 3c", compacted: each(0..=3))
  fork = find_fork(follower.summary, leader.summary)
  expect repair_own_storage(edit follower, leader, fork) == ["x", "y"]
  expect follower.values == ["a", "b", "c"] and follower.summary.history == leader.summary.history
  expect repair_own_storage(edit follower, leader, fork) fails :stale
}
