import system { FakeLog, FakeStdout }

test "the demo shows a catch-up, a snapshot and a refusal" {
  var stdout = FakeStdout.new()
  code = with Console = edit stdout, Log = FakeLog.new() { main() }
  expect code == 0
  expect stdout.out.utf8_lossy().trim_end() == """
    The leader still has its entries
      leader     [1: a=1] [1: b=2] [2: b=5] [4: d=6] [4: e=7]
      follower   [1: a=1] [1: b=2] [1: c=3] [3: a=9]
      asks       epoch 3 at 3..4? The leader has 0 of those.
      asks       epoch 1 at 0..3? The leader has 2 of those.
      plan       truncate 2..4, catch up on 2..5
      abandoned  c=3, a=9
      repaired   [1: a=1] [1: b=2] [2: b=5] [4: d=6] [4: e=7]

    The leader has compacted past the fork
      leader     (a=1 b=5 d=6) [4: e=7]
      follower   [1: a=1] [1: b=2] [1: c=3] [3: a=9]
      asks       epoch 3 at 3..4? The leader has 0 of those.
      asks       epoch 1 at 0..3? The leader has 2 of those.
      plan       truncate 2..4, install a snapshot of 0..4, catch up on 4..5
      abandoned  c=3, a=9
      repaired   (a=1 b=5 d=6) [4: e=7]

    The follower has committed an entry that the leader lacks
      leader     (a=1 b=5 d=6) [4: e=7]
      follower   [1: a=1] [1: b=2] [1: c=3] [3: a=9]
      asks       epoch 3 at 3..4? The leader has 0 of those.
      asks       epoch 1 at 0..3? The leader has 2 of those.
      refused    the leader lacks committed entries 2..3
    """
}
