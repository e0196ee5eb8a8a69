// Makes small changes of every kind, in a random order, to two logs of over a million entries. No
// call may take time for the entries that it leaves alone, or this would take minutes.

import diverged { Replica, plan_repair }
import random
import ./time_limit { check_time }

const million = 1_000_000

type Change = append | compact_leader | compact_follower | patch | transfer

// Drops up to two entries, whether by a later snapshot or by keeping fewer.
fn compact_a_little(edit rng: random.Rng, edit log: Replica<Int>) {
  first = log.summary.retained_from + rng.below(3)
  end = max(first, log.summary.snapshot_end) + rng.below(3)
  if end > 0 { log.compact(end, "state", keep: end - first) }
}

fn main() {
  var leader = Replica<Int>.new(), rng = random.new(1)
  for n in 0..2 * million { leader.append(1, n) }
  leader.commit(2 * million)
  var follower = copy leader

  started = Clock.monotonic()
  for _ in 0..million {
    change = Change.all[rng.below(Change.all.size)]

    // A follower with nothing to fetch is given an entry to abandon.
    if change is :patch | :transfer and follower.summary.end() == leader.summary.end() {
      follower.append(2, -1)
    }

    match change {
      :append => {
        leader.append(1, leader.summary.end())
        leader.commit(leader.summary.end())
      }
      :compact_leader => compact_a_little(edit rng, edit leader)
      :compact_follower => compact_a_little(edit rng, edit follower)
      :patch => _ = follower.repair_from(leader)
      :transfer => {
        var (transfer, _) = follower.start_transfer(plan_repair(follower.summary, leader.summary))
        while transfer.request(max_entries: 2, max_bytes: 1) is some(request) {
          _ = follower.receive(edit transfer, leader.piece_for(request))
          compact_a_little(edit rng, edit leader)
          compact_a_little(edit rng, edit follower)
        }
      }
    }

    check_time("making small changes to a long log", started)
  }

  Console.print("a million small changes took {Clock.monotonic() - started}")
  for log in [leader, follower] {
    for offset in log.summary.retained_from..log.summary.end() {
      if log.get(offset)?.value != offset { panic("entry {offset} is wrong") }
    }
  }
}
