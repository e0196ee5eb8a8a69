// Repairs in which each message is written out and read back.

import bytes { Bytes }
import diverged { Fork, Offset, Patch, Plan, Replica, Search, Summary }
import json { Json }
import ./repair { log_of }

// The message as it's read at the other end, here after a trip through each format.
fn sent<T: Json + Bytes<bytes.Anywhere> + Owned>(message: T) -> T {
  read = bytes.try_decode<T>(bytes.encode(message)) else panic("the bytes can't be read")
  json.try_decode<T>(json.encode(read)) else panic("the JSON can't be read")
}

data Exchange { fork: Fork, questions: Int }

fn exchange(follower: Summary, leader: Summary) -> Exchange {
  var search = Search.new(follower), questions = 0
  loop {
    match search.progress() {
      :ask(question) => search.receive(sent(sent(question).answer(leader)))
      :found(fork) => return Exchange { fork: sent(fork), questions }
    }

    questions += 1
  }
}

fn fetch_plan(follower: Summary, leader: Summary) -> Plan {
  sent(Plan.new(leader, exchange(follower, leader).fork))
}

fn fetch_patch(follower: Replica<Text>, leader: Replica<Text>) -> Patch<Text> {
  sent(leader.patch_for(exchange(follower.summary, leader.summary).fork))
}

fn compacted_log(words: Str, end: Offset) -> Replica<Text> {
  var log = log_of(words)
  log.commit(end)
  log.compact(end, "state")
  log
}

test "logs that differ before their last shared epoch are refused" {
  (before, leader, epoch) = each(
    (log_of("1a 1x 3c"), log_of("1a 2b 3c"), 3),
    (log_of("1a 3c"), log_of("2b 3c"), 3),
    (log_of("1a 1x 3c 4d 5e"), log_of("1a 2b 3c 4d 6f"), 4),
    (compacted_log("1a 1x 2c 3d", 4), compacted_log("1a 2b 2c 3d 3e", 4), 3),
  )

  var follower = copy before, summary = copy before.summary
  expect follower.apply(fetch_patch(before, leader)) fails :unrelated_logs(u64(epoch))
  expect fetch_plan(before.summary, leader.summary).prepare(edit summary) fails :unrelated_logs(
    u64(epoch)
  )
  expect follower == before and summary == before.summary
}

test "related logs need no more questions when their shared epochs are compacted" {
  var follower = log_of("1a 2b 3c 4d")
  leader = compacted_log("1a 2b 3c 5e 5f", 3)
  expect exchange(follower.summary, leader.summary).questions == 2
  repair = follower.apply(fetch_patch(follower, leader))
  expect repair.plan.steps().map(step => "{step}") == ["truncate 3..4", "catch up on 3..5"]
  expect repair.abandoned == log_of("4d").entries
}
