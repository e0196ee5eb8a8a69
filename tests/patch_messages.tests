// Questions, answers, forks, plans and patches as JSON and bytes, whole or tampered with.

import bytes
import diverged {
  Answer, Fork, Patch, Plan, Question, Refusal, Replica, Search, Summary, plan_repair,
}
import json
import ./helpers/samples { log_of, new_leader, old_leader, summary_of }

fn sample_patch() -> Patch<Text> {
  new_leader().patch_for(plan_repair(old_leader().summary, new_leader().summary).fork)
}

test "a repair in which every message is sent as bytes" {
  var follower = old_leader(), search = Search.new(follower.summary)
  leader = new_leader()
  while search.progress() is :ask(question) {
    heard = bytes.try_decode<Question>(bytes.encode(question)) else panic("a bad question")
    answer = bytes.try_decode<Answer>(bytes.encode(heard.answer(leader.summary)))
      else panic("a bad answer")
    search.receive(answer)
  }

  :found(found) = search.progress() else panic("the search has ended")
  fork = bytes.try_decode<Fork>(bytes.encode(found)) else panic("a bad fork")
  patch =
    bytes.try_decode<Patch<Text>>(bytes.encode(leader.patch_for(fork))) else panic("a bad patch")
  _ = follower.apply(patch)
  expect follower == leader
}

test "logs and patches read back from JSON" {
  expect json.decode<Replica<Text>>(json.encode(new_leader())) == new_leader()
  expect json.decode<Patch<Text>>(json.encode(sample_patch())) == sample_patch()
}

test "a plan that would discard a committed entry can't even be read" {
  text = json.encode(sample_patch().plan)
  expect json.decode<Plan>(text) == sample_patch().plan
  expect json.try_decode<Plan>(text.replace(`"committed":1`, `"committed":2`)) is none
}

test "a plan is read only if its mark is between its snapshot's end and the leader's" {
  mark = each(-1..=5)
  text =
    json.encode(sample_patch().plan).replace(`"leader_committed":2`, "\"leader_committed\":{mark}")
  expect (json.try_decode<Plan>(text) is not none) == (2 <= mark <= 4)
}

test "a patch that doesn't fit its plan is rejected" {
  (good, bad) = each(
    (`"leader_end":4`, `"leader_end":5`),
    (`"snapshot":"YWI=",`, ""),
    (`"epoch":3,"value":"c"`, `"epoch":2,"value":"c"`),
    (`"epoch":3,"value":"c"`, `"epoch":4,"value":"c"`),
  )

  expect json.try_decode<Patch<Text>>(json.encode(sample_patch()).replace(good, bad)) is none
}

test "a patch is rejected if its catch-up contradicts its fork" {
  leader = log_of("1a 3b")
  text = json.encode(leader.patch_for(plan_repair(old_leader().summary, leader.summary).fork))

  // The last shared entry is of epoch 1, and the follower's next is of epoch 2.
  epoch = each(0..=4)
  patch = json.try_decode<Patch<Text>>(text.replace(`"epoch":3`, "\"epoch\":{epoch}"))
  expect (patch is none) == (epoch is 0 | 2)
}

fn snapshot_patch() -> Patch<Text> {
  follower = log_of("1a 1x", committed: 1)
  leader = log_of("1a 3b 3c", compacted: 3, state: "abc")
  leader.patch_for(plan_repair(follower.summary, leader.summary).fork)
}

test "a fork that no log could have is rejected, by itself or in a patch" {
  (good, bad) = each(
    (`"last_epoch":1`, `"last_epoch":0`),
    (`"last_epoch":1`, `"last_epoch":null`),
    (`"next_epoch":1`, `"next_epoch":0`),
    (`"start":0,"end":2`, `"start":0,"end":99`),
    (`"committed":1`, `"committed":3`),
  )

  patch = snapshot_patch()
  expect json.try_decode<Fork>(json.encode(patch.plan.fork).replace(good, bad)) is none
  expect json.try_decode<Patch<Text>>(json.encode(patch).replace(good, bad)) is none
}

test "a snapshot that contradicts its plan's fork is rejected" {
  (good, bad) = each(
    // The last shared entry has another epoch.
    (`"runs":[{"epoch":1`, `"runs":[{"epoch":2`),
    (`"runs":[{"epoch":1`, `"runs":[{"epoch":0`),
    // The snapshot has the entry that the fork abandons.
    (`"end":1},{"epoch":3,"start":1`, `"end":2},{"epoch":3,"start":2`),
  )

  patch = snapshot_patch()
  expect json.try_decode<Plan>(json.encode(patch.plan).replace(good, bad)) is none
  expect json.try_decode<Patch<Text>>(json.encode(patch).replace(good, bad)) is none
}

test "a snapshot is rejected if the last shared epoch begins elsewhere in it" {
  (follower, leader) = (summary_of([1, 1]), summary_of([1, 1, 1], compacted: 3))
  text = json.encode(plan_repair(follower, leader)).replace(
    `{"epoch":1,"start":0,"end":3}`,
    `{"epoch":0,"start":0,"end":1},{"epoch":1,"start":1,"end":3}`,
  )
  expect json.try_decode<Plan>(text) is none
}

test "a plan without a snapshot is rejected unless it has the leader's epochs up to its fork" {
  (good, bad) = each(
    (`"kept":{"runs":[{"epoch":1,"start":0,"end":1}]},`, ""),
    (`[{"epoch":1,"start":0,"end":1}]`, "[]"),
    (`"end":1}]`, `"end":2}]`),
    (`[{"epoch":1`, `[{"epoch":0`),
  )

  leader = summary_of([1, 1, 1])
  text = json.encode(plan_repair(old_leader().summary, leader))
  expect json.try_decode<Plan>(text) is not none
  expect json.try_decode<Plan>(text.replace(good, bad)) is none
}

test "a plan is rejected unless its catch-up leads on from its fork to the leader's end" {
  (good, bad) = each(
    (`"catch_up":{"runs":[{"epoch":3,"start":0,"end":2}]},`, ""),
    (`"end":2}]},"leader_end"`, `"end":1}]},"leader_end"`),
    // The last shared entry is of epoch 1, and the follower's next is of epoch 2.
    (`"epoch":3`, `"epoch":0`),
    (`"epoch":3`, `"epoch":2`),
  )

  leader = summary_of([1, 3, 3])
  text = json.encode(plan_repair(old_leader().summary, leader))
  expect json.try_decode<Plan>(text) is not none
  expect json.try_decode<Plan>(text.replace(good, bad)) is none
}

test "a plan doesn't grow with the number of shared entries" {
  var log = Summary.new()
  for epoch in 1..=3 { log.append(u64(epoch), 1_000_000_000_000) }
  expect bytes.encode(plan_repair(log, log)).size < 200
}

test "a damaged patch that can still be read doesn't rewrite a committed entry" {
  var follower = old_leader(), leader = old_leader()
  follower.commit(2)
  leader.append(3, "c")
  leader.commit(3)
  leader.compact(3, "axc")

  // The fork says nothing of the first run, so only the follower can tell that it's wrong.
  text = json.encode(leader.patch_for(plan_repair(follower.summary, leader.summary).fork))
  patch = json.decode<Patch<Text>>(text.replace(`"runs":[{"epoch":1`, `"runs":[{"epoch":0`))
  before = copy follower
  expect follower.apply(patch) fails :unrelated_logs(2)
  expect follower == before
}

test "refusals and logs read back from both formats" {
  for refusal in [Refusal.stale, :unrelated_logs(2), :would_discard_committed(1, 2)] {
    expect json.decode<Refusal>(json.encode(refusal)) == refusal
    expect bytes.try_decode<Refusal>(bytes.encode(refusal)) == refusal
  }

  log = new_leader()
  expect bytes.try_decode<Replica<Text>>(bytes.encode(log)) == log
  expect bytes.try_decode<Summary>(bytes.encode(log.summary)) == log.summary
}

test "an answer is read only if it ends within its run" {
  shared_end = each(0..=4)
  text = "\{\"run\":\{\"epoch\":2,\"start\":1,\"end\":3},\"shared_end\":{shared_end}}"
  expect (json.try_decode<Answer>(text) is not none) == (1 <= shared_end <= 3)
}

test "a patch with any one byte changed is rejected, refused, or spares the committed entry" {
  message = bytes.encode(sample_patch())
  var applied = 0
  for at in 0..message.size {
    for byte in 0..=255 {
      var damaged = copy message, follower = old_leader()
      damaged[at] = u8(byte)
      patch = bytes.try_decode<Patch<Text>>(damaged) else continue
      repair = follower.apply(patch) catch _ {
        expect follower == old_leader()
        continue
      }

      applied += 1
      expect follower.summary.epoch_at(0) == 1 and follower.summary.committed >= 1
      expect repair.abandoned == old_leader().entries.into_list()[1..]
    }
  }

  // There's no checksum, so a change to a value or to the snapshot isn't noticed.
  expect applied > message.size
}
