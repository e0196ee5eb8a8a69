// Logs and summaries that are read back, including those that earlier versions saved.

import bytes
import codec
import diverged { Replica, Summary }
import json
import ./helpers/network { fetch_piece }
import ./helpers/samples { log_of, new_leader }

test "a log and a summary that an earlier version saved as bytes still open" {
  summary = "842505b66dc690aecb0202028109f7a203241ff461bdf4010001040103"
  log = "83b7572ea1abed{summary}426162a2029491bdf4416303416403"
  expect bytes.try_decode<Summary>(codec.from_hex(summary) else []) == new_leader().summary
  expect bytes.try_decode<Replica<Text>>(codec.from_hex(log) else []) == new_leader()
}

test "a log that's compacted twice saves no dropped entry, and saves as an earlier version did" {
  var log = log_of("1a 1b 2c 2d", committed: 3)
  log.compact(2, "r", keep: 1)
  log.compact(3, "s", keep: 1)
  earlier = `{"summary":{"history":{"runs":[{"epoch":1,"start":0,"end":2},`
    + `{"epoch":2,"start":2,"end":4}]},"retained_from":2,"snapshot_end":3,"committed":3},`
    + `"snapshot":"cw==","entries":[{"epoch":2,"value":"c"},{"epoch":2,"value":"d"}]}`
  expect json.encode(log) == earlier
  expect json.decode<Replica<Text>>(earlier) == log
  expect bytes.encode(log) == bytes.encode(json.decode<Replica<Text>>(earlier))
}

test "a log that was saved with a state at offset 0 still opens, and can pass that state on" {
  var leader = json.decode<Replica<Text>>(
    `{"summary":{"history":{"runs":[{"epoch":1,"start":0,"end":1}]},"retained_from":0,`
      + `"snapshot_end":0,"committed":0},"snapshot":"c2VlZA==","entries":[{"epoch":1,"value":"a"}]}`
  )
  expect leader.snapshot.utf8() == "seed" and leader.entries == log_of("1a").entries

  // Until then it repairs followers without the state, by a patch or by a transfer.
  var patched = Replica<Text>.new(), transferred = Replica<Text>.new()
  var (transfer, _) = transferred.start_transfer(patched.repair_from(leader).plan)
  _ = transferred.receive(edit transfer, fetch_piece(transfer, leader))
  expect patched == log_of("1a") and transferred == patched

  leader.commit(1)
  leader.compact(1, leader.snapshot)
  var follower = Replica<Text>.new()
  _ = follower.repair_from(leader)
  expect follower.snapshot.utf8() == "seed"
}

test "a summary that no log could have is rejected" {
  (good, bad) = each(
    (`"epoch":3`, `"epoch":1`),
    (`"start":1`, `"start":2`),
    (`"start":0`, `"start":-1`),
    (`"committed":2`, `"committed":5`),
    (`"committed":2`, `"committed":1`),
    (`"retained_from":2`, `"retained_from":3`),
  )

  expect json.try_decode<Summary>(json.encode(new_leader().summary).replace(good, bad)) is none
}

test "a log is rejected if its entries don't fit its summary" {
  (good, bad) = each(
    (`"epoch":3,"value":"c"`, `"epoch":2,"value":"c"`),
    (`,{"epoch":3,"value":"d"}`, ""),
    (`"retained_from":2`, `"retained_from":1`),
  )

  expect json.try_decode<Replica<Text>>(json.encode(new_leader()).replace(good, bad)) is none
}
