fn three_entries() -> Replica<Text> {
  var log = Replica<Text>.new()
  for value in ["a", "b", "c"] { log.append(2, value) }
  log
}

test "entries keep their offsets through a compaction" {
  var log = three_entries()
  log.commit(2)
  log.compact(2, "ab", keep: 1)
  expect log.get(0) is none and log.get(1)?.value == "b" and log.get(3) is none
  log.append(3, "d")
  expect log.get(3) == Entry<Text> { epoch: 3, value: "d" }
  expect log.snapshot.utf8() == "ab"
}

test "a call that's refused changes nothing" {
  var log = three_entries()
  expect log.append(1, "late") fails :epoch_went_back(1, 2)
  expect log.commit(4) fails OutOfRange { .. }
  expect log.compact(1, "uncommitted") fails OutOfRange { .. }
  expect log == three_entries()
}
