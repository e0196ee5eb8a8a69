import /tests/helpers/samples { summary_of }

test "a commit is never taken back, and can't pass the end" {
  var log = summary_of([1, 1, 2], committed: 2)
  log.commit(1)
  expect log.commit(4) fails OutOfRange { offset: 4, lowest: 0, highest: 3 }
  expect log.committed == 2
}

test "compaction remembers the epochs of the entries that it drops" {
  log = summary_of([1, 2, 2, 3], compacted: 3)
  expect log.retained_from == 3 and log.epoch_at(0) == 1
}

test "a snapshot holds only committed entries, and can't be older than the last one" {
  var log = summary_of([1, 1, 2, 2], committed: 3, compacted: 2)
  expect log.compact(each(1, 4)) fails OutOfRange { lowest: 2, highest: 3, .. }
}

test "compaction can keep some of the snapshot's entries, but can't bring any back" {
  var log = summary_of([1, 1, 2, 2], committed: 4)
  log.compact(3, keep: 1)
  expect log.retained_from == 2 and log.snapshot_end == 3
  log.compact(4, keep: 100)
  expect log.retained_from == 2 and log.snapshot_end == 4
}

test "an offset that's out of range is shown in words" {
  expect "{OutOfRange { offset: 4, lowest: 2, highest: 3 }}" == "offset 4 isn't between 2 and 3"
}

test "a refused compaction never offers offset 0, and says so if there's nothing to offer" {
  (committed, end, text) = each(
    (0, 0, "can't compact at offset 0: nothing is committed yet"),
    (0, 1, "can't compact at offset 1: nothing is committed yet"),
    (2, 0, "offset 0 isn't between 1 and 2"),
    (2, 3, "offset 3 isn't between 1 and 2"),
  )

  var log = summary_of([1, 1, 2], committed: committed)
  var shown = ""
  log.compact(end) catch refusal { shown = "{refusal}" }
  expect shown == text
}
