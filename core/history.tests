import /tests/helpers/samples { all_logs }

type FewEpochs = u64 where it <= 5

fn history_of(epochs: [Epoch]) -> History {
  var history = History.new()
  for epoch in epochs { history.append(epoch, 1) }
  history
}

test "entries of one epoch share a run" {
  expect history_of([1, 1, 4]).runs
    == [Run { epoch: 1, start: 0, end: 2 }, Run { epoch: 4, start: 2, end: 3 }]
}

test "a history reads like the list of its entries' epochs" (drawn: List<FewEpochs>) {
  epochs = drawn.map(epoch => Epoch(epoch)).sorted()
  history = history_of(epochs)
  expect history.end() == epochs.size and history.last_epoch() == epochs.last()
  for offset in -1..=epochs.size { expect history.epoch_at(offset) == epochs.get(offset) }
  for end in 0..=epochs.size { expect history.prefix(end) == history_of(epochs[..end]) }
}

test "a slice of a history is the history of those entries" {
  for epochs in all_logs(5, 4) {
    for end in 0..=epochs.size {
      for start in 0..=end {
        expect history_of(epochs).slice(start, end) == history_of(epochs[start..end])
      }
    }
  }
}

test "a history that's cut in two can be joined again" {
  for epochs in all_logs(5, 4) {
    for at in 0..=epochs.size {
      var history = history_of(epochs[..at])
      history.extend(history_of(epochs[at..]))
      expect history == history_of(epochs)
    }
  }
}

test "an epoch can't go back" {
  var history = history_of([3])
  expect history.append(2, 1) fails :epoch_went_back(2, 3)
  expect history == history_of([3])
}

test "an epoch that wrote nothing leaves no run" {
  var history = history_of([3])
  history.append(7, 0)
  expect history == history_of([3])
}

test "offsets go up to the largest Int, and don't wrap" {
  var history = History.new()
  history.append(0, Int.max_value() - 1)
  history.append(u64.max_value(), 1)
  expect history.epoch_at(Int.max_value() - 1) == u64.max_value()
  expect history.append(u64.max_value(), 1) fails :out_of_offsets
}

test "two histories agree as far as their lists of epochs do" {
  logs = all_logs(4, 3)
  for a in logs {
    for b in logs {
      for end in 0..=min(a.size, b.size) {
        expect history_of(a).agrees_before(history_of(b), end) == (a[..end] == b[..end])
      }
    }
  }
}

test "a refused append is shown in words" {
  expect "{AppendError.epoch_went_back(2, 3)}" == "epoch 2 can't follow epoch 3"
  expect "{AppendError.out_of_offsets}" == "the log has run out of offsets"
}
