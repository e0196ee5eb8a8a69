// How a transfer compares its plan's epochs with those of each piece, and of the follower's log.

part of plan

// Whether the catch-up has entries with this history, from `start` on.
internal fn Plan.expects_entries(self, start: Offset, entries: History) -> Bool {
  require @catch_up_from() <= start
  claim result
    == (start + entries.end() <= @leader_end and every offset in start..start + entries.end() {
      @epoch_at(offset) == entries.epoch_at(offset - start)
    })

  count = entries.end()
  skipped = start - @catch_up_from()
  count <= @leader_end - start
    and @catch_up.slice(skipped, skipped + count).agrees_before(entries, count)
}

// Whether the leader has every entry of a log that has reached the catch-up. This is the code that
// decides `has_prefix`, and it goes through all of the log's epochs.
internal fn Plan.shares_whole_log(self, log: History) -> Bool {
  require @catch_up_from() <= log.end()
  claim result == @has_prefix(log)

  from = @catch_up_from()
  log.agrees_before(@history_before_catch_up(), from)
    and @expects_entries(from, log.slice(from, log.end()))
}

// Whether the leader has a log's entries in start..end. It only goes through the epochs there.
internal fn Plan.shares_range(self, log: History, start: Offset, end: Offset) -> Bool {
  claim result == every offset in start..end { @shares(log, offset) }

  var checked = start
  while checked < end {
    invariant checked >= start and every offset in start..checked { @shares(log, offset) }
    decreases end - checked

    run = log.run_at(checked) else return false
    if @epoch_at(checked) != run.epoch { return false }
    own_end = @same_epoch_until(checked) else return false
    checked = min(run.end, own_end)
  }

  true
}

// An offset up to which the leader's entries have the same epoch as this one.
fn Plan.same_epoch_until(self, offset: Offset) -> Offset? {
  from = @catch_up_from()
  if offset < from { return @history_before_catch_up().run_at(offset)?.end }
  @catch_up.run_at(offset - from).map(run => from + run.end)
}
