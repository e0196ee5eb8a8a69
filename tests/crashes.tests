// A follower with its own storage saves as README.md says, and crashes between any two writes.

import diverged { Action, BareTransfer, Entry, Epoch, Limit, Offset, Summary, plan_repair }
import random
import ./helpers/network { sent }
import ./helpers/samples { entries_of, log_of_entries }
import ./helpers/storage { Disk, Log }

// The state after each number of entries.
const states: List<Text> = ["", "abc", "0123456789", "ABCDE", "z", "klmnopq", "UVWX"]

// A log, with its compacted entries too.
data Model { entries: List<Entry<Text>>, mark: Offset = 0, compacted: Offset = 0, keep: Offset = 0 }

fn Model.disk(self) -> Disk {
  Disk.of(log_of_entries(@entries, @mark, @compacted, states[@compacted], @keep))
}

type Way = transfer | prepared_plan

// When a transfer is saved. One that's only saved `seldom` can fall several pieces behind its log.
// README.md advises against `before_log`, but a restart has to recover from that too.
type Timing = with_log | after_log | seldom | before_log

// The choices that README.md leaves to the follower.
data Habits {
  way: Way,
  timing: Timing = :after_log,
  max_entries: Limit = 2,
  max_bytes: Limit = 4,
  // If there's a number, it compacts after each piece or batch, and keeps that many entries.
  keep: Offset? = none,
}

// All that survives a crash.
data Saved {
  disk: Disk,
  abandoned: List<Entry<Text>> = [],
  // A snapshot's bytes are stored in a new place for each repair. A transfer is saved with its own.
  places: List<List<u8>> = [],
  transfer: (BareTransfer, Size)? = none,
}

// A running follower. `writes` has what was saved after each of its atomic writes.
type Follower {
  habits: Habits,
  summary: Summary,
  saved: Saved,
  place: Size = 0,
  writes: List<Saved> = [],
}

fn Follower.end_write(edit self) { @writes.push(@saved) }

fn Follower.use_new_place(edit self) {
  @place = @saved.places.size
  @saved.places.push([])
}

fn Follower.store_bytes(edit self, start: Offset, bytes: [u8]) {
  expect start <= @saved.places[@place].size
  @saved.places[@place].truncate(start)
  @end_write()
  @saved.places[@place].extend(bytes)
  @end_write()
}

// One write has the summary, and every action that the summary has recorded.
fn Follower.save_log(edit self, actions: [Action], values: [Text]) {
  @saved.disk.summary = @summary
  cut = @saved.disk.take_actions(actions, edit @saved.places[@place], [], values)
  @saved.abandoned.append(cut)
  @end_write()
}

fn Follower.save(edit self, transfer: BareTransfer, actions: [Action], values: [Text]) {
  if @habits.timing == :before_log { @save_transfer(transfer) }
  if @habits.timing == :with_log { @saved.transfer = (transfer, @place) }
  @save_log(actions, values)
  if @habits.timing == :after_log or (@habits.timing == :seldom and @writes.size % 5 == 0) {
    @save_transfer(transfer)
  }
}

fn Follower.save_transfer(edit self, transfer: BareTransfer) {
  @saved.transfer = (transfer, @place)
  @end_write()
}

fn Follower.compact_if_wanted(edit self) {
  keep = @habits.keep else return
  end = @summary.committed
  if end == 0 { return }

  @summary.compact(end, keep)
  first = @summary.retained_from
  @saved.disk.entries.remove_range(0, first - @saved.disk.first)
  (@saved.disk.snapshot, @saved.disk.first) = (states[end].bytes, first)
  @save_log([], [])
}

fn Follower.drop_transfer(edit self) {
  @saved.transfer = none
  @end_write()
  @saved.places[@place].clear()
  @end_write()
}

fn Follower.fetch_pieces(edit self, take transfer: BareTransfer, leader: Disk) {
  while transfer.request(@habits.max_entries, @habits.max_bytes) is some(request) {
    :disk(piece, bytes, values) = Log.disk(leader).piece_for(request) else panic("it's from a disk")
    var actions = transfer.receive(piece, edit @summary)
    if actions[0] is :store_bytes(start, _) {
      @store_bytes(start, bytes)
      actions.remove(0)
    }

    @save(transfer, actions, values)
    @compact_if_wanted()
  }
}

// Goes on with the transfer that was saved, and returns whether that completed the repair.
fn Follower.resume(edit self, leader: Disk) -> Bool {
  (transfer, place) = @saved.transfer else return false
  @place = place

  // One that's already finished says nothing of the log that was saved.
  var is_repaired = not transfer.is_finished()
  @fetch_pieces(sent(transfer), leader) catch :stale { is_repaired = false }
  @drop_transfer()
  is_repaired
}

fn Follower.repair_by_transfer(edit self, leader: Disk) {
  if @resume(leader) { return }
  @use_new_place()
  (transfer, actions) = BareTransfer.start(plan_repair(@summary, leader.summary), edit @summary)
  @save(transfer, actions, [])
  @fetch_pieces(transfer, leader)
  @drop_transfer()
}

fn Follower.repair_by_plan(edit self, leader: Disk) {
  plan = plan_repair(@summary, leader.summary)
  plan.check(@summary)
  @use_new_place()
  if plan.snapshot is not none { @store_bytes(0, leader.snapshot) }

  plan.prepare(edit @summary)
  var actions = List<Action>(), awaited = List<Entry<Text>>()
  for step in plan.steps() {
    match step {
      :truncate(start, end) => actions.push(:truncate(start, end))
      :install_snapshot(end) => actions.push(:install_snapshot(end))
      :catch_up(start, end) => awaited = leader.entries[start - leader.first..end - leader.first]
    }
  }

  @save_log(actions, [])
  for batch in awaited.chunks(@habits.max_entries) {
    start = @summary.end()
    for entry in batch { @summary.append(entry.epoch) }
    @summary.commit(min(plan.leader_committed, @summary.end()))
    @save_log([:append(start, @summary.end())], batch.map(entry => entry.value))
    @compact_if_wanted()
  }
}

// The storage has just the entries and the snapshot that the summary says it has.
fn Saved.check(self) {
  Disk { summary, snapshot, first, entries } = @disk
  expect (first, first + entries.size) == (summary.retained_from, summary.end())
  for i, entry in entries { expect summary.epoch_at(first + i) == entry.epoch }
  expect snapshot.utf8() == states[summary.snapshot_end]
}

data Case { follower: Model, leader: Model, habits: Habits }

// Starts the follower from what it saved, and repairs it. Returns what's saved after each write.
fn Case.restart(self, saved: Saved) -> List<Saved> {
  var running = Follower { habits: @habits, summary: sent(saved.disk.summary), saved }
  match @habits.way {
    :transfer => running.repair_by_transfer(@leader.disk())
    :prepared_plan => running.repair_by_plan(@leader.disk())
  }

  for written in running.writes { written.check() }
  Saved { disk, abandoned, .. } = running.saved
  expect disk.entries == @leader.entries[disk.first..]
  expect disk.summary.committed == max(@follower.mark, @leader.mark)
  expect abandoned == @follower.entries.filter(entry => not @leader.entries.has(entry))
  running.writes
}

fn Case.first_run(self) -> List<Saved> { @restart(Saved { disk: @follower.disk() }) }

fn usual_case(habits: Habits, compacted: Offset) -> Case {
  Case {
    follower: Model { entries: entries_of("1a 1x") },
    leader: Model { entries: entries_of("1a 2b 2c"), mark: 3, compacted },
    habits,
  }
}

test "a crash after any one write loses nothing, and a new repair finishes the job" {
  (compacted, state, words) = each((0, "", "1a 2b 2c"), (2, "0123456789", "2c"))
  case = usual_case(Habits { way: each(Way.all), timing: each(Timing.all) }, compacted)
  for saved in case.first_run() {
    for kept in [saved, Saved { ..saved, transfer: none }] {
      disk = case.restart(kept).last()?.disk else panic("a repair always writes")
      expect disk.snapshot.utf8() == state and disk.entries == entries_of(words)
    }
  }
}

test "a follower is repaired even if its finished transfer was saved, and its log wasn't" {
  case = usual_case(Habits { way: :transfer }, compacted: 0)
  writes = case.first_run()
  finished = writes.last_where(saved => saved.transfer is not none) else panic("it was saved")
  _ = case.restart(Saved { ..finished, disk: case.follower.disk(), abandoned: [] })
}

// Adds up to three entries, whose epochs only differ from the last one's if they're `own`.
fn grow(edit rng: random.Rng, take entries: List<Entry<Text>>, own: Epoch) -> List<Entry<Text>> {
  for _ in 0..rng.below(4) {
    epoch = if rng.below(2) == 0 { entries.last()?.epoch else own } else { own }
    entries.push(Entry { epoch, value: "{10 * Int(epoch) + entries.size}" })
  }

  entries
}

fn random_model(edit rng: random.Rng, take entries: List<Entry<Text>>, max_mark: Offset) -> Model {
  mark = rng.below(max_mark + 1)
  Model { entries, mark, compacted: rng.below(mark + 1), keep: rng.below(2) }
}

fn random_case(edit rng: random.Rng, way: Way, timing: Timing) -> Case {
  shared = grow(edit rng, [], 1)
  (own, leaders) = (grow(edit rng, shared, 2), grow(edit rng, shared, 3))
  Case {
    follower: random_model(edit rng, own, shared.size),
    leader: random_model(edit rng, leaders, leaders.size),
    habits: Habits {
      way,
      timing,
      max_entries: 1 + rng.below(3),
      max_bytes: 2 + rng.below(4),
      keep: Offset.of(rng.below(4) - 2),
    },
  }
}

test "any repair survives a crash between any two writes, and then another" {
  (way, timing) = (each(Way.all), each(Timing.all))
  var rng = random.new(1)
  for _ in 0..300 {
    case = random_case(edit rng, way, timing)
    for saved in case.first_run() {
      // The leader may replace its snapshot while the follower is down.
      var later = copy case
      if rng.below(3) == 0 { later.leader.compacted = case.leader.mark }
      writes = later.restart(saved)
      _ = later.restart(writes[rng.below(writes.size)])
    }
  }
}
