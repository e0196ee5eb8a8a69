// Runs transfers while both servers go on working, and compares each with a model that keeps every
// entry. Any request or piece can be lost, overtaken or delivered again, even to a later transfer,
// and the follower can restart. It all runs once on replicas, and once on storage of their own.

import diverged { Entry, Epoch, Limit, Offset, Request, plan_repair }
import random
import ./helpers/model { Model, common_prefix, expect_matches }
import ./helpers/storage { Download, Limits, Log, Parcel, Status, Storage }

type Few = Int where 0 <= it <= 3
type Age = Int where 0 <= it < 20
type Side = follower | leader

type Event =
  | write(Side, Few)
  | commit(Side, Few)
  // Snapshots of the same entries differ by the letter that fills them.
  | compact(Side, keep: Few, letter: Few)
  // The leader is repaired by another, which lacks a few of its last entries.
  | fail_over(Few)
  | start
  | request(Few)
  // These two count back from the newest message. The leader may give limits of its own.
  | answer(Age, own: Limits?)
  | deliver(Age)
  | restart

type Outcome =
  | finished
  | installed
  | ignored
  | stale_request
  | stale_piece
  | committed_meanwhile
  | took_late_piece
  | refused_other_snapshot

type Server { log: Log, model: Model = [], epoch: Epoch }

// What a transfer should know.
type Expected {
  planned: Model,
  planned_mark: Int,
  shared: Int,
  // The end of the snapshot, until it's installed, and the state that each of its pieces came from.
  snapshot_end: Int?,
  states: List<List<u8>> = [],
  stored: List<u8> = [],
  // The follower's log as the transfer left it.
  left: Model,
  has_cut: Bool = false,
}

type Sent { request: Request, limit: Limit, expected: Expected }
type Answered { parcel: Parcel, sender: Server, is_snapshot: Bool, asked_by: Expected }

type World {
  storage: Storage,
  follower: Server,
  leader: Server,
  clock: Int = 1,
  transfer: (Download, Expected)? = none,
  requests: List<Sent> = [],
  pieces: List<Answered> = [],
  outcomes: Set<Outcome> = Set(),
}

fn World.new(storage: Storage) -> World {
  World {
    storage,
    follower: Server { log: Log.new(storage), epoch: 0 },
    leader: Server { log: Log.new(storage), epoch: 1 },
  }
}

fn Server.append(edit self, entry: Entry<Text>) {
  @log.append(entry)
  @model.push(entry)
}

fn Expected.next_start(self) -> Int {
  if @snapshot_end is not none { @stored.size } else if @has_cut { @left.size } else { @shared }
}

fn Expected.status(self) -> Status {
  if @snapshot_end is some(end) {
    bytes_left = @states.first().map(state => Offset(state.size - @stored.size))
    return Status { bytes_left, entries_left: @planned.size - end }
  }

  Status { is_finished: @left == @planned, entries_left: @planned.size - @next_start() }
}

fn World.run(edit self, event: Event) {
  @clock += 1
  match event {
    :write(side, count) => {
      // The follower writes as the leader of an epoch of its own.
      @follower.epoch = Epoch(@clock)
      edit server = if side == :leader { @leader } else { @follower }
      for n in 0..count {
        server.append(Entry { epoch: server.epoch, value: "{4 * @clock + n}" })
      }
    }
    :commit(side, count) => {
      edit log = if side == :leader { @leader.log } else { @follower.log }
      log.commit(min(log.summary().committed + count, log.summary().end()))
    }
    :compact(side, keep, letter) => {
      edit log = if side == :leader { @leader.log } else { @follower.log }
      end = log.summary().committed
      if end > 0 { log.compact(end, List.filled(end % 7, u8(letter)), keep) }
    }
    :fail_over(lost) => @fail_over(lost)
    :start => @start()
    :request(extra) => if @transfer is some((download, expected)) {
      limit = if expected.snapshot_end is none { extra + 1 } else { extra % 2 + 1 }
      request = download.request(extra + 1, extra % 2 + 1) else return
      @requests.push(Sent { request, limit, expected })
    }
    :answer(age, own) => if @requests.get(@requests.size - 1 - age) is some(sent) {
      @answer(copy sent, own)
    }
    :deliver(age) => if @pieces.get(@pieces.size - 1 - age) is some(piece) { @deliver(copy piece) }
    :restart => if edit @transfer is some((download, _)) {
      // A log that's read back has never had the entries that this one has dropped.
      expect @follower.log.read_back() == @follower.log and @leader.log.read_back() == @leader.log
      (@follower.log, download) = (@follower.log.read_back(), download.read_back())
    }
  }

  expect_matches(@follower.log, @follower.model)
  expect_matches(@leader.log, @leader.model)
  if @transfer is some((download, expected)) { expect download.status() == expected.status() }
}

fn World.fail_over(edit self, lost: Few) {
  var newer = Server { log: Log.new(@storage), epoch: Epoch(@clock) }
  kept = max(@leader.model.size - lost, @leader.log.summary().committed)
  for entry in @leader.model[..kept] { newer.append(entry) }
  _ = @leader.log.repair_from(newer.log)
  (@leader.model, @leader.epoch) = (newer.model, newer.epoch)
}

fn World.start(edit self) {
  shared = common_prefix(@follower.model, @leader.model)
  leader = @leader.log.summary()
  plan = plan_repair(@follower.log.summary(), leader) catch _ { return }
  committed = @follower.log.summary().committed
  (download, abandoned) = @follower.log.start_transfer(plan)
  expect @follower.log.summary().committed == max(committed, min(leader.committed, shared))

  has_cut = shared == @leader.model.size
  expect abandoned == if has_cut { @follower.model[shared..] } else { [] }
  if has_cut { @follower.model = @leader.model }
  snapshot_end: Int? = if shared < leader.retained_from { leader.snapshot_end } else { none }
  @transfer = (
    download,
    Expected {
      planned: @leader.model,
      planned_mark: leader.committed,
      shared,
      snapshot_end,
      left: @follower.model,
      has_cut,
    },
  )
}

fn World.answer(edit self, sent: Sent, own: Limits?) {
  Sent { request, limit, expected } = sent
  (summary, state) = (@leader.log.summary(), @leader.log.snapshot())
  start = expected.next_start()
  is_snapshot = expected.snapshot_end is not none
  is_replaced = is_snapshot and expected.states.first() is some(first) and first != state
  has_the_rest = common_prefix(expected.planned, @leader.model) == expected.planned.size
    and if is_snapshot {
      expected.snapshot_end == summary.snapshot_end
    } else {
      summary.retained_from <= start
    }

  parcel = @leader.log.piece_for(request, own) catch refusal {
    expect refusal == :stale and (is_replaced or not has_the_rest)
    @outcomes.add(:stale_request)
    return
  }

  // A replica may only notice a replaced snapshot at its last piece.
  whole = if is_snapshot { state.size } else { expected.planned.size }
  own_limit = (if is_snapshot { own?.bytes } else { own?.entries }) else limit
  expect has_the_rest and parcel.range() == (start, min(start + min(limit, own_limit), whole))
  expect not is_replaced or (parcel is :replica(_) and parcel.range().1 < whole)
  @pieces.push(Answered { parcel, sender: @leader, is_snapshot, asked_by: expected })
}

// Whether a piece holds only what the plan has.
fn Expected.allows(self, piece: Answered) -> Bool {
  end = if piece.is_snapshot {
    piece.sender.log.summary().snapshot_end
  } else {
    piece.parcel.range().1
  }

  common_prefix(@planned, piece.sender.model) >= end
    and (not piece.is_snapshot or @snapshot_end == end)
}

fn World.deliver(edit self, piece: Answered) {
  some((download, expected)) = edit @transfer else return
  (log_before, download_before) = (copy @follower.log, copy download)
  (start, end) = piece.parcel.range()
  if expected.status().is_finished
      or piece.is_snapshot != (expected.snapshot_end is not none)
      or start != expected.next_start() {
    expect @follower.log.receive(edit download, piece.parcel) == []
    expect @follower.log == log_before and download == download_before
    @outcomes.add(:ignored)
    return
  }

  state = piece.sender.log.snapshot()
  is_mixed = piece.is_snapshot
    and (expected.states + piece.asked_by.states.first_items(1)).any(other => other != state)
  is_stale = @follower.model != expected.left or not expected.allows(piece)
  committed = log_before.summary().committed
  would_discard = not expected.has_cut and expected.shared < committed

  abandoned = @follower.log.receive(edit download, piece.parcel) catch refusal {
    expect @follower.log == log_before and download == download_before
    if refusal == :stale {
      expect is_stale or is_mixed
      @outcomes.add(if is_stale { :stale_piece } else { :refused_other_snapshot })
    } else {
      expect would_discard and refusal == :would_discard_committed(expected.shared, committed)
      @outcomes.add(:committed_meanwhile)
    }

    return
  }

  expect not is_stale and not would_discard
  if piece.asked_by.planned != expected.planned { @outcomes.add(:took_late_piece) }
  if piece.is_snapshot {
    expected.states.push(state)
    expected.stored.extend(piece.parcel.bytes())
    if end < state.size {
      expect abandoned == [] and @follower.log == log_before
      return
    }

    expect @follower.log.snapshot() == expected.states[0] and expected.states[0] == state
    @outcomes.add(:installed)
  } else {
    expect @follower.log.snapshot() == log_before.snapshot()
  }

  expect abandoned == if expected.has_cut { [] } else { @follower.model[expected.shared..] }
  @follower.model = expected.planned[..expected.snapshot_end else end]
  mark = max(expected.planned_mark, piece.sender.log.summary().committed)
  expect @follower.log.summary().committed == max(committed, min(mark, @follower.model.size))
  (expected.left, expected.snapshot_end, expected.has_cut) = (@follower.model, none, true)
  if expected.status().is_finished { @outcomes.add(:finished) }
}

test "every transfer agrees with the model" (events: List<Event>) {
  var world = World.new(each(Storage.all))
  for event in events { world.run(event) }
}

fn random_event(edit rng: random.Rng) -> Event {
  few = Few(rng.below(4))
  age = Age(if rng.below(4) == 0 { rng.below(20) } else { 0 })
  match rng.below(80) {
    0..=4 => :write(:leader, few)
    5 => :write(:follower, few)
    6..=9 => :commit(:leader, few)
    10 => :commit(:follower, few)
    11..=16 => :compact(:leader, Few(rng.below(2)), few)
    17 => :compact(:follower, few, few)
    18..=19 => :fail_over(few)
    20..=23 => :start
    24..=25 => :restart
    26..=43 => :request(few)
    44..=55 => :answer(age, none)
    56..=61 => :answer(age, Limits { entries: 1 + rng.below(4), bytes: 1 + rng.below(3) })
    else => :deliver(age)
  }
}

test "long runs agree with the model too, and reach every outcome" {
  storage = each(Storage.all)
  var outcomes = Set<Outcome>(), rng = random.new(1)
  for _ in 0..1000 {
    var world = World.new(storage)
    for _ in 0..300 { world.run(random_event(edit rng)) }
    outcomes.add_all(world.outcomes)
  }

  expect Set.of(Outcome.all).difference(outcomes).keys() == []
}
