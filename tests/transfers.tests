// Worked examples of transfers. Each runs on replicas and on storage of the servers' own, with
// limits of 2 entries and 4 bytes unless it gives others. Each message is written out and read
// back.

import diverged { Entry, Offset, Plan, Replica, plan_repair }
import ./helpers/network { sent }
import ./helpers/samples { entries_of, log_of, usual_follower, usual_leader }
import ./helpers/storage { Download, Limits, Log, Parcel, Status, Storage }

const finished = Status { is_finished: true }

type Pair {
  storage: Storage,
  follower: Log,
  leader: Log,
  download: Download? = none,
  asked: Limits = Limits { entries: 2, bytes: 4 },
  leader_limits: Limits? = none,
}

fn Pair.new(
  follower: Replica<Text> = usual_follower(),
  leader: Replica<Text> = usual_leader(),
) -> Pair {
  storage = each(Storage.all)
  Pair { storage, follower: Log.new(storage, follower), leader: Log.new(storage, leader) }
}

fn Pair.plan(self) -> Plan { sent(plan_repair(@follower.summary(), @leader.summary())) }
fn Pair.steps(self) -> Text { @plan().steps().map(step => "{step}").join(", ") }

fn Pair.start(edit self) -> List<Entry<Text>> {
  (download, abandoned) = @follower.start_transfer(@plan())
  @download = download
  abandoned
}

fn Pair.status(self) -> Status? { @download.map(download => download.status()) }

fn Pair.fetch(self) -> Parcel {
  request = @download?.request(@asked.entries, @asked.bytes) else panic("no transfer is under way")
  @leader.piece_for(sent(request), @leader_limits).read_back()
}

fn Pair.receive(edit self, parcel: Parcel) -> List<Entry<Text>> {
  edit download = @download else panic("no transfer has started")
  @follower.receive(edit download, parcel)
}

// Fetches and receives one piece. Returns its bytes or else its range, and what was abandoned.
fn Pair.step(edit self) -> (Text, List<Entry<Text>>) {
  parcel = @fetch()
  (start, end) = parcel.range()
  shown = if parcel.bytes().is_empty() { "{start}..{end}" } else { parcel.bytes().utf8_lossy() }
  (shown, @receive(parcel))
}

// Finishes the transfer, and returns each piece's bytes or else its range.
fn Pair.pieces(edit self) -> Text {
  var shown = List<Text>()
  while @status() != finished { shown.push(@step().0) }
  shown.join(" ")
}

fn Pair.finish(edit self) { _ = @pieces() }

fn Pair.restart(edit self) {
  @follower = @follower.read_back()
  @download = @download.map(download => download.read_back())
}

fn Pair.mark(self) -> Offset { @follower.summary().committed }

// Finishes the transfer, and returns the follower's commit mark after each piece.
fn Pair.marks(edit self, restarts: Bool = false) -> List<Offset> {
  var marks = List<Offset>()
  while @status() != finished {
    if restarts { @restart() }
    _ = @step()
    marks.push(@mark())
  }

  marks
}

// The usual pair, after the first piece of its entries.
fn catching_up() -> Pair {
  var pair = Pair.new()
  expect pair.start() == [] and pair.step() == ("1..3", entries_of("1x 1y"))
  pair
}

// The usual pair with a snapshot, after the first piece of that.
fn fetching_snapshot() -> Pair {
  var pair = Pair.new(leader: usual_leader(state: "0123456789"))
  expect pair.start() == [] and pair.status() == Status { bytes_left: none, entries_left: 2 }
  expect pair.step() == ("0123", [])
  pair
}

test "entries come in pieces, and the first cuts the follower's log, once" {
  var pair = Pair.new()
  before = copy pair.follower
  expect pair.start() == [] and pair.follower == before
  expect pair.status() == Status { entries_left: 5 }

  first = pair.fetch()
  expect first.range() == (1, 3) and pair.receive(first) == entries_of("1x 1y")
  expect pair.follower.entries() == entries_of("1a 2b 2c")
  expect pair.status() == Status { entries_left: 3 }

  after_first = copy pair
  expect pair.receive(first) == [] and pair == after_first

  expect pair.step() == ("3..5", []) and pair.step() == ("5..6", [])
  expect pair.status() == finished and pair.follower == pair.leader
}

test "a snapshot comes first, and goes on from where it was after a restart" {
  var pair = fetching_snapshot()
  expect pair.step() == ("4567", []) and pair.follower.entries() == entries_of("1a 1x 1y")
  expect pair.follower.snapshot().is_empty()
  expect pair.status() == Status { bytes_left: 2, entries_left: 2 }

  pair.restart()
  expect pair.step() == ("89", entries_of("1x 1y"))
  expect pair.follower.snapshot().utf8() == "0123456789" and pair.follower.entries() == []

  expect pair.step() == ("4..6", [])
  expect pair.status() == finished and pair.follower == pair.leader
}

test "a snapshot that's replaced by one of the same offset and length is stale" {
  var pair = fetching_snapshot()
  before = copy pair.follower
  pair.leader.compact(4, "abcdefghij", 0)
  expect pair.finish() fails :stale
  expect pair.follower == before and before.entries() == entries_of("1a 1x 1y")

  _ = pair.start()
  pair.finish()
  expect pair.follower.snapshot().utf8() == "abcdefghij"
}

test "both servers can go on working, and the transfer ends where its plan does" {
  var pair = catching_up()
  pair.leader.add("2g")
  pair.leader.commit(3)
  pair.leader.compact(3, "abc", 0)
  pair.follower.commit(3)
  pair.follower.compact(2, "ab", 0)
  pair.finish()
  expect pair.follower.summary().end() == 6 and pair.follower.entries() == entries_of("2c 2d 2e 2f")
}

test "a leader that has compacted what's needed is stale, and a new repair abandons nothing" {
  var pair = catching_up()
  pair.leader.commit(4)
  pair.leader.compact(4, "abcd", 0)
  expect pair.fetch() fails :stale
  expect pair.steps() == "install a snapshot of 0..4, catch up on 4..6"
  expect pair.start() == [] and pair.step() == ("abcd", [])
}

test "a leader that has been repaired is stale, and a new repair builds on what has come" {
  var pair = catching_up()
  newer = Log.new(pair.storage, log_of("1a 2b 2c 3p 3q 3r"))
  for entry in pair.leader.repair_from(newer).awaited { pair.leader.append(entry) }
  expect pair.leader == newer

  expect pair.finish() fails :stale
  expect pair.follower.entries() == entries_of("1a 2b 2c") and pair.steps() == "catch up on 3..6"
}

test "committing an entry that's yet to be cut is refused as it is for a patch" {
  var pair = fetching_snapshot()
  if each(false, true) { _ = pair.step() }
  pair.follower.commit(2)
  before = copy pair.follower
  expect pair.finish() fails :would_discard_committed(1, 2)
  expect pair.follower == before
}

test "appending to the follower makes a transfer stale" {
  var pair = fetching_snapshot()
  if each(false, true) { _ = pair.step() }
  pair.follower.add("1z")
  before = copy pair.follower
  expect pair.finish() fails :stale
  expect pair.follower == before
}

test "a transfer with nothing to fetch is finished at its start" {
  var pair = Pair.new(log_of("1a 1b"), log_of("1a"))
  expect pair.start() == entries_of("1b")
  expect pair.status() == finished and pair.follower == pair.leader
}

test "a transfer that's finished doesn't look at the log, and a new search repairs that" {
  var pair = Pair.new(log_of("1a 1x"), log_of("1a 2b 2c"))
  old_log = copy pair.follower
  _ = pair.start()
  pair.finish()

  pair.follower = old_log
  pair.restart()
  expect pair.status() == finished and pair.follower.entries() == entries_of("1a 1x")

  expect pair.steps() == "truncate 1..2, catch up on 1..3"
  expect pair.start() == [] and pair.step() == ("1..3", entries_of("1x"))
  expect pair.follower == pair.leader
}

test "unrelated logs are refused before any piece" {
  var pair = Pair.new(log_of("1a 1x 3c"), log_of("1a 2b 3c"))
  before = copy pair.follower

  // The fork is all that the leader sees, so it makes a plan, which the follower has to refuse.
  fork = plan_repair(before.summary(), before.summary()).fork
  plan = sent(Plan.new(pair.leader.summary(), fork))
  expect pair.follower.start_transfer(plan) fails :unrelated_logs(3)
  expect pair.follower == before
}

test "a snapshot of no bytes is installed too" {
  var pair = Pair.new(log_of(""), log_of("1a", compacted: 1, state: ""))
  expect pair.start() == [] and pair.step() == ("0..0", [])
  expect pair.status() == finished and pair.follower.summary().snapshot_end == 1
}

test "a transfer with no steps raises a lower mark, and leaves a higher one" {
  (before, after) = each((1, 2), (3, 3))
  var pair = Pair.new(log_of("1a 1b 1c"), log_of("1a 1b 1c"))
  pair.follower.commit(before)
  pair.leader.commit(2)
  expect pair.start() == [] and pair.status() == finished and pair.mark() == after
}

test "the mark follows the entries up to the plan's, even if their sender's is lower" {
  var pair = Pair.new(log_of(""), log_of("1a 1b 1c 1d 1e"))
  other = copy pair.leader
  pair.leader.commit(3)
  expect pair.start() == [] and pair.mark() == 0
  if each(false, true) { pair.leader = other }
  expect pair.marks() == [2, 3, 3]
}

test "pieces pass on what the leader has committed since its plan, across restarts too" {
  var pair = Pair.new(log_of(""), log_of("1a 1b 1c 1d 1e"))
  pair.leader.commit(3)
  expect pair.start() == [] and pair.step() == ("0..2", []) and pair.mark() == 2

  pair.leader.add("1f")
  pair.leader.commit(6)
  expect pair.marks(restarts: each(false, true)) == [4, 5]
  expect pair.follower.entries() == entries_of("1a 1b 1c 1d 1e")
}

test "the mark waits for the whole of a snapshot" {
  var pair = Pair.new(log_of(""), log_of("1a 1b 1c 1d 1e 1f"))
  pair.leader.commit(5)
  pair.leader.compact(2, "0123456789", 0)
  _ = pair.start()
  for (piece, mark) in [("0123", 0), ("4567", 0), ("89", 2), ("2..4", 4), ("4..6", 5)] {
    expect pair.step().0 == piece and pair.mark() == mark
  }

  expect pair.status() == finished
}

test "until the cut, the mark stops at the fork" {
  var pair = Pair.new()
  pair.leader.commit(5)
  has_snapshot = each(false, true)
  if has_snapshot { pair.leader.compact(4, "0123456789", 0) }
  expect pair.start() == [] and pair.mark() == 1
  expect pair.marks() == if has_snapshot { [1, 1, 4, 5] } else { [3, 5, 5] }
}

test "a piece that's ignored or refused passes no mark on" {
  var pair = Pair.new()
  _ = pair.start()
  first = pair.fetch()
  pair.leader.commit(6)
  repeat = pair.fetch()
  _ = pair.receive(first)
  expect pair.receive(repeat) == [] and pair.mark() == 0

  pair.follower.add("2d")
  expect pair.step() fails :stale
  expect pair.mark() == 0
}

test "a late piece's mark doesn't commit later entries, which its sender may never have had" {
  var pair = Pair.new(log_of(""), log_of("1a 1b"))
  var earlier = copy pair
  earlier.leader.add("1x 1y")
  earlier.leader.commit(4)
  pair.leader.add("2c 2d")
  expect earlier.start() == [] and pair.start() == []

  expect pair.receive(earlier.fetch()) == [] and pair.mark() == 2
  expect pair.marks() == [2]
}

test "a piece has as many entries as the lower of the follower's limit and the leader's" {
  (asked, has_limits, pieces) =
    each((100, true, "0..2 2..4 4..5"), (1, true, "0..1 1..2 2..3 3..4 4..5"), (100, false, "0..5"))

  var pair = Pair.new(log_of(""), log_of("1a 1b 1c 1d 1e"))
  pair.asked.entries = asked
  if has_limits { pair.leader_limits = Limits { entries: 2, bytes: 1 } }
  expect pair.start() == [] and pair.pieces() == pieces and pair.follower == pair.leader
}

// The follower asks for 1,000 bytes at a time, and the leader only sends 4.
fn limited_by_leader() -> Pair {
  var pair = Pair.new(log_of(""), log_of("1a 1b 1c", compacted: 2, state: "0123456789"))
  pair.asked.bytes = 1000
  pair.leader_limits = Limits { entries: 2, bytes: 4 }
  expect pair.start() == []
  pair
}

test "a leader's limit splits a snapshot that the follower would take whole" {
  var pair = limited_by_leader()
  expect pair.pieces() == "0123 4567 89 2..3" and pair.follower == pair.leader
}

test "a snapshot that's split by the leader's limit is stale if it's replaced" {
  var pair = limited_by_leader()
  empty = copy pair.follower
  expect pair.step() == ("0123", [])
  pair.leader.compact(2, "abcdefghij", 0)
  expect pair.finish() fails :stale
  expect pair.follower == empty and empty.summary().end() == 0
}

test "a follower that's only cut back keeps its own snapshot, though it then retains no entry" {
  var pair = Pair.new(
    log_of("1a 1b 1c 1d", compacted: 2, state: "f"),
    log_of("1a 1b", compacted: 2, state: "l"),
  )

  expect pair.steps() == "truncate 2..4"
  expect pair.start() == entries_of("1c 1d") and pair.status() == finished
  expect pair.follower.entries() == [] and pair.follower.snapshot().utf8() == "f"
}

test "entries that the leader keeps behind its snapshot are sent in place of it" {
  var pair = Pair.new(log_of("1a 1b 1x"), log_of("1a 1b 2c 2d", compacted: 4, keep: 2))
  expect pair.start() == [] and pair.mark() == 2
  expect pair.step() == ("2..4", entries_of("1x")) and pair.status() == finished
  expect pair.follower.entries() == entries_of("1a 1b 2c 2d") and pair.mark() == 4
  expect pair.follower.snapshot().is_empty() and pair.follower.summary().snapshot_end == 0
}

test "a snapshot that's replaced before its first piece doesn't disturb a transfer" {
  var pair = Pair.new(log_of(""), log_of("1a 1b 1c", compacted: 2, state: "0123456789"))
  expect pair.start() == []
  pair.leader.compact(2, "abcdef", 0)
  expect pair.pieces() == "abcd ef 2..3"
  expect pair.follower.snapshot().utf8() == "abcdef" and pair.follower.entries() == entries_of("1c")
}

test "a third server with the same snapshot can send the rest, and passes on its own mark" {
  var pair = Pair.new(log_of(""), log_of("1a 1b 1c", compacted: 2, state: "0123456789"))
  var third = copy pair.leader
  third.commit(3)
  expect pair.start() == [] and pair.step() == ("0123", []) and pair.mark() == 0

  pair.leader = third
  for (piece, mark) in [("4567", 0), ("89", 2), ("2..3", 3)] {
    expect pair.step().0 == piece and pair.mark() == mark
  }

  expect pair.status() == finished and pair.follower == third
}

test "either side's limits can change from piece to piece" {
  var pair = Pair.new(log_of(""), log_of("1a 1b 1c 1d 1e", compacted: 2, state: "0123456789"))
  expect pair.start() == []

  // Each turn has the leader's limits, the bytes that the follower asks for, and the piece.
  turns: List<(Limits?, Int, Text)> = [
    (Limits { entries: 1, bytes: 1 }, 4, "0"),
    (Limits { entries: 1, bytes: 100 }, 4, "1234"),
    (none, 100, "56789"),
    (Limits { entries: 1, bytes: 1 }, 4, "2..3"),
    (Limits { entries: 100, bytes: 1 }, 4, "3..5"),
  ]

  for (own, asked_bytes, piece) in turns {
    (pair.leader_limits, pair.asked.bytes) = (own, asked_bytes)
    expect pair.step() == (piece, [])
  }

  expect pair.status() == finished and pair.follower == pair.leader
}

test "a piece that runs past the plan's end is stale, and the right one can follow it" {
  var pair = Pair.new(log_of("1a 1x"), log_of("1a 2b"))
  expect pair.start() == []
  pair.leader.add("2c")
  var newer = copy pair
  expect newer.start() == [] and newer.fetch().range() == (1, 3)

  expect pair.receive(newer.fetch()) fails :stale
  expect pair.follower.entries() == entries_of("1a 1x")
  expect pair.step() == ("1..2", entries_of("1x")) and pair.status() == finished
}

test "after the follower appends, a repeated piece is still ignored, but the next is stale" {
  var pair = Pair.new(log_of(""), log_of("1a 1b 1c 1d"))
  expect pair.start() == []
  first = pair.fetch()
  expect first.range() == (0, 2) and pair.receive(first) == []

  pair.follower.add("2z")
  before = copy pair
  expect pair.receive(first) == [] and pair.fetch().range() == (2, 4)
  expect pair.step() fails :stale
  expect pair == before and pair.steps() == "truncate 2..3, catch up on 2..4"
  expect pair.start() == [] and pair.step() == ("2..4", entries_of("2z"))
}
