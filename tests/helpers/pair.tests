// A follower and a leader, for worked examples of transfers. A test that makes a Pair runs once on
// each kind of storage, with limits of 2 entries and 4 bytes unless it gives others. Each message
// is written out and read back.

import diverged { Entry, Offset, Plan, Replica, plan_repair }
import ./network { sent }
import ./samples { usual_follower, usual_leader }
import ./storage { Download, Limits, Log, Parcel, Status, Storage }

pub const finished = Status { is_finished: true }

pub data Pair {
  storage: Storage,
  follower: Log,
  leader: Log,
  download: Download? = none,
  asked: Limits = Limits { entries: 2, bytes: 4 },
  leader_limits: Limits? = none,
}

pub fn Pair.new(
  follower: Replica<Text> = usual_follower(),
  leader: Replica<Text> = usual_leader(),
) -> Pair {
  storage = each(Storage.all)
  Pair { storage, follower: Log.new(storage, follower), leader: Log.new(storage, leader) }
}

pub fn Pair.plan(self) -> Plan { sent(plan_repair(@follower.summary(), @leader.summary())) }
pub fn Pair.steps(self) -> Text { @plan().steps().map(step => "{step}").join(", ") }

pub fn Pair.start(edit self) -> List<Entry<Text>> {
  (download, abandoned) = @follower.start_transfer(@plan())
  @download = download
  abandoned
}

pub fn Pair.status(self) -> Status? { @download.map(download => download.status()) }

pub fn Pair.fetch(self) -> Parcel {
  request = @download?.request(@asked.entries, @asked.bytes) else panic("no transfer is under way")
  @leader.piece_for(sent(request), @leader_limits).read_back()
}

pub fn Pair.receive(edit self, parcel: Parcel) -> List<Entry<Text>> {
  edit download = @download else panic("no transfer has started")
  @follower.receive(edit download, parcel)
}

// Fetches and receives one piece. Returns its bytes or else its range, and what was abandoned.
pub fn Pair.step(edit self) -> (Text, List<Entry<Text>>) {
  parcel = @fetch()
  (start, end) = parcel.range()
  shown = if parcel.bytes().is_empty() { "{start}..{end}" } else { parcel.bytes().utf8_lossy() }
  (shown, @receive(parcel))
}

// Finishes the transfer, and returns each piece's bytes or else its range.
pub fn Pair.pieces(edit self) -> Text {
  var shown = List<Text>()
  while @status() != finished { shown.push(@step().0) }
  shown.join(" ")
}

pub fn Pair.finish(edit self) { _ = @pieces() }

pub fn Pair.restart(edit self) {
  @follower = @follower.read_back()
  @download = @download.map(download => download.read_back())
}

pub fn Pair.mark(self) -> Offset { @follower.summary().committed }

// Finishes the transfer, and returns the follower's commit mark after each piece.
pub fn Pair.marks(edit self, restarts: Bool = false) -> List<Offset> {
  var marks = List<Offset>()
  while @status() != finished {
    if restarts { @restart() }
    _ = @step()
    marks.push(@mark())
  }

  marks
}

// The usual pair with a snapshot, after the first piece of that.
pub fn fetching_snapshot() -> Pair {
  var pair = Pair.new(leader: usual_leader(state: "0123456789"))
  expect pair.start() == [] and pair.status() == Status { bytes_left: none, entries_left: 2 }
  expect pair.step() == ("0123", [])
  pair
}
