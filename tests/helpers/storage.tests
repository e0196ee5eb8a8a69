// The two ways to use the package, behind one set of calls, so that a test can run on either.

import diverged {
  Action, BarePiece, BareTransfer, Entry, Fork, Limit, Offset, Patch, Piece, Plan, Refusal, Repair,
  Replica, Request, SnapshotId, Summary, Transfer, plan_repair,
}
import ./network { sent }
import ./samples { entries_of }

// A server's own storage, used as README.md says. Only a plan's steps tell it what to cut or fetch.
pub data Disk {
  summary: Summary,
  snapshot: List<u8>,
  // The offset of the first of the entries.
  first: Offset,
  entries: List<Entry<Text>>,
}

pub fn Disk.of(log: Replica<Text>) -> Disk {
  Disk {
    summary: log.summary,
    snapshot: log.snapshot,
    first: log.summary.retained_from,
    entries: log.entries.into_list(),
  }
}

// What a repair did, and the entries of its catch-up that have yet to be appended.
pub data Started { plan: Plan, abandoned: List<Entry<Text>>, awaited: List<Entry<Text>> }

// A replica gets its whole catch-up at once.
fn finished(repair: Repair<Text>) -> Started {
  Started { plan: repair.plan, abandoned: repair.abandoned, awaited: [] }
}

fn Disk.carry_out(edit self, plan: Plan, leader: Disk) -> Started fails Refusal {
  plan.prepare(edit @summary)

  var abandoned = List<Entry<Text>>(), awaited = List<Entry<Text>>()
  for step in plan.steps() {
    end_now = @first + @entries.size
    match step {
      :truncate(start, end) => {
        expect start < end == end_now
        abandoned = @entries.split_off(start - @first)
      }
      :install_snapshot(end) => {
        expect end == leader.summary.snapshot_end
        (@snapshot, @first, @entries) = (leader.snapshot, end, [])
      }
      :catch_up(start, end) => {
        expect end_now == start < end
        awaited = leader.entries[start - leader.first..end - leader.first]
      }
    }
  }

  Started { plan, abandoned, awaited }
}

pub type Log = replica(Replica<Text>) | disk(Disk)

// A test runs on both kinds by passing `each(Storage.all)`.
pub type Storage = replica | disk

pub fn Log.new(storage: Storage, contents: Replica<Text> = Replica.new()) -> Log {
  match storage {
    :replica => :replica(contents)
    :disk => :disk(Disk.of(contents))
  }
}

// What a leader sends back for a fork. A plan comes with the disk from which its steps will fetch.
pub type Reply = patch(Patch<Text>) | plan(Plan, Disk)

pub fn Log.summary(self) -> read Summary {
  match self {
    :replica(log) => log.summary
    :disk(disk) => disk.summary
  }
}

pub fn Log.snapshot(self) -> [u8] {
  match self {
    :replica(log) => log.snapshot
    :disk(disk) => disk.snapshot
  }
}

pub fn Log.entries(self) -> List<Entry<Text>> {
  match self {
    :replica(log) => log.entries.into_list()
    :disk(disk) => disk.entries
  }
}

pub fn Log.append(edit self, entry: Entry<Text>) {
  match edit self {
    :replica(log) => log.append(entry.epoch, entry.value)
    :disk(disk) => {
      disk.summary.append(entry.epoch)
      disk.entries.push(entry)
    }
  }
}

pub fn Log.add(edit self, words: Str) {
  for entry in entries_of(words) { @append(entry) }
}

pub fn Log.commit(edit self, end: Offset) {
  match edit self {
    :replica(log) => log.commit(end)
    :disk(disk) => disk.summary.commit(end)
  }
}

pub fn Log.compact(edit self, end: Offset, snapshot: [u8], keep: Offset) {
  match edit self {
    :replica(log) => log.compact(end, snapshot, keep)
    :disk(disk) => {
      disk.summary.compact(end, keep)
      first = max(disk.first, end - keep)
      disk.entries.remove_range(0, first - disk.first)
      (disk.snapshot, disk.first) = (snapshot, first)
    }
  }
}

pub fn Log.reply_to(self, fork: Fork) -> Reply fails Refusal {
  match self {
    :replica(log) => :patch(log.patch_for(fork))
    :disk(disk) => :plan(Plan.new(disk.summary, fork), disk)
  }
}

pub fn Log.apply(edit self, reply: Reply) -> Started fails Refusal {
  if edit self is :replica(log) and reply is :patch(patch) { return finished(log.apply(patch)) }
  if edit self is :disk(disk) and reply is :plan(plan, from) { return disk.carry_out(plan, from) }
  panic("a test uses one kind of storage")
}

pub fn Log.repair_from(edit self, leader: Log) -> Started fails Refusal {
  if edit self is :replica(log) and leader is :replica(from) {
    return finished(log.repair_from(from))
  }

  :disk(from) = leader else panic("a test uses one kind of storage")
  @apply(:plan(plan_repair(@summary(), from.summary), from))
}

// A transfer. One for a disk has the bytes that it has been told to store.
pub type Download = replica(Transfer) | disk(BareTransfer, stored: List<u8>)

// A piece. One from a disk has the bytes or the values that it was told to read.
pub type Parcel = replica(Piece<Text>) | disk(BarePiece, bytes: List<u8>, values: List<Text>)

pub fn Download.request(self, max_entries: Limit, max_bytes: Limit) -> Request? {
  match self {
    :replica(transfer) => transfer.request(max_entries, max_bytes)
    :disk(transfer, _) => transfer.request(max_entries, max_bytes)
  }
}

pub data Status { is_finished: Bool = false, bytes_left: Offset? = 0, entries_left: Offset = 0 }

pub fn Download.status(self) -> Status {
  (is_finished, bytes_left, entries_left) = match self {
    :replica(transfer) => (transfer.is_finished(), transfer.bytes_left(), transfer.entries_left())
    :disk(transfer, _) => (transfer.is_finished(), transfer.bytes_left(), transfer.entries_left())
  }

  Status { is_finished, bytes_left, entries_left }
}

pub fn Parcel.range(self) -> (Offset, Offset) {
  match self {
    :replica(piece) => piece.range()
    :disk(piece, _, _) => piece.range()
  }
}

pub fn Parcel.bytes(self) -> [u8] {
  match self {
    :replica(piece) => piece.bytes
    :disk(_, bytes, _) => bytes
  }
}

// These three are the value after it's been written out and read back.
pub fn Parcel.read_back(self) -> Parcel {
  match self {
    :replica(piece) => :replica(sent(piece))
    :disk(piece, bytes, values) => :disk(sent(piece), bytes, values)
  }
}

pub fn Download.read_back(self) -> Download {
  match self {
    :replica(transfer) => :replica(sent(transfer))
    :disk(transfer, stored) => :disk(sent(transfer), stored)
  }
}

pub fn Log.read_back(self) -> Log {
  match self {
    :replica(log) => :replica(sent(log))
    :disk(disk) => :disk(Disk { ..disk, summary: sent(disk.summary) })
  }
}

pub fn Log.start_transfer(edit self, plan: Plan) -> (Download, List<Entry<Text>>) fails Refusal {
  match edit self {
    :replica(log) => {
      (transfer, abandoned) = log.start_transfer(plan)
      (:replica(transfer), abandoned)
    }
    :disk(disk) => {
      (transfer, actions) = BareTransfer.start(plan, edit disk.summary)
      var stored = List<u8>()
      abandoned = disk.take_actions(actions, edit stored, [], [])
      (:disk(transfer, stored), abandoned)
    }
  }
}

pub data Limits { entries: Limit, bytes: Limit }

pub fn Log.piece_for(self, asked: Request, own: Limits? = none) -> Parcel fails Refusal {
  request = if own is some(most) { asked.limited_to(most.entries, most.bytes) } else { asked }
  match self {
    :replica(log) => :replica(log.piece_for(request))
    :disk(disk) => {
      // These snapshots are short enough to be their own tags.
      id = SnapshotId { size: disk.snapshot.size, tag: disk.snapshot }
      piece = request.answer(disk.summary, id)
      (start, end) = piece.range()
      if piece is :snapshot(_) { return :disk(piece, disk.snapshot[start..end], []) }
      :disk(piece, [], disk.entries[start - disk.first..end - disk.first].map(entry => entry.value))
    }
  }
}

pub fn Log.receive(edit self, edit download: Download, parcel: Parcel) -> List<Entry<Text>>
    fails Refusal {
  if edit self is :replica(log)
      and edit download is :replica(transfer)
      and parcel is :replica(piece) {
    return log.receive(edit transfer, piece)
  }

  :disk(disk) = edit self else panic("a test uses one kind of storage")
  :disk(transfer, stored) = edit download else panic("a test uses one kind of storage")
  :disk(piece, bytes, values) = parcel else panic("a test uses one kind of storage")
  disk.take_actions(transfer.receive(piece, edit disk.summary), edit stored, bytes, values)
}

// Returns the entries that were truncated.
pub fn Disk.take_actions(
  edit self,
  actions: [Action],
  edit stored: List<u8>,
  bytes: [u8],
  values: [Text],
) -> List<Entry<Text>> {
  var abandoned = List<Entry<Text>>()
  for action in actions {
    end_now = @first + @entries.size
    match action {
      :store_bytes(start, end) => {
        expect start == stored.size and end == start + bytes.size
        stored.extend(bytes)
      }
      :truncate(start, end) => {
        expect start < end == end_now
        abandoned = @entries.split_off(start - @first)
      }
      :install_snapshot(end) => (@snapshot, @first, @entries) = (replace(edit stored, []), end, [])
      :append(start, end) => {
        expect start == end_now and end == start + values.size
        for i, value in values {
          epoch = @summary.epoch_at(start + i) else panic("the summary is in step")
          @entries.push(Entry { epoch, value })
        }
      }
    }
  }

  abandoned
}
