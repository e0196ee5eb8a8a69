// The two ways to use the package, behind one set of calls, so that the cluster can run on either.

import diverged { Entry, Fork, Offset, Patch, Plan, Refusal, Repair, Replica, Summary, plan_repair }

// A server's own storage, used as README.md says. Only a plan's steps tell it what to cut or fetch.
pub data Disk {
  summary: Summary = Summary.new(),
  snapshot: List<u8> = [],
  // The offset of the first of the entries.
  first: Offset = 0,
  entries: List<Entry<Int>> = [],
}

// What a repair did, and the entries of its catch-up that have yet to be appended.
pub data Started { plan: Plan, abandoned: List<Entry<Int>>, awaited: List<Entry<Int>> }

// A replica gets its whole catch-up at once.
fn finished(repair: Repair<Int>) -> Started {
  Started { plan: repair.plan, abandoned: repair.abandoned, awaited: [] }
}

fn Disk.carry_out(edit self, plan: Plan, leader: Disk) -> Started fails Refusal {
  plan.prepare(edit @summary)

  var abandoned = List<Entry<Int>>(), awaited = List<Entry<Int>>()
  for step in plan.steps() {
    end_now = @first + @entries.size
    match step {
      :truncate(start, end) => {
        expect start < end == end_now
        abandoned = @entries.split_off(start - @first)
      }
      :install_snapshot(end) => {
        expect end == leader.summary.snapshot_end
        (@snapshot, @first, @entries) = (leader.snapshot, end, [])
      }
      :catch_up(start, end) => {
        expect end_now == start < end
        awaited = leader.entries[start - leader.first..end - leader.first]
      }
    }
  }

  Started { plan, abandoned, awaited }
}

pub type Log = replica(Replica<Int>) | disk(Disk)

// What a leader sends back for a fork. A plan comes with the disk from which its steps will fetch.
pub type Reply = patch(Patch<Int>) | plan(Plan, Disk)

pub fn Log.summary(self) -> read Summary {
  match self {
    :replica(log) => log.summary
    :disk(disk) => disk.summary
  }
}

pub fn Log.snapshot(self) -> [u8] {
  match self {
    :replica(log) => log.snapshot
    :disk(disk) => disk.snapshot
  }
}

pub fn Log.entries(self) -> [Entry<Int>] {
  match self {
    :replica(log) => log.entries
    :disk(disk) => disk.entries
  }
}

pub fn Log.append(edit self, entry: Entry<Int>) {
  match edit self {
    :replica(log) => log.append(entry.epoch, entry.value)
    :disk(disk) => {
      disk.summary.append(entry.epoch)
      disk.entries.push(entry)
    }
  }
}

pub fn Log.commit(edit self, end: Offset) {
  match edit self {
    :replica(log) => log.commit(end)
    :disk(disk) => disk.summary.commit(end)
  }
}

pub fn Log.compact(edit self, end: Offset, snapshot: [u8], keep: Offset) {
  match edit self {
    :replica(log) => log.compact(end, snapshot, keep)
    :disk(disk) => {
      disk.summary.compact(end, keep)
      first = max(disk.first, end - keep)
      disk.entries.remove_range(0, first - disk.first)
      (disk.snapshot, disk.first) = (snapshot, first)
    }
  }
}

pub fn Log.reply_to(self, fork: Fork) -> Reply fails Refusal {
  match self {
    :replica(log) => :patch(log.patch_for(fork))
    :disk(disk) => :plan(Plan.new(disk.summary, fork), disk)
  }
}

pub fn Log.apply(edit self, reply: Reply) -> Started fails Refusal {
  if edit self is :replica(log) and reply is :patch(patch) { return finished(log.apply(patch)) }
  if edit self is :disk(disk) and reply is :plan(plan, from) { return disk.carry_out(plan, from) }
  panic("a cluster has one kind of log")
}

pub fn Log.repair_from(edit self, leader: Log) -> Started fails Refusal {
  if edit self is :replica(log) and leader is :replica(from) {
    return finished(log.repair_from(from))
  }

  :disk(from) = leader else panic("a cluster has one kind of log")
  @apply(:plan(plan_repair(@summary(), from.summary), from))
}
