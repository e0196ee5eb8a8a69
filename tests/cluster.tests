// Runs a small cluster through elections, writes, compactions and repairs, and compares each repair
// with a model that keeps every entry and compares them one by one. Any server can win an election
// and any entry can be committed, so some repairs have to be refused.

import diverged { Entry, Epoch, Fork, Replica, Search }
import random

type ServerId = Int where 0 <= it < 3
type Few = Int where 0 <= it <= 3

type Event =
  | elect(ServerId)
  | write(Few)
  | replicate(ServerId, Few)
  | commit(ServerId, Few)
  | compact(ServerId, Few)
  | repair(ServerId)
  // One message of a slow repair, which other events can overtake.
  | exchange(ServerId)

type Server {
  log: Replica<Int> = Replica.new(),
  model: List<Entry<Int>> = [],
  search: Search? = none,
}

type Cluster {
  servers: List<Server> = [Server {}, Server {}, Server {}],
  leader: ServerId = 0,
  epoch: Epoch = 0,
  writes: Int = 0,
  outcomes: Set<Outcome> = Set(),
}

type Outcome = in_sync | truncated | caught_up | took_snapshot | refused | stale

fn snapshot_of(entries: [Entry<Int>]) -> Text { "{entries.map(entry => entry.value)}" }

fn common_prefix(a: [Entry<Int>], b: [Entry<Int>]) -> Int {
  var size = 0
  while size < a.size and size < b.size and a[size] == b[size] { size += 1 }
  size
}

fn Server.append(edit self, entry: Entry<Int>) {
  @log.append(entry.epoch, entry.value)
  @model.push(entry)
}

fn Server.check(self) {
  expect @log.entries == @model[@log.summary.retained_from..]
  end = @log.summary.snapshot_end
  if end > 0 { expect @log.snapshot == snapshot_of(@model[..end]).bytes }
}

fn Cluster.run(edit self, event: Event) {
  match event {
    :elect(id) => (@leader, @epoch) = (id, @epoch + 1)
    :write(count) => for _ in 0..count {
      @writes += 1
      @servers[@leader].append(Entry { epoch: @epoch, value: @writes })
    }
    :replicate(id, count) => {
      all = copy @servers[@leader].model
      edit server = @servers[id]
      if common_prefix(server.model, all) == server.model.size {
        for entry in all[server.model.size..].first_items(count) { server.append(entry) }
      }
    }
    :commit(id, count) => {
      edit log = @servers[id].log
      log.commit(min(log.summary.committed + count, log.summary.end()))
    }
    :compact(id, keep) => {
      edit server = @servers[id]
      end = server.log.summary.committed
      server.log.compact(end, snapshot_of(server.model[..end]), keep)
    }
    :repair(id) => @repair(id, none)
    :exchange(id) => @exchange(id)
  }

  for server in @servers { server.check() }
}

fn Cluster.exchange(edit self, id: ServerId) {
  var search = @servers[id].search.take() else Search.new(@servers[id].log.summary)
  match search.progress() {
    :ask(question) => {
      search.receive(question.answer(@servers[@leader].log.summary))
      @servers[id].search = search
    }
    :found(fork) => @repair(id, fork)
  }
}

fn Cluster.repair(edit self, id: ServerId, late_fork: Fork?) {
  leader = copy @servers[@leader]
  edit follower = @servers[id]
  before = copy follower.log.summary
  shared = common_prefix(follower.model, leader.model)

  repair = (if late_fork is some(fork) {
    follower.log.apply(leader.log.patch_for(fork))
  } else {
    follower.log.repair_from(leader.log)
  }) catch refusal {
    is_overtaken = late_fork is not none and refusal == :stale
    if not is_overtaken {
      expect refusal is :would_discard_committed(start, end)
        and shared == start < end <= before.committed
    }

    @outcomes.add(if is_overtaken { :stale } else { :refused })
    return
  }

  needs_snapshot = shared < leader.log.summary.retained_from
  expect before.committed <= shared
  expect repair.abandoned == follower.model[shared..]
  expect (repair.plan.snapshot is not none) == needs_snapshot
  if not needs_snapshot {
    expect follower.log.summary.retained_from == before.retained_from
  }

  follower.model = leader.model

  if repair.plan.steps().is_empty() { @outcomes.add(:in_sync) }
  for step in repair.plan.steps() {
    @outcomes.add(match step {
      :truncate(_, _) => :truncated
      :install_snapshot(_) => :took_snapshot
      :catch_up(_, _) => :caught_up
    })
  }
}

test "every repair agrees with the model" (events: List<Event>) {
  var cluster = Cluster {}
  for event in events { cluster.run(event) }
}

fn random_event(edit rng: random.Rng) -> Event {
  id = ServerId(rng.below(3))
  few = Few(rng.below(4))
  match rng.below(12) {
    0..=1 => :elect(id)
    2..=4 => :write(few)
    5 => :replicate(id, few)
    6 => :commit(id, few)
    7 => :compact(id, few)
    8 => :repair(id)
    else => :exchange(id)
  }
}

test "long runs agree with the model too, and reach every outcome" {
  var outcomes = Set<Outcome>(), rng = random.new(1)
  for _ in 0..300 {
    var cluster = Cluster {}
    for _ in 0..150 { cluster.run(random_event(edit rng)) }
    outcomes.add_all(cluster.outcomes)
  }

  expect outcomes == Set.of(Outcome.all)
}
