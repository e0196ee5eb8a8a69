// Runs a small cluster through elections, writes, compactions and repairs, and compares each repair
// with a model that keeps every entry and compares them one by one. Any server can win an election
// and any entry can be committed, so some repairs have to be refused. Any message can be lost,
// overtaken, or delivered again, even after the leader has changed. It all runs once on replicas,
// and once on storage of the servers' own, where other events can interrupt a catch-up.

import diverged { Answer, Entry, Epoch, Fork, OutOfRange, Question, Refusal, Search }
import random
import ./helpers/model { Model, common_prefix, expect_matches }
import ./helpers/storage { Log, Reply, Started, Storage }

type ServerId = Int where 0 <= it < 3
type Few = Int where 0 <= it <= 3
type Age = Int where 0 <= it < 30

type Event =
  | elect(ServerId)
  | write(Few)
  | replicate(ServerId, Few)
  | commit(ServerId, Few)
  | compact(ServerId, Few)
  | repair(ServerId)
  // A few more entries of a catch-up arrive.
  | catch_up(ServerId, Few)
  // The server sends the next message of its search, or begins a new one.
  | exchange(ServerId)
  // Delivers a message, counting back from the newest. It can be delivered again later.
  | deliver(Age)

// What's sent to or from one follower. `searched` is its log as it was when its search began.
type Message =
  | question(Question)
  | answer(Answer)
  | fork(Fork, searched: Model)
  | patch(Reply, searched: Model, sender: Server, epoch: Epoch)

type Envelope { follower: ServerId, message: Message, was_delivered: Bool = false }

type Server {
  log: Log,
  model: Model = [],
  search: Search? = none,
  searched: Model = [],
  awaited: Model = [],
}

type Cluster {
  servers: List<Server>,
  leader: ServerId = 0,
  epoch: Epoch = 0,
  writes: Int = 0,
  network: List<Envelope> = [],
  outcomes: Set<Outcome> = Set(),
}

type Outcome =
  | in_sync
  | truncated
  | caught_up
  | took_snapshot
  | refused
  | stale_fork
  | stale_patch
  | committed_since_patch
  | applied_late_patch
  | applied_deposed_patch
  | applied_repeat
  | refused_repeat
  | interrupted_catch_up

fn Cluster.new(storage: Storage) -> Cluster {
  Cluster { servers: List.filled(3, Server { log: Log.new(storage) }) }
}

fn snapshot_of(entries: [Entry<Text>]) -> Text { "{entries.map(entry => entry.value)}" }

fn Server.append(edit self, entry: Entry<Text>) {
  @log.append(entry)
  @model.push(entry)

  // A catch-up is given up if anything else is appended.
  if @awaited.first() == entry { @awaited.remove(0) } else { @awaited.clear() }
}

fn Server.check(self) {
  expect_matches(@log, @model)
  end = @log.summary().snapshot_end
  if end > 0 { expect @log.snapshot() == snapshot_of(@model[..end]).bytes }
  if end == 0 { expect @log.snapshot().is_empty() }
}

fn Cluster.run(edit self, event: Event) {
  match event {
    :elect(id) => {
      (@leader, @epoch) = (id, @epoch + 1)
      @servers[id].awaited.clear()
    }
    :write(count) => for _ in 0..count {
      @writes += 1
      @servers[@leader].append(Entry { epoch: @epoch, value: "{@writes}" })
    }
    :replicate(id, count) => {
      all = copy @servers[@leader].model
      edit server = @servers[id]
      if common_prefix(server.model, all) == server.model.size {
        for entry in all[server.model.size..].first_items(count) { server.append(entry) }
      }
    }
    :commit(id, count) => {
      edit log = @servers[id].log
      log.commit(min(log.summary().committed + count, log.summary().end()))
    }
    :compact(id, keep) => {
      edit server = @servers[id]
      end = server.log.summary().committed
      if end == 0 {
        before = copy server.log
        expect server.log.compact(0, "seed", keep) fails OutOfRange { offset: 0, .. }
        expect server.log == before
      } else {
        server.log.compact(end, snapshot_of(server.model[..end]), keep)
      }
    }
    :repair(id) => @repair(id)
    :catch_up(id, count) => {
      edit server = @servers[id]
      for entry in copy server.awaited.first_items(count) { server.append(entry) }
    }
    :exchange(id) => @exchange(id)
    :deliver(age) => if not @network.is_empty() { @deliver(max(@network.size - 1 - age, 0)) }
  }

  for server in @servers { server.check() }
}

fn Cluster.send(edit self, follower: ServerId, take message: Message) {
  @network.push(Envelope { follower, message })
}

fn Cluster.exchange(edit self, id: ServerId) {
  edit server = @servers[id]
  if server.search is none { server.searched = server.model }
  search = server.search.take() else Search.new(server.log.summary())
  message: Message = match search.progress() {
    :ask(question) => {
      server.search = search
      :question(question)
    }
    :found(fork) => :fork(fork, server.searched)
  }

  @send(id, message)
}

fn Cluster.deliver(edit self, index: Size) {
  Envelope { follower: id, message, was_delivered } = copy @network[index]
  @network[index].was_delivered = true

  match message {
    :question(question) => @send(id, :answer(question.answer(@servers[@leader].log.summary())))
    :answer(answer) => if edit @servers[id].search is some(search) { search.receive(answer) }
    :fork(fork, searched) => @receive_fork(id, fork, searched)
    :patch(patch, searched, sender, epoch) => {
      // A leader never rewrites its own log. Followers here don't even drop a deposed leader's
      // patch, which still has to be right for that leader's log as it was.
      if id == @leader and epoch < @epoch { return }
      is_applied = @receive_patch(id, patch, searched, sender, epoch)
      if was_delivered {
        @outcomes.add(if is_applied { :applied_repeat } else { :refused_repeat })
      }
    }
  }
}

// The refusal that the model expects, if any.
fn refusal_for(is_stale: Bool, shared: Int, committed: Int) -> Refusal? {
  if is_stale { return :stale }
  if shared < committed { :would_discard_committed(shared, committed) } else { none }
}

fn Cluster.receive_fork(edit self, id: ServerId, fork: Fork, searched: Model) {
  leader = copy @servers[@leader]
  shared = common_prefix(searched, leader.model)
  expected = refusal_for(fork.shared != shared, shared, fork.committed)

  patch = leader.log.reply_to(fork) catch refusal {
    expect refusal == expected
    @outcomes.add(if refusal == :stale { :stale_fork } else { :refused })
    return
  }

  expect expected is none
  @send(id, :patch(patch, searched, leader, @epoch))
}

// Returns whether the patch was applied.
fn Cluster.receive_patch(
  edit self,
  id: ServerId,
  patch: Reply,
  searched: Model,
  sender: Server,
  epoch: Epoch,
) -> Bool {
  before = copy @servers[id]
  shared = common_prefix(before.model, sender.model)
  expected = refusal_for(before.model != searched, shared, before.log.summary().committed)

  repair = @servers[id].log.apply(patch) catch refusal {
    expect refusal == expected and @servers[id].log == before.log
    @outcomes.add(if refusal == :stale { :stale_patch } else { :committed_since_patch })
    return false
  }

  expect expected is none
  if epoch < @epoch {
    @outcomes.add(:applied_deposed_patch)
  } else {
    // However late the patch is, it cuts nothing that its leader has now.
    expect shared == common_prefix(before.model, @servers[@leader].model)
    if sender.model != @servers[@leader].model { @outcomes.add(:applied_late_patch) }
  }

  @check_repair(id, before, sender, repair)
  true
}

fn Cluster.repair(edit self, id: ServerId) {
  before = copy @servers[id]
  leader = copy @servers[@leader]
  shared = common_prefix(before.model, leader.model)
  expected = refusal_for(false, shared, before.log.summary().committed)

  repair = @servers[id].log.repair_from(leader.log) catch refusal {
    expect refusal == expected and @servers[id].log == before.log
    @outcomes.add(:refused)
    return
  }

  expect expected is none
  @check_repair(id, before, leader, repair)
}

fn Cluster.check_repair(edit self, id: ServerId, before: Server, leader: Server, repair: Started) {
  Started { plan, abandoned, awaited } = repair
  shared = common_prefix(before.model, leader.model)
  needs_snapshot = shared < leader.log.summary().retained_from
  expect before.log.summary().committed <= shared
  expect abandoned == before.model[shared..]
  expect (plan.snapshot is not none) == needs_snapshot

  (old_log, new_log) = (before.log.summary(), @servers[id].log.summary())
  if needs_snapshot {
    expect new_log.snapshot_end == leader.log.summary().snapshot_end
  } else {
    expect new_log.retained_from == old_log.retained_from
  }

  // After each event, every log is compared with its model. So the follower matches the leader,
  // once the awaited entries have been appended.
  arrived = leader.model.size - awaited.size
  expect arrived >= shared and awaited == leader.model[arrived..]
  expect new_log.committed == max(old_log.committed, min(leader.log.summary().committed, arrived))
  @servers[id].model = leader.model[..arrived]
  @servers[id].awaited = awaited

  if not before.awaited.is_empty() { @outcomes.add(:interrupted_catch_up) }
  if plan.steps().is_empty() { @outcomes.add(:in_sync) }
  for step in plan.steps() {
    @outcomes.add(match step {
      :truncate(_, _) => :truncated
      :install_snapshot(_) => :took_snapshot
      :catch_up(_, _) => :caught_up
    })
  }
}

test "every repair agrees with the model" (events: List<Event>) {
  var cluster = Cluster.new(each(Storage.all))
  for event in events { cluster.run(event) }
}

fn random_event(edit rng: random.Rng) -> Event {
  id = ServerId(rng.below(3))
  few = Few(rng.below(4))
  match rng.below(32) {
    0..=1 => :elect(id)
    2..=4 => :write(few)
    5 => :replicate(id, few)
    6 => :commit(id, few)
    7 => :compact(id, few)
    8 => :repair(id)
    9..=15 => :exchange(id)
    16..=24 => :deliver(0)
    25..=27 => :deliver(Age(few))
    28..=29 => :catch_up(id, few)
    else => :deliver(Age(rng.below(30)))
  }
}

test "long runs agree with the model too, and reach every outcome" {
  storage = each(Storage.all)
  var outcomes = Set<Outcome>(), rng = random.new(1)
  for _ in 0..300 {
    var cluster = Cluster.new(storage)
    for _ in 0..400 { cluster.run(random_event(edit rng)) }
    outcomes.add_all(cluster.outcomes)
  }

  missed = Set.of(Outcome.all).difference(outcomes).keys()
  expect missed == if storage == :replica { [:interrupted_catch_up] } else { [] }
}
