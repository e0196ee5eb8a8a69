# Reference
This page goes on from [README.md](README.md), which explains the terms, shows a repair by a patch,
and has [all the advice on saving](README.md#saving).

## A transfer between replicas
A transfer carries out a plan piece by piece: first the snapshot, and then the entries. Each request
gives its own limits, and the leader can lower them with `request.limited_to`. Limits are at least
1, and a piece holds as much as the lower of the two allows.

**`max_bytes` only limits a snapshot's bytes. Values are never measured,** so a piece of 100 entries
holds 100 MB if each value is 1 MB. Choose `max_entries` by your largest value.

```stet
import json
import logs/diverged { Replica, Transfer, plan_repair }

fn main() {
  var follower = Replica<Text>.new(), leader = Replica<Text>.new()
  for value in ["a", "x"] { follower.append(1, value) }
  leader.append(1, "a")
  for value in ["b", "c", "d", "e"] { leader.append(2, value) }
  leader.commit(2)
  leader.compact(2, "0123456789")

  // Between two servers, run a Search, and have the leader call Plan.new(leader.summary, fork).
  plan = plan_repair(follower.summary, leader.summary)

  // A plan with nothing to fetch is carried out at once, and hands back its abandoned entries here.
  var (transfer, abandoned) = follower.start_transfer(plan)
  while transfer.request(max_entries: 2, max_bytes: 4) is some(request) {
    // With no limits of its own, a leader would send as much as any follower asked for.
    piece = leader.piece_for(request.limited_to(max_entries: 1000, max_bytes: 65_536))
    abandoned.append(follower.receive(edit transfer, piece))
    Console.print("{transfer.bytes_left() else 0} bytes and {transfer.entries_left()} entries left")

    // The follower can restart after any piece. Here it does so inside the snapshot.
    if transfer.bytes_left() == 2 {
      (saved_log, saved_transfer) = (json.encode(follower), json.encode(transfer))
      follower = json.decode<Replica<Text>>(saved_log)
      transfer = json.decode<Transfer>(saved_transfer)
    }
  }

  for entry in abandoned { Console.print("abandoned {entry.value}") }
}
```

    6 bytes and 3 entries left
    2 bytes and 3 entries left
    0 bytes and 3 entries left
    0 bytes and 1 entries left
    0 bytes and 0 entries left
    abandoned x

- **The follower's log is untouched** until the whole snapshot has come, or, if there's none, the
  first entries, though its commit mark may rise. That piece truncates it, and hands back the
  abandoned entries. `bytes_left()` is none until a snapshot's first piece has come, and
  `is_finished()` says when nothing is left.
- **A request can be sent again,** and the leader keeps no state for it. A piece that doesn't start
  where the follower has got to is ignored. One whose epochs aren't the plan's is `:stale`.
- **The leader can append, commit and compact.** The transfer ends where its plan does. It's
  `:stale` once the leader lacks something that's still needed, or has replaced the snapshot that's
  being sent. Search again then, and the new repair builds on the entries that have come.
- **The follower can commit and compact.** Committing an entry that's yet to be cut gets
  `:would_discard_committed`, and any other change to its log makes the transfer `:stale`.

**A leader that keeps replacing its snapshot can keep a slow follower from finishing,** since each
new snapshot has to be fetched from its first byte. Compact less often than a transfer takes, and
`keep` the entries that a follower has yet to fetch.

Requests and pieces don't grow with the log. A million entries of 100 bytes, in 10,000 pieces, take
about half a second. A `Replica` hashes its snapshot for the first piece and the last, so it may
only notice at the last that it was replaced. The follower checks that hash before it installs
anything.

## Preparing a plan on your own storage
Keep a `Summary` beside your entries, and tell it of each append, commit and compaction. It takes 24
bytes of memory for each epoch. A plan says where each of the leader's epochs began, so it too grows
with the number of epochs, but not with the number of entries.

```stet
import logs/diverged { Summary, plan_repair }

fn main() {
  var follower = Summary.new(), leader = Summary.new()
  follower.append(1, count: 700)
  leader.append(1, count: 500)
  leader.append(2, count: 9500)
  leader.commit(9000)
  leader.compact(8000, keep: 1000)  // A snapshot of 0..8000. The entries from 7000 on are kept.

  // Between two servers, run a Search, and have the leader call Plan.new(leader, fork).
  plan = plan_repair(follower, leader)

  // This changes nothing. If it passes, fetch the plan's snapshot before you go on.
  plan.check(follower)

  // This checks again, and records the plan's truncation, snapshot and commit mark. Do it before
  // you touch your storage. Then take the steps, in the writes that README.md gives under "Saving",
  // with the catch-up's entries as the same leader sends them.
  plan.prepare(edit follower)
  for step in plan.steps() { Console.print("{step}") }
}
```

    truncate 500..700
    install a snapshot of 0..8000
    catch up on 8000..10000

`prepare` counts a snapshot as installed. If the snapshot then never arrives, no later repair asks
for it. So the safe order is:
1. `check` the plan. That refuses whatever `prepare` would.
2. Fetch the snapshot, if the plan has one. If the leader has replaced it meanwhile, search again.
3. `prepare`, and then take the steps, in [the writes that README.md gives](README.md#saving).

A catch-up can stop at any entry, and the next repair starts from there. `prepare` doesn't see its
pieces, so drop one that doesn't start at `follower.end()`, or that belongs to an earlier plan. A
transfer keeps this order and checks the pieces for you.

## A transfer on your own storage
A `BareTransfer` works on summaries, and never sees a value or a snapshot's bytes. It tells the
leader what to read, and the follower what to do.

```stet
import logs/diverged { Action, BareTransfer, SnapshotId, Summary, plan_repair }

fn main() {
  var follower = Summary.new(), leader = Summary.new()
  follower.append(1, count: 700)
  leader.append(1, count: 500)
  leader.append(2, count: 9500)
  leader.commit(8000)
  leader.compact(8000)
  snapshot = SnapshotId { size: 100_000, tag: copy "the hash of its bytes".bytes }

  var (transfer, actions) = BareTransfer.start(plan_repair(follower, leader), edit follower)
  carry_out(actions)
  while transfer.request(max_entries: 5000, max_bytes: 65_536) is some(request) {
    // The leader sends this, together with what it reads.
    piece = request.limited_to(max_entries: 1500, max_bytes: 1_000_000).answer(leader, snapshot)
    match piece {
      :snapshot(part) => Console.print("leader: read bytes {part.start}..{part.end}")
      :entries(part) => Console.print("leader: read entries {part.start}..{part.end}")
    }

    // This updates the summary. There are no actions for a piece that's ignored.
    carry_out(transfer.receive(piece, edit follower))
  }
}

// Each line that this prints stands for one atomic write.
fn carry_out(actions: [Action]) {
  var together = List<Text>()
  for action in actions {
    match action {
      :store_bytes(_, _) => Console.print("follower: {action}")
      else => together.push("{action}")
    }
  }

  together.push("save the summary and the transfer")
  Console.print("follower: {together.join(", ")}")
}
```

    follower: save the summary and the transfer
    leader: read bytes 0..65536
    follower: store bytes 0..65536
    follower: save the summary and the transfer
    leader: read bytes 65536..100000
    follower: store bytes 65536..100000
    follower: truncate 500..700, install a snapshot of 0..8000, save the summary and the transfer
    leader: read entries 8000..9500
    follower: append 8000..9500, save the summary and the transfer
    leader: read entries 9500..10000
    follower: append 9500..10000, save the summary and the transfer

- **The tag has to change with the snapshot's bytes,** across servers and restarts, as a hash does.
  Read the bytes from the very snapshot whose id you gave. A leader that has none can give any id.
- **Before `receive`,** check that as many bytes or values came as `piece.range()` says. After it,
  `follower.epoch_at` gives each new entry's epoch, so don't append them to the summary yourself.
- **Take the actions in [the writes that README.md gives](README.md#saving),** or a crash can lose
  entries for good.

A `Transfer` only takes pieces from a `Replica`'s `piece_for`. A `BareTransfer` takes them from
`request.answer`, which any leader can call with its summary.

## When the commit mark moves
A log's mark is its summary's `committed`, and the entries before it are committed. `commit` raises
it, and so does a repair. `plan.leader_committed` is the leader's mark as it was when the plan was
made, and `piece.sender_committed()` is the sender's as it was when the piece was.

| Call | The follower's mark rises to | But not past |
|-|-|-|
| `apply`, `repair_from` | The plan's | |
| `prepare` | The plan's | The snapshot's end, or the fork if there's no snapshot |
| `start_transfer`, `BareTransfer.start` | The plan's | The fork |
| `receive`, if it takes the piece | The higher of the plan's and that piece's | The log's new end, or the fork while a snapshot is incomplete |

- **The mark rises even if there are no steps or actions,** so apply or prepare such a plan too.
- **A mark that's already higher stays,** and that's no reason for a refusal.
- **Nothing is passed on** by a message that's refused or ignored, or by `check` or `abandoned_by`.
- **Entries that you append are yours to commit.** As a prepared plan's catch-up arrives, call
  `follower.commit(min(plan.leader_committed, follower.end()))`.

## Reading and compacting
`log.get(offset)` reads one entry. `log.entries` is a `Deque` of all those that are retained, and
the first is at `log.summary.retained_from`. You can loop over it, index it or `map` it. If you need
a `List` or a slice, `log.entries.into_list()` makes a copy.

```stet
import logs/diverged { Replica }

fn main() {
  var log = Replica<Text>.new()
  for value in ["a", "b", "c", "d"] { log.append(1, value) }
  log.commit(3)
  log.compact(3, "abc", keep: 1)  // A snapshot of 0..3. The entries from 2 on are kept.

  for i, entry in log.entries { Console.print("{entry.value} at {log.summary.retained_from + i}") }
}
```

    c at 2
    d at 3

Compacting takes time for the entries that it drops and the snapshot that it stores, however many
entries are kept. It frees the dropped values at once, and later entries reuse their places.

## Seeding a cluster
Every server starts from the same state. A repair only sends a snapshot in place of entries, so
compacting a `Replica` or a `Summary` at offset 0 fails with `OutOfRange`.

To start from a backup, commit an entry on the leader, and compact past it, keeping none:
`leader.append(1, value)`, `leader.commit(1)`, and then `leader.compact(1, state)`. Each empty
follower then gets that state when it's repaired. Do this before any follower has the entry, since
one that has it needs no snapshot.

## Upgrading from an earlier version
A log is written just as it was when `entries` was a `List`. If your program recorded that type with
`stet accept`, `stet check` asks you once to confirm it, with a command that ends in `Replica:same`.
That's safe to run.

A log that an earlier version saved with a state at offset 0 still opens, and repairs followers, but
that state isn't sent until you compact as "Seeding a cluster" says.

## Every rule that's proved
Each rule is listed with the function whose claims prove it. Most of their terms are defined in
core/rules.stet and core/piece_rules.stet. They're proved for a `Replica` of Int, or of Text in
proved/, and the code never looks inside a value.

### The search
These hold for related logs, with a leader whose log doesn't change meanwhile.

| Rule | Proof |
|-|-|
| It ends, and finds exactly the shared prefix, whatever is compacted. | `find_fork` in core/search.stet |
| It takes one question if the leader has an entry from the follower's last epoch, and at most 2 log2(n) + 2 if it missed n of the follower's epochs. That doesn't count one that you send again. | `questions_asked` in core/question_bound.stet |

### Patches
`Replica`'s methods are in core/repair.stet, and the other proofs in proved/patches.stet.

| Logs | Rule | Proof |
|-|-|-|
| Related | After a repair, the two logs end at the same offset, have the same epoch at every offset, and have the same entry wherever both retain one. | `Replica.repair_from` |
| Related | If the follower shares every entry that the leader has compacted away, it keeps its own snapshot and all the entries that they share. Only otherwise does it get the leader's snapshot. | `Replica.repair_from` |
| Related | The abandoned entries are exactly the follower's entries that the leader lacks. | `Replica.repair_from` |
| Related | Whatever `Fork` reaches the leader, applying its patch either keeps the three rules above, for the leader's log as it was then, or is refused. It's refused if the leader lacked an entry that the follower has committed. | `repair_at_any_fork` |
| Related | `repair_from` is refused exactly when the leader lacks an entry that the follower has committed. | `Replica.repair_from` |
| Related | A late patch is refused unless the follower's log has the same end and epochs as when it searched. It's never refused as `:unrelated_logs`. | `apply_late` |
| Any | If `repair_from` succeeds, the two logs have the same end and epochs. | `Replica.repair_from` |
| Any | Whatever `Fork` reaches the leader, if its patch arrives undamaged and is applied, the follower has the end and the epochs that the leader had when it planned. | `repair_at_any_fork` |
| Any | After a whole patch, the follower's mark is the higher of its old one and the plan's. | `Replica.apply` |
| Any | `abandoned_by` refuses exactly when `apply` does, and a refusal changes nothing. | `Replica.abandoned_by`, `Replica.apply` |
| Any | If a patch is applied twice in a row, the second is refused or has no steps. | `repeat_is_harmless` |

### Prepared plans
`plan_repair` is in diverged.stet, `Plan`'s methods in core/plan.stet, and `repair_own_storage` in
proved/own_storage.stet. That one is for storage that's a list, with a catch-up that isn't
interrupted.

| Logs | Rule | Proof |
|-|-|-|
| Related | `plan_repair` is refused exactly when the leader lacks an entry that the follower has committed. Otherwise its steps truncate just the entries that the leader lacks, use a snapshot just when one is needed, and ask only for what the leader still has. | `plan_repair` |
| Related | Whatever `Fork` reaches the leader, either `Plan.new` or `prepare` refuses it, or taking the steps leaves the follower with the leader's values and epochs, having truncated just what it didn't share. | `repair_own_storage` |
| Any | A plan from `plan_repair` truncates every entry whose epoch the leader doesn't have at that offset. | `plan_repair` |
| Any | Once `prepare` has accepted an undamaged plan and all the steps are taken, the follower has the end and the epochs that the leader had when it planned. | `repair_own_storage` |
| Any | `prepare` moves the mark as "When the commit mark moves" says. | `Plan.prepare` |
| Any | `check` refuses exactly when `prepare` does, and a refusal changes nothing. | `Plan.check`, `Plan.prepare` |

### Transfers
`Replica`'s methods are in core/transfer.stet, `BareTransfer`'s in core/bare_transfer.stet, and the
other proofs in proved/transfers.stet. The first four rules are for a `Replica`, with undamaged
pieces from any server for any request, and whatever the follower does between them. With a
`BareTransfer`, the rules are about the summary.

| Logs | Rule | Proof |
|-|-|-|
| Related | A piece either leaves the follower's entries and snapshot alone, or leaves it with a prefix of the leader's log, as that was when the plan was made. | `receive_any_piece` |
| Related | When the transfer finishes, the follower has that log's end and epochs, and the same entry wherever both retain one. That its snapshot has the sender's bytes is checked at run time. | `start_at_any_fork`, `receive_any_piece` |
| Related | Any entries that are handed back are exactly those that the leader lacks. | `start_at_any_fork`, `receive_any_piece` |
| Related | A piece only commits entries that the plan's leader or the piece's sender had committed. | `receive_any_piece` |
| Related | If nothing else changes a `BareTransfer`'s summary, only its mark changes until the cut, which is when the plan's truncation and snapshot are carried out. From then on it has a prefix of the plan's epochs, and lacks just the entries that are left. | `BareTransfer.start`, `BareTransfer.receive` |
| Related | If nothing else changes a `BareTransfer`'s summary, and the leader has what's still needed, the next piece is taken, and is as large as the follower's limit and any of the leader's allow. The mark then moves exactly as "When the commit mark moves" says. | `fetch_next_piece`, `BareTransfer.receive` |
| Any | A transfer is refused at its start exactly when `check` would refuse its plan. Otherwise its start moves the mark as "When the commit mark moves" says. | `BareTransfer.start`, `Replica.start_transfer` |
| Any | A transfer never finishes while the follower's epochs differ from its plan's, or its mark is below the plan's. | `BareTransfer.start`, `BareTransfer.receive`, `receive_any_piece` |
| Any | A refusal changes nothing, and nor does a piece that doesn't start where the follower has got to. The cut is made once, and the abandoned entries are handed back only then. | `BareTransfer.start`, `BareTransfer.receive`, `Replica.start_transfer`, `Replica.receive` |
| Any | A snapshot is only installed when its pieces have followed each other from its first byte to its last, all with the same size and tag. | `BareTransfer.receive`, `Replica.receive` |
| Any | A piece never raises the follower's mark past the higher of the piece's mark and the plan's, and never commits an entry whose epoch isn't the plan's. | `BareTransfer.receive`, `Replica.receive` |
| Any | A `Replica`'s piece for a request that it has limited has no more entries or snapshot bytes than either side's limits allow. | `answer_within` |

### Commits, seeding and atomic writes
These hold for any logs, and any message that can be read.

| Rule | Proof |
|-|-|
| No call takes back a commit, or changes a committed entry's epoch, or its value while a `Replica` retains it. | `Summary` in core/summary.stet, `Replica` in core/replica.stet, and `keeps_committed` on each other call that edits a summary |
| If a leader accepts a state by `compact`, keeping no entries, a new follower gets it by `repair_from`. | `seed_follower` in proved/seeding.stet |
| Compacting at offset 0 is always refused. | `compact` in core/summary.stet and core/replica.stet |
| If your entries and snapshot are at the offsets that the summary gives, they still are once you've taken all the actions of a `BareTransfer`'s call. | `start_and_save` and `receive_and_save` in proved/atomic_writes.stet |
| No call panics, short of running out of memory. | `must not panic` in diverged.stet |

## What's only tested
- A `Replica` takes the next piece of an undisturbed transfer, and its mark keeps up with the
  sender's.
- Your own storage holds the right values and bytes after a transfer's actions.
- A follower recovers from a crash during a transfer or a prepared plan. In tests/crashes.tests, one
  that saves as README.md says is crashed after every write of many short repairs.
- You get the right refusal, where no rule above says which, and it names the right offsets and
  epochs. That two servers refuse the same unrelated logs as one is tested on every pair of short
  logs.
- Steps and failures are shown with the right text.
- Logs and messages read back from JSON and bytes. Reading checks them at run time, as README.md
  says, and also rejects an empty run, or an `Answer` that ends outside its run.

tests/patch_simulation.tests compares a cluster's repairs with a plain model, on replicas and on
storage of its own, while messages are lost, late and repeated, leaders change and catch-ups are
interrupted. tests/transfer_simulation.tests does that for transfers, with restarts, replaced
snapshots and a follower that commits and compacts.

The scripts in test/ time large transfers and frequent compactions, measure messages, and release
programs that import the package, including every example here and in README.md. slow/memory.stet
measures the memory of a log that keeps compacting, and is run by hand.
