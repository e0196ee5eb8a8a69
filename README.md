# diverged

After a failover, a returning server may hold entries that the new leader never saw. This package
finds the last point at which the two logs agree, plans the truncation, catch-up or snapshot that
repairs the follower, and hands back the abandoned entries. It does no input or output itself.

Add it to a Stet program with `stet add DIR logs/diverged`, where DIR is this folder.

```stet
import logs/diverged { Replica }

fn main() {
  var follower = Replica<Text>.new(), leader = Replica<Text>.new()
  follower.append(1, "a=1")  // An entry is an epoch and a value.
  follower.append(1, "b=2")  // The new leader never got this one.
  leader.append(1, "a=1")
  leader.append(2, "c=3")

  repair = follower.repair_from(leader)
  for step in repair.plan.steps() { Console.print("{step}") }
  for entry in repair.abandoned { Console.print("abandoned {entry.value}") }
}
```

    truncate 1..2
    catch up on 1..2
    abandoned b=2

Offsets count from 0, and a range leaves out its end. For a longer story, with a snapshot and a
refusal, see the program in demo/main.stet.

## Reading and compacting
`log.get(offset)` reads one entry. `log.entries` is a `Deque` of all those that are retained, and
the first is at `log.summary.retained_from`. You can loop over it, index it or `map` it. If you need
a `List` or a slice, `log.entries.into_list()` makes a copy.

```stet
import logs/diverged { Replica }

fn main() {
  var log = Replica<Text>.new()
  for value in ["a", "b", "c", "d"] { log.append(1, value) }
  log.commit(3)
  log.compact(3, "abc", keep: 1)  // A snapshot of 0..3. The entries from 2 on are kept.

  for i, entry in log.entries { Console.print("{entry.value} at {log.summary.retained_from + i}") }
}
```

    c at 2
    d at 3

Compacting takes time for the entries that it drops and the snapshot that it stores, however many
entries are kept. It frees the dropped values at once, and later entries reuse their places. Writing
a log as JSON or bytes makes a temporary copy of its entries.

A log is written just as it was when `entries` was a `List`. If your program recorded that type with
`stet accept`, `stet check` asks you once to confirm it, with a command that ends in `Replica:same`.
That's safe to run.

## Between two servers
`repair_from` makes these calls, which you can spread over a network as the demo shows.

| Who | Call | What it sends |
|-|-|-|
| Follower | `Search.new(follower.summary)`, then `search.progress()` | The `Question` in `:ask` |
| Leader | `question.answer(leader.summary)` | An `Answer` |
| Follower | `search.receive(answer)`, then `search.progress()` again | The next `Question`, or the `Fork` in `:found` |
| Leader | `leader.patch_for(fork)` | A `Patch`: the plan, with its snapshot and entries |
| Follower | `follower.abandoned_by(patch.plan)` to look first, then `follower.apply(patch)` | |

One question is enough if the leader has any entry from the follower's last epoch. If it missed n of
the follower's epochs, there are at most 2 log2(n) + 2. Messages may be late or repeated, and the
leader keeps no state for them. Messages and logs can be written as JSON or bytes. A plan says where
each of the leader's epochs began, so it grows with the number of epochs, but not with the number of
entries. A patch carries everything at once. For a large repair, use a transfer, as shown below.

Planning or applying can fail with a `Refusal`, which changes nothing. `abandoned_by` refuses
whatever `apply` would.

| Refusal | What to do |
|-|-|
| `:stale` | The follower's log or the leader changed meanwhile. Search again. |
| `:would_discard_committed(start, end)` | The leader lacks entries that the follower has committed. Tell an operator. |
| `:unrelated_logs(epoch)` | The logs share an epoch, but not what came before it. Tell an operator. |

## With your own storage
A `Replica` keeps its entries in memory. If yours are elsewhere, keep just a `Summary` beside them,
and tell it of each append, commit and compaction. It remembers where every epoch began, even after
compaction, so save it, as "What goes in one write" says. That takes 24 bytes of memory for each
epoch. A log whose old epoch boundaries have been thrown away can't use this package.

```stet
import logs/diverged { Summary, plan_repair }

fn main() {
  var follower = Summary.new(), leader = Summary.new()
  follower.append(1, count: 700)
  leader.append(1, count: 500)
  leader.append(2, count: 9500)
  leader.commit(9000)
  leader.compact(8000, keep: 1000)  // A snapshot of 0..8000. The entries from 7000 on are kept.

  // Between two servers, run a Search, and have the leader call Plan.new(leader, fork).
  plan = plan_repair(follower, leader)

  // This changes nothing. If it passes, fetch the plan's snapshot before you go on.
  plan.check(follower)

  // This checks again, and records the plan's truncation, snapshot and commit mark. Do it before
  // you touch your storage. Then truncate, install and save the summary, all in one atomic write,
  // and after that append the catch-up's entries as the same leader sends them.
  plan.prepare(edit follower)
  for step in plan.steps() { Console.print("{step}") }
}
```

    truncate 500..700
    install a snapshot of 0..8000
    catch up on 8000..10000

`prepare` counts a snapshot as installed. If the snapshot then never arrives, no later repair asks
for it. So the safe order is:
1. `check` the plan. That refuses whatever `prepare` would.
2. Fetch the snapshot, if the plan has one. If the leader has replaced it meanwhile, search again.
3. `prepare`, and then take the steps, in the writes that are given below.

A catch-up can stop at any entry, and the next repair starts from there. `prepare` doesn't see its
pieces, so drop one that doesn't start at `follower.end()`, or that belongs to an earlier plan. A
transfer keeps this order and checks the pieces for you.

### What goes in one write
**Save the summary in one atomic write with every change to your log that it has recorded since it
was last saved.** One call can record several, so never make a write for each step or action. A
crash between two of those would leave a summary that counts entries or a snapshot that you don't
have, and no repair would ever fetch them.

| After | One atomic write has the summary as it is then, and |
|-|-|
| `prepare` | Both the plan's `:truncate` and its `:install_snapshot`, whichever it has. The `:catch_up` isn't recorded yet. |
| Your `append` and `commit` of some entries, as in a `:catch_up` | All of those entries |
| `BareTransfer.start`, or `receive` of a piece | Every `:truncate`, `:install_snapshot` and `:append` that the call returned, in their order |
| Your `compact` | The new snapshot, and the removal of the entries that it drops |

- **A snapshot's bytes can take many writes,** as `:store_bytes` does, since they're kept apart from
  the log. They all have to be safely stored before the write that installs them.
- **Save the abandoned entries in the write that truncates them, or before,** if you want them.
- **Several rows can share a write,** but no row can be split. If there's nothing else to write,
  save the summary alone, since its mark may have risen.
- **If a write fails,** go back to the summary and the transfer that were last saved.

## A transfer, in pieces
A transfer carries out a plan piece by piece: first the snapshot, and then the entries. Each request
gives its own limits, and the leader can lower them with `request.limited_to`. Limits are at least
1, and a piece holds as much as the lower of the two allows.

**`max_bytes` only limits a snapshot's bytes. Values are never measured,** so a piece of 100 entries
holds 100 MB if each value is 1 MB. Choose `max_entries` by your largest value.

```stet
import json
import logs/diverged { Replica, Transfer, plan_repair }

fn main() {
  var follower = Replica<Text>.new(), leader = Replica<Text>.new()
  for value in ["a", "x"] { follower.append(1, value) }
  leader.append(1, "a")
  for value in ["b", "c", "d", "e"] { leader.append(2, value) }
  leader.commit(2)
  leader.compact(2, "0123456789")

  // Between two servers, run a Search, and have the leader call Plan.new(leader.summary, fork).
  plan = plan_repair(follower.summary, leader.summary)

  // A plan with nothing to fetch is carried out at once, and hands back its abandoned entries here.
  var (transfer, abandoned) = follower.start_transfer(plan)
  while transfer.request(max_entries: 2, max_bytes: 4) is some(request) {
    // With no limits of its own, a leader would send as much as any follower asked for.
    piece = leader.piece_for(request.limited_to(max_entries: 1000, max_bytes: 65_536))
    abandoned.append(follower.receive(edit transfer, piece))
    Console.print("{transfer.bytes_left() else 0} bytes and {transfer.entries_left()} entries left")

    // The follower can restart after any piece. Here it does so inside the snapshot.
    if transfer.bytes_left() == 2 {
      (saved_log, saved_transfer) = (json.encode(follower), json.encode(transfer))
      follower = json.decode<Replica<Text>>(saved_log)
      transfer = json.decode<Transfer>(saved_transfer)
    }
  }

  for entry in abandoned { Console.print("abandoned {entry.value}") }
}
```

    6 bytes and 3 entries left
    2 bytes and 3 entries left
    0 bytes and 3 entries left
    0 bytes and 1 entries left
    0 bytes and 0 entries left
    abandoned x

- **The follower's log is untouched** until the whole snapshot has come, or, if there's none, the
  first entries, though its commit mark may rise. That piece truncates it, and hands back the
  abandoned entries. `bytes_left()` is none until a snapshot's first piece has come, and
  `is_finished()` says when nothing is left.
- **A request can be sent again,** and the leader keeps no state for it. A piece that doesn't start
  where the follower has got to is ignored. One whose epochs aren't the plan's is `:stale`.
- **The leader can append, commit and compact.** The transfer ends where its plan does. It's
  `:stale` once the leader lacks something that's still needed, or has replaced the snapshot that's
  being sent. Search again then, and the new repair builds on the entries that have come.
- **The follower can commit and compact.** Committing an entry that's yet to be cut gets
  `:would_discard_committed`, and any other change to its log makes the transfer `:stale`.

**A leader that keeps replacing its snapshot can keep a slow follower from finishing,** since each
new snapshot has to be fetched from its first byte. Compact less often than a transfer takes, and
`keep` the entries that a follower has yet to fetch.

Requests and pieces don't grow with the log. A million entries of 100 bytes, in 10,000 pieces, take
about half a second. A `Replica` hashes its snapshot for the first piece and the last, so it may
only notice at the last that it was replaced. The follower checks that hash before it installs
anything.

### What to save, and when
Requests, pieces and transfers can be written as JSON or bytes.
- **Save the log and the transfer together,** between pieces, in one atomic write. If you can't,
  save the log first. A transfer that has fallen behind its log is refused as `:stale`, and a new
  repair keeps the entries that have come.
- **Save the abandoned entries with them, or before,** if you want them. They're handed back once.
- **Save as often as you care to.** A restart goes on from the last save. A transfer holds its plan,
  and a `Replica`'s also holds the snapshot's bytes so far, so saving after every piece is costly.
- **Once it's finished,** save the log, and then drop the transfer.
- **If a transfer is already finished when it's read back after a crash, drop it and search again.**
  "Finished" doesn't look at the log, on either kind of storage. It only means that the last piece
  was taken, perhaps by a log that was never saved.

### With your own storage
A `BareTransfer` works on summaries, and never sees a value or a snapshot's bytes. It tells the
leader what to read, and the follower what to do.

```stet
import logs/diverged { Action, BareTransfer, SnapshotId, Summary, plan_repair }

fn main() {
  var follower = Summary.new(), leader = Summary.new()
  follower.append(1, count: 700)
  leader.append(1, count: 500)
  leader.append(2, count: 9500)
  leader.commit(8000)
  leader.compact(8000)
  snapshot = SnapshotId { size: 100_000, tag: copy "the hash of its bytes".bytes }

  var (transfer, actions) = BareTransfer.start(plan_repair(follower, leader), edit follower)
  carry_out(actions)
  while transfer.request(max_entries: 5000, max_bytes: 65_536) is some(request) {
    // The leader sends this, together with what it reads.
    piece = request.limited_to(max_entries: 1500, max_bytes: 1_000_000).answer(leader, snapshot)
    match piece {
      :snapshot(part) => Console.print("leader: read bytes {part.start}..{part.end}")
      :entries(part) => Console.print("leader: read entries {part.start}..{part.end}")
    }

    // This updates the summary. There are no actions for a piece that's ignored.
    carry_out(transfer.receive(piece, edit follower))
  }
}

// Each line that this prints stands for one atomic write.
fn carry_out(actions: [Action]) {
  var together = List<Text>()
  for action in actions {
    match action {
      :store_bytes(_, _) => Console.print("follower: {action}")
      else => together.push("{action}")
    }
  }

  together.push("save the summary and the transfer")
  Console.print("follower: {together.join(", ")}")
}
```

    follower: save the summary and the transfer
    leader: read bytes 0..65536
    follower: store bytes 0..65536
    follower: save the summary and the transfer
    leader: read bytes 65536..100000
    follower: store bytes 65536..100000
    follower: truncate 500..700, install a snapshot of 0..8000, save the summary and the transfer
    leader: read entries 8000..9500
    follower: append 8000..9500, save the summary and the transfer
    leader: read entries 9500..10000
    follower: append 9500..10000, save the summary and the transfer

- **The tag has to change with the snapshot's bytes,** across servers and restarts, as a hash does.
  Read the bytes from the very snapshot whose id you gave. A leader that has none can give any id.
- **Before `receive`,** check that as many bytes or values came as `piece.range()` says. After it,
  `follower.epoch_at` gives each new entry's epoch, so don't append them to the summary yourself.
- **Store a snapshot's bytes apart from the log,** in a new place for each transfer. Drop any from
  the action's `start` on before you write, since a piece may come again after a restart. If you
  give up on a transfer, drop the saved transfer before you drop its bytes.
- **All of a piece's other actions go in one atomic write with the summary,** as "What goes in one
  write" says. Save the transfer in that write too, or later, but never before the bytes that it has
  counted are safely stored.

A `Transfer` only takes pieces from a `Replica`'s `piece_for`. A `BareTransfer` takes them from
`request.answer`, which any leader can call with its summary.

## When the commit mark moves
A log's mark is its summary's `committed`, and the entries before it are committed. `commit` raises
it, and so does a repair. `plan.leader_committed` is the leader's mark as it was when the plan was
made, and `piece.sender_committed()` is the sender's as it was when the piece was.

| Call | The follower's mark rises to | But not past |
|-|-|-|
| `apply`, `repair_from` | The plan's | |
| `prepare` | The plan's | The snapshot's end, or the fork if there's no snapshot |
| `start_transfer`, `BareTransfer.start` | The plan's | The fork |
| `receive`, if it takes the piece | The higher of the plan's and that piece's | The log's new end, or the fork while a snapshot is incomplete |

- **The mark rises even if there are no steps or actions,** so apply or prepare such a plan too, and
  save the log or the summary afterward.
- **A mark that's already higher stays,** and that's no reason for a refusal.
- **Nothing is passed on** by a message that's refused or ignored, or by `check` or `abandoned_by`.
- **Entries that you append are yours to commit.** As a prepared plan's catch-up arrives, call
  `follower.commit(min(plan.leader_committed, follower.end()))`.

## Seeding a cluster
Every server starts from the same state. A repair only sends a snapshot in place of entries, so
compacting a `Replica` or a `Summary` at offset 0 fails with `OutOfRange`.

To start from a backup, commit an entry on the leader, and compact past it, keeping none:
`leader.append(1, value)`, `leader.commit(1)`, and then `leader.compact(1, state)`. Each empty
follower then gets that state when it's repaired. Do this before any follower has the entry, since
one that has it needs no snapshot.

A log that an earlier version saved with a state at offset 0 still opens, and repairs followers, but
that state isn't sent until you compact in this way.

## What it relies on
- **Each epoch has one leader,** which never rewrites an entry.
- **A follower is repaired before it takes a new leader's entries or commit mark.** It isn't enough
  that an entry's offset is the next one, and `append` and `commit` can't check this for you.
- **You drop messages from a deposed leader.** A log doesn't show who leads now, so a deposed leader
  could cut a newer one's entries that the follower hasn't yet marked as committed.
- **"Committed" means the follower's own commit mark.** An entry that the cluster has committed is
  only protected once `commit` or a repair has moved the follower's mark past it.
- **Your transport notices damaged messages.** They have no checksum, and a damaged `Plan` can cut
  shared entries that aren't committed. A damaged mark can commit entries that the leader hasn't.

The first two make logs *related*: if they have the same epoch at the same offset, they're the same
up to there, as in Raft. Every repair compares all the epochs before the fork, even compacted ones,
and refuses with `:unrelated_logs` if they differ. If a committed entry would be cut too, two
servers may report that instead. Values are never compared, so a breach that leaves the epochs alike
goes unnoticed.

## What's proved
For related logs, with a `Replica`:
- After a repair, the two logs end at the same offset, have the same epoch at every offset, and have
  the same entry wherever both retain one.
- If the follower shares every entry that the leader has compacted away, it keeps its own snapshot
  and all the entries that they share. Only otherwise does it get the leader's snapshot.
- `repair_from` is refused exactly when the leader lacks an entry that the follower has committed.
- The abandoned entries are exactly the follower's entries that the leader lacks.
- Whatever `Fork` reaches the leader, applying its patch either keeps those rules, for the leader's
  log as it was then, or is refused.
- A late patch is refused unless the follower's log has the same end and epochs as when it searched.
  It's never refused as `:unrelated_logs`.

For such logs, with your own storage:
- `plan_repair` is refused exactly when the leader lacks an entry that the follower has committed.
  Otherwise its steps truncate just the entries that the leader lacks, use a snapshot just when one
  is needed, and ask only for what the leader still has.
- Whatever `Fork` reaches the leader, either `Plan.new` or `prepare` refuses it, or taking the steps
  leaves the follower with the leader's values and epochs, having truncated just what it didn't
  share. That's proved for storage that's a list, with a catch-up that isn't interrupted.

For such logs, in an exchange with a leader whose log doesn't change meanwhile:
- It ends, and finds exactly the shared prefix, whatever is compacted.
- It takes one question if the leader has an entry from the follower's last epoch, and at most
  2 log2(n) + 2 if it missed n of the follower's epochs. That doesn't count one that you send again.

For such logs, in a `Replica`'s transfer, with undamaged pieces from any server for any request, and
whatever the follower does between them:
- A piece either leaves the follower's entries and snapshot alone, or leaves it with a prefix of the
  leader's log, as that was when the plan was made.
- When the transfer finishes, the follower has that log's end and epochs, and the same entry
  wherever both retain one. That its snapshot has the sender's bytes is checked at run time.
- Any entries that are handed back are exactly those that the leader lacks.
- A piece only commits entries that the plan's leader or the piece's sender had committed.

For such logs, in a `BareTransfer`, if nothing else changes the follower's summary:
- Only the summary's mark changes until the cut, which is when the plan's truncation and snapshot
  are carried out. From then on it has a prefix of the plan's epochs, and lacks just the entries
  that are left.
- If the leader has what's still needed, the next piece is taken, and is as large as the follower's
  limit and any of the leader's allow. The mark then moves exactly as "When the commit mark moves"
  says. That a `Replica` takes the piece too, and that its mark keeps up with the sender's, is only
  tested.

For any logs and any message that can be read:
- If `repair_from` succeeds, the two logs have the same end and epochs. A plan from `plan_repair`
  truncates every entry whose epoch the leader doesn't have at that offset.
- Whatever `Fork` reaches the leader, if its patch arrives undamaged and is applied, the follower
  has the end and the epochs that the leader had when it planned. So does one whose own storage is a
  list, once `prepare` has accepted the plan and all the steps are taken.
- `abandoned_by` and `check` refuse exactly when `apply` and `prepare` do.
- A transfer is refused at its start exactly when `check` would refuse its plan. It never finishes
  while the follower's epochs differ from its plan's.
- A piece that doesn't start where the follower has got to changes nothing. The cut is made once,
  and the abandoned entries are handed back only then.
- A `Replica`'s piece for a request that it has limited has no more entries or snapshot bytes than
  either side's limits allow.
- A snapshot is only installed when its pieces have followed each other from its first byte to its
  last, all with the same size and tag.
- No call takes back a commit, or changes a committed entry's epoch, or its value while a `Replica`
  retains it.
- After a whole patch, the follower's mark is the higher of its old one and the plan's. After a
  finished transfer, it's at least that. `prepare` and a transfer's start move it as "When the commit
  mark moves" says.
- A piece never raises the follower's mark past the higher of the piece's mark and the plan's, and
  never commits an entry whose epoch isn't the plan's.
- If a leader accepts a state by `compact`, keeping no entries, a new follower gets it by
  `repair_from`. Compacting at offset 0 is always refused.
- A refusal changes nothing.
- If a patch is applied twice in a row, the second is refused or has no steps.
- No call panics, short of running out of memory. But passing a negative number as an `Offset`, or
  less than 1 as a `Limit`, panics in the caller.

With a `BareTransfer`, these rules are about the summary. It's also proved that if your entries and
snapshot are at the offsets that the summary gives, they still are once you've taken all of a call's
actions. **That they then hold the right values and bytes is only tested,** and so is recovering
from a crash, during a transfer or a prepared plan.

The rules are stated in core/rules.stet, proved.stet, core/question_bound.stet and on the calls of a
transfer. They're proved for a `Replica` of Int, or of Text in proved.stet, and the code never looks
inside a value.

**Only tested:** which refusal you get, unless a rule above says, and the offsets and epochs that it
names. So are the text that's shown for steps and failures, and that logs and messages read back
from JSON and bytes. That two servers refuse the same unrelated logs as one is tested on every pair
of short logs. A simulated cluster compares repairs with a plain model, on replicas and on storage
of its own, while messages are lost, late and repeated, leaders change and catch-ups are
interrupted. Another simulation does that for transfers, with restarts, replaced snapshots and a
follower that commits and compacts. A follower that saves as "What goes in one write" says is
crashed after every write of many short repairs. Scripts time large transfers and frequent
compactions, measure messages, and release programs that import the package, including the five
examples above. slow/memory.stet measures the memory of a log that keeps compacting, and is run by
hand.

**Checked at run time:** a log, a `Fork`, a `Plan`, a `Patch`, a request, a piece or a transfer is
rejected when it's read if its offsets, sizes or epochs contradict each other, and so is an empty
run, or an `Answer` that ends outside its run. The follower refuses a plan whose epochs differ from
its own before the fork. That a `Replica` installs the sender's snapshot, and never a mix of two, is
checked on every transfer, by SHA-256. With your own storage, it rests on your tags.

**Not checked:** messages have no checksum, so damage that leaves one consistent goes unnoticed, as
does any change to a value, or to a snapshot's bytes outside a `Replica`'s transfer. A `Refusal` is
only a report, and its offsets aren't compared when it's read. Your own storage, and making its
writes atomic, are up to you.
