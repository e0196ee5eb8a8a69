# diverged

After a failover, a returning server may hold entries that the new leader never saw. This package
finds the last point at which the two logs agree, plans the truncation, catch-up or snapshot that
repairs the follower, and hands back the abandoned entries. It does no input or output itself.

- An **epoch** is a number that rises whenever leadership changes, which Raft calls a term. Each
  entry of a log has a value, and the epoch in which it was written.
- An **offset** is an entry's place in its log, counted from 0. A range such as 1..3 leaves out its
  end.
- The **fork** is the offset at which two logs part. They share every entry before it, and the
  follower abandons the rest of its own.
- A log's **commit mark** is the offset before which its entries are committed. A repair passes the
  leader's mark on, and is refused if it would discard a committed entry.
- To **compact** a log is to replace its oldest committed entries with a **snapshot** of your
  application's state.

## Repairing a follower
Add the package to a Stet program with `stet add DIR logs/diverged`, where DIR is this folder.

The follower asks the leader questions until it has found the fork. The leader replies to that with
a *patch*, which holds a *plan* of the steps to take, and any snapshot and entries that they need.
Here both logs are in one program. In a cluster, you send each question, answer, fork and patch as
JSON or bytes.

```stet
import logs/diverged { Fork, Replica, Search, Summary }

fn main() {
  var follower = Replica<Text>.new(), leader = Replica<Text>.new()
  follower.append(1, "a=1")  // An entry is an epoch and a value.
  follower.append(1, "b=2")  // The new leader never got this one.
  leader.append(1, "a=1")
  leader.append(2, "c=3")

  fork = find_fork(follower.summary, leader.summary)
  patch = leader.patch_for(fork)
  repair = follower.apply(patch)

  for step in repair.plan.steps() { Console.print("{step}") }
  for entry in repair.abandoned { Console.print("abandoned {entry.value}") }
}

// The follower runs the search, and the leader calls `answer`.
fn find_fork(follower: Summary, leader: Summary) -> Fork {
  var search = Search.new(follower)
  loop {
    match search.progress() {
      :ask(question) => search.receive(question.answer(leader))
      :found(fork) => return fork
    }
  }
}
```

    truncate 1..2
    catch up on 1..2
    abandoned b=2

Messages may be late or repeated, and the leader keeps no state for them. To see the abandoned
entries before they're cut, call `follower.abandoned_by(patch.plan)`. If you do have both logs in
one program, `follower.repair_from(leader)` is the whole repair. The program in demo/main.stet also
shows a snapshot and a refusal.

Planning or applying can fail with a `Refusal`, which changes nothing.

| Refusal | What to do |
|-|-|
| `:stale` | The follower's log or the leader changed meanwhile. Search again. |
| `:would_discard_committed(start, end)` | The leader lacks entries that the follower has committed. Tell an operator. |
| `:unrelated_logs(epoch)` | The logs share an epoch, but not what came before it. Tell an operator. |

## Choosing how to repair
**Use a patch** if the whole repair fits in one message. **Use a transfer** if it may be large. A
transfer sends the snapshot and the entries in pieces, and can go on after a restart. Either side
can limit a piece's entries or snapshot bytes, but the size of a value is never measured.

**Use a `Replica`** if the entries and the snapshot fit in memory. **Use your own storage** if
they're kept elsewhere, such as on disk. You then keep just a `Summary` of the log's epochs and
offsets beside them, and the package tells you what to cut, install and append.

| | With a `Replica` | With your own storage |
|-|-|-|
| All at once | Apply a patch, as above. | [Prepare a plan](REFERENCE.md#preparing-a-plan-on-your-own-storage), and fetch what it names. |
| In pieces | Run a [`Transfer`](REFERENCE.md#a-transfer-between-replicas). | Run a [`BareTransfer`](REFERENCE.md#a-transfer-on-your-own-storage), which checks the pieces for you. |

[REFERENCE.md](REFERENCE.md) has an example and the warnings for each of the other three. It also
covers the commit mark, reading and compacting a log, seeding a cluster from a backup, and
upgrading.

## What it relies on
- **Each epoch has one leader,** which never rewrites an entry.
- **A follower is repaired before it takes a new leader's entries or commit mark.** It isn't enough
  that an entry's offset is the next one, and `append` and `commit` can't check this for you.
- **You drop messages from a deposed leader.** A log doesn't show who leads now, so a deposed leader
  could cut a newer one's entries that the follower hasn't yet marked as committed.
- **"Committed" means the follower's own commit mark.** An entry that the cluster has committed is
  only protected once `commit` or a repair has moved the follower's mark past it.
- **Your transport notices damaged messages.** They have no checksum, and a damaged `Plan` can cut
  shared entries that aren't committed. A damaged mark can commit entries that the leader hasn't.
- **A log remembers where every epoch began,** even after compaction, as a `Summary` does. One that
  has thrown that away can't use this package.

The first two make logs *related*: if they have the same epoch at the same offset, they're the same
up to there, as in Raft. Every repair compares all the epochs before the fork, even compacted ones,
and refuses with `:unrelated_logs` if they differ. If a committed entry would be cut too, two
servers may report that instead. Values are never compared, so a breach that leaves the epochs alike
goes unnoticed.

## Saving
Logs, summaries, transfers and messages can all be written as JSON or bytes. Storing them, and
making the writes atomic, are up to you.

**With either kind of storage:**
- Save the log or the summary after a repair even if it had no steps or actions, since the commit
  mark may have risen.
- If you want the abandoned entries, save them in the write that truncates them, or before. They're
  handed back only once.
- Writing a `Replica` makes a temporary copy of its entries.

**During a transfer:**
- Save the log and the transfer together, between pieces, in one atomic write. If you can't, save
  the log first. A transfer that has fallen behind its log is refused as `:stale`, and a new repair
  keeps the entries that have come.
- Save the transfer as often as you care to, since a restart goes on from the last save. It holds
  its plan, and a `Replica`'s also holds the snapshot's bytes so far, so saving after every piece is
  costly.
- Once it's finished, save the log, and then drop the transfer.
- If a transfer is already finished when it's read back after a crash, drop it and search again.
  "Finished" doesn't look at the log, on either kind of storage. It only means that the last piece
  was taken, perhaps by a log that was never saved.

**With your own storage, save the summary in one atomic write with every change to your log that it
has recorded since it was last saved.** One call can record several, so never make a write for each
step or action. A crash between two of those would leave a summary that counts entries or a snapshot
that you don't have, and no repair would ever fetch them.

| After | One atomic write has the summary as it is then, and |
|-|-|
| `prepare` | Both the plan's `:truncate` and its `:install_snapshot`, whichever it has. The `:catch_up` isn't recorded yet. |
| Your `append` and `commit` of some entries, as in a `:catch_up` | All of those entries |
| `BareTransfer.start`, or `receive` of a piece | Every `:truncate`, `:install_snapshot` and `:append` that the call returned, in their order |
| Your `compact` | The new snapshot, and the removal of the entries that it drops |

- Several rows can share a write, but no row can be split. If there's nothing else to write, save
  the summary alone.
- If a write fails, go back to the summary and the transfer that were last saved.
- Store a snapshot's bytes apart from the log, in a new place for each transfer. They can take many
  writes. For `:store_bytes`, first drop any from its `start` on, since a piece may come again after
  a restart.
- Those bytes have to be safely stored before the write that installs them, and before you save a
  transfer that has counted them. If you give up on a transfer, drop the saved transfer before you
  drop its bytes.

## What's proved, and what's only tested
These are the main rules, each with the function that proves it.
[REFERENCE.md](REFERENCE.md#every-rule-thats-proved) lists them all, with their exact conditions.

| For related logs and undamaged messages, it's proved that | The proof |
|-|-|
| If the leader's log doesn't change meanwhile, the search finds exactly the fork, whatever is compacted. | `find_fork` in core/search.stet |
| That search takes one question if the leader has an entry from the follower's last epoch, and at most 2 log2(n) + 2 if it missed n of the follower's epochs. | `questions_asked` in core/question_bound.stet |
| Once a patch is applied, the follower's log matches the leader's as it was then. The abandoned entries are just those that the leader lacks, and a snapshot is only used if the leader's retained entries can't do the job. | `repair_at_any_fork` in proved/patches.stet |
| `repair_from` is refused exactly when the leader lacks an entry that the follower has committed. | `Replica.repair_from` in core/repair.stet |
| Taking all of a prepared plan's steps leaves the follower with the leader's log, if its storage is a list and nothing interrupts it. | `repair_own_storage` in proved/own_storage.stet |
| Each piece of a `Replica`'s transfer leaves the follower's entries alone, or leaves it with a prefix of the log that the leader planned from. The last leaves it with that log's end and epochs. | `receive_any_piece` in proved/transfers.stet |

For any logs and any message, it's proved that no call takes back a commit or changes a committed
entry's epoch, or its value while a `Replica` retains it (core/summary.stet and core/replica.stet).
It's also proved that no call panics, short of running out of memory (`must not panic` in
diverged.stet). But passing a negative number as an `Offset`, or less than 1 as a `Limit`, panics in
the caller.

**Some things are only tested.** Tests alone show that a follower recovers from a crash, that your
own storage holds the right values and bytes after a transfer, that a `Replica`'s transfer goes on
if nothing disturbs it, and that logs and messages read back from JSON and bytes. Which refusal you
get is only tested too, unless a proved rule says.
[REFERENCE.md](REFERENCE.md#whats-only-tested) has the whole list.

**Some are checked at run time.** A log or a message is rejected when it's read if its offsets,
sizes or epochs contradict each other, except for a `Refusal`, which is only a report. That a
`Replica`'s transfer installs the sender's snapshot, and never a mix of two, is checked every time
by SHA-256. With your own storage, that rests on the tags that you give your snapshots.

**Some aren't checked.** Damage that leaves a message consistent goes unnoticed, as does any change
to a value, or to a snapshot's bytes outside a `Replica`'s transfer.
