# Reviews

## 2027-01-08, of a31be49
**No bug was found.** Everything below was tried from programs that import the package.

- 40,000 random runs of four servers against a plain model, with changes of leader, compactions,
  overlapping transfers, and patches and pieces that were late, repeated or meant for another
  server. The entries, snapshots, abandoned entries and marks were all right, and no follower
  committed an entry that the cluster hadn't.
- A restart from every pairing of a saved log and a saved transfer.
- The largest offsets, epochs, limits and snapshot size, and each digit of two JSON patches changed.
- A release under `must not panic`, with nine types of entry, each sent as JSON and as bytes.
- 560 logs, and their summaries, saved by five earlier commits. All opened, and none of those
  commits' plans or patches was misread as a new one.
- Logs of a million entries, in one or two epochs and in a million, repaired in 500,000 pieces while
  either side committed or compacted. Each transfer took about half a second or less.

### Gaps for the owner to decide
README.md or NOTES.md names each of these, so none counts as a bug. Each was seen, and could hurt a
user. The worst are first, and `1a` is the value a in epoch 1.

1. **Values are never compared, and a repair now commits them.** Repairing `1a 1x` from `1a 1b 1c`
   with a mark of 3 succeeds, and leaves `1a 1x 1c`, all committed. No later repair notices. It
   takes two leaders in one epoch. A value that's damaged in a patch stays in the same way.
2. **Messages have no checksum.** A patch from `1a 1b 1c` whose mark is changed from 1 to 3 is
   applied, and the follower then refuses a rightful leader, `1a 2z`, for good. Damage to several
   fields of a plan also cut a shared, uncommitted entry, though no single digit did.
3. **A deposed leader can cut a newer one's entries.** `1a 3c 3d` with a mark of 1, repaired from
   `1a 2b`, loses `3c 3d`, which are handed back. Likewise `1a` cuts `1a 1b 1c` back to `1a`.
4. **`prepare` counts a snapshot as installed.** If it never arrives, the next plan is only a
   catch-up, and the follower goes on without that state.
5. **A `BareTransfer` trusts the caller's tag.** With one tag for `AAAAAAAA` and its replacement
   `BBBBBBBB`, it says to install `AAAABBBB`.
6. **A transfer that's saved before its log can say it's finished too soon.** Read back beside the
   old log `1a 1x`, a finished transfer still says `is_finished()`. Saving the log first is safe.
7. **A seeded state can miss a follower without warning.** A follower that already has `1a` gets no
   snapshot from a leader that ran `compact(1, "backup")`. Nor does an empty follower get a state
   that an earlier version saved at offset 0. Both repairs succeed.
8. **A leader that keeps compacting starves a slow follower,** even if it keeps every entry from
   then on. With a new snapshot before each third piece, 100 transfers in a row were `:stale`.
9. **A negative offset panics,** as in `log.get(log.summary.end() - 1)` on an empty log.

Two more gaps were tried, and did no lasting harm. A piece's mark isn't remembered, which only
leaves the follower's lower. A log that's swapped for an unrelated one during a transfer takes
entries until the last piece is refused, but commits none.

## 2027-01-08, of 53784cf
A second review, of what the first one didn't try. **It found one bug, of speed,** and no wrong
answer.

### Bug: compacting a long `Replica` a little at a time takes minutes
Both inputs use a `Replica<Text>` whose entries are `v0`, `v1` and so on, all in epoch 1 and all
committed. The caller was built with `stet build`.

- **A leader compacts behind its follower.** It has 3,000,000 entries, and transfers them to an empty
  follower, 100 to a piece. After each piece it calls `leader.compact(follower.summary.end(), "s")`.
  That took **220 s**, all but half a second of it inside `compact`. A million entries took 14 to
  20 s, and two million 86 to 94 s. Compacting after every tenth piece cut the 220 s to 23 s.
- **A server keeps its last million entries.** It has that many, and then 30,000 times it appends one,
  commits it, and calls `log.compact(log.summary.end(), "s", keep: 1_000_000)`. That took **145 s**,
  or 5 ms to drop each entry. With a log and a `keep` of 1,000, it took 0.02 s.

Each should take a few seconds at most. The first takes 0.24 s if the leader drops the same entries
in one call at the end, and 2 ms on summaries. README.md lets a leader compact during a transfer, and
tells it to keep what the follower has yet to fetch. NOTES.md says that this doesn't disturb the
transfer, whose time is linear (rules 20 and 21). README.md does advise compacting seldom, but only
so that a snapshot needn't be fetched again, and none is fetched here.

### More gaps for the owner to decide
1. **A crash between one piece's actions can lose entries for good.** README.md says to "save the
   summary atomically with each truncation, installation and append", which can be read as one write
   for each action. Repair `1a 1x` from `1a 2b 2c`, with a mark of 3, by a `BareTransfer`. Its one
   piece gives "truncate 1..2" and "append 1..3". Save the summary with the truncation, and crash.
   The storage has only `1a`, the summary has three committed entries, and the next plan has no
   steps. README.md doesn't say that all of a piece's actions have to go in the same write.
2. **`max_bytes` doesn't limit a piece of entries.** With 100 values of 1 MB,
   `request(max_entries: 100, max_bytes: 4)` gets a piece of 100 MB. The ticket for transfers asked
   for that, but README.md doesn't say it. Nor does a leader have a call to read or lower a limit.

### Tried, and found right
- Six followers transferring at once from one shared leader, which appended, committed and compacted
  meanwhile. The entries were of a recursive type.
- Fourteen types of entry, including nested optionals, an empty record and a `Replica`, sent as strict
  JSON and as bytes, with epoch 0, the largest epoch and an empty snapshot.
- Logs, patches and transfers read back from both formats, with a million epochs or a 300 MB
  snapshot, and a log with a 4.4 GB snapshot as bytes.
- 10,000 one-entry repairs of a million-entry log with a 100 MB snapshot, which took milliseconds.
- Importers that had accepted their saved logs and summaries under four earlier commits. Each
  released after the upgrade.
- 300 requests, pieces and transfers from before the last ticket. The requests read as they did, and
  the rest were rejected.
- One snapshot's pieces from two senders whose bytes differ. It was stale, and nothing was installed.
- Fifteen ways for an importer to change a read-only field or reach a private name. None compiled.
- A transfer built as JavaScript and as WebAssembly, with the epochs 2^53 and 2^53 + 1.
