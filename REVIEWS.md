# Reviews

## 2027-01-08, of a31be49
**No bug was found.** Everything below was tried from programs that import the package.

- 40,000 random runs of four servers against a plain model, with changes of leader, compactions,
  overlapping transfers, and patches and pieces that were late, repeated or meant for another
  server. The entries, snapshots, abandoned entries and marks were all right, and no follower
  committed an entry that the cluster hadn't.
- A restart from every pairing of a saved log and a saved transfer.
- The largest offsets, epochs, limits and snapshot size, and each digit of two JSON patches changed.
- A release under `must not panic`, with nine types of entry, each sent as JSON and as bytes.
- 560 logs, and their summaries, saved by five earlier commits. All opened, and none of those
  commits' plans or patches was misread as a new one.
- Logs of a million entries, in one or two epochs and in a million, repaired in 500,000 pieces while
  either side committed or compacted. Each transfer took about half a second or less.

### Gaps for the owner to decide
README.md or NOTES.md names each of these, so none counts as a bug. Each was seen, and could hurt a
user. The worst are first, and `1a` is the value a in epoch 1.

1. **Values are never compared, and a repair now commits them.** Repairing `1a 1x` from `1a 1b 1c`
   with a mark of 3 succeeds, and leaves `1a 1x 1c`, all committed. No later repair notices. It
   takes two leaders in one epoch. A value that's damaged in a patch stays in the same way.
2. **Messages have no checksum.** A patch from `1a 1b 1c` whose mark is changed from 1 to 3 is
   applied, and the follower then refuses a rightful leader, `1a 2z`, for good. Damage to several
   fields of a plan also cut a shared, uncommitted entry, though no single digit did.
3. **A deposed leader can cut a newer one's entries.** `1a 3c 3d` with a mark of 1, repaired from
   `1a 2b`, loses `3c 3d`, which are handed back. Likewise `1a` cuts `1a 1b 1c` back to `1a`.
4. **`prepare` counts a snapshot as installed.** If it never arrives, the next plan is only a
   catch-up, and the follower goes on without that state.
5. **A `BareTransfer` trusts the caller's tag.** With one tag for `AAAAAAAA` and its replacement
   `BBBBBBBB`, it says to install `AAAABBBB`.
6. **A transfer that's saved before its log can say it's finished too soon.** Read back beside the
   old log `1a 1x`, a finished transfer still says `is_finished()`. Saving the log first is safe.
7. **A seeded state can miss a follower without warning.** A follower that already has `1a` gets no
   snapshot from a leader that ran `compact(1, "backup")`. Nor does an empty follower get a state
   that an earlier version saved at offset 0. Both repairs succeed.
8. **A leader that keeps compacting starves a slow follower,** even if it keeps every entry from
   then on. With a new snapshot before each third piece, 100 transfers in a row were `:stale`.
9. **A negative offset panics,** as in `log.get(log.summary.end() - 1)` on an empty log.

Two more gaps were tried, and did no lasting harm. A piece's mark isn't remembered, which only
leaves the follower's lower. A log that's swapped for an unrelated one during a transfer takes
entries until the last piece is refused, but commits none.
