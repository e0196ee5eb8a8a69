# Notes

## Open questions
None.

## Rules that must always hold
They are about related logs, as README.md defines them: two logs with the same epoch at the same
offset are the same up to there.

1. After a repair, the follower's log matches the leader's.
2. No entry that the two shared is cut, unless a snapshot replaces it.
3. A committed entry is never discarded. Such a plan is refused, and a refusal changes nothing.
4. A snapshot is chosen only when the follower needs an entry that the leader no longer retains.
5. Every entry that the follower loses and the leader never had is handed back, and no other.
6. The exchange is short, and finds exactly the shared prefix, however much either log has
   compacted.
7. A late or repeated message never makes a repair cut in the wrong place, and is never reported as
   unrelated logs.

These hold for any logs:

8. No message, however damaged, takes back a commit or changes a committed entry.
9. A log, a fork, a plan, a patch, a request, a piece or a transfer whose offsets, sizes or epochs
   contradict each other can't be read.
10. A repair with undamaged messages never reports success while the follower's epochs differ from
    those that the leader had when it planned, on one server or two.
11. Two servers refuse every repair that `repair_from` or `plan_repair` refuses, with the same
    refusal, and nothing changes. If the logs are unrelated and a committed entry would also be cut,
    either refusal will do.
12. `abandoned_by` and `check` refuse whatever `apply` and `prepare` would.
13. The leader keeps no state for a repair. A message may grow with the number of epochs, but not
    with the number of shared entries. A request or a piece grows with neither.
14. No call stores a state at offset 0. Compacting there is refused, and changes nothing.

And for the package itself:

15. A program can import it and be released, whatever the type of its entries, even under
    `must not panic`.
16. Logs and summaries that an earlier version saved still open, even with a state at offset 0.

And for a transfer, between related logs:

17. Wherever it stops, whatever was lost, late or repeated, the follower has its old log or a prefix
    of the one that the leader planned from, and all of that one once it's finished.
18. A follower never installs part of a snapshot, or a mix of two.
19. The follower's log is untouched until the whole snapshot has come, or, if there's none, the
    first entries, though its commit mark may rise. The abandoned entries are handed back then, once.
20. Appends, commits and compactions on the leader don't disturb it while the leader has what's
    still needed, and nor do the follower's commits and compactions of what it keeps.
21. Its whole time is linear in the data and the plan, even if either side compacts after every
    piece.

And for the commit mark, with any logs:

22. After a whole patch, the follower's mark is the higher of its old one and the plan's. After a
    finished transfer, it's at least that.
23. A mark never goes back, and a repair never raises it above every mark that the follower was sent.
24. A repair only commits entries that have the plan's epochs, so never one that it has yet to cut.
25. A message that's refused or ignored passes no mark on, and nor does a plan that's only checked or
    looked at.

And for saving, compacting and the size of a piece:

26. A follower that saves as README.md says has, after a crash at any point, every entry and the
    snapshot that its saved summary says it has.
27. Compacting takes time in proportion to the entries dropped and the snapshots stored, however
    many entries are kept.
28. Dropped entries don't pile up in memory, can't be read, aren't saved, and don't make equal logs
    differ.
29. No piece exceeds the follower's limit or the leader's.

## Other rules
- `commit` ignores an earlier mark, and one past the log's end is an error.
- Only committed entries can be compacted, and a snapshot can't be older than the one before it.
- A refused compaction names the offsets that are allowed, the lowest of which is at least 1. If
  nothing is committed yet, its text says that instead.
- A transfer doesn't remember a piece's mark. If that was past the follower's entries, a later piece
  with a lower mark doesn't make up the difference.
- If the follower's log is swapped for an unrelated one during a transfer, a piece may be taken before
  the transfer is refused. It leaves the mark alone if it would commit an entry that the plan lacks.
- A follower that's ahead of the leader is cut back to the leader's end, even if nothing conflicts.
- Shared entries that a snapshot replaces aren't reported as abandoned.
- An answer to any question but the current one is ignored.
- A leader refuses a request as soon as it lacks the plan's last entry, even if it has the next
  piece.
- A snapshot that's replaced at the same offset before its first piece is sent, or by the same
  bytes, doesn't make a transfer stale.
- A piece that starts in the right place is taken whichever request it answers, even one with other
  limits. If it runs past the plan's end, it's refused as stale.
- A piece that doesn't start in the right place is ignored even if the transfer is stale or
  finished.
- A refused piece leaves the transfer as it was, so the right piece can still follow it.
