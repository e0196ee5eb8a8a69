# Notes

## Open questions
None.

## Rules that must always hold
Each rule about logs says whether it needs them to be *related*, which means that two logs with the
same epoch at the same offset are the same up to there.

### Finding the fork and repairing
- **Related logs:** The exchange is short, and finds exactly the shared prefix, however much either
  log has compacted.
- **Related logs:** After a repair, the follower's log matches the leader's. **Any logs:** A repair
  with undamaged messages never reports success while the follower's epochs differ from those that
  the leader had when it planned, on one server or two.
- **Related logs:** No entry that the two shared is cut, unless a snapshot replaces it. Every entry
  that the follower loses and the leader never had is handed back, and no other.
- **Related logs:** A snapshot is chosen only when the follower needs an entry that the leader no
  longer retains.

### Refusals
- **Any logs:** No message, however damaged, takes back a commit or changes a committed entry.
  **Related logs:** A plan that would discard one is refused, and a refusal changes nothing.
- **Any logs:** Every way to make a repair refuses alike. `abandoned_by` and `check` refuse whatever
  `apply` and `prepare` would. Two servers refuse whatever `repair_from` or `plan_repair` would,
  with the same refusal, and nothing changes. If the logs are unrelated and a committed entry would
  also be cut, two servers may give either refusal.

### Messages
- **Related logs:** A late or repeated message never makes a repair cut in the wrong place, and is
  never reported as unrelated logs.
- **Any logs:** A log, a fork, a plan, a patch, a request, a piece or a transfer whose offsets,
  sizes or epochs contradict each other can't be read.
- **Any logs:** The leader keeps no state for a repair.
- **Any logs:** A message may grow with the number of epochs, but not with the number of shared
  entries. A request or a piece grows with neither, and no piece exceeds the follower's limit or the
  leader's.

### Transfers
- **Related logs:** Wherever a transfer stops, whatever was lost, late or repeated, the follower has
  its old log or a prefix of the one that the leader planned from, and all of that one once it's
  finished.
- **Related logs:** The follower's log is untouched until the whole snapshot has come, or, if
  there's none, the first entries, though its commit mark may rise. The abandoned entries are handed
  back then, once. It never installs part of a snapshot, or a mix of two.
- **Related logs:** Appends, commits and compactions on the leader don't disturb a transfer while
  the leader has what's still needed, and nor do the follower's commits and compactions of what it
  keeps.
- **Related logs:** A transfer's whole time is linear in the data and the plan, even if either side
  compacts after every piece.

### The commit mark
- **Any logs:** A mark never goes back, and a repair never raises it above every mark that the
  follower was sent. After a whole patch, it's the higher of the old one and the plan's. After a
  finished transfer, it's at least that.
- **Any logs:** A repair only commits entries that have the plan's epochs, so never one that it has
  yet to cut.
- **Any logs:** A message that's refused or ignored passes no mark on, and nor does a plan that's
  only checked or looked at.

### Compacting
- **Any logs:** No call stores a state at offset 0. Compacting there is refused, and changes
  nothing.
- **Any logs:** Compacting takes time in proportion to the entries dropped and the snapshots stored,
  however many entries are kept. The dropped entries don't pile up in memory, can't be read, aren't
  saved, and don't make equal logs differ.

### Saving
- **Any logs:** A follower that saves as README.md says has, after a crash at any point, every entry
  and the snapshot that its saved summary says it has.
- **Any logs:** Logs and summaries that an earlier version saved still open, even with a state at
  offset 0.

### Importing the package
- A program can import it and be released, whatever the type of its entries, even under
  `must not panic`.

## Other rules

### Finding the fork and repairing
- An answer to any question but the current one is ignored.
- A follower that's ahead of the leader is cut back to the leader's end, even if nothing conflicts.

### Transfers
- A leader refuses a request as soon as it lacks the plan's last entry, even if it has the next
  piece.
- A snapshot that's replaced at the same offset before its first piece is sent, or by the same
  bytes, doesn't make a transfer stale.
- A piece that starts in the right place is taken whichever request it answers, even one with other
  limits, but it's refused as stale if it runs past the plan's end. A piece that starts anywhere
  else is ignored even if the transfer is stale or finished.
- A refused piece leaves the transfer as it was, so the right piece can still follow it.
- If the follower's log is swapped for an unrelated one during a transfer, a piece may be taken
  before the transfer is refused. It leaves the mark alone if it would commit an entry that the plan
  lacks.

### The commit mark
- `commit` ignores an earlier mark, and one past the log's end is an error.
- A transfer doesn't remember a piece's mark. If that was past the follower's entries, a later piece
  with a lower mark doesn't make up the difference.

### Compacting
- Only committed entries can be compacted, and a snapshot can't be older than the one before it.
- A refused compaction names the offsets that are allowed, the lowest of which is at least 1. If
  nothing is committed yet, its text says that instead.
