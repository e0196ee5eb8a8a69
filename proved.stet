// Claims that span several calls, with a part for each subject. This module is only here for its
// proofs, and the package's users can't import it. REFERENCE.md names the proof of each rule.

part proved/atomic_writes, proved/own_storage, proved/patches, proved/seeding, proved/transfers

import ./core/fork { agree_at, are_related }
import ./core/rules
import ./core/search { find_fork }
import ./core/summary { keeps_committed }
import ./diverged {
  Action, BarePiece, BareTransfer, Entry, Fork, Limit, Offset, OutOfRange, Patch, Piece, Plan,
  Refusal, Repair, Replica, Request, SnapshotId, Summary, Transfer,
}
