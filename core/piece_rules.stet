// What one piece of a transfer does to a Replica. These are the terms of the claims on its
// `receive`, and no code uses them.

import ./plan { Plan }
import ./replica { Entry, Replica }
import ./request { EntriesPart, SnapshotPart }
import ./summary { Summary }

// The plan is for this log, and `abandoned` is all of the log's entries from the fork on.
pub spec fn are_cut_by<T: Owned + Copy>(
  abandoned: [Entry<T>],
  plan: Plan,
  log: Replica<T>,
) -> Bool {
  plan.fits(log.summary)
    and identical(abandoned, log.entries.items()[plan.fork.shared - log.summary.retained_from..])
}

// The log is just a snapshot of these bytes, which has its full size, and the plan's epochs.
pub spec fn has_installed<T: Owned + Copy>(
  log: Replica<T>,
  plan: Plan,
  bytes: [u8],
  part: SnapshotPart,
) -> Bool {
  log.snapshot == bytes
    and log.snapshot.size == part.id.size
    and log.entries.is_empty()
    and plan.has_prefix(log.summary.history)
}

// The part's entries come after one of the plan's, and have the plan's epochs.
pub spec fn follows_plan(before: Summary, after: Summary, plan: Plan, part: EntriesPart) -> Bool {
  part.start <= before.end()
    and part.end <= plan.leader_end
    and before.epoch_at(part.start - 1) == plan.epoch_at(part.start - 1)
    and every offset in 0..part.end {
      after.epoch_at(offset)
        == if offset < part.start { before.epoch_at(offset) } else { plan.epoch_at(offset) }
    }
}

// The log has the entries that it had before the part's start, and then just those that were sent.
pub spec fn has_appended<T: Owned + Copy>(
  before: Replica<T>,
  after: Replica<T>,
  sent: [Entry<T>],
  part: EntriesPart,
) -> Bool {
  after.summary.end() == part.end
    and after.summary.retained_from == before.summary.retained_from
    and every offset in after.summary.retained_from..part.end {
      identical(
        after.get(offset),
        if offset < part.start { before.get(offset) } else { sent.get(offset - part.start) },
      )
    }
}
