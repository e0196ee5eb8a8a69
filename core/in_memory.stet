// Takes a transfer's actions on a Replica's snapshot and entries. These functions get the fields
// and not the Replica, whose summary is ahead of them until they return.

import ./action { Action, appends, are_in_order, installs, stores, truncates }
import ./deques
import ./plan { Plan }

// `stored` collects the bytes of the snapshot that's coming, and `sent` is those of the piece.
pub fn update_snapshot(
  edit snapshot: List<u8>,
  edit stored: List<u8>,
  actions: [Action],
  sent: [u8],
) {
  claim if are_in_order(actions) {
    (snapshot[..], stored[..]) == bytes_after(actions, old snapshot, old stored, sent)
  }

  for action in actions {
    match action {
      :store_bytes(_, _) => stored.extend(sent)
      :install_snapshot(_) => snapshot = replace(edit stored, [])
      :truncate(_, _) | :append(_, _) => {}
    }
  }
}

// Returns the entries that were truncated. `sent` is the piece's entries.
pub fn update_entries<T: Owned + Copy>(
  edit entries: Deque<T>,
  plan: Plan,
  actions: [Action],
  sent: [T],
) -> List<T> {
  claim if are_in_order(actions) { has_taken(actions, plan, sent, old entries, entries, result) }

  var abandoned = List<T>()
  for at, action in actions {
    invariant if are_in_order(actions) {
      has_taken(actions[..at], plan, sent, old entries, entries, abandoned)
    }

    match action {
      // The count comes from the plan, for the reason that's given at the top of replica.stet.
      :truncate(_, _) => abandoned = deques.take_last(edit entries, plan.abandoned_count())
      :install_snapshot(_) => entries.clear()
      :append(_, _) => deques.extend(edit entries, sent)
      :store_bytes(_, _) => {}
    }
  }

  abandoned
}

// The snapshot and the stored bytes after these actions.
spec fn bytes_after(actions: [Action], snapshot: [u8], stored: [u8], sent: [u8]) -> ([u8], [u8]) {
  collected = if stores(actions) { stored + sent } else { stored }
  if installs(actions) { (collected, []) } else { (snapshot, collected) }
}

// These actions turn the entries `before` into those `after`, and truncate the `abandoned` ones.
spec fn has_taken<T: Owned + Copy>(
  actions: [Action],
  plan: Plan,
  sent: [T],
  before: Deque<T>,
  after: Deque<T>,
  abandoned: [T],
) -> Bool {
  if not (truncates(actions) or installs(actions) or appends(actions)) {
    return identical(after, before) and abandoned.is_empty()
  }

  cut_at = if truncates(actions) {
    max(before.size - plan.abandoned_count(), 0)
  } else {
    before.size
  }

  kept = before.items()[..if installs(actions) { 0 } else { cut_at }]
  identical(abandoned, before.items()[cut_at..])
    and identical(after.items(), if appends(actions) { kept + sent } else { kept })
}
