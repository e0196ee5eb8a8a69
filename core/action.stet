// What a transfer tells a follower's storage to do.

import ./history { Offset }

// What the follower has to do to its storage. The summary records all of a call's actions at once,
// so apart from `store_bytes`, they have to be saved in one atomic write with it.
pub type Action =
  // Keep the piece's bytes apart from the log, as start..end of the snapshot that's coming. Drop
  // any that were stored from `start` on, as they may have been before a restart.
  | store_bytes(start: Offset, end: Offset)
  // Drop the abandoned entries, which are all those from `start` on.
  | truncate(start: Offset, end: Offset)
  // Replace the whole log with the stored bytes, which are the snapshot of the entries before
  // `end`.
  | install_snapshot(end: Offset)
  // Append the piece's entries.
  | append(start: Offset, end: Offset)

Action is Shown {
  fn text(self) -> Text {
    match self {
      :store_bytes(start, end) => "store bytes {start}..{end}"
      :truncate(start, end) => "truncate {start}..{end}"
      :install_snapshot(end) => "install a snapshot of 0..{end}"
      :append(start, end) => "append {start}..{end}"
    }
  }
}

// Whether a call's actions include one of that kind.
pub spec fn stores(actions: [Action]) -> Bool { actions.any(one => one is :store_bytes(_, _)) }
pub spec fn truncates(actions: [Action]) -> Bool { actions.any(one => one is :truncate(_, _)) }
pub spec fn installs(actions: [Action]) -> Bool { actions.any(one => one is :install_snapshot(_)) }
pub spec fn appends(actions: [Action]) -> Bool { actions.any(one => one is :append(_, _)) }

// The actions are in the order of Action's cases, and none comes twice.
pub spec fn are_in_order(actions: [Action]) -> Bool {
  every j in 0..actions.size {
    every i in 0..j { rank(actions[i]) < rank(actions[j]) }
  }
}

spec fn rank(action: Action) -> Int {
  match action {
    :store_bytes(_, _) => 0
    :truncate(_, _) => 1
    :install_snapshot(_) => 2
    :append(_, _) => 3
  }
}
