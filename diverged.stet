// Finds the last point at which two replicated logs agree, and plans the truncation, catch-up or
// snapshot that repairs the follower.

pub module

// Most arguments come from another server, which mustn't be able to crash this one.
must not panic

import ./core/action
import ./core/bare_transfer
import ./core/fork
import ./core/history
import ./core/plan
import ./core/replica
import ./core/request
import ./core/rules
import ./core/search
import ./core/summary

pub type Epoch = history.Epoch
pub type Offset = history.Offset
pub type Run = history.Run
pub type History = history.History
pub type AppendError = history.AppendError

pub type Summary = summary.Summary
pub type OutOfRange = summary.OutOfRange

pub type Search = search.Search
pub type Progress = search.Progress
pub type Question = search.Question
pub type Answer = search.Answer
pub type Fork = fork.Fork

pub type Plan = plan.Plan
pub type Step = plan.Step
pub type Refusal = plan.Refusal

pub type Replica<T> = replica.Replica<T>
pub type Entry<T> = replica.Entry<T>
pub type Patch<T> = replica.Patch<T>
pub type Repair<T> = replica.Repair<T>

pub type Limit = request.Limit
pub type Request = request.Request
pub type Transfer = replica.Transfer
pub type Piece<T> = replica.Piece<T>

pub type BareTransfer = bare_transfer.BareTransfer
pub type Action = action.Action
pub type BarePiece = request.BarePiece
pub type SnapshotId = request.SnapshotId
pub type SnapshotPart = request.SnapshotPart
pub type EntriesPart = request.EntriesPart

// Runs the exchange and makes the plan, for a caller that has both summaries.
pub fn plan_repair(follower: Summary, leader: Summary) -> Plan fails Refusal {
  spec is_one_cluster = fork.are_related(follower.history, leader.history)

  // It's refused just when it would discard a committed entry, and otherwise `prepare` accepts it.
  claim if is_one_cluster {
    if rules.share_up_to(follower, leader, follower.committed) {
      succeeds and result.fits(follower)
    } else {
      fails :would_discard_committed(_, _)
    }
  }

  // For any logs at all, a plan can be carried out, and leaves nothing that the leader lacks.
  claim if succeeds {
    result.fits(follower)
      and rules.can_be_taken(result.steps(), follower, leader)
      and rules.cut_all_the_unshared(result.steps(), follower, leader)
  }

  claim if is_one_cluster and succeeds {
    rules.cut_just_the_unshared(result.steps(), follower, leader)
      and rules.use_snapshot_just_if_needed(result.steps(), follower, leader)
  }

  Plan.new(leader, plan.find_checked_fork(follower, leader))
}
