// Finds the last point at which two replicated logs agree, and plans the truncation, catch-up or
// snapshot that repairs the follower.

pub module

// Most arguments come from another server, which mustn't be able to crash this one.
must not panic

import ./core/fork
import ./core/history
import ./core/plan
import ./core/replica
import ./core/search
import ./core/summary

pub type Epoch = history.Epoch
pub type Offset = history.Offset
pub type Run = history.Run
pub type History = history.History
pub type AppendError = history.AppendError

pub type Summary = summary.Summary
pub type OutOfRange = summary.OutOfRange

pub type Search = search.Search
pub type Progress = search.Progress
pub type Question = search.Question
pub type Answer = search.Answer
pub type Fork = fork.Fork

pub type Plan = plan.Plan
pub type Step = plan.Step
pub type Refusal = plan.Refusal

pub type Replica<T> = replica.Replica<T>
pub type Entry<T> = replica.Entry<T>
pub type Patch<T> = replica.Patch<T>
pub type Repair<T> = replica.Repair<T>

// Runs the exchange and makes the plan, for a caller that has both summaries.
pub fn plan_repair(follower: Summary, leader: Summary) -> Plan fails Refusal {
  Plan.new(leader, search.find_fork(follower, leader))
}
