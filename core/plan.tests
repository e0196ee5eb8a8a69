import /tests/helpers/samples { summary_of }
import ./search { Search }

// Unlike `plan_repair`, this leaves it to the follower to compare the epochs before the fork.
fn plan_for(follower: Summary, leader: Summary) -> Plan {
  Plan.new(leader, find_fork(follower, leader))
}

fn steps_for(follower: [Epoch], leader: [Epoch], compacted: Offset = 0) -> List<Step> {
  plan_for(summary_of(follower), summary_of(leader, compacted: compacted)).steps()
}

test "a plan has only the steps that are needed" {
  expect steps_for([], []) == [] and steps_for([1, 2], [1, 2]) == []
  expect steps_for([1], [1, 1, 2]) == [:catch_up(1, 3)]
  expect steps_for([1, 1, 2], [1]) == [:truncate(1, 3)]
  expect steps_for([1, 2, 2], [1, 3]) == [:truncate(1, 3), :catch_up(1, 2)]
}

test "no snapshot is needed if the leader has compacted just up to the fork" {
  expect steps_for([1, 1, 2], [1, 1, 3], compacted: 2) == [:truncate(2, 3), :catch_up(2, 3)]
  expect steps_for([1, 1, 2], [1, 1], compacted: 2) == [:truncate(2, 3)]
  expect steps_for([1, 1], [1, 1], compacted: 2) == []
}

test "a snapshot is needed if the leader has compacted one entry more" {
  expect steps_for([], [1], compacted: 1) == [:install_snapshot(1)]
  expect steps_for([1, 1, 2], [1, 1, 3, 3], compacted: 3)
    == [:truncate(2, 3), :install_snapshot(3), :catch_up(3, 4)]
}

test "entries that are kept behind a snapshot are used in its place" {
  var leader = summary_of([1, 1, 1, 1, 1], committed: 4)
  leader.compact(4, keep: 2)
  expect plan_for(summary_of([1, 1]), leader).steps() == [:catch_up(2, 5)]
  expect plan_for(summary_of([1]), leader).steps() == [:install_snapshot(4), :catch_up(4, 5)]
}

test "neither a truncation nor a snapshot may discard a committed entry" {
  follower = summary_of([1, 2, 2], committed: 2, compacted: each(0..=2))
  leader = summary_of([1, 3, 3, 3], compacted: each(0..=4))
  expect plan_for(follower, leader) fails :would_discard_committed(1, 2)
}

test "an entry that's committed after the plan was made is safe too" {
  var follower = summary_of([1, 2])
  plan = plan_for(follower, summary_of([1, 3]))
  follower.commit(2)
  expect plan.prepare(edit follower) fails :would_discard_committed(1, 2)
  expect follower == summary_of([1, 2], committed: 2)
}

test "a plan doesn't fit a log that has changed, even to one of the same length" {
  plan = plan_for(summary_of([1, 2, 2]), summary_of([1, 3]))
  expect plan.check(summary_of([1, 2, 2, 2])) fails :stale
  expect plan.check(summary_of([1, 2, 4])) fails :stale
  expect plan.check(summary_of([])) fails :stale
}

test "a new leader refuses a fork that rests on the old one's answer" {
  follower = summary_of([1, 2])
  new_leader = summary_of([1, 2, 4])
  var search = Search.new(follower)
  for leader in [summary_of([1, 3]), new_leader] {
    if search.progress() is :ask(question) { search.receive(question.answer(leader)) }
  }

  :found(fork) = search.progress() else panic("two runs take two questions")
  expect Plan.new(new_leader, fork) fails :stale
}

test "a leader refuses a fork that's later than its own" {
  fork = find_fork(summary_of([1, 2]), summary_of([1, 2]))
  expect Plan.new(summary_of([1, 3]), fork) fails :stale
  expect Plan.new(summary_of([1]), fork) fails :stale
}

test "logs that disagree on where their last shared epoch begins are refused" {
  expect plan_for(summary_of([1, 1, 2]), summary_of([1, 2, 2])) fails :unrelated_logs(2)
}

test "a snapshot from an unrelated log is refused, though the fork can't show it" {
  var follower = summary_of([1, 1, 3], committed: 3)
  plan = plan_for(follower, summary_of([1, 2, 3, 3], compacted: 4))
  expect plan.prepare(edit follower) fails :unrelated_logs(3)
  expect follower == summary_of([1, 1, 3], committed: 3)
}

test "after the plan is prepared, appends bring the summary level with the leader's" {
  var follower = summary_of([1, 1, 2, 2], committed: 1)
  leader = summary_of([1, 1, 1, 3, 5], compacted: each(0..=5))
  plan_for(follower, leader).prepare(edit follower)
  while leader.epoch_at(follower.end()) is some(epoch) { follower.append(epoch) }
  expect follower.history == leader.history
}

test "a plan has the epoch of each of the leader's entries" {
  leader = summary_of([1, 1, 1, 3, 5], compacted: each(0..=5))
  plan = plan_for(summary_of([1, 1, 2]), leader)
  for offset in -1..=5 { expect plan.epoch_at(offset) == leader.epoch_at(offset) }
}

test "a plan has the leader's commit mark, even if the follower's is higher" {
  mark = each(0..=4)
  plan = plan_for(summary_of([1, 1], committed: 2), summary_of([1, 1, 2, 2], committed: mark))
  expect plan.leader_committed == mark
}

test "a refusal is shown in words" {
  expect "{Refusal.stale}" == "a log has changed since the search began"
  expect "{Refusal.unrelated_logs(2)}" == "the logs disagree on what comes before epoch 2"
  expect "{Refusal.would_discard_committed(1, 3)}" == "the leader lacks committed entries 1..3"
}
