import ./history { Epoch }
import /tests/helpers/samples { summary_of }

fn shared_by(follower: [Epoch], leader: [Epoch]) -> Offset {
  find_fork(summary_of(follower), summary_of(leader)).shared
}

test "the six followers in figure 7 of the Raft paper" {
  leader: List<Epoch> = [1, 1, 1, 4, 4, 5, 5, 6, 6, 6]
  expect shared_by([1, 1, 1, 4, 4, 5, 5, 6, 6], leader) == 9
  expect shared_by([1, 1, 1, 4], leader) == 4
  expect shared_by([1, 1, 1, 4, 4, 5, 5, 6, 6, 6, 6], leader) == 10
  expect shared_by([1, 1, 1, 4, 4, 5, 5, 6, 6, 6, 7, 7], leader) == 10
  expect shared_by([1, 1, 1, 4, 4, 4, 4], leader) == 5
  expect shared_by([1, 1, 1, 2, 2, 2, 3, 3, 3, 3, 3], leader) == 3
}

test "logs may share nothing" {
  expect shared_by([], []) == 0 and shared_by([], [1]) == 0
  expect shared_by([1], []) == 0 and shared_by([1], [2]) == 0
}

test "two servers that took turns to lead, and never heard each other" {
  expect shared_by([1, 2, 4, 6, 8], [1, 3, 5, 7, 9]) == 1
}

test "the fork is found among entries that both logs have compacted" {
  follower = summary_of([1, 1, 2, 2], compacted: each(0..=4))
  leader = summary_of([1, 1, 2, 3, 3], compacted: each(0..=5))
  expect find_fork(follower, leader).shared == 3
}

test "a late answer about a run that has since grown is ignored" {
  late = Question { run: Run { epoch: 1, start: 0, end: 1 } }.answer(summary_of([1]))
  var search = Search.new(summary_of([1, 1, 1]))
  search.receive(late)
  expect search.progress() == :ask(Question { run: Run { epoch: 1, start: 0, end: 3 } })
}

test "answers that arrive again change nothing" {
  leader = summary_of([1, 3, 5, 7, 9])
  var search = Search.new(summary_of([1, 2, 4, 6, 8])), answers = List<Answer>()
  while search.progress() is :ask(question) {
    answers.push(question.answer(leader))
    for answer in answers + answers { search.receive(answer) }
  }

  expect search.progress() is :found(fork) and fork.shared == 1
}

fn with_epochs(count: Size) -> Summary {
  var log = Summary.new()
  for epoch in 0..count { log.append(Epoch(epoch), 1000) }
  log
}

// Counts the questions, when the leader never saw the last `unseen` of the follower's epochs.
fn count_questions(epochs: Size, unseen: Size) -> Int {
  leader = with_epochs(epochs - unseen)
  var search = Search.new(with_epochs(epochs)), count = 0
  while search.progress() is :ask(question) {
    search.receive(question.answer(leader))
    count += 1
  }

  expect search.progress() is :found(fork) and fork.shared == leader.end()
  count
}

test "one question is enough if the leader saw the follower's last epoch" {
  expect count_questions(each(1, 2, 10_000), 0) == 1
}

test "there are at most two questions for each binary digit in the number of unseen epochs" {
  for epochs in 1..=70 {
    for unseen in 1..=epochs {
      expect count_questions(epochs, unseen) <= 2 * unseen.to_radix(2, 1).size
    }
  }

  expect count_questions(10_000, 1) == 2
  expect count_questions(10_000, 1023) <= 20
}

// What the leader has after the entries that it shares.
type Tail = nothing | more_of_the_run | earlier_epoch | later_epochs

test "the bound holds wherever the fork is, and whatever the leader has after it" {
  tail = each(Tail.all)
  for epochs in 1..=40 {
    var follower = Summary.new()
    for n in 1..=epochs { follower.append(Epoch(2 * n), 3) }

    for shared in 0..=follower.end() {
      var leader = copy follower
      leader.truncate(shared)
      last = leader.history.last_epoch() else 0
      match tail {
        :nothing => {}
        :more_of_the_run => if shared % 3 == 0 { leader.append(last, 200) }
        :earlier_epoch => leader.append(last + 1, 200)
        :later_epochs => for epoch in 100..300 { leader.append(Epoch(epoch)) }
      }

      leader.commit(leader.end())
      if leader.end() >= 2 { leader.compact(leader.end() / 2) }

      var search = Search.new(follower), count = 0
      while search.progress() is :ask(question) {
        search.receive(question.answer(leader))
        count += 1
      }

      unseen = epochs - shared.ceil_div(3)
      expect search.progress() is :found(fork) and fork.shared == shared
      expect count <= if unseen == 0 { 1 } else { 2 * unseen.to_radix(2, 1).size }
    }
  }
}

test "the proved bound is reached, so it can't be lowered" {
  (unseen, questions) = each((0, 1), (1, 2), (2, 4), (4, 6), (512, 20))
  expect questions_asked(with_epochs(10_000), with_epochs(10_000 - unseen)) == questions
}
