// A server returns after a failover, holding entries that the new leader never saw.

import diverged { Fork, Replica, Search, Summary }

// It led in epoch 1 and again in epoch 3, and was cut off both times.
fn returning_server() -> Replica<Text> {
  var log = Replica<Text>.new()
  for value in ["a=1", "b=2", "c=3"] { log.append(1, value) }
  log.append(3, "a=9")
  log.commit(2)
  log
}

fn new_leader() -> Replica<Text> {
  var log = Replica<Text>.new()
  for value in ["a=1", "b=2"] { log.append(1, value) }
  log.append(2, "b=5")
  for value in ["d=6", "e=7"] { log.append(4, value) }
  log.commit(4)
  log
}

fn describe(log: Replica<Text>) -> Text {
  entries = log.entries.map(entry => "[{entry.epoch}: {entry.value}]").join(" ")
  if log.snapshot.is_empty() { entries } else { "({log.snapshot.utf8_lossy()}) {entries}" }
}

// In a real cluster, each question and each answer would cross the network.
fn find_fork(follower: Summary, leader: Summary) -> Fork {
  var search = Search.new(follower)
  loop {
    match search.progress() {
      :ask(question) => {
        answer = question.answer(leader)
        run = question.run
        Console.print(
          "  asks       epoch {run.epoch} at {run.start}..{run.end}? The leader has {answer.shared_end - run.start} of those."
        )
        search.receive(answer)
      }
      :found(fork) => return fork
    }
  }
}

fn show_repair(title: Str, take follower: Replica<Text>, leader: Replica<Text>) {
  Console.print(title)
  Console.print("  leader     {describe(leader)}")
  Console.print("  follower   {describe(follower)}")

  fork = find_fork(follower.summary, leader.summary)
  repair = follower.apply(leader.patch_for(fork)) catch refusal {
    Console.print("  refused    {refusal}")
    return
  }

  Console.print("  plan       {repair.plan.steps().map(step => "{step}").join(", ")}")
  Console.print("  abandoned  {repair.abandoned.map(entry => entry.value).join(", ")}")
  Console.print("  repaired   {describe(follower)}")
}

fn main() {
  var leader = new_leader()
  show_repair("The leader still has its entries", returning_server(), leader)

  leader.compact(4, "a=1 b=5 d=6")
  show_repair("\nThe leader has compacted past the fork", returning_server(), leader)

  var follower = returning_server()
  follower.commit(3)
  show_repair("\nThe follower has committed an entry that the leader lacks", follower, leader)
}
