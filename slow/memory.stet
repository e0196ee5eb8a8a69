// Checks that dropped entries don't pile up. A process's memory depends on the machine, so the gate
// doesn't run this. Build it with `stet build`, and run it by hand.

import diverged { Replica }
import unix

fn main() {
  var log = Replica<Text>.new()
  for end in 1..=3_000_000 {
    log.append(1, end.zero_pad(100))
    log.commit(end)
    log.compact(end, "s", keep: 1000)
  }

  :ok(_, _, peak) = Process.resource_usage() else panic("the memory can't be measured")
  Console.print("keeping the last {log.entries.size} took {peak.with_commas()} bytes")
  if peak >= 50_000_000 { panic("dropped entries pile up") }
}
