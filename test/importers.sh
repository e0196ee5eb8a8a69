#!/bin/sh
# Adds the package to a program of its own, and releases that. A release proves the guards in generic
# code again for the importer's types, which nothing inside this project does.

set -eu
package=$PWD
program=$(mktemp -d)
trap 'rm -rf "$program"' EXIT

cd "$program"
stet new . tool empty > /dev/null
stet add "$package" logs/diverged > /dev/null

# Releases the program on standard input, and runs it.
release_and_run() {
  cat > src/main.stet
  stet accept > /dev/null
  stet release >&2
  out/main
}

# The nth example on a page, and the output that's shown below it.
example() { awk -v n="$1" '/^```/ { inside = /stet/ && ++seen == n; next } inside' "$2"; }
shown() {
  awk -v n="$1" '/^```stet/ { seen++ } /^```/ { inside = !inside }
    seen == n && !inside && sub(/^    /, "")' "$2"
}

for page in "$package/README.md" "$package/REFERENCE.md"; do
  count=$(grep -c '^```stet' "$page")  # This fails if there's no example.
  for n in $(seq "$count"); do
    example "$n" "$page" | release_and_run > printed
    shown "$n" "$page" | diff - printed
  done
done

# A program that calls every generic function, with a type of its own.
every_call() {
  cat <<'STET'
import bytes { Bytes }
import json { Json }
import logs/diverged { Patch, Piece, Replica, Transfer, plan_repair }

data Command { key: Text }

Command is Json, Bytes

fn main() {
  var follower = Replica<Command>.new(), leader = Replica<Command>.new()
  follower.append(1, Command { key: "lost" })
  for key in ["compacted", "sent"] { leader.append(2, Command { key }) }
  leader.commit(1)
  leader.compact(1, "state")

  plan = plan_repair(follower.summary, leader.summary)
  for entry in follower.abandoned_by(plan) { Console.print(entry.value.key) }
  message = bytes.encode(leader.patch_for(plan.fork))
  _ = follower.apply(bytes.try_decode<Patch<Command>>(message) else return)

  var restored = json.decode<Replica<Command>>(json.encode(follower))
  _ = restored.repair_from(leader)
  if restored.get(1) is some(entry) { Console.print(entry.value.key) }

  var empty = Replica<Command>.new()
  (started, _) = empty.start_transfer(plan_repair(empty.summary, leader.summary))
  var transfer = json.decode<Transfer>(json.encode(started))
  for _ in 0..2 {
    reply = bytes.encode(leader.piece_for(transfer.request(9, 9) else return))
    piece = bytes.try_decode<Piece<Command>>(reply) else return
    _ = empty.receive(edit transfer, piece)
    Console.print("{piece.range()}")
  }
}
STET
}

# A server may ask for proof that nothing it calls can panic or hang.
for demands in '' 'must not panic\nmust terminate\n\n'; do
  { printf "$demands"; every_call; } | release_and_run > printed
  printf 'lost\nsent\n(0, 5)\n(1, 2)\n' | diff - printed
done
