// Proves that a state which a leader starts from reaches its followers.

part of proved

// If a leader accepts a state, and keeps none of its entries, a new follower gets that state.
pub fn seed_follower(take leader: Replica<Text>, end: Offset, state: [u8]) -> Replica<Text> {
  claim if succeeds { result.snapshot == state } else { fails OutOfRange }

  leader.compact(end, state)
  var follower = Replica<Text>.new()
  _ = follower.repair_from(leader)
  follower
}
