// Passes messages between a follower and a leader.

import bytes { Bytes }
import diverged { Fork, Patch, Piece, Plan, Replica, Search, Summary, Transfer, plan_repair }
import json { Json }

// The message as it's read at the other end, here after a trip through each format.
pub fn sent<T: Json + Bytes<bytes.Anywhere> + Owned>(message: T) -> T {
  read = bytes.try_decode<T>(bytes.encode(message)) else panic("the bytes can't be read")
  json.try_decode<T>(json.encode(read)) else panic("the JSON can't be read")
}

pub data Exchange { fork: Fork, questions: Int }

pub fn exchange(follower: Summary, leader: Summary) -> Exchange {
  var search = Search.new(follower), questions = 0
  loop {
    match search.progress() {
      :ask(question) => search.receive(sent(sent(question).answer(leader)))
      :found(fork) => return Exchange { fork: sent(fork), questions }
    }

    questions += 1
  }
}

pub fn fetch_plan(follower: Summary, leader: Summary) -> Plan {
  sent(Plan.new(leader, exchange(follower, leader).fork))
}

pub fn fetch_patch(follower: Replica<Text>, leader: Replica<Text>) -> Patch<Text> {
  sent(leader.patch_for(exchange(follower.summary, leader.summary).fork))
}

// Starts a transfer on a copy of the follower, whose own mark stays where it is.
pub fn transfer_for(take follower: Replica<Text>, leader: Replica<Text>) -> Transfer {
  follower.start_transfer(plan_repair(follower.summary, leader.summary)).0
}

pub fn fetch_piece(transfer: Transfer, leader: Replica<Text>) -> Piece<Text> {
  leader.piece_for(transfer.request(max_entries: 2, max_bytes: 4) else panic("it's finished"))
}
