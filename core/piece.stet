// The pieces that a Replica sends in a transfer.
//
// A snapshot's tag is the SHA-256 of its bytes. Working that out for every piece would be
// quadratic, so the leader only does it for the first and the last. A piece between them could be
// from another snapshot, so the follower checks the whole against the tag before it installs it.

part of replica

// Some of a snapshot's bytes, or some entries.
pub type Piece<T: Owned + Copy> {
  // This isn't for a BareTransfer, which would trust the tag.
  internal readonly bare: BarePiece,
  pub readonly bytes: List<u8>,
  pub readonly entries: List<Entry<T>>,
}
  claim match @bare {
    :snapshot(part) => @bytes.size == part.end - part.start and @entries.size == 0
    :entries(part) => @entries.size == part.end - part.start and @bytes.size == 0
  }
  claim if @bare is :entries(part) {
    every run in part.epochs.runs {
      every i in run.start..run.end { @entries.get(i)?.epoch == run.epoch }
    }
  }

pub Piece<T: Json> is Json
pub Piece<T: Bytes<For>> is Bytes

// The start and the end of the piece's bytes in their snapshot, or of its entries in their log.
pub fn Piece.range(self) -> (Offset, Offset) { @bare.range() }

// The sender's commit mark, as it was when the piece was made. It may be past the plan's end.
pub fn Piece.sender_committed(self) -> Offset { @bare.sender_committed() }

// The leader's reply to a follower's request.
pub fn Replica.piece_for(self, request: Request) -> Piece<T> fails Refusal {
  claim if succeeds and result.bare is :entries(part) {
    every offset in part.start..part.end {
      identical(result.entries.get(offset - part.start), @get(offset))
    }
  }

  claim if succeeds and result.bare is :snapshot(part) {
    part.id.size == @snapshot.size and result.bytes == @snapshot[part.start..part.end]
  }

  bare = request.answer(@summary, identify(@snapshot, request))
  match bare {
    :snapshot(part) => Piece {
      bytes: bytes_between(@snapshot, part.start, part.end),
      entries: [],
      bare,
    }
    :entries(part) => {
      first = @summary.retained_from
      Piece {
        bytes: [],
        entries: deques.slice(@entries, part.start - first, part.end - first),
        bare,
      }
    }
  }
}

// The claims prove that the range is there. Indexing would leave a guard in an importer's program.
fn bytes_between(snapshot: [u8], start: Offset, end: Offset) -> List<u8> {
  proved require start <= end <= snapshot.size

  snapshot.slice(start, end) else []
}

// The leader's snapshot, as far as it has to be identified for this request.
fn identify(snapshot: [u8], request: Request) -> SnapshotId {
  tag: List<u8> = match request.position {
    :entries(_) => []
    :snapshot(_, some(earlier)) if request.limit < snapshot.size - earlier.count => earlier.id.tag
    :snapshot(_, _) => tag_of(snapshot, [])
  }

  SnapshotId { size: snapshot.size, tag }
}

// Fails if this piece ends a snapshot, and the `earlier` bytes and its own don't match the tag.
fn Piece.check_hash(self, earlier: [u8]) fails Refusal {
  :snapshot(part) = @bare else return
  if part.is_last() and tag_of(earlier, @bytes) != part.id.tag { fail :stale }
}

// The tag of the snapshot that has these bytes, and then the rest.
fn tag_of(bytes: [u8], rest: [u8]) -> List<u8> {
  var hash = Sha256.new()
  hash.add(bytes)
  copy hash.digest_with(rest)[..]
}
