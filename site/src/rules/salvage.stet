// Makes a load of some pieces that may no longer all stand, for when something has changed.
import ./block { Block }
import ./load { Load, is_part_of }
import ./piece { Corner, Piece }
import ./truck { Truck }
import ./words

part proofs/salvage

// Keeps as many of the pieces as can still stand. One that's just above the highest lid under it
// comes down on to that, with all that it carries. Of two that collide, the lower stays, or else
// the one that's listed first.
pub fn salvaged(truck: Truck, pieces: [Piece]) -> Load {
  claim result.truck == truck and words.is_settled(result)
  claim every piece in result.pieces {
    any given in pieces { words.is_where_it_was(piece, given, pieces, result.pieces) }
  }

  // A sound arrangement with nothing in the air is kept whole.
  claim every whole: Load {
    if whole.truck == truck and words.is_settled(whole) and is_between(pieces, whole, pieces) {
      every piece: Piece { result.pieces.has(piece) == pieces.has(piece) }
    }
  }

  // From any other, no piece is left out without need: no load with nothing in the air has all
  // those that were kept, and more of the pieces besides.
  claim every larger: Load {
    if larger.truck == truck
        and words.is_settled(larger)
        and is_between(result.pieces, larger, pieces) {
      every piece in larger.pieces { result.pieces.has(piece) }
    }
  }

  unmoved: Load? = Load.of(truck, pieces) catch _ { none }
  if unmoved is some(all) and not all.pieces.any(it => hangs(it.block, all.pieces)) { return all }

  var rebuilt = Rebuilt { load: Load.empty(truck), as_given: [] }
  rising = pieces.sorted_by(it => it.block.up.from)
  for at, piece in rising {
    invariant is_right_so_far(rebuilt, truck, pieces, rising[..at])

    spec before = rebuilt
    rebuilt.offer(piece)
    proof stays_right(before, rebuilt, truck, pieces, rising, at)
  }

  rebuilt.load
}

// Whether the load has all of `kept`, and nothing but some of `pieces`.
spec fn is_between(kept: [Piece], load: Load, pieces: [Piece]) -> Bool {
  (every piece in kept { load.pieces.has(piece) })
    and every piece in load.pieces { pieces.has(piece) }
}

// A load that's being put together again, from the floor up. `as_given` has its pieces as they were
// before any came down.
type Rebuilt { load: Load, as_given: List<Piece> }
  claim words.is_settled(@load)
  claim every given in @as_given { given.block.up.from >= 0 }

// Adds the piece, if it can stand once it's down.
fn Rebuilt.offer(edit self, piece: Piece) {
  claim was_offered(old self, self, piece)

  landed = @set_down(piece) else return
  @load = Load.of(@load.truck, (copy @load.pieces) + [landed]) catch _ { return }
  @as_given.push(piece)
}

// The piece on the highest lid that's under it. Returns none if nothing was holding it up.
fn Rebuilt.set_down(self, piece: Piece) -> Piece? {
  claim if not words.hangs(piece.block, @load.pieces) { result == piece }
  claim if result is some(landed) {
    piece.block.up.from >= 0
      and not words.hangs(landed.block, @load.pieces)
      and words.is_where_it_was(landed, piece, @as_given, @load.pieces)
  }

  block = piece.block
  if not hangs(block, @load.pieces) { return piece }
  if not @holds_up(block) { return none }
  under =
    @load.pieces.filter(it => it.block.up.to < block.up.from and block.shares_floor_with(it.block))
  piece.moved_to(Corner { ..piece.corner(), z: try under.map(it => it.block.up.to).max() })
}

// The drops add up in a stack. If a lid has come down 2 cm, a case that was 2 cm above it is now 4,
// and too far up to rest on it. So it's only where the lid was given that shows that it carries
// the case.
fn Rebuilt.holds_up(self, block: Block) -> Bool {
  (@as_given + @load.pieces).any(it => block.rests_on(it.block))
}

fn hangs(block: Block, pieces: [Piece]) -> Bool {
  claim result == words.hangs(block, pieces)

  block.up.from != 0
    and not pieces.any(it => it.block.up.to == block.up.from and block.shares_floor_with(it.block))
}
