// The one test of balance: a stacked case's middle has to be within the smallest rectangle around
// the floor cases that carry it.
import ./block { Block }
import ./piece { Piece }
import ./ways { Way }
import ./words

// Each piece comes after those that it rests on, as in a load.
spec fn is_bottom_up(pieces: [Piece]) -> Bool {
  every later in 0..pieces.size {
    every earlier in 0..later {
      not words.rests_on(pieces[earlier].block, pieces[later].block)
    }
  }
}

pub fn could_topple(pieces: [Piece], block: Block) -> Bool {
  claim if is_bottom_up(pieces) { result == words.could_topple(pieces, block) }

  if block.up.from <= 0 { return false }
  bases = carriers(pieces, block).filter(piece => piece.block.up.from == 0)
  Way.all.any(way => bases.all(base => leans_past(block, base.block, way)))
}

// The pieces that carry the block, directly or through others.
fn carriers(pieces: [Piece], block: Block) -> List<Piece> {
  claim if is_bottom_up(pieces) {
    every piece: Piece {
      result.has(piece) == (pieces.has(piece) and words.carries(pieces, piece.block, block))
    }
  }

  var found = List<Piece>()
  for at, under in reverse pieces {
    invariant if is_bottom_up(pieces) {
      every piece: Piece {
        found.has(piece) == (pieces[at..].has(piece) and words.carries(pieces, piece.block, block))
      }
    }

    if block.rests_on(under.block) or found.any(it => it.block.rests_on(under.block)) {
      found.push(under)
    }
  }

  found
}

// Whether the block's middle is past that edge of the base. The sums are twice the middle, so that
// no half centimeter is lost.
table leans_past(block: Block, base: Block, way: Way) -> Bool {
  _ | _ | :nose  => block.along.from + block.along.to < 2 * base.along.from
  _ | _ | :door  => block.along.from + block.along.to > 2 * base.along.to
  _ | _ | :left  => block.across.from + block.across.to < 2 * base.across.from
  _ | _ | :right => block.across.from + block.across.to > 2 * base.across.to
}
