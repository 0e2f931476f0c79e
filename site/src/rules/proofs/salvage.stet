// The lemmas that show that offering the pieces from the floor up keeps all that could stay.
part of salvage

// Whether nothing has changed but that the piece may have joined, where it was or lower down. It
// joins where it was if it doesn't hang there, and could be part of a load with the rest.
spec fn was_offered(before: Rebuilt, after: Rebuilt, piece: Piece) -> Bool {
  (was, now) = (before.load.pieces, after.load.pieces)
  after.load.truck == before.load.truck
    and (every given in after.as_given { before.as_given.has(given) or given == piece })
    and (every kept in was { now.has(kept) })
    and (every kept in now {
      was.has(kept)
        or kept == piece
        or (words.hangs(piece.block, was)
          and words.is_where_it_was(kept, piece, before.as_given, was))
    })
    and every whole: Load {
      if whole.truck == before.load.truck
          and is_part_of(whole, was + [piece])
          and not words.hangs(piece.block, was) {
        now.has(piece)
      }
    }
}

// What `salvaged` claims, of the pieces that have been `tried`.
spec fn is_right_so_far(rebuilt: Rebuilt, truck: Truck, pieces: [Piece], tried: [Piece]) -> Bool {
  kept = rebuilt.load.pieces
  rebuilt.load.truck == truck
    and (every given in rebuilt.as_given { pieces.has(given) })
    and come_from(kept, tried, pieces)
    and miss_none(kept, tried, truck, pieces)
    and every whole: Load {
      if could_grow_into(pieces, whole, truck, pieces) {
        every piece in kept { pieces.has(piece) }
      }
    }
}

spec fn come_from(kept: [Piece], tried: [Piece], pieces: [Piece]) -> Bool {
  every piece in kept {
    any given in tried { words.is_where_it_was(piece, given, pieces, kept) }
  }
}

spec fn miss_none(kept: [Piece], tried: [Piece], truck: Truck, pieces: [Piece]) -> Bool {
  every larger: Load {
    if could_grow_into(kept, larger, truck, pieces) {
      every piece in tried {
        if larger.pieces.has(piece) { kept.has(piece) }
      }
    }
  }
}

spec fn could_grow_into(kept: [Piece], larger: Load, truck: Truck, pieces: [Piece]) -> Bool {
  larger.truck == truck and words.is_settled(larger) and is_between(kept, larger, pieces)
}

proof fn stays_right(
  before: Rebuilt,
  after: Rebuilt,
  truck: Truck,
  pieces: [Piece],
  rising: [Piece],
  at: Size,
) {
  require at < rising.size and every piece: Piece { rising.has(piece) == pieces.has(piece) }
  require every later in 0..rising.size {
    every earlier in 0..later { rising[earlier].block.up.from <= rising[later].block.up.from }
  }

  require is_right_so_far(before, truck, pieces, rising[..at])
    and was_offered(before, after, rising[at])
  claim is_right_so_far(after, truck, pieces, rising[..at + 1])

  spec piece = rising[at]
  spec kept = before.load.pieces

  // Nothing that's been kept is higher than this piece.
  prove every other in kept { other.block.up.from <= piece.block.up.from }

  // Whatever it could rest on has been tried already.
  prove every lower in pieces {
    if lower.block.up.from < piece.block.up.from { rising[..at].has(lower) }
  }

  prove every larger: Load {
    if could_grow_into(kept, larger, truck, pieces)
        and larger.pieces.has(piece)
        and not kept.has(piece) {
      is_part_of(larger, kept + [piece]) and not words.hangs(piece.block, kept)
    }
  } by {
    prove every lower in larger.pieces {
      if lower.block.up.from < piece.block.up.from { kept.has(lower) }
    }

    joins_a_part(larger, before.load, piece)
  }

  // If they could all stand as they are, so far none has had to come down.
  prove every whole: Load {
    if could_grow_into(pieces, whole, truck, pieces) {
      could_grow_into(kept, whole, truck, pieces)
        and whole.pieces.has(piece)
        and not words.hangs(piece.block, kept)
    }
  }
}

// A load that's built from the floor up never lacks what its next piece rests on.
proof fn joins_a_part(whole: Load, begun: Load, next: Piece) {
  require whole.pieces.has(next) and not begun.pieces.has(next)
  require every kept in begun.pieces {
    whole.pieces.has(kept) and kept.block.up.from <= next.block.up.from
  }

  require every lower in whole.pieces {
    if lower.block.up.from < next.block.up.from { begun.pieces.has(lower) }
  }

  claim is_part_of(whole, begun.pieces + [next])
  claim if words.is_settled(whole) { not words.hangs(next.block, begun.pieces) }
}
