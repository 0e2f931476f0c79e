// The lemmas that show that no sound arrangement is refused.
part of load

proof fn stands_in_a_part(whole: Load, pieces: [Piece], piece: Piece) {
  require is_part_of(whole, pieces) and pieces.has(piece)
  claim can_stand(whole.truck, piece, pieces)

  has_no_less_lid(piece.block, whole.pieces, pieces)
}

proof fn has_no_less_lid(block: Block, all: [Piece], kept: [Piece]) {
  require all.all_distinct(it => it.case.id)
  require every under in all {
    if words.rests_on(block, under.block) { kept.has(under) }
  }

  claim all.sum(it => words.lid_under(block, it.block))
    <= kept.sum(it => words.lid_under(block, it.block))

  if all.last() is some(last) {
    if kept.find(last) is some(at) {
      has_no_less_lid(block, all[..all.size - 1], kept.without(at))
    } else {
      has_no_less_lid(block, all[..all.size - 1], kept)
    }
  }
}

// A load that's built from the floor up never lacks what its next piece rests on.
proof fn joins_a_part(whole: Load, begun: Load, next: Piece) {
  require whole.pieces.has(next) and not begun.pieces.has(next)
  require every kept in begun.pieces {
    whole.pieces.has(kept) and kept.block.up.from <= next.block.up.from
  }

  require every lower in whole.pieces {
    if lower.block.up.from < next.block.up.from { begun.pieces.has(lower) }
  }

  claim is_part_of(whole, begun.pieces + [next])
  claim if words.is_settled(whole) { not words.hangs(next.block, begun.pieces) }
}

spec fn come_from(kept: [Piece], tried: [Piece], pieces: [Piece]) -> Bool {
  every piece in kept {
    any given in tried { words.is_where_it_was(piece, given, pieces, kept) }
  }
}

proof fn stay_where_they_were(
  before: [Piece],
  after: [Piece],
  landed: Piece,
  rising: [Piece],
  at: Size,
  pieces: [Piece],
) {
  require at < rising.size and come_from(before, rising[..at], pieces)
  require words.is_where_it_was(landed, rising[at], pieces, before)
  require every piece: Piece { after.has(piece) == (before.has(piece) or piece == landed) }
  claim come_from(after, rising[..at + 1], pieces)
}
