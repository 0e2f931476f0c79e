// The lemmas that show that no sound arrangement is refused, and two checks on Load's own claims.
part of load

proof fn stands_in_a_part(whole: Load, pieces: [Piece], piece: Piece) {
  require is_part_of(whole, pieces) and pieces.has(piece)
  claim can_stand(whole.truck, piece, pieces)

  has_no_less_lid(piece.block, whole.pieces, pieces)
}

proof fn has_no_less_lid(block: Block, all: [Piece], kept: [Piece]) {
  require all.all_distinct(it => it.case.id)
  require every under in all {
    if words.rests_on(block, under.block) { kept.has(under) }
  }

  claim all.sum(it => words.lid_under(block, it.block))
    <= kept.sum(it => words.lid_under(block, it.block))

  if all.last() is some(last) {
    if kept.find(last) is some(at) {
      has_no_less_lid(block, all[..all.size - 1], kept.without(at))
    } else {
      has_no_less_lid(block, all[..all.size - 1], kept)
    }
  }
}

// The next two show that Load's claims mean what they should of the one-by-one order. They say
// nothing of the calls.
pub proof fn a_lid_is_listed_first(load: Load, at: Size) {
  require at < load.pieces.size and load.pieces[at].block.up.from > 0
  claim any earlier in 0..at { load.pieces[at].block.rests_on(load.pieces[earlier].block) }
}

pub proof fn no_piece_is_listed_after_one_in_its_way(load: Load, at: Size, still_to_go: Size) {
  require at < load.pieces.size
  claim every earlier in 0..at {
    not words.runs_into(load.pieces[at].block, still_to_go, 0, load.pieces[earlier].block)
  }
}
