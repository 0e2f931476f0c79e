// The lemmas that show that putting one more piece in a batch keeps every rule of the batches.
part of batches

// Whether the batches have just this many of the load's pieces, from the first.
spec fn has_the_first(all: [Batch], load: Load, count: Size) -> Bool {
  count <= load.pieces.size and has_just(all, load.pieces[..count])
}

// Whether the piece has joined the batch at `place`, or has begun a new one there at the end.
spec fn takes_in(before: [Batch], after: [Batch], place: Size, piece: Piece) -> Bool {
  place <= before.size
    and after.size == max(before.size, place + 1)
    and (every at, batch in before {
      after[at].family == batch.family and (at == place or after[at] == batch)
    })
    and every it: Piece {
      after[place].pieces.has(it)
        == (it == piece or (place < before.size and before[place].pieces.has(it)))
    }
}

proof fn is_new(all: [Batch], load: Load, at: Size) {
  require at < load.pieces.size and has_the_first(all, load, at)
  claim every batch in all { not batch.names(load.pieces[at].case.id) }
}

proof fn has_one_more(before: [Batch], after: [Batch], place: Size, load: Load, at: Size) {
  require at < load.pieces.size and takes_in(before, after, place, load.pieces[at])
  require has_the_first(before, load, at)
  claim has_the_first(after, load, at + 1)

  prove after[place].pieces.has(load.pieces[at])
}

proof fn stays_loadable(before: [Batch], after: [Batch], place: Size, load: Load, at: Size) {
  require at < load.pieces.size and takes_in(before, after, place, load.pieces[at])
  require has_the_first(before, load, at) and is_loadable(before)
  require every later in place..before.size { not waits_for(load.pieces[at], before[later]) }
  claim is_loadable(after)

  spec piece = load.pieces[at]
  prove not piece.block.must_follow(piece.block)
  prove every batch in before {
    every done in batch.pieces { not done.block.must_follow(piece.block) }
  }
}

proof fn stays_apart(before: [Batch], after: [Batch], place: Size, piece: Piece, strut: Strut) {
  require takes_in(before, after, place, piece) and keeps_its_ends_apart(before, strut)
  require place == before.size
    or every other in before[place].pieces { not words.has_ends(strut, :case(piece), :case(other)) }

  claim keeps_its_ends_apart(after, strut)
}

proof fn stays_in_order(before: [Batch], after: [Batch], place: Size, load: Load, at: Size) {
  require at < load.pieces.size and takes_in(before, after, place, load.pieces[at])
  require has_the_first(before, load, at) and goes_by_first_pieces(before, load.pieces)
  claim goes_by_first_pieces(after, load.pieces)

  prove every batch in before { load.pieces[..at].has(batch.leftmost()) }
  prove every batch in before {
    any done in 0..at { batch.pieces.has(load.pieces[done]) }
  }

  prove every other, piece in load.pieces { other == at or piece != load.pieces[at] }
}

proof fn still_shares(before: [Batch], after: [Batch], place: Size, piece: Piece) {
  require takes_in(before, after, place, piece) and shares_where_it_can(before)
  require misses_only_by_waiting(before, place, piece, after[place].family)
  claim shares_where_it_can(after)

  prove every at, batch in after {
    every it in batch.pieces { misses_only_by_waiting(after, at, it, batch.family) }
  } by {
    prove (at == place and it == piece) or (at < before.size and before[at].pieces.has(it))
    still_misses(before, after, place, piece, at, it, batch.family)
  }
}

proof fn still_misses(
  before: [Batch],
  after: [Batch],
  place: Size,
  piece: Piece,
  at: Int,
  it: Piece,
  family: Str,
) {
  require takes_in(before, after, place, piece)
  claim if 0 <= at <= before.size and misses_only_by_waiting(before, at, it, family) {
    misses_only_by_waiting(after, at, it, family)
  }

  prove every was, batch in before {
    every other in batch.pieces { after[was].pieces.has(other) }
  }
}
