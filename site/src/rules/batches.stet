// A batch is the cases that go in on one call: like cases that stand in one row, or else just one.
import ./braces { Strut, Tie }
import ./cases { Case }
import ./load { Load }
import ./names
import ./piece { Piece }
import ./straps { Run }
import ./words

part proofs/batches

pub type Batch { pub readonly pieces: List<Piece>, family: Text }
  claim @pieces.size > 0
  // Its cases are alike, and in one row.
  claim every piece in @pieces { names.family(piece.case.name) == @family }
  claim every a in @pieces {
    every b in @pieces { words.are_twins(a, b) }
  }
  // No case is in it twice, and they go from left to right.
  claim every right in 0..@pieces.size {
    every left in 0..right {
      @pieces[left].case.id != @pieces[right].case.id
        and @pieces[left].block.across.from <= @pieces[right].block.across.from
    }
  }

pub fn Batch.of(piece: Piece) -> Batch {
  Batch { pieces: [piece], family: names.family(piece.case.name) }
}

// It stands for them all, in everything but its name and its place across the truck.
pub fn Batch.leftmost(self) -> read Piece { @pieces[0] }

pub fn Batch.names(self, id: Int) -> Bool { @pieces.any(piece => piece.case.id == id) }

fn Batch.suits(self, piece: Piece, family: Str) -> Bool {
  claim result == (words.are_twins(@leftmost(), piece) and family == @family)

  other = @leftmost()
  other.block.along.from == piece.block.along.from
    and other.block.up.from == piece.block.up.from
    and other.stance == piece.stance
    and Case { ..other.case, id: piece.case.id, name: piece.case.name } == piece.case
    and family == @family
}

fn Batch.add(edit self, piece: Piece) {
  proved require @suits(piece, names.family(piece.case.name)) and not @names(piece.case.id)
  claim every it: Piece { @pieces.has(it) == ((old @pieces).has(it) or it == piece) }
  claim every id: Int { @names(id) == ((old self).names(id) or id == piece.case.id) }

  at = @pieces.find_where(other => other.block.across.from > piece.block.across.from)
  @pieces.insert(at else @pieces.size, piece)
}

// The load's pieces in batches, in the order that they're called. Each piece joins the earliest
// batch that it can, and otherwise begins its own.
pub fn batched(load: Load, runs: [Run], struts: [Strut]) -> List<Batch> {
  // Each piece is in just one batch, and nothing else is in any.
  claim every id: Int {
    result.count(batch => batch.names(id)) == load.pieces.count(piece => piece.case.id == id)
  }

  claim has_just(result, load.pieces)
  claim is_loadable(result)
  claim every strut in struts { keeps_its_ends_apart(result, strut) }

  // A batch comes where the first of its pieces is in the load's order.
  claim goes_by_first_pieces(result, load.pieces)

  // With no like cases in one row, the pieces are called one by one.
  claim if has_none_to_share(load.pieces) { is_one_by_one(result, load.pieces) }

  // With no braces, a piece misses an earlier call only if it has to follow one that's in between.
  claim if struts.is_empty() { shares_where_it_can(result) }

  ties = struts.flat_map(strut => strut.ties(load, runs))
  var found = List<Batch>()
  for at, piece in load.pieces {
    invariant every id: Int {
      found.count(batch => batch.names(id)) == load.pieces[..at].count(it => it.case.id == id)
    }

    invariant has_the_first(found, load, at)
    invariant is_loadable(found)
    invariant every strut in struts { keeps_its_ends_apart(found, strut) }
    invariant goes_by_first_pieces(found, load.pieces)
    invariant if has_none_to_share(load.pieces) { is_one_by_one(found, load.pieces[..at]) }
    invariant if struts.is_empty() { shares_where_it_can(found) }

    spec before = found
    proof is_new(found, load, at)
    place = match first_to_join(found, piece, struts, ties) {
      some(it) if not swaps_straps(ties, leaders(found) + load.pieces[at + 1..]) => it
      else => found.size
    }

    if place < found.size { found[place].add(piece) } else { found.push(Batch.of(piece)) }
    prove takes_in(before, found, place, piece)
    proof has_one_more(before, found, place, load, at)
    proof stays_loadable(before, found, place, load, at)
    proof stays_in_order(before, found, place, load, at)
    prove every strut in struts { keeps_its_ends_apart(found, strut) } by {
      stays_apart(before, found, place, piece, strut)
    }

    prove if struts.is_empty() { shares_where_it_can(found) } by {
      if struts.is_empty() { still_shares(before, found, place, piece) }
    }
  }

  found
}

// One piece for each batch. A strap's turn is the same among these as among all the pieces.
pub fn leaders(all: [Batch]) -> List<Piece> { all.map(batch => batch.leftmost()) }

// Joining a batch takes the piece ahead of all the later ones. So those can't have a piece that it
// must follow, or one that a brace has taken for being called before it.
fn first_to_join(found: [Batch], piece: Piece, struts: [Strut], ties: [Tie]) -> Size? {
  claim if result is some(place) {
    place < found.size
      and found[place].suits(piece, names.family(piece.case.name))
      and (every later in place..found.size { not waits_for(piece, found[later]) })
      and every other in found[place].pieces { not are_braced(struts, piece, other) }
  }

  claim if struts.is_empty() and ties.is_empty() {
    misses_only_by_waiting(found, result else found.size, piece, names.family(piece.case.name))
  }

  family = names.family(piece.case.name)
  winners = ties.filter(tie => tie.loser == :case(piece)).map(tie => tie.winner)
  earliest = found.find_last_where(batch => {
    batch.pieces.any(other => piece.block.must_follow(other.block) or winners.has(:case(other)))
  }) else 0

  prove every later in earliest + 1..found.size { not waits_for(piece, found[later]) }
  prove every batch in found {
    if words.are_twins(batch.leftmost(), piece) { not waits_for(piece, batch) }
  }

  earliest + try found[earliest..].find_where(batch => {
    batch.suits(piece, family) and not batch.pieces.any(other => are_braced(struts, piece, other))
  })
}

// A brace is called between its two ends, so they can't share a call.
fn are_braced(struts: [Strut], a: Piece, b: Piece) -> Bool {
  claim result == any strut in struts { words.has_ends(strut, :case(a), :case(b)) }

  struts.any(it => (it.piece == a and it.end == :case(b)) or (it.piece == b and it.end == :case(a)))
}

// A strap can be tightened sooner once a piece that it was waiting for has joined a batch.
fn swaps_straps(ties: [Tie], order: [Piece]) -> Bool { ties.any(tie => tie.swaps_straps(order)) }

spec fn waits_for(piece: Piece, batch: Batch) -> Bool {
  any ahead in batch.pieces {
    words.rests_on(piece.block, ahead.block) or words.blocks(piece.block, ahead.block)
  }
}

// Each of these four is true of a batch if it's true of any of its pieces.
pub spec fn Batch.must_follow(self, other: Batch) -> Bool {
  any piece in @pieces { waits_for(piece, other) }
}

pub spec fn Batch.is_shut_out_by(self, run: Run) -> Bool {
  claim result == words.shuts_out(run, @leftmost().block)

  any piece in @pieces { words.shuts_out(run, piece.block) }
}

pub spec fn Batch.covers_slots(self, run: Run) -> Bool {
  claim result == words.covers_slots(run, @leftmost().block)

  any piece in @pieces { words.covers_slots(run, piece.block) }
}

pub spec fn Batch.reaches_past(self, line: Int) -> Bool {
  claim result == (@leftmost().block.along.to > line)

  any piece in @pieces { piece.block.along.to > line }
}

// No batch has to follow itself, or one that's after it.
pub spec fn is_loadable(all: [Batch]) -> Bool {
  every later in 0..all.size {
    every earlier in 0..=later { not all[earlier].must_follow(all[later]) }
  }
}

spec fn has_just(all: [Batch], pieces: [Piece]) -> Bool {
  (every piece in pieces {
    any batch in all { batch.pieces.has(piece) }
  })
    and every batch in all {
      every piece in batch.pieces { pieces.has(piece) }
    }
}

pub spec fn keeps_its_ends_apart(all: [Batch], strut: Strut) -> Bool {
  every batch in all {
    not (batch.pieces.has(strut.piece) and strut.end is :case(other) and batch.pieces.has(other))
  }
}

// Each batch has a piece that comes before all those of any later batch.
spec fn goes_by_first_pieces(all: [Batch], order: [Piece]) -> Bool {
  every later in 0..all.size {
    every earlier in 0..later {
      every at, piece in order {
        if all[later].pieces.has(piece) {
          any before in 0..at { all[earlier].pieces.has(order[before]) }
        }
      }
    }
  }
}

spec fn has_none_to_share(pieces: [Piece]) -> Bool {
  every later, b in pieces {
    every a in pieces[..later] {
      not (words.are_twins(a, b) and names.family(a.case.name) == names.family(b.case.name))
    }
  }
}

spec fn is_one_by_one(all: [Batch], pieces: [Piece]) -> Bool {
  all.size == pieces.size and every at, batch in all { batch.pieces == [pieces[at]] }
}

spec fn shares_where_it_can(all: [Batch]) -> Bool {
  every place, batch in all {
    every piece in batch.pieces { misses_only_by_waiting(all, place, piece, batch.family) }
  }
}

// Whether the piece has to follow something after each batch before `place` that it could be in.
spec fn misses_only_by_waiting(all: [Batch], place: Int, piece: Piece, family: Str) -> Bool {
  every earlier in 0..place {
    if all[earlier].family == family
        and every other in all[earlier].pieces { words.are_twins(other, piece) } {
      any between in earlier + 1..place { waits_for(piece, all[between]) }
    }
  }
}
