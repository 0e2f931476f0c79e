// A batch is the cases that go in on one call: like cases that stand in one row, or else just one.
import ./braces { Strut, Tie }
import ./cases { Case }
import ./load { Load }
import ./names
import ./piece { Piece }
import ./straps { Run }
import ./words

// The pieces are from left to right.
pub type Batch { pub readonly pieces: List<Piece> }

pub fn Batch.of(piece: Piece) -> Batch { Batch { pieces: [piece] } }

// It stands for them all, in everything but its name and its place across the truck.
pub fn Batch.leftmost(self) -> read Piece { @pieces[0] }

pub fn Batch.names(self, id: Int) -> Bool { @pieces.any(piece => piece.case.id == id) }

// Each of these four is true of a batch if it's true of any of its pieces.
pub spec fn Batch.must_follow(self, other: Batch) -> Bool {
  any piece in @pieces {
    any ahead in other.pieces {
      words.rests_on(piece.block, ahead.block) or words.blocks(piece.block, ahead.block)
    }
  }
}

pub spec fn Batch.is_shut_out_by(self, run: Run) -> Bool {
  any piece in @pieces { words.shuts_out(run, piece.block) }
}

pub spec fn Batch.covers_slots(self, run: Run) -> Bool {
  any piece in @pieces { words.covers_slots(run, piece.block) }
}

pub spec fn Batch.reaches_past(self, line: Int) -> Bool {
  any piece in @pieces { piece.block.along.to > line }
}

// No batch has to follow itself, or one that's after it.
pub spec fn is_loadable(all: [Batch]) -> Bool {
  every later in 0..all.size {
    every earlier in 0..=later { not all[earlier].must_follow(all[later]) }
  }
}

fn Batch.suits(self, piece: Piece) -> Bool {
  are_in_one_row(@leftmost(), piece) and are_alike(@leftmost().case, piece.case)
}

fn Batch.add(edit self, piece: Piece) {
  at = @pieces.find_where(other => other.block.across.from > piece.block.across.from)
  @pieces.insert(at else @pieces.size, piece)
}

fn are_in_one_row(a: Piece, b: Piece) -> Bool {
  a.block.along.from == b.block.along.from
    and a.block.up.from == b.block.up.from
    and a.stance == b.stance
}

fn are_alike(a: Case, b: Case) -> Bool {
  Case { ..a, id: b.id, name: b.name } == b and names.are_alike(a.name, b.name)
}

// The load's pieces in batches, in the order that they're called. Each piece joins the earliest
// batch that it can, and otherwise begins its own.
pub fn batched(load: Load, runs: [Run], struts: [Strut]) -> List<Batch> {
  ties = struts.flat_map(strut => strut.ties(load, runs))
  var found = List<Batch>()
  for at, piece in load.pieces {
    if first_to_join(found, piece, struts, ties) is some(place)
        and not swaps_straps(ties, leaders(found) + load.pieces[at + 1..]) {
      found[place].add(piece)
    } else {
      found.push(Batch.of(piece))
    }
  }

  found
}

// One piece for each batch. A strap's turn is the same among these as among all the pieces.
pub fn leaders(all: [Batch]) -> List<Piece> { all.map(batch => batch.leftmost()) }

// Joining a batch takes the piece ahead of all the later ones. So those can't have a piece that it
// must follow, or one that a brace has taken for being called before it.
fn first_to_join(found: [Batch], piece: Piece, struts: [Strut], ties: [Tie]) -> Size? {
  winners = ties.filter(tie => tie.loser == :case(piece)).map(tie => tie.winner)
  earliest = found.find_last_where(batch => {
    batch.pieces.any(other => piece.block.must_follow(other.block) or winners.has(:case(other)))
  }) else 0

  earliest + try found[earliest..].find_where(batch => {
    batch.suits(piece) and not batch.pieces.any(other => are_braced(struts, piece, other))
  })
}

// A brace is called between its two ends, so they can't share a call.
fn are_braced(struts: [Strut], a: Piece, b: Piece) -> Bool {
  struts.any(it => (it.piece == a and it.end == :case(b)) or (it.piece == b and it.end == :case(a)))
}

// A strap can be tightened sooner once a piece that it was waiting for has joined a batch.
fn swaps_straps(ties: [Tie], order: [Piece]) -> Bool { ties.any(tie => tie.swaps_straps(order)) }
