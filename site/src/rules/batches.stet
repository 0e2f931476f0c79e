// A batch is the cases that go in on one call: like cases that stand in one row, or else just one.
import ./cases { Case }
import ./load { Load }
import ./names
import ./piece { Piece }

// The pieces are from left to right.
pub type Batch { pub readonly pieces: List<Piece> }

pub fn Batch.of(piece: Piece) -> Batch { Batch { pieces: [piece] } }

// It stands for them all, in everything but its name and its place across the truck.
pub fn Batch.leftmost(self) -> read Piece { @pieces[0] }

fn Batch.suits(self, piece: Piece) -> Bool {
  are_in_one_row(@leftmost(), piece) and are_alike(@leftmost().case, piece.case)
}

fn Batch.add(edit self, piece: Piece) {
  at = @pieces.find_where(other => other.block.across.from > piece.block.across.from)
  @pieces.insert(at else @pieces.size, piece)
}

fn are_in_one_row(a: Piece, b: Piece) -> Bool {
  a.block.along.from == b.block.along.from
    and a.block.up.from == b.block.up.from
    and a.stance == b.stance
}

fn are_alike(a: Case, b: Case) -> Bool {
  Case { ..a, id: b.id, name: b.name } == b and names.are_alike(a.name, b.name)
}

// The load's pieces in batches, in the order that they're called. Each piece joins the earliest
// batch that it can, and otherwise begins its own.
pub fn batched(load: Load) -> List<Batch> {
  var found = List<Batch>()
  for piece in load.pieces {
    match first_to_join(found, piece) {
      some(place) => found[place].add(piece)
      none => found.push(Batch.of(piece))
    }
  }

  found
}

// Joining a batch takes the piece ahead of all the later ones, so it mustn't be waiting for those.
fn first_to_join(found: [Batch], piece: Piece) -> Size? {
  earliest = found.find_last_where(batch => {
    batch.pieces.any(other => piece.block.must_follow(other.block))
  }) else 0

  earliest + try found[earliest..].find_where(batch => batch.suits(piece))
}
