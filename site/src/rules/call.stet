// A call is one thing that the crew chief shouts down the ramp.
import ./batches { Batch }
import ./braces { End, Strut }
import ./cases { Case }
import ./piece { Piece }
import ./straps { Run }
import ./words

// A strap whose slots would be covered is hooked in early, and then its own call just tightens it.
// A case that has no place yet is called last, so that nobody drives off without noticing it.
pub type Call =
  | load(Batch)
  | hook(Run)
  | strap(Run, is_hooked: Bool)
  | brace(Bracing)
  | no_place(Case)

// A brace, with its two ends in the order that they go in.
pub data Bracing { strut: Strut, first: End, second: End }

pub fn Call.names(self, id: Int) -> Bool {
  match self {
    :load(batch) => batch.names(id)
    :no_place(case) => case.id == id
    :hook(_) | :strap(_, _) | :brace(_) => false
  }
}

pub spec fn Call.batch(self) -> Batch? {
  if self is :load(it) { it } else { none }
}

pub fn Call.loads(self, piece: Piece) -> Bool { self is :load(batch) and batch.pieces.has(piece) }

pub fn Call.tightens(self, run: Run) -> Bool { self is :strap(it, _) and it == run }

// A wall is there from the start, and a strap once it's tightened.
pub fn Call.puts_in(self, end: End) -> Bool {
  claim result == match self {
    :load(batch) => end is :case(piece) and batch.pieces.has(piece)
    :strap(run, _) => end == :strap(run)
    :hook(_) | :brace(_) | :no_place(_) => false
  }

  match end {
    :wall(_) => false
    :strap(run) => @tightens(run)
    :case(piece) => @loads(piece)
  }
}

// Whether this calls a brace that has the strut's two ends.
pub fn Call.braces(self, strut: Strut) -> Bool {
  claim result == (self is :brace(it) and words.has_ends(strut, it.first, it.second))

  self is :brace(it)
    and [(it.first, it.second), (it.second, it.first)].has((:case(strut.piece), strut.end))
}
