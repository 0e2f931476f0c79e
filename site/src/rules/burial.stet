// Finds the cases that the crew would have to dig for at the next hall.
import ./cases { Case }
import ./load { Load }
import ./piece { Piece }

// `behind` has the cases that must come off before this one, though they aren't needed until later.
pub data Burial { case: Case, behind: List<Case> }

// `needed` is in the order that the hall needs the cases, and so is the result. A case is buried if
// more than `patience` others have to be set aside to reach it.
pub fn buried(load: Load, needed: [Case], patience: Int) -> List<Burial> {
  var found = List<Burial>()
  for rank, case in needed {
    at = load.pieces.find_where(piece => piece.id() == case.id) else continue
    in_the_way = Set.of(dug_out(load, at).map(piece => piece.id()))
    behind = needed[rank + 1..].filter(other => in_the_way.has(other.id))
    if behind.size > patience { found.push(Burial { case, behind }) }
  }

  found
}

// The piece at this position, and all that has to come off before it does: whatever went in later
// and is on it or behind it, whatever is on or behind those, and so on. Even a low case counts
// here, since nobody wants to carry one out over the rest of the load.
fn dug_out(load: Load, at: Size) -> List<Piece> {
  var found: List<Piece> = [load.pieces[at]]
  for piece in load.pieces[at + 1..] {
    if found.any(other => piece.block.rests_on(other.block) or piece.block.is_behind(other.block)) {
      found.push(piece)
    }
  }

  found
}
