// A piece is a case at a place in the truck.
import ./block { Block, Span }
import ./cases { Case, Stance }
import ./words

// Where a case's corner is: the one nearest to the nose, the left wall and the floor.
pub data Corner { x: Int, y: Int, z: Int = 0 }

// Only this file can make a Piece, so there's no way to tip a case that mustn't be.
pub type Piece { pub readonly case: Case, pub readonly stance: Stance, pub readonly block: Block }
  claim if @case.tipping == :upright {
    @stance.pose == :wheels and @block.up.size() == @case.height
  }
  claim cases.allows(@case.tipping, @stance.pose) and words.may_stand(@case.tipping, @stance.pose)
  claim @block.along.size() == @case.extent(@stance).along
  claim @block.across.size() == @case.extent(@stance).across
  claim @block.up.size() == @case.extent(@stance).up

// Returns none if the case may not stand that way.
pub fn Piece.at(case: Case, stance: Stance, corner: Corner) -> Piece? {
  claim (result is not none) == words.may_stand(case.tipping, stance.pose)
  claim if result is some(piece) {
    piece.case == case and piece.stance == stance and piece.corner() == corner
  }

  if not cases.allows(case.tipping, stance.pose) { return none }
  Piece { case, stance, block: block_at(case.extent(stance), corner) }
}

pub fn Piece.upright(case: Case) -> Piece {
  Piece { case, stance: Stance {}, block: block_at(case.extent(Stance {}), Corner { x: 0, y: 0 }) }
}

pub fn Piece.id(self) -> Int { @case.id }

pub fn Piece.corner(self) -> Corner {
  Corner { x: @block.along.from, y: @block.across.from, z: @block.up.from }
}

pub fn Piece.moved_to(self, corner: Corner) -> Piece {
  Piece { ..self, block: block_at(@case.extent(@stance), corner) }
}

fn block_at(extent: cases.Extent, corner: Corner) -> Block {
  Block {
    along: Span { from: corner.x, to: corner.x + extent.along },
    across: Span { from: corner.y, to: corner.y + extent.across },
    up: Span { from: corner.z, to: corner.z + extent.up },
  }
}
