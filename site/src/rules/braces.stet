// A brace is a pad, a block or a short bar that fills the gap on one side of a case.
import ./block { Block, Span }
import ./gaps
import ./load { Load }
import ./paths
import ./piece { Piece }
import ./straps { Run }
import ./truck { Truck }
import ./ways { Way }
import ./words

// The side is a way in the truck, so it's the same however the case is turned or tipped.
pub data Brace { case_id: Int, side: Way }

pub type Longest = Int where 10 <= it <= 120, "must be 10 to 120 cm"

// What a brace can bear on.
pub type End = wall(Way) | strap(Run) | case(Piece)

// A brace that holds. It goes along its `path`, from one side of the piece to `end`.
pub type Strut {
  pub readonly piece: Piece,
  pub readonly side: Way,
  pub readonly end: End,
  pub readonly length: Int,
  pub readonly path: Block,
}
  claim words.is_in_the_path(@end, @piece.block, @side)

// A brace that holds nothing.
pub data Idle { piece: Piece, side: Way, reason: Reason }
pub type Reason = nothing_to_bear_on | no_gap(Reach) | too_long(Reach) | no_clear_path(Reach)

// What a brace would bear on, and how far off that is.
pub data Reach { end: End, length: Int }

// A brace as it lies in a load.
pub type Measured = holds(Strut) | idle(Idle)

pub fn Measured.as_strut(self) -> Strut? {
  if self is :holds(strut) { strut } else { none }
}

pub fn Measured.as_idle(self) -> Idle? {
  if self is :idle(it) { it } else { none }
}

pub fn Measured.reach(self) -> Reach? {
  match self {
    :holds(strut) => Reach { end: strut.end, length: strut.length }
    :idle(it) => match it.reason {
      :nothing_to_bear_on => none
      :no_gap(reach) | :too_long(reach) | :no_clear_path(reach) => reach
    }
  }
}

pub fn Strut.brace(self) -> Brace { Brace { case_id: @piece.case.id, side: @side } }

pub fn Idle.brace(self) -> Brace { Brace { case_id: @piece.case.id, side: @side } }

// What the brace holds the block against, if it stops it in that way. One that bears on a case
// stops that case too.
pub fn Strut.holds(self, block: Block, way: Way) -> End? {
  if @side == way and @piece.block == block { return @end }
  if @side == ways.opposite(way) and @end is :case(other) and other.block == block {
    return :case(@piece)
  }

  none
}

// Whether a brace would bear on this end, since none is nearer, and none that's as near comes
// first.
spec fn is_taken(load: Load, runs: [Run], end: End, block: Block, side: Way) -> Bool {
  words.is_nearest(load, runs, end, block, side) and every other: End {
    if words.is_nearest(load, runs, other, block, side) {
      precedence(load.pieces, end) <= precedence(load.pieces, other)
    }
  }
}

pub spec fn is_working(strut: Strut, load: Load, runs: [Run], longest: Int) -> Bool {
  words.is_fitted(strut, load, runs, longest)
    and is_taken(load, runs, strut.end, strut.piece.block, strut.side)
}

pub spec fn is_idle(load: Load, runs: [Run], block: Block, side: Way, longest: Int) -> Bool {
  every end: End {
    if is_taken(load, runs, end, block, side) {
      not words.could_fit(load, end, block, side, longest)
    }
  }
}

spec fn reaches_right(reach: Reach, load: Load, runs: [Run], block: Block, side: Way) -> Bool {
  words.fills_the_gap(load, runs, reach.end, reach.length, block, side)
    and is_taken(load, runs, reach.end, block, side)
}

spec fn has_its_reason(idle: Idle, load: Load, runs: [Run], longest: Int) -> Bool {
  (block, side) = (idle.piece.block, idle.side)
  match idle.reason {
    :nothing_to_bear_on => every end: End { not words.could_bear_on(load, runs, end, block, side) }
    :no_gap(reach) => reach.length <= 0
    :too_long(reach) => reach.length > longest
    :no_clear_path(reach) => not words.has_a_clear_path(load, reach.end, block, side)
  }
}

// The braces that aren't idle.
pub fn struts(load: Load, runs: [Run], braces: [Brace], longest: Longest) -> List<Strut> {
  claim every strut in result {
    braces.has(strut.brace()) and is_working(strut, load, runs, longest)
  }

  claim every brace in braces {
    every piece in load.pieces {
      if piece.case.id == brace.case_id {
        (any strut in result { strut.brace() == brace })
          != is_idle(load, runs, piece.block, brace.side, longest)
      }
    }
  }

  each_measured(load, runs, braces, longest).filter_map(it => it.as_strut())
}

// Leaves out a brace whose case isn't aboard.
pub fn each_measured(load: Load, runs: [Run], braces: [Brace], longest: Longest) -> List<Measured> {
  braces.filter_map(
    brace => measured(load, runs, try load.find(brace.case_id), brace.side, longest)
  )
}

// A brace on this side of the piece. Only this decides whether one is idle, and why.
pub fn measured(load: Load, runs: [Run], piece: Piece, side: Way, longest: Longest) -> Measured {
  claim (result is :idle(_)) == is_idle(load, runs, piece.block, side, longest)
  claim if result.reach() is some(reach) { reaches_right(reach, load, runs, piece.block, side) }
  claim if result is :holds(strut) {
    (strut.piece == piece and strut.side == side and 0 < strut.length <= longest)
      and words.is_clear_path(strut.path, load, strut.end, piece.block, side)
  }

  claim if result is :idle(it) {
    it.piece == piece and it.side == side and has_its_reason(it, load, runs, longest)
  }

  reach = reach_of(load, runs, piece.block, side)
    else return :idle(Idle { piece, side, reason: :nothing_to_bear_on })
  if reach.length <= 0 { return :idle(Idle { piece, side, reason: :no_gap(reach) }) }
  if reach.length > longest { return :idle(Idle { piece, side, reason: :too_long(reach) }) }
  path = path_to(load, reach.end, piece.block, side)
    else return :idle(Idle { piece, side, reason: :no_clear_path(reach) })

  :holds(Strut { piece, side, end: reach.end, length: reach.length, path })
}

// Returns none if a brace on this side would have nothing to bear on.
fn reach_of(load: Load, runs: [Run], block: Block, side: Way) -> Reach? {
  claim if result is some(reach) { reaches_right(reach, load, runs, block, side) }
  claim if result is none {
    every end: End { not words.could_bear_on(load, runs, end, block, side) }
  }

  ends = in_the_path(load, runs, block, side)
  length = try ends.map(end => gap_to(load.truck, end, block, side)).min()
  nearest = ends.filter(end => gap_to(load.truck, end, block, side) == length)
  Reach { end: try nearest.min_by(end => precedence(load.pieces, end)), length }
}

// A path has to begin on the block's face, and end on the other case's or take in the strap.
fn path_to(load: Load, end: End, block: Block, side: Way) -> Block? {
  claim if result is some(path) { words.is_clear_path(path, load, end, block, side) }
  claim if result is none { not words.has_a_clear_path(load, end, block, side) }

  var room = block.beside(side, gap_to(load.truck, end, block, side))
  match end {
    :wall(_) => {}
    :strap(run) => {
      (height, leeway) = (run.strap.rail.height, paths.thickness - 1)
      room.up = room.up.within(Span { from: height - leeway, to: height + leeway })
    }
    :case(other) => {
      room.up = room.up.within(other.block.up)
      match side {
        :nose | :door => room.across = room.across.within(other.block.across)
        :left | :right => room.along = room.along.within(other.block.along)
      }
    }
  }

  paths.clear_path(load.pieces, room, side)
}

// A brace could bear on either of these, and takes the winner since that's called first.
pub data Tie { winner: End, loser: End }

pub fn Strut.ties(self, load: Load, runs: [Run]) -> List<Tie> {
  in_the_path(load, runs, @piece.block, @side)
    .filter(end => end != @end and gap_to(load.truck, end, @piece.block, @side) == @length)
    .filter(end => (end is :strap(_)) == (@end is :strap(_)))
    .map(loser => Tie { winner: @end, loser })
}

// Whether it's between two straps, and they would be tightened the other way round if the pieces
// went in in this order.
pub fn Tie.swaps_straps(self, pieces: [Piece]) -> Bool {
  @winner is :strap(_) and precedence(pieces, @loser) < precedence(pieces, @winner)
}

// All that would stop the block in that way, but for the gap.
fn in_the_path(load: Load, runs: [Run], block: Block, way: Way) -> List<End> {
  claim every end: End {
    result.has(end) == words.could_bear_on(load, runs, end, block, way)
  }

  walls: List<End> = if way == :door { [] } else { [:wall(way)] }
  walls
    + runs.filter(run => crosses_path(run, block, way)).map(run => End.strap(run))
    + load.pieces.filter(it => gaps.faces(it.block, block, way)).map(it => End.case(it))
}

fn crosses_path(run: Run, block: Block, way: Way) -> Bool {
  claim result == words.is_in_the_path(:strap(run), block, way)

  block.up.surrounds(run.strap.rail.height) and match way {
    :nose => run.seam <= block.along.from and run.seam == run.anchor
    :door => run.seam >= block.along.to
    :left | :right => false
  }
}

fn gap_to(truck: Truck, end: End, block: Block, way: Way) -> Int {
  claim result == words.gap_to(truck, end, block, way)

  match end {
    :wall(_) => gaps.gap_to_wall(truck, block, way)
    :strap(run) => gaps.gap_to_strap(run, block, way)
    :case(other) => gaps.gap_to_case(other.block, block, way)
  }
}

// Of equally near things, the least comes first. Straps go in the order that they're tightened.
// Cases go in the load's order, and no shared call takes one ahead of a case that a brace bears on.
fn precedence(pieces: [Piece], end: End) -> (Bool, Int, Int, Int) {
  claim result.0 == (end is not :strap(_))

  match end {
    :strap(run) => (false, straps.loaded_before(run, pieces), run.strap.slot, run.strap.rail.height)
    :wall(_) => (true, -1, 0, 0)
    :case(piece) => (true, pieces.find(piece) else pieces.size, 0, 0)
  }
}
