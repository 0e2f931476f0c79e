// Works out which cases are secured. Casters swivel, so a case has to be stopped in all four ways.
// One that's tipped can still slide, and is held to the same rule.
import ./block { Block }
import ./load { Load }
import ./piece { Piece }
import ./straps { Run, slack }
import ./truck { Truck }
import ./words

pub table Way | label: Str {
  nose        | "forward"
  door        | "back"
  left        | "left"
  right       | "right"
}

// Two cases that meet on less than this, in width or in height, would slip past each other.
const least_contact = 10

// Begins with all the pieces, and drops those that aren't held by the rest until none is left to
// drop. Building up from the walls would never start on a row, whose cases hold one another.
pub fn secured(load: Load, runs: [Run]) -> List<Piece> {
  claim terminates
  claim every piece in result { load.pieces.has(piece) }
  claim every piece in result {
    every way: Way { words.is_stopped(load.truck, runs, result, piece.block, way) }
  }

  // Nothing is called secured with more than 15 cm of play, even once the gaps have closed up.
  claim every piece in result {
    every way: Way {
      words.has_play_within(load.truck, runs, result, piece.block, way, 15)
    }
  }

  // Nothing is called secured while the case under it could roll away.
  claim every piece in result {
    every under in load.pieces {
      if words.rests_on(piece.block, under.block) { result.has(under) }
    }
  }

  // There are no false alarms: any group of pieces that holds itself in place is called secured.
  claim every group: List<Piece> {
    if holds_itself(load, runs, group) {
      every piece in group { result.has(piece) }
    }
  }

  var held = copy load.pieces
  loop {
    invariant every group: List<Piece> {
      if holds_itself(load, runs, group) {
        every piece in group { held.has(piece) }
      }
    }

    prove every group: List<Piece> {
      if holds_itself(load, runs, group) {
        every piece in group { words.is_held(load, runs, held, piece.block) }
      }
    } by {
      is_held_by_more(load, runs, group, held)
    }

    kept = held.filter(piece => is_held(load, runs, held, piece.block))
    if kept.size == held.size { return held }
    held = kept
  }
}

// Whatever stopping a case is taken to mean, a load can't hold itself in by leaning in a circle.
// Every secured case has a strap somewhere between it and the door.
pub proof fn nothing_rolls_out(load: Load, runs: [Run]) {
  claim every piece in secured(load, runs) {
    any run in runs { run.seam >= piece.block.along.to }
  }

  if secured(load, runs).max_by(piece => piece.block.along.to) is some(last) {
    prove any run in runs { words.strap_stops(run, last.block, :door) }
  }
}

// Whatever stopping a case is taken to mean, one that's called secured can't get 6 cm in any way.
// By then it would be in a wall, a strap or a secured case, unless a strap has gripped its back.
pub proof fn nothing_gets_far(load: Load, runs: [Run], piece: Piece, way: Way) {
  require secured(load, runs).has(piece)

  spec x = if way == :door { 6 } else if way == :nose { -6 } else { 0 }
  spec y = if way == :right { 6 } else if way == :left { -6 } else { 0 }
  spec block = piece.block
  claim block.along.from + x < 0
    or block.across.from + y < 0
    or block.across.to + y > load.truck.width
    or (any other in secured(load, runs) {
      other != piece and words.runs_into(block, x, y, other.block)
    })
    or (any run in runs {
      words.runs_into_strap(block, if y == 0 { x } else { 6 }, run)
    })
}

spec fn holds_itself(load: Load, runs: [Run], group: [Piece]) -> Bool {
  every piece in group {
    load.pieces.has(piece) and words.is_held(load, runs, group, piece.block)
  }
}

proof fn is_held_by_more(load: Load, runs: [Run], group: [Piece], more: [Piece]) {
  require every piece in group { more.has(piece) }
  claim every piece in group {
    if words.is_held(load, runs, group, piece.block) {
      words.is_held(load, runs, more, piece.block)
    }
  }
}

fn is_held(load: Load, runs: [Run], held: [Piece], block: Block) -> Bool {
  claim result == words.is_held(load, runs, held, block)

  Way.all.all(way => is_stopped(load.truck, runs, held, block, way))
    and load.pieces.all(under => not block.rests_on(under.block) or held.has(under))
}

// The ways in which nothing at all is in the block's path. A loose piece that has none is loose
// only because it depends on another.
pub fn open_ways(load: Load, runs: [Run], block: Block) -> List<Way> {
  claim every way: Way {
    result.has(way) == not words.is_stopped(load.truck, runs, load.pieces, block, way)
  }

  Way.all.filter(way => not is_stopped(load.truck, runs, load.pieces, block, way))
}

fn is_stopped(truck: Truck, runs: [Run], others: [Piece], block: Block, way: Way) -> Bool {
  claim result == words.is_stopped(truck, runs, others, block, way)

  wall_stops(truck, block, way)
    or runs.any(run => strap_stops(run, block, way))
    or others.any(other => case_stops(other.block, block, way))
}

// The door isn't a wall, since whatever leans on it falls out when it's opened.
fn wall_stops(truck: Truck, block: Block, way: Way) -> Bool {
  claim result == words.wall_stops(truck, block, way)

  match way {
    :nose => block.along.from <= slack
    :door => false
    :left => block.across.from <= slack
    :right => truck.width - block.across.to <= slack
  }
}

// A strap that's ratcheted against a case grips it, so it can't move sideways either.
fn strap_stops(run: Run, block: Block, way: Way) -> Bool {
  claim result == words.strap_stops(run, block, way)

  if way == :nose { run.fences(block) } else { run.presses_on(block) }
}

pub fn case_stops(other: Block, block: Block, way: Way) -> Bool {
  claim result == words.case_stops(other, block, way)

  gap = match way {
    :nose => block.along.from - other.along.to
    :door => other.along.from - block.along.to
    :left => block.across.from - other.across.to
    :right => other.across.from - block.across.to
  }

  if gap < 0 or gap > slack { return false }
  contact = match way {
    :nose | :door => block.across.shared_with(other.across)
    :left | :right => block.along.shared_with(other.along)
  }

  contact >= least_contact and block.up.shared_with(other.up) >= least_contact
}
