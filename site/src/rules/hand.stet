// A hand holds a case that's being moved, with whatever is stacked on it, and looks for places to
// put it down. It only proposes them. `Load.of` decides.
import ./block { Block, Span }
import ./cases { Case, Stance }
import ./load { Load }
import ./piece { Corner, Piece }
import ./truck { Truck }

// `rest` has the pieces that stay where they are.
pub data Hand { truck: Truck, held: Piece, riders: List<Piece>, rest: List<Piece> }

// A hand with the held case standing as it has to, and where to put it down.
pub data Spot { hand: Hand, corner: Corner }

// A case on the dock is picked up on its wheels.
pub fn Hand.pick_up(from: Load, case: Case) -> Hand {
  held = from.find(case.id) else Piece.upright(case)
  var riders = List<Piece>(), rest = List<Piece>()
  for piece in from.pieces {
    if piece.id() == case.id { continue }
    rides = from.find(case.id) is not none and piece.block.rests_on(held.block)
      or riders.any(rider => piece.block.rests_on(rider.block))
    if rides { riders.push(piece) } else { rest.push(piece) }
  }

  Hand { truck: from.truck, held, riders, rest }
}

// Returns none if the case may not stand that way, or has others on it.
pub fn Hand.standing(self, stance: Stance) -> Hand? {
  if not @riders.is_empty() { return none }
  Hand { ..self, held: try Piece.at(@held.case, stance, @held.corner()) }
}

// The held case as it is, and then in each other way that it may stand.
pub fn Hand.ways_to_hold(self) -> List<Hand> {
  others = @held.case.stances().filter(stance => stance != @held.stance)
  [self] + others.filter_map(stance => @standing(stance))
}

// The held piece at this corner, and then its riders.
pub fn Hand.carried_to(self, to: Corner) -> List<Piece> {
  from = @held.corner()
  ([@held] + @riders).map(piece => {
    Corner { x, y, z } = piece.corner()
    piece.moved_to(Corner { x: x + to.x - from.x, y: y + to.y - from.y, z: z + to.z - from.z })
  })
}

pub fn Hand.put_down(self, at: Corner) -> Load { Load.of(@truck, @rest + @carried_to(at)) }

pub fn Hand.can_put_down(self, at: Corner) -> Bool {
  _ = @put_down(at) catch _ { return false }
  true
}

// It's far quicker than `can_put_down`, since it doesn't look for a loading order.
pub fn Hand.fits(self, at: Corner) -> Bool {
  if not load.could_join(@truck, @held.moved_to(at), @rest) { return false }
  if @riders.is_empty() { return true }

  all = @rest + @carried_to(at)
  for rider in @rest.size + 1..all.size {
    if not load.could_join(@truck, all[rider], all[..rider]) { return false }
  }

  true
}

// Where the held piece comes to rest if it's lowered from above.
pub fn Hand.landing(self, x: Int, y: Int) -> Corner {
  block = @held.moved_to(Corner { x, y }).block
  var z = 0
  for other in @rest {
    if other.block.shares_floor_with(block) { z = max(z, other.block.up.to) }
  }

  Corner { x, y, z }
}

// The furthest that the held piece's corner can be from the nose, and from the left wall.
pub fn Hand.last_x(self) -> Int { max(0, @truck.length - @held.block.along.size()) }
pub fn Hand.last_y(self) -> Int { max(0, @truck.width - @held.block.across.size()) }

// The places along the truck where the held piece meets a wall, or lines up with another piece.
pub fn Hand.stops_along(self) -> List<Int> { @stops([@held], 0, @last_x(), it => it.along) }

pub fn Hand.stops_across(self) -> List<Int> { @stops([@held], 0, @last_y(), it => it.across) }

// The places for the held piece's corner in one direction, from `first` to `last`, where an edge of
// one of the `moving` pieces lines up with a wall or with an edge of one that stays.
pub fn Hand.stops(
  self,
  moving: [Piece],
  first: Int,
  last: Int,
  span: fn(Block) -> Span,
) -> List<Int> {
  fixed = @rest.map(piece => span(piece.block)) + [span(@truck.inside())]
  var found = Set<Int>()
  for piece in moving {
    for edge in [span(piece.block).from, span(piece.block).to] {
      offset = edge - span(@held.block).from
      for other in fixed {
        if first <= other.from - offset <= last { found.add(other.from - offset) }
        if first <= other.to - offset <= last { found.add(other.to - offset) }
      }
    }
  }

  found.keys().sorted()
}
