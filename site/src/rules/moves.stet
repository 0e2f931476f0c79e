// The moves that are made with a key or a button, where there's no pointer to aim by.
import ./aiming
import ./cases { Stance }
import ./hand { Hand, Spot }
import ./piece { Corner, Piece }
import ./ways { Way }

// Goes as far as it can, up to `distance`. If it can't start, this gives the first centimeter
// anyway, so that putting the case down there says what's in the way.
pub fn rolled(hand: Hand, way: Way, distance: Int) -> Corner {
  from = hand.held.corner()
  var reached = 0
  while reached < distance and hand.fits(shifted(from, way, reached + 1)) { reached += 1 }
  shifted(from, way, max(reached, 1))
}

fn shifted(from: Corner, way: Way, distance: Int) -> Corner {
  match way {
    :nose => Corner { ..from, x: from.x - distance }
    :door => Corner { ..from, x: from.x + distance }
    :left => Corner { ..from, y: from.y - distance }
    :right => Corner { ..from, y: from.y + distance }
  }
}

// Finds room on the same tier for a piece that has just been tipped or turned.
pub fn resettled(hand: Hand) -> Corner {
  from = hand.held.corner()
  if hand.fits(from) { return from }
  aiming.nearest(hand, from.x, from.y, corner => corner.z == from.z) else from
}

// The next pose that the case allows, facing the same way.
pub fn tipped(piece: Piece) -> Stance {
  poses = piece.case.poses()
  at = poses.find(piece.stance.pose) else panic("a piece's pose is always allowed")
  Stance { ..piece.stance, pose: poses[(at + 1) % poses.size] }
}

// Passes over a pose that there's no room for. If there's room for none, this gives the next one
// anyway, so that putting the case down says why.
pub fn tipped_to_fit(hand: Hand) -> Stance {
  var held = copy hand.held
  for _ in 1..hand.held.case.poses().size {
    tried = hand.standing(tipped(held)) else break
    held = tried.held
    if tried.can_put_down(resettled(tried)) { return held.stance }
  }

  tipped(hand.held)
}

pub fn turned(piece: Piece) -> Stance {
  Stance { ..piece.stance, is_turned: not piece.stance.is_turned }
}

pub fn rolled_in(hand: Hand) -> Spot? { rolled_in_where(hand, _ => true) }

// The place nearest the nose that's wanted and can be reached from the door. The floor comes before
// a stack, and wheels before tipping.
pub fn rolled_in_where(hand: Hand, is_wanted: fn(Piece) -> Bool) -> Spot? {
  hand.ways_to_hold()
    .filter_map(way => Spot { hand: way, corner: try deepest_place(way, is_wanted) })
    .min_by(it => {
      held = it.hand.held
      (it.corner.z > 0, held.stance.pose != :wheels, it.corner.x + held.block.along.size())
    })
}

fn deepest_place(hand: Hand, is_wanted: fn(Piece) -> Bool) -> Corner? {
  lanes = hand.stops_across()
  var stacked: Corner? = none
  for x in hand.stops_along() {
    for y in lanes {
      corner = hand.landing(x, y)
      piece = hand.held.moved_to(corner)
      if hand.rest.any(other => other.block.blocks(piece.block)) { continue }
      if not hand.fits(corner) or not is_wanted(piece) { continue }
      if corner.z == 0 { return corner }
      if stacked is none { stacked = corner }
    }
  }

  stacked
}
