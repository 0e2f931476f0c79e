// Finds a place on another case's lid, for "Stack on".
import ./aiming
import ./block { Block }
import ./hand { Hand, Spot }
import ./piece { Corner, Piece }

// The menu asks this of every lid, so it doesn't wait to see that a corner has a loading order.
pub fn can_stack_on(hand: Hand, base: Piece) -> Bool { spot_on(hand, base, _ => true) is not none }

pub fn stacked_on(hand: Hand, base: Piece) -> Spot? {
  spot_on(hand, base, spot => spot.hand.can_put_down(spot.corner))
}

// Neither search finds all that the other does. Only the first lets a case overhang, and it's
// quick, and puts the case where a drag to that corner would. Only the second looks over the whole
// lid. A corner that won't do is given anyway if there's no other place, so that putting the case
// down says why.
fn spot_on(hand: Hand, base: Piece, will_do: fn(Spot) -> Bool) -> Spot? {
  if base.case.bears_nothing or hand.held.case.stays_on_floor { return none }
  ways = hand.ways_to_hold()
  at_a_corner = first_spot(ways, way => near_a_front_corner(way, base.block))
  if at_a_corner is some(spot) and will_do(spot) { return spot }
  first_spot(ways, way => wholly_on(way, base.block)) else at_a_corner
}

fn first_spot(ways: [Hand], search: fn(Hand) -> Corner?) -> Spot? {
  for hand in ways {
    if search(hand) is some(corner) { return Spot { hand, corner } }
  }

  none
}

fn near_a_front_corner(hand: Hand, lid: Block) -> Corner? {
  for y in [lid.across.from, lid.across.to - hand.held.block.across.size()] {
    found =
      aiming.nearest(hand, lid.along.from, y, it => hand.held.moved_to(it).block.rests_on(lid))
    if found is not none { return found }
  }

  none
}

// The place nearest the nose, and then the left wall. Wherever there's room, the case can be slid
// until it or one of its riders meets an edge, so only those places are tried.
fn wholly_on(hand: Hand, lid: Block) -> Corner? {
  lifted = hand.carried_to(Corner { x: 0, y: 0, z: lid.up.to })
  if lifted.any(piece => piece.block.up.to > hand.truck.height) { return none }

  (own, moving) = (hand.held.block, [hand.held] + hand.riders)
  rows = hand.stops(moving, lid.along.from, lid.along.to - own.along.size(), it => it.along)
  lanes = hand.stops(moving, lid.across.from, lid.across.to - own.across.size(), it => it.across)

  // Most places are ruled out by these few, which is quicker than asking the whole load.
  on_the_lid =
    hand.rest.map(it => it.block).filter(it => it.shares_floor_with(lid) and it.up.to > lid.up.to)
  for x in rows {
    for y in lanes {
      corner = Corner { x, y, z: lid.up.to }
      block = hand.held.moved_to(corner).block
      if on_the_lid.any(it => it.collides_with(block)) { continue }
      if hand.fits(corner) and hand.can_put_down(corner) { return corner }
    }
  }

  none
}
