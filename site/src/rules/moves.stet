// The moves that are made with a key or a button, where there's no pointer to aim by.
import ./aiming
import ./block { Block, Span }
import ./cases { Stance }
import ./hand { Hand }
import ./piece { Corner, Piece }
import ./ways { Way }

// Goes as far as it can, up to `distance`. If it can't start, this gives the first centimeter
// anyway, so that putting the case down there says what's in the way.
pub fn rolled(hand: Hand, way: Way, distance: Int) -> Corner {
  from = hand.held.corner()
  var reached = 0
  while reached < distance and hand.fits(shifted(from, way, reached + 1)) { reached += 1 }
  shifted(from, way, max(reached, 1))
}

fn shifted(from: Corner, way: Way, distance: Int) -> Corner {
  match way {
    :nose => Corner { ..from, x: from.x - distance }
    :door => Corner { ..from, x: from.x + distance }
    :left => Corner { ..from, y: from.y - distance }
    :right => Corner { ..from, y: from.y + distance }
  }
}

// Finds room on the same tier for a piece that has just been tipped or turned.
pub fn resettled(hand: Hand) -> Corner {
  from = hand.held.corner()
  if hand.fits(from) { return from }
  aiming.nearest(hand, from.x, from.y, corner => corner.z == from.z) else from
}

// The next pose that the case allows, facing the same way.
pub fn tipped(piece: Piece) -> Stance {
  poses = piece.case.poses()
  at = poses.find(piece.stance.pose) else panic("a piece's pose is always allowed")
  Stance { ..piece.stance, pose: poses[(at + 1) % poses.size] }
}

// Passes over a pose that there's no room for. If there's room for none, this gives the next one
// anyway, so that putting the case down says why.
pub fn tipped_to_fit(hand: Hand) -> Stance {
  var held = copy hand.held
  for _ in 1..hand.held.case.poses().size {
    tried = hand.standing(tipped(held)) else break
    held = tried.held
    _ = tried.put_down(resettled(tried)) catch _ { continue }
    return held.stance
  }

  tipped(hand.held)
}

pub fn turned(piece: Piece) -> Stance {
  Stance { ..piece.stance, is_turned: not piece.stance.is_turned }
}

// A hand with the held case standing as it has to, and where to put it down.
pub data Spot { hand: Hand, corner: Corner }

// The held case as it is, and then in each other way that it may stand.
fn ways_to_hold(hand: Hand) -> List<Hand> {
  others = hand.held.case.stances().filter(stance => stance != hand.held.stance)
  [hand] + others.filter_map(stance => hand.standing(stance))
}

pub fn rolled_in(hand: Hand) -> Spot? { rolled_in_where(hand, _ => true) }

// The place nearest the nose that's wanted and can be reached from the door. The floor comes before
// a stack, and wheels before tipping.
pub fn rolled_in_where(hand: Hand, is_wanted: fn(Piece) -> Bool) -> Spot? {
  ways_to_hold(hand)
    .filter_map(way => Spot { hand: way, corner: try deepest_place(way, is_wanted) })
    .min_by(it => {
      held = it.hand.held
      (it.corner.z > 0, held.stance.pose != :wheels, it.corner.x + held.block.along.size())
    })
}

fn deepest_place(hand: Hand, is_wanted: fn(Piece) -> Bool) -> Corner? {
  lanes = hand.stops_across()
  var stacked: Corner? = none
  for x in hand.stops_along() {
    for y in lanes {
      corner = hand.landing(x, y)
      piece = hand.held.moved_to(corner)
      if hand.rest.any(other => other.block.blocks(piece.block)) { continue }
      if not hand.fits(corner) or not is_wanted(piece) { continue }
      if corner.z == 0 { return corner }
      if stacked is none { stacked = corner }
    }
  }

  stacked
}

pub fn can_stack_on(hand: Hand, base: Piece) -> Bool {
  at_the_front_of(hand, base) is not none or anywhere_on(hand, base) is not none
}

// If the only place that's found would leave no order in which to load the cases, this gives it
// anyway, so that putting the case down says why.
pub fn stacked_on(hand: Hand, base: Piece) -> Spot? {
  spot = at_the_front_of(hand, base) else return anywhere_on(hand, base)
  _ = spot.hand.put_down(spot.corner) catch _ { return anywhere_on(hand, base) else spot }
  spot
}

fn ways_to_stack(hand: Hand, base: Piece) -> List<Hand> {
  if base.case.bears_nothing or hand.held.case.stays_on_floor { [] } else { ways_to_hold(hand) }
}

// A place near one of the lid's front corners, where the case may overhang.
fn at_the_front_of(hand: Hand, base: Piece) -> Spot? {
  for way in ways_to_stack(hand, base) {
    for y in [base.block.across.from, base.block.across.to - way.held.block.across.size()] {
      corner = aiming.nearest(way, base.block.along.from, y, it => {
        way.held.moved_to(it).block.rests_on(base.block)
      })

      return Spot { hand: way, corner: corner else continue }
    }
  }

  none
}

// A place that's wholly on the lid.
fn anywhere_on(hand: Hand, base: Piece) -> Spot? {
  for way in ways_to_stack(hand, base) {
    return Spot { hand: way, corner: room_on(way, base.block) else continue }
  }

  none
}

// The place nearest the nose, and then the left wall. Wherever there's room, the case can be slid
// until it or one of its riders meets an edge, so only those places are tried.
fn room_on(hand: Hand, lid: Block) -> Corner? {
  carried = hand.carried_to(Corner { x: 0, y: 0, z: lid.up.to }).map(piece => piece.block)
  if carried.any(block => block.up.to > hand.truck.height) { return none }

  others = hand.rest.map(piece => piece.block)
  on_the_lid = others.filter(it => it.shares_floor_with(lid) and it.up.to > lid.up.to)
  lanes = stops_on(lid, carried, others, hand.truck.width, block => block.across)
  for x in stops_on(lid, carried, others, hand.truck.length, block => block.along) {
    for y in lanes {
      corner = Corner { x, y, z: lid.up.to }
      block = hand.held.moved_to(corner).block
      if on_the_lid.any(it => it.collides_with(block)) or not hand.fits(corner) { continue }
      _ = hand.put_down(corner) catch _ { continue }
      return corner
    }
  }

  none
}

// The stops in one direction. `carried` has the held piece, which begins at 0, and then its riders.
fn stops_on(
  lid: Block,
  carried: [Block],
  others: [Block],
  far_wall: Int,
  span: fn(Block) -> Span,
) -> List<Int> {
  (first, last) = (span(lid).from, span(lid).to - span(carried[0]).size())
  edges = others.flat_map(it => [span(it).from, span(it).to]) + [0, far_wall]
  var found = Set<Int>()
  for own in carried.flat_map(it => [span(it).from, span(it).to]) {
    for edge in edges {
      if first <= edge - own <= last { found.add(edge - own) }
    }
  }

  found.keys().sorted()
}
