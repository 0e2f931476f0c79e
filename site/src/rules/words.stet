// What README.md means by its words, for the claims to use. Nothing here is built, and nothing here
// calls the code or reads its constants. So a slip in the code can't change both sides of a claim.
import ./block { Block, Span }
import ./braces { End, Strut }
import ./cases { Case, Pose, Tipping }
import ./load { Load }
import ./piece { Piece }
import ./straps { Rail, Run, Strap }
import ./truck { Truck }
import ./ways { Way }

spec fn meet(a: Span, b: Span) -> Bool { not (a.to <= b.from or b.to <= a.from) }

pub spec fn overlap(a: Block, b: Block) -> Bool { runs_into(a, 0, 0, b) }

pub spec fn rests_on(block: Block, under: Block) -> Bool {
  meet(block.along, under.along)
    and meet(block.across, under.across)
    and block.up.from - 2 <= under.up.to <= block.up.from
}

// Whether the block is right on the other's lid, with no gap at all.
pub spec fn stands_on(block: Block, under: Block) -> Bool {
  rests_on(block, under) and under.up.to == block.up.from
}

pub spec fn hangs(block: Block, pieces: [Piece]) -> Bool {
  block.up.from != 0 and every under in pieces { not stands_on(block, under.block) }
}

pub spec fn is_settled(load: Load) -> Bool {
  every piece in load.pieces { not hangs(piece.block, load.pieces) }
}

// Whether the piece is as it was given, or has come straight down from there. It may do that only
// if it rested on another, either where that was given or where it now stands.
pub spec fn is_where_it_was(piece: Piece, given: Piece, all_given: [Piece], now: [Piece]) -> Bool {
  piece == given
    or ((piece.case == given.case and piece.stance == given.stance)
      and (piece.block.along == given.block.along and piece.block.across == given.block.across)
      and piece.block.up.from < given.block.up.from
      and any under: Piece {
        (all_given.has(under) or now.has(under)) and rests_on(given.block, under.block)
      })
}

pub spec fn blocks(block: Block, ahead: Block) -> Bool {
  can_pass_over = ahead.up.from >= block.up.to
  ahead.along.to <= block.along.from and meet(block.across, ahead.across) and not can_pass_over
}

spec fn is_within(span: Span, size: Int) -> Bool { span.from >= 0 and span.to <= size }

pub spec fn is_inside(truck: Truck, block: Block) -> Bool {
  is_within(block.along, truck.length)
    and is_within(block.across, truck.width)
    and is_within(block.up, truck.height)
}

pub spec fn is_aboard(load: Load, id: Int) -> Bool {
  any piece in load.pieces { piece.case.id == id }
}

spec fn length_shared(a: Span, b: Span) -> Int { max(0, min(a.to, b.to) - max(a.from, b.from)) }

pub spec fn lid_under(block: Block, under: Block) -> Int {
  if not rests_on(block, under) { return 0 }
  length_shared(block.along, under.along) * length_shared(block.across, under.across)
}

pub spec fn has_enough_under_it(block: Block, pieces: [Piece]) -> Bool {
  base = (block.along.to - block.along.from) * (block.across.to - block.across.from)
  block.up.from == 0 or 3 * pieces.sum(it => lid_under(block, it.block)) >= 2 * base
}

// Whether the piece is stacked, and weighs more than all those that it rests on put together.
pub spec fn outweighs_its_bases(piece: Piece, pieces: [Piece]) -> Bool {
  borne_by = pieces.sum(it => if rests_on(piece.block, it.block) { Int(it.case.weight) } else { 0 })
  piece.block.up.from > 0 and piece.case.weight > borne_by
}

pub spec fn may_stand(tipping: Tipping, pose: Pose) -> Bool {
  match tipping {
    :upright => pose == :wheels
    :side => pose != :end
    :end => pose != :side
    :either => true
  }
}

spec fn are_alike_but_for_names(a: Case, b: Case) -> Bool {
  (a.length == b.length and a.width == b.width and a.height == b.height)
    and (a.weight == b.weight and a.department == b.department)
    and a.tipping == b.tipping
    and a.stays_on_floor == b.stays_on_floor
    and a.bears_nothing == b.bears_nothing
}

spec fn are_in_one_row(a: Piece, b: Piece) -> Bool {
  (a.stance.pose == b.stance.pose and a.stance.is_turned == b.stance.is_turned)
    and a.block.along.from == b.block.along.from
    and a.block.up.from == b.block.up.from
}

// Whether the two could share a call, so long as their names are alike too.
pub spec fn are_twins(a: Piece, b: Piece) -> Bool {
  are_in_one_row(a, b) and are_alike_but_for_names(a.case, b.case)
}

spec fn is_tight(gap: Int) -> Bool { 0 <= gap <= 5 }

spec fn meet_on_10_cm(a: Span, b: Span) -> Bool {
  a.to - a.from >= 10 and b.to - b.from >= 10 and a.to - b.from >= 10 and b.to - a.from >= 10
}

pub spec fn height_of(rail: Rail) -> Int {
  match rail {
    :low => 25
    :middle => 90
    :high => 150
  }
}

// A strap that's level with a lid or a base would slip over the case, or under it.
pub spec fn is_at_rail(block: Block, rail: Rail) -> Bool {
  block.up.from < height_of(rail) < block.up.to
}

// A line is a distance from the nose.
pub spec fn is_clear(load: Load, line: Int, rail: Rail) -> Bool {
  every piece in load.pieces {
    not (is_at_rail(piece.block, rail) and piece.block.along.from < line < piece.block.along.to)
  }
}

pub spec fn anchor_of(strap: Strap, truck: Truck) -> Int { strap.slot * truck.slot_spacing }

pub spec fn last_line_in_reach(strap: Strap, truck: Truck) -> Int {
  min(anchor_of(strap, truck) + 120, truck.length)
}

pub spec fn is_fouled(strap: Strap, load: Load) -> Bool {
  every line in anchor_of(strap, load.truck)..=last_line_in_reach(strap, load.truck) {
    not is_clear(load, line, strap.rail)
  }
}

// Whether the run's strap is led from its slots to the first clear line in reach.
pub spec fn is_led_right(run: Run, load: Load) -> Bool {
  run.anchor == anchor_of(run.strap, load.truck)
    and run.anchor <= run.seam <= last_line_in_reach(run.strap, load.truck)
    and is_clear(load, run.seam, run.strap.rail)
    and every line in run.anchor..run.seam { not is_clear(load, line, run.strap.rail) }
}

// A case can be passed over a strap, but like anything else that's higher, not carried under one.
pub spec fn shuts_out(run: Run, block: Block) -> Bool {
  block.along.to <= run.seam and block.up.from < height_of(run.strap.rail)
}

// Once this block is in, the strap would have to be threaded past it to reach its slots.
pub spec fn covers_slots(run: Run, block: Block) -> Bool {
  is_at_rail(block, run.strap.rail) and block.along.to > run.anchor
}

pub spec fn wall_stops(truck: Truck, block: Block, way: Way) -> Bool {
  (way == :nose and block.along.from <= 5)
    or (way == :left and block.across.from <= 5)
    or (way == :right and block.across.to >= truck.width - 5)
}

pub spec fn strap_stops(run: Run, block: Block, way: Way) -> Bool {
  is_at_rail(block, run.strap.rail) and match way {
    :door => is_tight(run.seam - block.along.to)
    :left | :right => run.seam == block.along.to
    :nose => is_tight(block.along.from - run.seam) and run.seam == run.anchor
  }
}

// Whether the strap has a clear line, and stops some case there in some way.
pub spec fn stops_a_case(strap: Strap, load: Load) -> Bool {
  any run: Run {
    run.strap == strap and is_led_right(run, load) and is_against_a_case(run, load, [])
  }
}

pub spec fn is_against_a_case(run: Run, load: Load, struts: [Strut]) -> Bool {
  (any piece in load.pieces {
    any way: Way { strap_stops(run, piece.block, way) }
  }) or any strut in struts { strut.end == :strap(run) }
}

pub spec fn case_stops(other: Block, block: Block, way: Way) -> Bool {
  in_one_lane = meet_on_10_cm(block.across, other.across)
  in_one_row = meet_on_10_cm(block.along, other.along)
  meet_on_10_cm(block.up, other.up) and match way {
    :nose => in_one_lane and is_tight(block.along.from - other.along.to)
    :door => in_one_lane and is_tight(other.along.from - block.along.to)
    :left => in_one_row and is_tight(block.across.from - other.across.to)
    :right => in_one_row and is_tight(other.across.from - block.across.to)
  }
}

pub spec fn is_stopped(
  truck: Truck,
  runs: [Run],
  struts: [Strut],
  others: [Piece],
  block: Block,
  way: Way,
) -> Bool {
  wall_stops(truck, block, way)
    or (any run in runs { strap_stops(run, block, way) })
    or is_braced_to_the_truck(struts, block, way)
    or (any other in others { leans_on(struts, other.block, block, way) })
}

// Whether the block has a brace on that side that bears on a wall or a strap.
pub spec fn is_braced_to_the_truck(struts: [Strut], block: Block, way: Way) -> Bool {
  any strut in struts {
    strut.piece.block == block and strut.side == way and strut.end is not :case(_)
  }
}

// Whether there's a brace between the block and the other, which is that way from it. The brace may
// be either one's.
pub spec fn is_braced_to(struts: [Strut], other: Block, block: Block, way: Way) -> Bool {
  claim if result { faces(other, block, way) }

  any strut in struts {
    joins(strut, block, way, other) or joins(strut, other, opposite(way), block)
  }
}

spec fn joins(strut: Strut, from: Block, side: Way, to: Block) -> Bool {
  strut.piece.block == from and strut.side == side and strut.end is :case(far) and far.block == to
}

spec fn opposite(way: Way) -> Way {
  match way {
    :nose => :door
    :door => :nose
    :left => :right
    :right => :left
  }
}

// Whether the other stops the block, by being near it or through a brace.
pub spec fn leans_on(struts: [Strut], other: Block, block: Block, way: Way) -> Bool {
  case_stops(other, block, way) or is_braced_to(struts, other, block, way)
}

// A brace leaves no gap.
pub spec fn gap_left(struts: [Strut], other: Block, block: Block, way: Way) -> Int {
  if is_braced_to(struts, other, block, way) { 0 } else { gap_to_case(other, block, way) }
}

pub spec fn gap_to_wall(truck: Truck, block: Block, way: Way) -> Int {
  match way {
    :nose => block.along.from
    :door => truck.length - block.along.to
    :left => block.across.from
    :right => truck.width - block.across.to
  }
}

// A strap's sideways grip leaves no gap.
pub spec fn gap_to_strap(run: Run, block: Block, way: Way) -> Int {
  match way {
    :nose => block.along.from - run.seam
    :door => run.seam - block.along.to
    :left | :right => 0
  }
}

pub spec fn gap_to_case(other: Block, block: Block, way: Way) -> Int {
  match way {
    :nose => block.along.from - other.along.to
    :door => other.along.from - block.along.to
    :left => block.across.from - other.across.to
    :right => other.across.from - block.across.to
  }
}

// Whether the other would stop the block in that way, but for the gap.
pub spec fn faces(other: Block, block: Block, way: Way) -> Bool {
  gap_to_case(other, block, way) >= 0 and meet_on_10_cm(block.up, other.up) and match way {
    :nose | :door => meet_on_10_cm(block.across, other.across)
    :left | :right => meet_on_10_cm(block.along, other.along)
  }
}

// The same for any end of a brace. Neither the door nor a strap's sideways grip counts.
pub spec fn is_in_the_path(end: End, block: Block, way: Way) -> Bool {
  match end {
    :wall(wall) => wall == way and wall != :door
    :strap(run) => is_at_rail(block, run.strap.rail)
      and gap_to_strap(run, block, way) >= 0
      and (way == :door or (way == :nose and run.seam == run.anchor))
    :case(other) => faces(other.block, block, way)
  }
}

pub spec fn could_bear_on(load: Load, runs: [Run], end: End, block: Block, way: Way) -> Bool {
  is_in_the_path(end, block, way) and match end {
    :wall(_) => true
    :strap(run) => runs.has(run)
    :case(other) => load.pieces.has(other)
  }
}

pub spec fn gap_to(truck: Truck, end: End, block: Block, way: Way) -> Int {
  match end {
    :wall(_) => gap_to_wall(truck, block, way)
    :strap(run) => gap_to_strap(run, block, way)
    :case(other) => gap_to_case(other.block, block, way)
  }
}

// Whether a brace could bear on this, and on nothing nearer.
pub spec fn is_nearest(load: Load, runs: [Run], end: End, block: Block, way: Way) -> Bool {
  could_bear_on(load, runs, end, block, way) and every other: End {
    if could_bear_on(load, runs, other, block, way) {
      gap_to(load.truck, end, block, way) <= gap_to(load.truck, other, block, way)
    }
  }
}

// Whether this is the length of the gap to the nearest thing, which is a strap if one is as near.
pub spec fn fills_the_gap(
  load: Load,
  runs: [Run],
  end: End,
  length: Int,
  block: Block,
  side: Way,
) -> Bool {
  is_nearest(load, runs, end, block, side)
    and length == gap_to(load.truck, end, block, side)
    and (end is :strap(_) or every run in runs {
      if is_in_the_path(:strap(run), block, side) { gap_to_strap(run, block, side) > length }
    })
}

pub spec fn bears_right(strut: Strut, load: Load, runs: [Run]) -> Bool {
  fills_the_gap(load, runs, strut.end, strut.length, strut.piece.block, strut.side)
}

// Whether this is 10 cm of the face, in one of its two directions.
spec fn is_10_cm_of(part: Span, face: Span) -> Bool {
  part.to == part.from + 10 and face.from <= part.from and part.to <= face.to
}

// Whether a path in that way, 10 cm wide and 10 cm high, is wholly on the block's face.
pub spec fn is_on_the_face(path: Block, block: Block, way: Way) -> Bool {
  is_10_cm_of(path.up, block.up) and match way {
    :nose | :door => is_10_cm_of(path.across, block.across)
    :left | :right => is_10_cm_of(path.along, block.along)
  }
}

// Whether the path begins at that side of the block, and is this long.
spec fn runs_from(path: Block, block: Block, way: Way, length: Int) -> Bool {
  gap_to_case(path, block, way) == 0 and match way {
    :nose | :door => path.along.to - path.along.from == length
    :left | :right => path.across.to - path.across.from == length
  }
}

// Whether the path goes straight from the block's face to the end, and through no case.
pub spec fn is_clear_path(path: Block, load: Load, end: End, block: Block, way: Way) -> Bool {
  runs_from(path, block, way, gap_to(load.truck, end, block, way))
    and is_on_the_face(path, block, way)
    and (every piece in load.pieces { not overlap(path, piece.block) })
    and match end {
      :wall(_) => true
      :strap(run) => is_at_rail(path, run.strap.rail)
      :case(other) => is_on_the_face(path, other.block, way)
    }
}

pub spec fn has_a_clear_path(load: Load, end: End, block: Block, way: Way) -> Bool {
  any path: Block { is_clear_path(path, load, end, block, way) }
}

pub spec fn has_ends(strut: Strut, a: End, b: End) -> Bool {
  (a == :case(strut.piece) and b == strut.end) or (a == strut.end and b == :case(strut.piece))
}

pub spec fn is_in_the_load(strut: Strut, load: Load) -> Bool {
  load.pieces.has(strut.piece) and (if strut.end is :case(other) { load.pieces.has(other) })
}

// Whether a brace to this end would have a gap that it can fill, and a clear path.
pub spec fn could_fit(load: Load, end: End, block: Block, side: Way, longest: Int) -> Bool {
  0 < gap_to(load.truck, end, block, side) <= longest and has_a_clear_path(load, end, block, side)
}

pub spec fn is_fitted(strut: Strut, load: Load, runs: [Run], longest: Int) -> Bool {
  load.pieces.has(strut.piece)
    and bears_right(strut, load, runs)
    and could_fit(load, strut.end, strut.piece.block, strut.side, longest)
}

// Whether the block's play is `limit` or less. Its play is its gap to a wall or a strap that stops
// it, or its gap to one of the others that stops it plus that one's play, whichever is least.
pub spec fn has_play_within(
  truck: Truck,
  runs: [Run],
  struts: [Strut],
  others: [Piece],
  block: Block,
  way: Way,
  limit: Int,
) -> Bool {
  // Each case in a chain is nearer the wall than the last, and no position is as large as this.
  decreases gap_to_wall(truck, block, way) + (1 << 64)

  if limit < 0 { return false }
  (wall_stops(truck, block, way) and gap_to_wall(truck, block, way) <= limit)
    or (any run in runs {
      strap_stops(run, block, way) and gap_to_strap(run, block, way) <= limit
    })
    or is_braced_to_the_truck(struts, block, way)
    or (any other in others {
      leans_on(struts, other.block, block, way)
        and has_play_within(
          truck,
          runs,
          struts,
          others,
          other.block,
          way,
          limit - gap_left(struts, other.block, block, way),
        )
    })
}

// Whether this is just the block's play. It's none if nothing would ever stop the block.
pub spec fn is_play(
  truck: Truck,
  runs: [Run],
  struts: [Strut],
  others: [Piece],
  block: Block,
  way: Way,
  play: Int?,
) -> Bool {
  every limit: Int {
    has_play_within(truck, runs, struts, others, block, way, limit)
      == (play is some(distance) and distance <= limit)
  }
}

// Whether `under` carries the block, directly or through other pieces.
pub spec fn carries(pieces: [Piece], under: Block, block: Block) -> Bool {
  decreases (1 << 64) - under.up.to

  rests_on(block, under) or any between in pieces {
    rests_on(between.block, under) and carries(pieces, between.block, block)
  }
}

// Whether the block's middle is past that edge of the base.
pub spec fn leans_past(block: Block, base: Block, way: Way) -> Bool {
  match way {
    :nose => block.along.from + block.along.to < 2 * base.along.from
    :door => block.along.from + block.along.to > 2 * base.along.to
    :left => block.across.from + block.across.to < 2 * base.across.from
    :right => block.across.from + block.across.to > 2 * base.across.to
  }
}

// A stacked block's middle is outside the smallest rectangle around the floor cases that carry it
// just when it's past them all in one way.
pub spec fn could_topple(pieces: [Piece], block: Block) -> Bool {
  block.up.from > 0 and any way: Way {
    every base in pieces {
      if base.block.up.from == 0 and carries(pieces, base.block, block) {
        leans_past(block, base.block, way)
      }
    }
  }
}

// Whether the block stays where it is, so long as the pieces in `held` do.
pub spec fn is_held(load: Load, runs: [Run], struts: [Strut], held: [Piece], block: Block) -> Bool {
  (every way: Way {
    has_play_within(load.truck, runs, struts, held, block, way, 15)
  })
    and every under in load.pieces {
      if rests_on(block, under.block) { held.has(under) }
    }
}

// Twice the piece's weight, times the distance from the front axle to its middle.
pub spec fn double_leverage(truck: Truck, piece: Piece) -> Int {
  along = piece.block.along
  piece.case.weight * (2 * (truck.cab_reach + along.from) + (along.to - along.from))
}

pub spec fn is_within_limits(truck: Truck, front: Int, rear: Int) -> Bool {
  front <= truck.front.limit
    and rear <= truck.rear.limit
    and front + rear <= truck.gross_limit
    and 5 * front >= front + rear
}

// Whether the block would be partly in the other, if it were `x` nearer the door and `y` to the
// right.
pub spec fn runs_into(block: Block, x: Int, y: Int, other: Block) -> Bool {
  block.along.from + x < other.along.to
    and block.along.to + x > other.along.from
    and block.across.from + y < other.across.to
    and block.across.to + y > other.across.from
    and block.up.from < other.up.to
    and block.up.to > other.up.from
}

pub spec fn runs_into_strap(block: Block, x: Int, run: Run) -> Bool {
  is_at_rail(block, run.strap.rail) and block.along.from + x < run.seam < block.along.to + x
}

// Whether the block would be partly in the other, once it had gone this far in that way.
pub spec fn meets_case(block: Block, way: Way, distance: Int, other: Block) -> Bool {
  match way {
    :nose => runs_into(block, -distance, 0, other)
    :door => runs_into(block, distance, 0, other)
    :left => runs_into(block, 0, -distance, other)
    :right => runs_into(block, 0, distance, other)
  }
}

// The same for a wall or a strap. Sideways, the block meets any strap that has gripped its back.
pub spec fn meets_wall_or_strap(
  truck: Truck,
  runs: [Run],
  block: Block,
  way: Way,
  distance: Int,
) -> Bool {
  match way {
    :nose => block.along.from - distance < 0
      or any run in runs { runs_into_strap(block, -distance, run) }
    :door => any run in runs { runs_into_strap(block, distance, run) }
    :left => block.across.from - distance < 0 or is_gripped(runs, block)
    :right => block.across.to + distance > truck.width or is_gripped(runs, block)
  }
}

// A strap can grip only what it touches, so that the case couldn't go back even a centimeter.
spec fn is_gripped(runs: [Run], block: Block) -> Bool {
  any run in runs {
    runs_into_strap(block, 1, run) and not runs_into_strap(block, 0, run)
  }
}
