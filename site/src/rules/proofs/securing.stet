// The lemmas about play.
part of securing

proof fn is_held_by_more(load: Load, runs: [Run], struts: [Strut], group: [Piece], more: [Piece]) {
  require every piece in group { more.has(piece) }
  claim every piece in group {
    if words.is_held(load, runs, struts, group, piece.block) {
      words.is_held(load, runs, struts, more, piece.block)
    }
  } by {
    for_each_way(load, runs, struts, group, more, piece.block)
  }
}

proof fn for_each_way(
  load: Load,
  runs: [Run],
  struts: [Strut],
  group: [Piece],
  more: [Piece],
  block: Block,
) {
  require every piece in group { more.has(piece) }
  claim every way: Way {
    if words.has_play_within(load.truck, runs, struts, group, block, way, 15) {
      words.has_play_within(load.truck, runs, struts, more, block, way, 15)
    }
  } by {
    has_no_more_play(load.truck, runs, struts, group, more, block, way, 15)
  }
}

proof fn has_no_more_play(
  truck: Truck,
  runs: [Run],
  struts: [Strut],
  group: [Piece],
  more: [Piece],
  block: Block,
  way: Way,
  limit: Int,
) {
  require every piece in group { more.has(piece) }
  require words.has_play_within(truck, runs, struts, group, block, way, limit)
  claim words.has_play_within(truck, runs, struts, more, block, way, limit)
  decreases words.gap_to_wall(truck, block, way) + (1 << 64)

  prove every other in group {
    if words.leans_on(struts, other.block, block, way)
        and words.has_play_within(
          truck,
          runs,
          struts,
          group,
          other.block,
          way,
          limit - words.gap_left(struts, other.block, block, way),
        ) {
      words.has_play_within(
        truck,
        runs,
        struts,
        more,
        other.block,
        way,
        limit - words.gap_left(struts, other.block, block, way),
      )
    }
  } by {
    has_no_more_play(
      truck,
      runs,
      struts,
      group,
      more,
      other.block,
      way,
      limit - words.gap_left(struts, other.block, block, way),
    )
  }
}

// Whether the block is stopped within the limit, given the play of each block that's `measured`.
spec fn is_stopped_within(
  truck: Truck,
  runs: [Run],
  struts: [Strut],
  measured: Map<Block, Int>,
  block: Block,
  way: Way,
  limit: Int,
) -> Bool {
  (words.wall_stops(truck, block, way) and words.gap_to_wall(truck, block, way) <= limit)
    or (any run in runs {
      words.strap_stops(run, block, way) and words.gap_to_strap(run, block, way) <= limit
    })
    or (any other, play in measured {
      words.case_stops(other, block, way) and words.gap_to_case(other, block, way) + play <= limit
    })
    or (words.is_braced_to_the_truck(struts, block, way) and 0 <= limit)
    or (any other, play in measured {
      words.is_braced_to(struts, other, block, way) and play <= limit
    })
}

// A block's play follows from that of the cases that stop it.
proof fn adds_up(
  truck: Truck,
  runs: [Run],
  struts: [Strut],
  group: [Piece],
  measured: Map<Block, Int>,
  block: Block,
  way: Way,
  play: Int?,
) {
  require words.is_inside(truck, block)
  require every other, further in measured {
    further >= 0 and any piece in group { piece.block == other }
  }

  require every other in group {
    if words.leans_on(struts, other.block, block, way) {
      words.is_play(truck, runs, struts, group, other.block, way, measured.get(other.block))
    }
  }

  require every limit: Int {
    (play is some(distance) and distance <= limit)
      == is_stopped_within(truck, runs, struts, measured, block, way, limit)
  }

  claim words.is_play(truck, runs, struts, group, block, way, play)
  claim if play is some(distance) { distance >= 0 }
}

proof fn goes_within_its_play(
  truck: Truck,
  runs: [Run],
  struts: [Strut],
  group: [Piece],
  way: Way,
  gone: Map<Piece, Int>,
  piece: Piece,
  limit: Int,
) {
  require could_happen(truck, runs, struts, group, way, gone) and group.has(piece)
  require every other in group { words.is_inside(truck, other.block) }
  require words.has_play_within(truck, runs, struts, group, piece.block, way, limit)
  claim gone[piece] <= limit
  decreases words.gap_to_wall(truck, piece.block, way)

  spec block = piece.block
  prove every run in runs {
    if words.strap_stops(run, block, way) { gone[piece] <= words.gap_to_strap(run, block, way) }
  } by {
    prove words.meets_wall_or_strap(
      truck,
      runs,
      block,
      way,
      words.gap_to_strap(run, block, way) + 1,
    )
  }

  prove every other in group {
    if words.leans_on(struts, other.block, block, way)
        and words.has_play_within(
          truck,
          runs,
          struts,
          group,
          other.block,
          way,
          limit - words.gap_left(struts, other.block, block, way),
        ) {
      gone[piece] <= limit
    }
  } by {
    spec gap = words.gap_left(struts, other.block, block, way)
    goes_within_its_play(truck, runs, struts, group, way, gone, other, limit - gap)
    prove words.is_braced_to(struts, other.block, block, way)
      or words.meets_case(block, way, gap + 1, other.block)
  }
}

proof fn is_stopped_nearby(
  load: Load,
  runs: [Run],
  struts: [Strut],
  longest: Int,
  held: [Piece],
  piece: Piece,
  way: Way,
) {
  require longest >= 10 and words.is_inside(load.truck, piece.block)
  require every strut in struts { words.is_fitted(strut, load, runs, longest) }
  require words.is_stopped(load.truck, runs, struts, held, piece.block, way)
  claim any gap in 0..=longest {
    words.meets_wall_or_strap(load.truck, runs, piece.block, way, gap + 1) or any other in held {
      other != piece and words.meets_case(piece.block, way, gap + 1, other.block)
    }
  }

  spec block = piece.block
  if held.first_where(other => words.leans_on(struts, other.block, block, way)) is some(other) {
    spec gap = words.gap_to_case(other.block, block, way)
    prove words.meets_case(block, way, gap + 1, other.block)
  } else if struts.first_where(
    it => it.piece.block == block and it.side == way and it.end is not :case(_)
  ) is some(strut) {
    prove words.meets_wall_or_strap(load.truck, runs, block, way, strut.length + 1)
  } else {
    prove words.meets_wall_or_strap(load.truck, runs, block, way, 5 + 1)
  }
}
