// Works out which cases are secured. Casters swivel, so a case has to be stopped in all four ways.
// One that's tipped can still slide, and is held to the same rule.
import ./balance
import ./block { Block }
import ./braces { Strut }
import ./gaps { faces, gap_to_case, gap_to_strap, gap_to_wall }
import ./load { Load }
import ./piece { Piece }
import ./plan { Plan }
import ./straps { Run, slack }
import ./truck { Truck }
import ./ways { Way }
import ./words

part proofs/securing

// Small gaps add up, and a case that can run further than this is loose.
pub const most_play = 15

// Begins with all the pieces that balance, and drops those that aren't held by the rest until none
// is left to drop. Building up from the walls would never start on a row, whose cases hold one
// another.
pub fn secured(load: Load, runs: [Run], struts: [Strut]) -> List<Piece> {
  claim terminates
  claim every piece in result { load.pieces.has(piece) }
  claim every piece in result {
    every way: Way {
      words.is_stopped(load.truck, runs, struts, result, piece.block, way)
    }
  }

  // Nothing is called secured with more than 15 cm of play, even once the gaps have closed up.
  claim every piece in result {
    every way: Way {
      words.has_play_within(load.truck, runs, struts, result, piece.block, way, 15)
    }
  }

  // Nothing is called secured if it could topple.
  claim every piece in result { not words.could_topple(load.pieces, piece.block) }

  // Nothing is called secured while the case under it could roll away.
  claim every piece in result {
    every under in load.pieces {
      if words.rests_on(piece.block, under.block) { result.has(under) }
    }
  }

  // There are no false alarms: any group of pieces that holds itself in place is called secured.
  claim every group: List<Piece> {
    if holds_itself(load, runs, struts, group) {
      every piece in group { result.has(piece) }
    }
  }

  var held = load.pieces.filter(piece => not balance.could_topple(load.pieces, piece.block))
  loop {
    invariant every group: List<Piece> {
      if holds_itself(load, runs, struts, group) {
        every piece in group { held.has(piece) }
      }
    }

    prove every group: List<Piece> {
      if holds_itself(load, runs, struts, group) {
        every piece in group { words.is_held(load, runs, struts, held, piece.block) }
      }
    } by {
      is_held_by_more(load, runs, struts, group, held)
    }

    kept = still_held(load, runs, struts, held)
    if kept.size == held.size { return held }
    held = kept
  }
}

// Whatever stopping a case is taken to mean, a load can't hold itself in by leaning in a circle.
// Every secured case has a strap somewhere between it and the door.
pub proof fn nothing_rolls_out(load: Load, runs: [Run], struts: [Strut]) {
  require every strut in struts { words.bears_right(strut, load, runs) }
  claim every piece in secured(load, runs, struts) {
    any run in runs { run.seam >= piece.block.along.to }
  }

  if secured(load, runs, struts).max_by(piece => piece.block.along.to) is some(last) {
    prove any run in runs { run.seam >= last.block.along.to }
  }
}

// Whatever stopping a case is taken to mean, one that's called secured can't get 6 cm in any way.
// By then it would be in a wall, a strap or a secured case, unless a strap has gripped its back or
// it's braced against one of those.
pub proof fn nothing_gets_far(load: Load, runs: [Run], struts: [Strut], piece: Piece, way: Way) {
  require secured(load, runs, struts).has(piece)

  claim words.meets_wall_or_strap(load.truck, runs, piece.block, way, 6)
    or words.is_braced_to_the_truck(struts, piece.block, way)
    or any other in secured(load, runs, struts) {
      other != piece
        and (words.meets_case(piece.block, way, 6, other.block)
          or words.is_braced_to(struts, other.block, piece.block, way))
    }

  prove words.is_stopped(load.truck, runs, struts, secured(load, runs, struts), piece.block, way)
}

// A brace never secures a case by itself. Take the braces away, and a case that was called secured
// still meets a wall, a strap or a secured case, no further off than the longest brace.
pub proof fn no_brace_holds_by_itself(plan: Plan, piece: Piece, way: Way) {
  spec held = secured(plan.load, plan.runs(), plan.struts())

  require held.has(piece)

  claim any gap in 0..=plan.longest_brace {
    words.meets_wall_or_strap(plan.load.truck, plan.runs(), piece.block, way, gap + 1)
      or any other in held {
        other != piece and words.meets_case(piece.block, way, gap + 1, other.block)
      }
  }

  is_stopped_nearby(plan.load, plan.runs(), plan.struts(), plan.longest_brace, held, piece, way)
}

// In a pack with no braces, the words on stopping and play come down to walls, straps and gaps.
pub proof fn no_braces_change_nothing(plan: Plan, other: Block, block: Block, way: Way) {
  spec struts = plan.struts()

  require plan.braces.is_empty()

  claim not words.is_braced_to_the_truck(struts, block, way)
  claim words.leans_on(struts, other, block, way) == words.case_stops(other, block, way)
  claim words.gap_left(struts, other, block, way) == words.gap_to_case(other, block, way)
}

// Whatever play is taken to mean, if the secured cases are all thrown one way at once, none goes
// more than 15 cm. `gone` has how far each of them went.
pub proof fn nothing_runs_far(
  load: Load,
  runs: [Run],
  struts: [Strut],
  way: Way,
  gone: Map<Piece, Int>,
) {
  require could_happen(load.truck, runs, struts, secured(load, runs, struts), way, gone)
  claim every piece in secured(load, runs, struts) { gone[piece] <= 15 } by {
    goes_within_its_play(
      load.truck,
      runs,
      struts,
      secured(load, runs, struts),
      way,
      gone,
      piece,
      15,
    )
  }
}

// Whether the group could go that far, with none passing through a wall, a strap or another, and
// no brace getting shorter.
spec fn could_happen(
  truck: Truck,
  runs: [Run],
  struts: [Strut],
  group: [Piece],
  way: Way,
  gone: Map<Piece, Int>,
) -> Bool {
  (every piece in group { gone.has(piece) }) and every piece in group {
    (if words.is_braced_to_the_truck(struts, piece.block, way) { gone[piece] <= 0 })
      and (every other in group {
        if words.is_braced_to(struts, other.block, piece.block, way) { gone[piece] <= gone[other] }
      })
      and (every step in 1..=gone[piece] {
        not words.meets_wall_or_strap(truck, runs, piece.block, way, step)
      })
      and every other in group {
        every step in 1..=gone[piece] - gone[other] {
          not words.meets_case(piece.block, way, step, other.block)
        }
      }
  }
}

spec fn holds_itself(load: Load, runs: [Run], struts: [Strut], group: [Piece]) -> Bool {
  every piece in group {
    load.pieces.has(piece)
      and not words.could_topple(load.pieces, piece.block)
      and words.is_held(load, runs, struts, group, piece.block)
  }
}

// Those of the group that stay where they are, so long as the rest of it does.
pub fn still_held(load: Load, runs: [Run], struts: [Strut], group: [Piece]) -> List<Piece> {
  proved require every piece in group { load.pieces.has(piece) }
  claim result == group.filter(piece => words.is_held(load, runs, struts, group, piece.block))

  measured = Way.all.map(way => plays(load.truck, runs, struts, group, way))
  group.filter(piece => {
    measured.all(it => it.get(piece.block) is some(play) and play <= most_play)
      and load.pieces.all(under => not piece.block.rests_on(under.block) or group.has(under))
  })
}

// How far each block of the group can run, as it pushes the others along. One that nothing would
// ever stop is left out. Those nearest the wall are measured first, since they stop the rest.
pub fn plays(
  truck: Truck,
  runs: [Run],
  struts: [Strut],
  group: [Piece],
  way: Way,
) -> Map<Block, Int> {
  proved require every piece in group { words.is_inside(truck, piece.block) }
  claim terminates
  claim every piece in group {
    words.is_play(truck, runs, struts, group, piece.block, way, result.get(piece.block))
  }

  var measured = Map<Block, Int>()
  nearest_first = group.sorted_by(it => gap_to_wall(truck, it.block, way))
  for at, piece in nearest_first {
    invariant every block, play in measured {
      play >= 0 and any done in nearest_first[..at] { done.block == block }
    }

    invariant every done in nearest_first[..at] {
      words.is_play(truck, runs, struts, group, done.block, way, measured.get(done.block))
    }

    play = least_play(truck, runs, struts, measured, piece.block, way)
    prove every other in group {
      if words.leans_on(struts, other.block, piece.block, way) { nearest_first[..at].has(other) }
    }

    proof adds_up(truck, runs, struts, group, measured, piece.block, way, play)
    if play is some(distance) { measured[piece.block] = distance }
  }

  measured
}

// `measured` has the play of each case that could stop the block.
pub fn least_play(
  truck: Truck,
  runs: [Run],
  struts: [Strut],
  measured: Map<Block, Int>,
  block: Block,
  way: Way,
) -> Int? {
  claim every limit: Int {
    (result is some(play) and play <= limit)
      == is_stopped_within(truck, runs, struts, measured, block, way, limit)
  }

  var options =
    runs.filter(it => strap_stops(it, block, way)).map(it => gap_to_strap(it, block, way))
  if wall_stops(truck, block, way) { options.push(gap_to_wall(truck, block, way)) }
  options.extend(plays_through(struts, measured, block, way))
  spec fixed = options
  for other, play in measured {
    invariant every option: Int {
      options.has(option)
        == (fixed.has(option) or any done, further in measured {
          not _rest.has(done)
            and words.case_stops(done, block, way)
            and option == words.gap_to_case(done, block, way) + further
        })
    }

    if case_stops(other, block, way) { options.push(gap_to_case(other, block, way) + play) }
  }

  prove every run in runs {
    if words.strap_stops(run, block, way) { options.has(words.gap_to_strap(run, block, way)) }
  }

  prove every other, play in measured {
    if words.case_stops(other, block, way) {
      options.has(words.gap_to_case(other, block, way) + play)
    }
  }

  options.min()
}

// A brace leaves the block just the play of whatever is at its other end.
fn plays_through(struts: [Strut], measured: Map<Block, Int>, block: Block, way: Way) -> List<Int> {
  claim every option in result {
    (option == 0 and words.is_braced_to_the_truck(struts, block, way))
      or any other, play in measured {
        option == play and words.is_braced_to(struts, other, block, way)
      }
  }

  claim if words.is_braced_to_the_truck(struts, block, way) { result.has(0) }
  claim every other, play in measured {
    if words.is_braced_to(struts, other, block, way) { result.has(play) }
  }

  struts.filter_map(strut => match try strut.holds(block, way) {
    :wall(_) | :strap(_) => 0
    :case(other) => try measured.get(other.block)
  })
}

// The ways in which nothing at all is in the block's path.
pub fn open_ways(load: Load, runs: [Run], struts: [Strut], block: Block) -> List<Way> {
  proved require every strut in struts { words.is_in_the_load(strut, load) }
  claim every way: Way {
    result.has(way) == not words.is_stopped(load.truck, runs, struts, load.pieces, block, way)
  }

  Way.all.filter(way => not is_stopped(load, runs, struts, block, way))
}

pub fn is_stopped(load: Load, runs: [Run], struts: [Strut], block: Block, way: Way) -> Bool {
  proved require every strut in struts { words.is_in_the_load(strut, load) }
  claim result == words.is_stopped(load.truck, runs, struts, load.pieces, block, way)

  wall_stops(load.truck, block, way)
    or runs.any(run => strap_stops(run, block, way))
    or struts.any(strut => strut.holds(block, way) is not none)
    or load.pieces.any(other => case_stops(other.block, block, way))
}

// The door isn't a wall, since whatever leans on it falls out when it's opened.
fn wall_stops(truck: Truck, block: Block, way: Way) -> Bool {
  claim result == words.wall_stops(truck, block, way)

  way != :door and gap_to_wall(truck, block, way) <= slack
}

fn strap_stops(run: Run, block: Block, way: Way) -> Bool {
  claim result == words.strap_stops(run, block, way)

  match way {
    :nose => run.fences(block)
    :door => run.presses_on(block)
    :left | :right => run.grips(block)
  }
}

pub fn case_stops(other: Block, block: Block, way: Way) -> Bool {
  claim result == words.case_stops(other, block, way)

  0 <= gap_to_case(other, block, way) <= slack and faces(other, block, way)
}
