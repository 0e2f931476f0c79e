// Chooses straps for a load. It only proposes them, and `securing` says what they hold.
import ./braces { Strut }
import ./load { Load }
import ./piece { Piece }
import ./straps { Rail, Run, Slot, Strap }
import ./securing
import ./words

// The pieces that a strap is up against, directly or through their braces.
pub fn touched(load: Load, struts: [Strut], run: Run) -> List<Piece> {
  braced = struts.filter(strut => strut.end == :strap(run)).map(strut => strut.piece)
  load.pieces.filter(piece => run.touches(piece.block) or braced.has(piece))
}

// Those of the straps that are up against something.
fn useful(load: Load, struts: [Strut], tried: [Run]) -> List<Run> {
  claim every run: Run {
    result.has(run) == (tried.has(run) and words.is_against_a_case(run, load, struts))
  }

  tried.filter(run => {
    load.pieces.any(piece => run.touches(piece.block)) or struts.any(it => it.end == :strap(run))
  })
}

// A strap on each of a slot's rails where it would be up against something. The struts are as they
// would be with a strap on all three.
pub fn useful_at(load: Load, struts: [Strut], slot: Slot) -> List<Run> {
  useful(load, struts, straps.runs(load, straps.on_each_rail(slot)))
}

// Keeps those that were `placed` against a case, and adds enough to secure all that straps can,
// with none to spare. It begins with a strap everywhere, and takes each away if the rest can do
// without it. The straight and the high ones are tried first, which leaves straps that pull tight
// and are easy to reach.
pub fn enough_for(load: Load, placed: [Strap] = []) -> List<Strap> {
  // A strap that's there already stays just when it's against a case.
  claim every strap in placed { result.has(strap) == words.stops_a_case(strap, load) }

  extra = plenty_for(load).filter(run => not placed.has(run.strap))
  var kept = useful(load, [], straps.runs(load, placed)) + extra
  most = securing.secured(load, kept, [])
  for run in extra.sorted_by(it => (it.anchor < it.seam, -it.strap.rail.height, it.anchor)) {
    invariant every strap in placed {
      (any it in kept { it.strap == strap }) == words.stops_a_case(strap, load)
    }

    others = kept.filter(it => it != run)
    if securing.still_held(load, others, [], most).size == most.size { kept = others }
  }

  kept.map(run => run.strap)
}

// A strap wherever one could help.
pub fn plenty_for(load: Load) -> List<Run> {
  without_doubles(load, straps.slots(load.truck).flat_map(slot => useful_at(load, [], slot)))
}

// Several slots often lead to the same seam. Of those that grip the most cases, this keeps the last
// that wraps round the row, since that pulls it tight. A straight strap is kept as well if it holds
// the row behind.
fn without_doubles(load: Load, runs: [Run]) -> List<Run> {
  runs.filter(run => {
    rivals = runs.filter(it => it.seam == run.seam and it.strap.rail == run.strap.rail)
    best = rivals.max_by(it => {
      (load.pieces.count(piece => it.grips(piece.block)), it.anchor < it.seam, it.anchor)
    })

    best == run or load.pieces.any(piece => run.fences(piece.block))
  })
}
