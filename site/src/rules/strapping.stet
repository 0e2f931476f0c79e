// Chooses straps and braces for a load. It only proposes them, and `securing` says what they hold.
import ./braces { Brace, Longest, Strut }
import ./load { Load }
import ./piece { Piece }
import ./plan { Plan }
import ./straps { Run, Slot, Strap }
import ./tackle { Tackle }
import ./thinning { Goal }
import ./ways { Way }
import ./words

part proofs/strapping

// The pieces that a strap is against, directly or through their braces.
pub fn touched(load: Load, struts: [Strut], run: Run) -> List<Piece> {
  braced = struts.filter(strut => strut.end == :strap(run)).map(strut => strut.piece)
  load.pieces.filter(piece => run.touches(piece.block) or braced.has(piece))
}

// Those of the straps that are against a case.
fn useful(load: Load, struts: [Strut], tried: [Run]) -> List<Run> {
  proved require every strut in struts { load.pieces.has(strut.piece) }
  claim every run: Run {
    result.has(run) == (tried.has(run) and words.is_against_a_case(run, load, struts))
  }

  tried.filter(run => not touched(load, struts, run).is_empty())
}

// A strap on each of a slot's rails where it would be against a case, if all three were added.
pub fn useful_at(plan: Plan, slot: Slot) -> List<Strap> {
  added = straps.on_each_rail(slot)
  useful(plan.load, plan.struts_with(added), straps.runs(plan.load, added)).map(run => run.strap)
}

// Keeps what was `placed` and is of use, and adds enough to secure all that a strap in every slot
// and a brace on every side would. Nothing is spare when it's added. But an added strap can take
// over a brace from a placed one, which then goes, and that may leave the added one spare.
pub fn enough_for(load: Load, longest: Longest, placed: Tackle = Tackle {}) -> Tackle {
  // A strap that's there already stays if it stops a case, and no strap is left against none.
  claim every strap in placed.straps {
    if words.stops_a_case(strap, load) { result.straps.has(strap) }
  }

  claim every strap in result.straps {
    words.stops_a_case(strap, load)
      or bears_a_brace(strap, load, result.runs(load), result.braces, longest)
  }

  // A brace that's there already stays just when it doesn't end up idle.
  claim every brace in placed.braces {
    every piece in load.pieces {
      if piece.case.id == brace.case_id {
        result.braces.has(brace)
          != braces.is_idle(load, result.runs(load), piece.block, brace.side, longest)
      }
    }
  }

  kept = less_unused_straps(load, longest, placed)
  all = kept.plus(additions(load, longest, kept))
  strapped = less_unused_straps(load, longest, all)
  working = strapped.struts(load, longest).map(strut => strut.brace())
  proof still_bear(load, longest, all.runs(load), strapped.runs(load), all.braces, working)
  Tackle { ..strapped, braces: working }
}

// Whether one of the braces bears on this strap, and isn't idle.
spec fn bears_a_brace(strap: Strap, load: Load, runs: [Run], all: [Brace], longest: Int) -> Bool {
  any strut: Strut {
    strut.end is :strap(run)
      and run.strap == strap
      and all.has(Brace { case_id: strut.piece.case.id, side: strut.side })
      and braces.is_working(strut, load, runs, longest)
  }
}

// Drops the straps that are against no case.
fn less_unused_straps(load: Load, longest: Longest, tackle: Tackle) -> Tackle {
  claim result.braces == tackle.braces
  claim every strap in tackle.straps {
    if words.stops_a_case(strap, load) { result.straps.has(strap) }
  }

  claim every strap in result.straps {
    tackle.straps.has(strap) and not words.is_fouled(strap, load)
  }

  claim every strap in result.straps {
    words.stops_a_case(strap, load)
      or bears_a_brace(strap, load, tackle.runs(load), tackle.braces, longest)
  }

  used = useful(load, tackle.struts(load, longest), tackle.runs(load))
  Tackle { ..tackle, straps: used.map(run => run.strap) }
}

// It begins with a strap in every slot and a brace on every side, and takes each away if the rest
// can do without it. The braces go first, so none is left where straps can do the job.
fn additions(load: Load, longest: Longest, kept: Tackle) -> Tackle {
  most = Tackle {
    straps: straps.in_every_slot(load.truck),
    braces: load.pieces.flat_map(piece => Way.all.map(side => Brace { case_id: piece.id(), side })),
  }

  goal = Goal.of(load, longest, kept, most)
  if goal.is_met_with(Tackle {}) { return Tackle {} }

  added =
    goal.needed_braces(Tackle { ..most, braces: most.braces.filter(it => not kept.braces.has(it)) })
  borne_on = goal.struts_with(Tackle { ..most, braces: added })
    .filter_map(strut => if strut.end is :strap(run) { run.strap } else { none })
  plenty = plenty_for(load)
  tried = plenty + most.straps.filter(it => borne_on.has(it) and not plenty.has(it))
  goal.thinned(Tackle { straps: tried.filter(it => not kept.straps.has(it)), braces: added })
}

// A strap wherever one could help without a brace.
pub fn plenty_for(load: Load) -> List<Strap> {
  runs = useful(load, [], straps.runs(load, straps.in_every_slot(load.truck)))
  without_doubles(load, runs).map(run => run.strap)
}

// Several slots often lead to the same seam. This keeps the last that wraps round the row, since
// that pulls it tight. A straight strap is kept as well if it holds the row behind.
fn without_doubles(load: Load, runs: [Run]) -> List<Run> {
  runs.filter(run => {
    rivals = runs.filter(it => it.seam == run.seam and it.strap.rail == run.strap.rail)
    best = rivals.max_by(it => (it.anchor < it.seam, it.anchor))
    best == run or load.pieces.any(piece => run.fences(piece.block))
  })
}
