// Chooses straps and braces for a load. It only proposes them, and `securing` says what they hold.
import ./braces { Brace, Longest, Strut }
import ./load { Load }
import ./piece { Piece }
import ./straps { Run, Slot, Strap }
import ./thinning { Fit, Goal }
import ./ways { Way }
import ./words

// The pieces that a strap is up against, directly or through their braces.
pub fn touched(load: Load, struts: [Strut], run: Run) -> List<Piece> {
  braced = struts.filter(strut => strut.end == :strap(run)).map(strut => strut.piece)
  load.pieces.filter(piece => run.touches(piece.block) or braced.has(piece))
}

// Those of the straps that are up against something.
fn useful(load: Load, struts: [Strut], tried: [Run]) -> List<Run> {
  claim every run: Run {
    result.has(run) == (tried.has(run) and words.is_against_a_case(run, load, struts))
  }

  tried.filter(run => {
    load.pieces.any(piece => run.touches(piece.block)) or struts.any(it => it.end == :strap(run))
  })
}

// A strap on each of a slot's rails where it would be up against something. The struts are as they
// would be with a strap on all three.
pub fn useful_at(load: Load, struts: [Strut], slot: Slot) -> List<Run> {
  useful(load, struts, straps.runs(load, straps.on_each_rail(slot)))
}

pub data Tackle { straps: List<Strap> = [], braces: List<Brace> = [] }

// Keeps what was `placed` and is of use, and adds enough to secure all that a strap in every slot
// and a brace on every side would, with none to spare.
pub fn enough_for(load: Load, longest: Longest, placed: Tackle = Tackle {}) -> Tackle {
  // A strap that's there already stays if it stops a case, and no strap is left against none.
  claim every strap in placed.straps {
    if words.stops_a_case(strap, load) { result.straps.has(strap) }
  }

  claim every strap in result.straps {
    words.stops_a_case(strap, load)
      or bears_a_brace(strap, load, straps.runs(load, result.straps), result.braces, longest)
  }

  // A brace that's there already stays just when it doesn't end up idle.
  claim every brace in placed.braces {
    every piece in load.pieces {
      if piece.case.id == brace.case_id {
        result.braces.has(brace) != braces.is_idle(
          load,
          straps.runs(load, result.straps),
          piece.block,
          brace.side,
          longest,
        )
      }
    }
  }

  all = completed(load, longest, Tackle { ..placed, straps: against_cases(load, longest, placed) })
  chosen = against_cases(load, longest, all)
  struts = braces.struts(load, straps.runs(load, chosen), all.braces, longest)
  proof still_bear(
    load,
    longest,
    straps.runs(load, all.straps),
    straps.runs(load, chosen),
    all.braces,
    struts.map(strut => strut.brace()),
  )
  Tackle { straps: chosen, braces: struts.map(strut => strut.brace()) }
}

// Whether one of the braces bears on this strap, and isn't idle.
spec fn bears_a_brace(strap: Strap, load: Load, runs: [Run], all: [Brace], longest: Int) -> Bool {
  any strut: Strut {
    strut.end is :strap(run)
      and run.strap == strap
      and all.has(Brace { case_id: strut.piece.case.id, side: strut.side })
      and braces.is_working(strut, load, runs, longest)
  }
}

// Taking other straps away leaves a brace on its own strap.
proof fn still_bear(
  load: Load,
  longest: Int,
  runs: [Run],
  fewer: [Run],
  all: [Brace],
  working: [Brace],
) {
  require every run in fewer { runs.has(run) }
  require every run in runs {
    if fewer.any(it => it.strap == run.strap) { fewer.has(run) }
  }

  require every brace in all {
    every piece in load.pieces {
      if piece.case.id == brace.case_id
          and not braces.is_idle(load, fewer, piece.block, brace.side, longest) {
        working.has(brace)
      }
    }
  }

  claim every run in fewer {
    if bears_a_brace(run.strap, load, runs, all, longest) {
      bears_a_brace(run.strap, load, fewer, working, longest)
    }
  }

  prove every strut: Strut {
    if braces.is_working(strut, load, runs, longest)
        and strut.end is :strap(run)
        and fewer.has(run) {
      braces.is_working(strut, load, fewer, longest)
        and not braces.is_idle(load, fewer, strut.piece.block, strut.side, longest)
    }
  }
}

// Those of the straps that are against a case.
fn against_cases(load: Load, longest: Longest, tackle: Tackle) -> List<Strap> {
  claim every strap in tackle.straps {
    if words.stops_a_case(strap, load) { result.has(strap) }
  }

  claim every strap in result {
    tackle.straps.has(strap) and not words.is_fouled(strap, load)
  }

  claim every strap in result {
    words.stops_a_case(strap, load)
      or bears_a_brace(strap, load, straps.runs(load, tackle.straps), tackle.braces, longest)
  }

  runs = straps.runs(load, tackle.straps)
  struts = braces.struts(load, runs, tackle.braces, longest)
  useful(load, struts, runs).map(run => run.strap)
}

fn completed(load: Load, longest: Longest, kept: Tackle) -> Tackle {
  claim every strap in kept.straps { result.straps.has(strap) }
  claim every brace in kept.braces { result.braces.has(brace) }

  extra =
    additions(load, longest, Fit { runs: straps.runs(load, kept.straps), braces: kept.braces })
  Tackle {
    straps: kept.straps + extra.runs.map(run => run.strap),
    braces: kept.braces + extra.braces,
  }
}

// It begins with a strap in every slot and a brace on every side, and takes each away if the rest
// can do without it. The braces go first, so none is left where straps can do the job.
fn additions(load: Load, longest: Longest, kept: Fit) -> Fit {
  most = Fit {
    runs: straps.runs(load, straps.slots(load.truck).flat_map(slot => straps.on_each_rail(slot))),
    braces: load.pieces.flat_map(piece => Way.all.map(side => Brace { case_id: piece.id(), side })),
  }

  goal = Goal.of(load, longest, kept, most)
  if goal.is_met_with(Fit {}) { return Fit {} }

  added =
    goal.needed_braces(Fit { ..most, braces: most.braces.filter(it => not kept.braces.has(it)) })
  struts = braces.struts(load, most.runs, kept.braces + added, longest)
  plenty = plenty_for(load)
  borne_on =
    most.runs.filter(run => not plenty.has(run) and struts.any(it => it.end == :strap(run)))
  goal.thinned(Fit {
    runs: (plenty + borne_on).filter(run => not kept.runs.has(run)),
    braces: added,
  })
}

// A strap wherever one could help without a brace.
pub fn plenty_for(load: Load) -> List<Run> {
  without_doubles(load, straps.slots(load.truck).flat_map(slot => useful_at(load, [], slot)))
}

// Several slots often lead to the same seam. This keeps the last that wraps round the row, since
// that pulls it tight. A straight strap is kept as well if it holds the row behind.
fn without_doubles(load: Load, runs: [Run]) -> List<Run> {
  runs.filter(run => {
    rivals = runs.filter(it => it.seam == run.seam and it.strap.rail == run.strap.rail)
    best = rivals.max_by(it => (it.anchor < it.seam, it.anchor))
    best == run or load.pieces.any(piece => run.fences(piece.block))
  })
}
