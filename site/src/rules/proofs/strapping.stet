// The lemma that shows that a strap that's kept for a brace still bears it.
part of strapping

// Taking other straps away leaves a brace on its own strap.
proof fn still_bear(
  load: Load,
  longest: Int,
  runs: [Run],
  fewer: [Run],
  all: [Brace],
  working: [Brace],
) {
  require every run in fewer { runs.has(run) }
  require every run in runs {
    if fewer.any(it => it.strap == run.strap) { fewer.has(run) }
  }

  require every brace in all {
    every piece in load.pieces {
      if piece.case.id == brace.case_id
          and not braces.is_idle(load, fewer, piece.block, brace.side, longest) {
        working.has(brace)
      }
    }
  }

  claim every run in fewer {
    if bears_a_brace(run.strap, load, runs, all, longest) {
      bears_a_brace(run.strap, load, fewer, working, longest)
    }
  }

  prove every strut: Strut {
    if braces.is_working(strut, load, runs, longest)
        and strut.end is :strap(run)
        and fewer.has(run) {
      braces.is_working(strut, load, fewer, longest)
        and not braces.is_idle(load, fewer, strut.piece.block, strut.side, longest)
    }
  }
}
