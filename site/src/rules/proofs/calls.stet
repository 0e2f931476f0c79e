// The lemmas for the promises about the whole list of calls.
part of calls

proof fn ends_are_called(load: Load, runs: [Run], all: [Batch], calls: [Call], strut: Strut) {
  require load.pieces.has(strut.piece) and words.bears_right(strut, load, runs)
  require every piece in load.pieces { calls.any(call => call.loads(piece)) }
  require every run in runs { calls.count(call => call.tightens(run)) > 0 }
  require batches.keeps_its_ends_apart(all, strut)
  require every call in calls {
    if call is :load(batch) { all.has(batch) }
  }

  claim brace_calls.has_both_ends(calls, strut)

  prove calls.any(call => call.loads(strut.piece))
  prove if strut.end is :case(other) { calls.any(call => call.loads(other)) }
}

proof fn is_aboard_or_on_the_dock(plan: Plan, case: Case) {
  require plan.cases.has(case)
  claim plan.load.pieces.count(piece => piece.case.id == case.id)
      + plan.dock().count(other => other.id == case.id)
    == 1
}

proof fn passes_by(load: Load, piece: Piece, other: Piece, still_to_go: Size) {
  claim if load.pieces.has(piece)
      and load.pieces.has(other)
      and piece != other
      and not words.blocks(other.block, piece.block) {
    not words.runs_into(piece.block, still_to_go, 0, other.block)
  }
}

proof fn comes_after_its_lid(calls: [Call], at: Size, piece: Piece, under: Piece) {
  require is_in_loading_order(calls) and at < calls.size and calls[at].loads(piece)
  claim if words.rests_on(piece.block, under.block) {
    every later in at..calls.size { not calls[later].loads(under) }
  }
}
