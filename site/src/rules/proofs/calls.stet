// The lemmas for the calls. Most show that putting in a brace's call keeps every rule.
part of calls

// Whether both ends are called, and never by the same call.
spec fn has_both_ends(calls: [Call], strut: Strut) -> Bool {
  is_in(calls, calls.size, :case(strut.piece))
    and is_in(calls, calls.size, strut.end)
    and every call in calls {
      not (call.puts_in(:case(strut.piece)) and call.puts_in(strut.end))
    }
}

proof fn ends_are_called(load: Load, runs: [Run], all: [Batch], calls: [Call], strut: Strut) {
  require load.pieces.has(strut.piece) and words.bears_right(strut, load, runs)
  require every piece in load.pieces { calls.any(call => call.loads(piece)) }
  require every run in runs { calls.count(call => call.tightens(run)) > 0 }
  require batches.keeps_its_ends_apart(all, strut)
  require every call in calls {
    if call is :load(batch) { all.has(batch) }
  }

  claim has_both_ends(calls, strut)

  prove calls.any(call => call.loads(strut.piece))
  prove if strut.end is :case(other) { calls.any(call => call.loads(other)) }
  prove if strut.end is :strap(run) { calls.any(call => call.tightens(run)) }
}

// Whether both ends are called, and the first is in before the second.
spec fn is_in_turn(calls: [Call], it: Bracing) -> Bool {
  it.second is not :wall(_)
    and is_in(calls, calls.size, it.second)
    and is_in(calls, calls.size, it.first)
    and every at, call in calls {
      if call.puts_in(it.second) { is_in(calls, at, it.first) }
    }
}

proof fn goes_by_turn(calls: [Call], a: End, b: End) {
  require is_in(calls, calls.size, a) and is_in(calls, calls.size, b)
  require turn(calls, a) <= turn(calls, b) and a != :wall(:door) and b != :wall(:door)
  claim is_in_no_later(calls, a, b)
}

// Whether the calls are the others with braces among them, and keep each rule that those do.
spec fn only_adds_braces(others: [Call], calls: [Call]) -> Bool {
  calls.filter(call => call is not :brace(_)) == others
    and calls.filter_map(call => call.batch()) == others.filter_map(call => call.batch())
    and (every call in calls { call is :brace(_) or others.has(call) })
    and (every call in others { calls.has(call) })
    and (every id: Int {
      calls.count(it => it.names(id)) == others.count(it => it.names(id))
    })
    and (every run: Run {
      calls.count(it => it.tightens(run)) == others.count(it => it.tightens(run))
    })
    and keeps_the_rules(others, calls)
}

spec fn keeps_the_rules(before: [Call], after: [Call]) -> Bool {
  (if is_in_loading_order(before) { is_in_loading_order(after) })
    and (if shuts_nothing_out(before) { shuts_nothing_out(after) })
    and (if has_no_late_strap(before) { has_no_late_strap(after) })
    and (every run: Run {
      if is_hooked_in_time(before, run) { is_hooked_in_time(after, run) }
    })
    and (if has_no_early_hook(before) { has_no_early_hook(after) })
    and (if has_hooks_in_order(before) { has_hooks_in_order(after) })
    and (if knows_its_hooks(before) { knows_its_hooks(after) })
}

// Whether `after` has one more call than `before`, which is the brace's and doesn't follow a hook.
spec fn inserts(before: [Call], after: [Call], at: Size, it: Bracing) -> Bool {
  at < before.size
    and after == before[..at] + [Call.brace(it)] + before[at..]
    and (at == 0 or before[at - 1] is not :hook(_))
}

// Where a call is, once the brace's has gone in.
spec fn moved(was: Int, at: Int) -> Int {
  if was < at { was } else { was + 1 }
}

proof fn adds_one_more(others: [Call], before: [Call], after: [Call], at: Size, it: Bracing) {
  require inserts(before, after, at, it) and only_adds_braces(others, before)
  claim only_adds_braces(others, after)

  keeps_the_batches(before, after, at, it)
  keeps_the_order(before, after, at, it)
  keeps_the_straps(before, after, at, it)
  keeps_the_hooks_in_time(before, after, at, it)
  keeps_the_hooks_late(before, after, at, it)
}

proof fn keeps_the_batches(before: [Call], after: [Call], at: Size, it: Bracing) {
  require inserts(before, after, at, it)
  claim after.filter_map(call => call.batch()) == before.filter_map(call => call.batch())
}

proof fn keeps_the_order(before: [Call], after: [Call], at: Size, it: Bracing) {
  require inserts(before, after, at, it)
  claim if is_in_loading_order(before) { is_in_loading_order(after) }
  claim if shuts_nothing_out(before) { shuts_nothing_out(after) }
  claim if has_hooks_in_order(before) { has_hooks_in_order(after) }
  claim if knows_its_hooks(before) { knows_its_hooks(after) }
}

proof fn keeps_the_straps(before: [Call], after: [Call], at: Size, it: Bracing) {
  require inserts(before, after, at, it)
  claim if has_no_late_strap(before) { has_no_late_strap(after) }
}

proof fn keeps_the_hooks_in_time(before: [Call], after: [Call], at: Size, it: Bracing) {
  require inserts(before, after, at, it)
  claim every run: Run {
    if is_hooked_in_time(before, run) { is_hooked_in_time(after, run) }
  }
}

proof fn keeps_the_hooks_late(before: [Call], after: [Call], at: Size, it: Bracing) {
  require inserts(before, after, at, it)
  claim if has_no_early_hook(before) { has_no_early_hook(after) }

  prove every was, call in before { after[moved(was, at)] == call }
}

proof fn stays_in_turn(before: [Call], after: [Call], at: Size, it: Bracing, other: Bracing) {
  require inserts(before, after, at, it) and is_in_turn(before, other)
  claim is_in_turn(after, other)
}

proof fn comes_in_its_turn(before: [Call], after: [Call], at: Size, it: Bracing) {
  require inserts(before, after, at, it) and has_braces_in_their_turn(before)
  require is_in_turn(before, it) and is_just_before(before, at, it.second)
  claim has_braces_in_their_turn(after)

  prove every was, call in before { after[moved(was, at)] == call }
}

proof fn comes_in_order(others: [Call], before: [Call], after: [Call], at: Size, it: Bracing) {
  require inserts(before, after, at, it) and has_braces_in_order(before, others)
  require before[at] is not :brace(_)
  require every call in before {
    if call is :brace(earlier) { is_in_no_later(others, earlier.first, it.first) }
  }

  claim has_braces_in_order(after, others)
}

proof fn is_called_once(before: [Call], after: [Call], at: Size, it: Bracing) {
  require inserts(before, after, at, it) and Call.brace(it).braces(it.strut)
  require every call in before { not call.braces(it.strut) }
  claim every strut: Strut {
    after.count(call => call.braces(strut))
      == if Call.brace(it).braces(strut) { 1 } else { before.count(call => call.braces(strut)) }
  }

  claim every strut: Strut {
    if Call.brace(it).braces(strut) { before.count(call => call.braces(strut)) == 0 }
  }
}

proof fn passes_by(load: Load, piece: Piece, other: Piece, still_to_go: Size) {
  claim if load.pieces.has(piece)
      and load.pieces.has(other)
      and piece != other
      and not words.blocks(other.block, piece.block) {
    not words.runs_into(piece.block, still_to_go, 0, other.block)
  }
}

proof fn comes_after_its_lid(calls: [Call], at: Size, piece: Piece, under: Piece) {
  require is_in_loading_order(calls) and at < calls.size and calls[at].loads(piece)
  claim if words.rests_on(piece.block, under.block) {
    every later in at..calls.size { not calls[later].loads(under) }
  }
}

// Whether each batch that reaches past the strap's line comes before one that it would shut out.
spec fn has_waited_rightly(calls: [Call], run: Run) -> Bool {
  every at, call in calls {
    if call is :load(batch) and batch.reaches_past(run.seam) {
      any later in at..calls.size {
        calls[later] is :load(awaited) and awaited.is_shut_out_by(run)
      }
    }
  }
}

// `places` has the position among the calls of each batch that's in.
proof fn waits_rightly(all: [Batch], calls: [Call], places: [Int], run: Run) {
  require places.size <= all.size
  require every i, place in places { 0 <= place < calls.size and calls[place] == :load(all[i]) }
  require every j in 0..places.size {
    every i in 0..j { places[i] < places[j] }
  }

  require every place, call in calls {
    if call is :load(_) { places.has(place) }
  }

  claim if loaded_before(run, batches.leaders(all)) == places.size {
    has_waited_rightly(calls, run)
  }

  spec leaders = batches.leaders(all)
  if loaded_before(run, leaders) == places.size {
    prove every i in 0..places.size {
      not all[i].reaches_past(run.seam) or any j in i..places.size { all[j].is_shut_out_by(run) }
    }

    prove every i, place in places {
      not all[i].reaches_past(run.seam) or any later in place..calls.size {
        calls[later] is :load(awaited) and awaited.is_shut_out_by(run)
      }
    }
  }
}

proof fn tightens_in_turn(before: [Call], due: [Call], after: [Call]) {
  require after == before + due and has_no_late_strap(before) and has_no_early_hook(before)
  require every call in due { call is :strap(run, _) and has_waited_rightly(before, run) }
  claim has_no_late_strap(after) and has_no_early_hook(after)
}
