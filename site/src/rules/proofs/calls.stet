// The lemmas that show that putting in a brace's call keeps every rule of the calls.
part of calls

spec fn has_both_ends(calls: [Call], strut: Strut) -> Bool {
  is_in(calls, calls.size, :case(strut.piece)) and is_in(calls, calls.size, strut.end)
}

proof fn ends_are_called(load: Load, runs: [Run], calls: [Call], strut: Strut) {
  require load.pieces.has(strut.piece) and words.bears_right(strut, load, runs)
  require every piece in load.pieces { calls.any(call => call.loads(piece)) }
  require every run in runs { calls.count(call => call.tightens(run)) > 0 }
  claim has_both_ends(calls, strut)

  prove calls.any(call => call.loads(strut.piece))
  prove if strut.end is :case(other) { calls.any(call => call.loads(other)) }
  prove if strut.end is :strap(run) { calls.any(call => call.tightens(run)) }
}

// Whether both ends are called, and the first is in before the second.
spec fn is_in_turn(calls: [Call], it: Bracing) -> Bool {
  it.second is not :wall(_)
    and is_in(calls, calls.size, it.second)
    and is_in(calls, calls.size, it.first)
    and every at, call in calls {
      if call.puts_in(it.second) { is_in(calls, at, it.first) }
    }
}

// Whether the calls are the others with braces among them, and keep each rule that those do.
spec fn only_adds_braces(others: [Call], calls: [Call]) -> Bool {
  calls.filter(call => call is not :brace(_)) == others
    and (every call: Call { call is :brace(_) or calls.has(call) == others.has(call) })
    and (every id: Int {
      calls.count(it => it.names(id)) == others.count(it => it.names(id))
    })
    and (every run: Run {
      calls.count(it => it.tightens(run)) == others.count(it => it.tightens(run))
    })
    and keeps_the_rules(others, calls)
}

spec fn keeps_the_rules(before: [Call], after: [Call]) -> Bool {
  (if is_in_loading_order(before) { is_in_loading_order(after) })
    and (if shuts_nothing_out(before) { shuts_nothing_out(after) })
    and (if has_no_late_strap(before) { has_no_late_strap(after) })
    and (every run: Run {
      if is_hooked_in_time(before, run) { is_hooked_in_time(after, run) }
    })
    and (if has_no_early_hook(before) { has_no_early_hook(after) })
    and (if has_hooks_in_order(before) { has_hooks_in_order(after) })
    and (if knows_its_hooks(before) { knows_its_hooks(after) })
}

// Whether `after` has one more call than `before`, which is the brace's and doesn't follow a hook.
spec fn inserts(before: [Call], after: [Call], at: Size, it: Bracing) -> Bool {
  at < before.size
    and after == before[..at] + [Call.brace(it)] + before[at..]
    and (at == 0 or before[at - 1] is not :hook(_))
}

// Where a call is, once the brace's has gone in.
spec fn moved(was: Int, at: Int) -> Int {
  if was < at { was } else { was + 1 }
}

proof fn adds_one_more(others: [Call], before: [Call], after: [Call], at: Size, it: Bracing) {
  require inserts(before, after, at, it) and only_adds_braces(others, before)
  claim only_adds_braces(others, after)

  keeps_the_order(before, after, at, it)
  keeps_the_straps(before, after, at, it)
  keeps_the_hooks_in_time(before, after, at, it)
  keeps_the_hooks_late(before, after, at, it)
}

proof fn keeps_the_order(before: [Call], after: [Call], at: Size, it: Bracing) {
  require inserts(before, after, at, it)
  claim if is_in_loading_order(before) { is_in_loading_order(after) }
  claim if shuts_nothing_out(before) { shuts_nothing_out(after) }
  claim if has_hooks_in_order(before) { has_hooks_in_order(after) }
  claim if knows_its_hooks(before) { knows_its_hooks(after) }
}

proof fn keeps_the_straps(before: [Call], after: [Call], at: Size, it: Bracing) {
  require inserts(before, after, at, it)
  claim if has_no_late_strap(before) { has_no_late_strap(after) }
}

proof fn keeps_the_hooks_in_time(before: [Call], after: [Call], at: Size, it: Bracing) {
  require inserts(before, after, at, it)
  claim every run: Run {
    if is_hooked_in_time(before, run) { is_hooked_in_time(after, run) }
  }
}

proof fn keeps_the_hooks_late(before: [Call], after: [Call], at: Size, it: Bracing) {
  require inserts(before, after, at, it)
  claim if has_no_early_hook(before) { has_no_early_hook(after) }

  prove every was, call in before { after[moved(was, at)] == call }
}

proof fn stays_in_turn(before: [Call], after: [Call], at: Size, it: Bracing, other: Bracing) {
  require inserts(before, after, at, it) and is_in_turn(before, other)
  claim is_in_turn(after, other)
}

proof fn comes_in_its_turn(before: [Call], after: [Call], at: Size, it: Bracing) {
  require inserts(before, after, at, it) and has_braces_in_their_turn(before)
  require is_in_turn(before, it) and is_just_before(before, at, it.second)
  claim has_braces_in_their_turn(after)

  prove every was, call in before { after[moved(was, at)] == call }
}

proof fn comes_in_order(others: [Call], before: [Call], after: [Call], at: Size, it: Bracing) {
  require inserts(before, after, at, it) and has_braces_in_order(before, others)
  require before[at] is not :brace(_)
  require every call in before {
    if call is :brace(earlier) { is_in_no_later(others, earlier.first, it.first) }
  }

  claim has_braces_in_order(after, others)
}

proof fn is_called_once(before: [Call], after: [Call], at: Size, it: Bracing) {
  require inserts(before, after, at, it) and Call.brace(it).braces(it.strut)
  require every call in before { not call.braces(it.strut) }
  claim every strut: Strut {
    after.count(call => call.braces(strut))
      == if Call.brace(it).braces(strut) { 1 } else { before.count(call => call.braces(strut)) }
  }

  claim every strut: Strut {
    if Call.brace(it).braces(strut) { before.count(call => call.braces(strut)) == 0 }
  }
}
