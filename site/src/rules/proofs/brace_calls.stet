// The lemmas that show that putting in a brace's call keeps every rule.
part of brace_calls

// Whether these are the right calls, once the first `done` of the waiting braces are among them.
spec fn is_right_so_far(calls: [Call], others: [Call], waiting: [Bracing], done: Size) -> Bool {
  done <= waiting.size
    and only_adds_braces(others, calls)
    and has_braces_in_their_turn(calls)
    and has_braces_in_order(calls, others)
    and (every it in waiting { is_in_turn(calls, it) })
    and (every call in calls {
      if call is :brace(it) { waiting[..done].has(it) }
    })
    and (every strut: Strut { calls.count(call => call.braces(strut)) <= 1 })
    and every it in waiting[..done] { calls.count(call => call.braces(it.strut)) == 1 }
}

proof fn stays_right(
  before: [Call],
  after: [Call],
  others: [Call],
  waiting: [Bracing],
  done: Size,
  at: Size,
) {
  require done < waiting.size and is_right_so_far(before, others, waiting, done)
  require every earlier in waiting[..done] {
    is_in_no_later(others, earlier.first, waiting[done].first)
  }

  require Call.brace(waiting[done]).braces(waiting[done].strut)
  require every call in before { not call.braces(waiting[done].strut) }
  require inserts(before, after, at, waiting[done])
  require is_just_before(before, at, waiting[done].second) and before[at] is not :brace(_)
  claim is_right_so_far(after, others, waiting, done + 1)

  spec bracing = waiting[done]
  adds_one_more(others, before, after, at, bracing)
  prove every it in waiting { is_in_turn(after, it) } by {
    stays_in_turn(before, after, at, bracing, it)
  }

  comes_in_its_turn(before, after, at, bracing)
  comes_in_order(others, before, after, at, bracing)
  is_called_once(before, after, at, bracing)
}

// Whether both ends are called, and the first is in before the second.
spec fn is_in_turn(calls: [Call], it: Bracing) -> Bool {
  it.second is not :wall(_)
    and is_in(calls, calls.size, it.second)
    and is_in(calls, calls.size, it.first)
    and every at, call in calls {
      if call.puts_in(it.second) { is_in(calls, at, it.first) }
    }
}

proof fn goes_by_turn(calls: [Call], a: End, b: End) {
  require is_in(calls, calls.size, a) and is_in(calls, calls.size, b)
  require turn(calls, a) <= turn(calls, b) and a != :wall(:door) and b != :wall(:door)
  claim is_in_no_later(calls, a, b)
}

// Whether `after` has one more call than `before`, which is the brace's and doesn't follow a hook.
spec fn inserts(before: [Call], after: [Call], at: Size, it: Bracing) -> Bool {
  at < before.size
    and after == before[..at] + [Call.brace(it)] + before[at..]
    and (at == 0 or before[at - 1] is not :hook(_))
}

// Where a call is, once the brace's has gone in.
spec fn moved(was: Int, at: Int) -> Int {
  if was < at { was } else { was + 1 }
}

proof fn adds_one_more(others: [Call], before: [Call], after: [Call], at: Size, it: Bracing) {
  require inserts(before, after, at, it) and only_adds_braces(others, before)
  claim only_adds_braces(others, after)

  keeps_the_batches(before, after, at, it)
  keeps_the_order(before, after, at, it)
  keeps_the_straps(before, after, at, it)
  keeps_the_hooks_in_time(before, after, at, it)
  keeps_the_hooks_late(before, after, at, it)
}

proof fn keeps_the_batches(before: [Call], after: [Call], at: Size, it: Bracing) {
  require inserts(before, after, at, it)
  claim after.filter_map(call => call.batch()) == before.filter_map(call => call.batch())
}

proof fn keeps_the_order(before: [Call], after: [Call], at: Size, it: Bracing) {
  require inserts(before, after, at, it)
  claim if is_in_loading_order(before) { is_in_loading_order(after) }
  claim if shuts_nothing_out(before) { shuts_nothing_out(after) }
  claim if has_hooks_in_order(before) { has_hooks_in_order(after) }
  claim if knows_its_hooks(before) { knows_its_hooks(after) }
}

proof fn keeps_the_straps(before: [Call], after: [Call], at: Size, it: Bracing) {
  require inserts(before, after, at, it)
  claim if has_no_late_strap(before) { has_no_late_strap(after) }
}

proof fn keeps_the_hooks_in_time(before: [Call], after: [Call], at: Size, it: Bracing) {
  require inserts(before, after, at, it)
  claim every run: Run {
    if is_hooked_in_time(before, run) { is_hooked_in_time(after, run) }
  }
}

proof fn keeps_the_hooks_late(before: [Call], after: [Call], at: Size, it: Bracing) {
  require inserts(before, after, at, it)
  claim if has_no_early_hook(before) { has_no_early_hook(after) }

  prove every was, call in before { after[moved(was, at)] == call }
}

proof fn stays_in_turn(before: [Call], after: [Call], at: Size, it: Bracing, other: Bracing) {
  require inserts(before, after, at, it) and is_in_turn(before, other)
  claim is_in_turn(after, other)
}

proof fn comes_in_its_turn(before: [Call], after: [Call], at: Size, it: Bracing) {
  require inserts(before, after, at, it) and has_braces_in_their_turn(before)
  require is_in_turn(before, it) and is_just_before(before, at, it.second)
  claim has_braces_in_their_turn(after)

  prove every was, call in before { after[moved(was, at)] == call }
}

proof fn comes_in_order(others: [Call], before: [Call], after: [Call], at: Size, it: Bracing) {
  require inserts(before, after, at, it) and has_braces_in_order(before, others)
  require before[at] is not :brace(_)
  require every call in before {
    if call is :brace(earlier) { is_in_no_later(others, earlier.first, it.first) }
  }

  claim has_braces_in_order(after, others)
}

proof fn is_called_once(before: [Call], after: [Call], at: Size, it: Bracing) {
  require inserts(before, after, at, it) and Call.brace(it).braces(it.strut)
  require every call in before { not call.braces(it.strut) }
  claim every strut: Strut {
    after.count(call => call.braces(strut))
      == if Call.brace(it).braces(strut) { 1 } else { before.count(call => call.braces(strut)) }
  }

  claim every strut: Strut {
    if Call.brace(it).braces(strut) { before.count(call => call.braces(strut)) == 0 }
  }
}
