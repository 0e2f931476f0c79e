// Puts the braces' calls among the others.
import ./braces { End, Strut }
import ./call { Bracing, Call }
import ./call_order {
  has_braces_in_order, has_braces_in_their_turn, has_hooks_in_order, has_no_early_hook,
  has_no_late_strap, is_hooked_in_time, is_in, is_in_loading_order, is_in_no_later, is_just_before,
  knows_its_hooks, shuts_nothing_out,
}
import ./straps { Run }

part proofs/brace_calls

// Whether both ends are called, and never by the same call.
pub spec fn has_both_ends(calls: [Call], strut: Strut) -> Bool {
  is_in(calls, calls.size, :case(strut.piece))
    and is_in(calls, calls.size, strut.end)
    and every call in calls {
      not (call.puts_in(:case(strut.piece)) and call.puts_in(strut.end))
    }
}

// Whether the calls are the others with braces among them, and keep each rule that those do.
spec fn only_adds_braces(others: [Call], calls: [Call]) -> Bool {
  calls.filter(call => call is not :brace(_)) == others
    and calls.filter_map(call => call.batch()) == others.filter_map(call => call.batch())
    and (every call in calls { call is :brace(_) or others.has(call) })
    and (every call in others { calls.has(call) })
    and (every id: Int {
      calls.count(it => it.names(id)) == others.count(it => it.names(id))
    })
    and (every run: Run {
      calls.count(it => it.tightens(run)) == others.count(it => it.tightens(run))
    })
    and keeps_the_rules(others, calls)
}

spec fn keeps_the_rules(before: [Call], after: [Call]) -> Bool {
  (if is_in_loading_order(before) { is_in_loading_order(after) })
    and (if shuts_nothing_out(before) { shuts_nothing_out(after) })
    and (if has_no_late_strap(before) { has_no_late_strap(after) })
    and (every run: Run {
      if is_hooked_in_time(before, run) { is_hooked_in_time(after, run) }
    })
    and (if has_no_early_hook(before) { has_no_early_hook(after) })
    and (if has_hooks_in_order(before) { has_hooks_in_order(after) })
    and (if knows_its_hooks(before) { knows_its_hooks(after) })
}

// Two braces with the same ends have one call.
pub fn with_braces(others: [Call], struts: [Strut]) -> List<Call> {
  proved require every call in others { call is not :brace(_) }
  proved require every strut in struts { has_both_ends(others, strut) }
  claim only_adds_braces(others, result)
  claim if struts.is_empty() { result == others }
  claim every strut in struts { result.count(call => call.braces(strut)) == 1 }
  claim every call in result {
    if call is :brace(it) { struts.has(it.strut) and call.braces(it.strut) }
  }

  claim has_braces_in_their_turn(result)
  claim has_braces_in_order(result, others)

  var calls = List<Call>()
  calls.extend(others)
  waiting = bracings(others, struts)
  for done, bracing in waiting {
    invariant is_right_so_far(calls, others, waiting, done)

    if calls.any(call => call.braces(bracing.strut)) { continue }
    at = place_before(calls, bracing.second)
    spec before = calls
    calls.insert(at, :brace(bracing))
    proof stays_right(before, calls, others, waiting, done, at)
  }

  calls
}

// The struts in the order of their first ends. Ends that share a call go from left to right.
fn bracings(calls: [Call], struts: [Strut]) -> List<Bracing> {
  proved require every strut in struts { has_both_ends(calls, strut) }
  claim every strut in struts {
    any it in result { it.strut == strut }
  }

  claim every it in result {
    struts.has(it.strut) and Call.brace(it).braces(it.strut) and is_in_turn(calls, it)
  }

  claim every later in 0..result.size {
    every earlier in 0..later {
      is_in_no_later(calls, result[earlier].first, result[later].first)
    }
  }

  sorted = struts
    .map(it => in_turn(calls, it))
    .sorted_by(it => (turn(calls, it.first), from_the_left(it.first), from_the_left(it.second)))
  prove every later in 0..sorted.size {
    every earlier in 0..later {
      is_in_no_later(calls, sorted[earlier].first, sorted[later].first)
    }
  } by {
    goes_by_turn(calls, sorted[earlier].first, sorted[later].first)
  }

  sorted
}

fn from_the_left(end: End) -> Int {
  if end is :case(piece) { piece.block.across.from } else { 0 }
}

fn in_turn(calls: [Call], strut: Strut) -> Bracing {
  proved require has_both_ends(calls, strut)
  claim result.strut == strut and Call.brace(result).braces(strut) and is_in_turn(calls, result)

  own = End.case(strut.piece)
  if turn(calls, own) < turn(calls, strut.end) {
    Bracing { strut, first: own, second: strut.end }
  } else {
    Bracing { strut, first: strut.end, second: own }
  }
}

// The position just before the end's call, and ahead of any hooks there.
fn place_before(calls: [Call], end: End) -> Size {
  proved require end is not :wall(_)
  claim result < calls.size
    and is_just_before(calls, result, end)
    and calls[result] is not :brace(_)

  next = turn(calls, end)
  calls[..next].find_last_where(call => call is not :hook(_)).map(at => at + 1) else 0
}

// The position of the call that puts the end in. The walls come before any call.
fn turn(calls: [Call], end: End) -> Int {
  match end {
    :wall(:nose) => -3
    :wall(:left) => -2
    :wall(_) => -1
    else =>
      calls.find_where(call => call.puts_in(end)) else panic("both ends of a brace are called")
  }
}
