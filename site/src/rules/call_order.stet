// What a right order of calls is, for the claims to use. Nothing here is built.
import ./braces { End }
import ./call { Call }
import ./straps { Run }
import ./words

// Each case's call comes after that of anything that it rests on, and anything that it would block.
pub spec fn is_in_loading_order(calls: [Call]) -> Bool {
  every later in 0..calls.size {
    every earlier in 0..=later {
      if calls[earlier] is :load(first) and calls[later] is :load(second) {
        not first.must_follow(second)
      }
    }
  }
}

// Nobody is told to load a case that a strap has already shut out.
pub spec fn shuts_nothing_out(calls: [Call]) -> Bool {
  every later in 0..calls.size {
    every earlier in 0..later {
      if calls[earlier] is :strap(run, _) and calls[later] is :load(batch) {
        not batch.is_shut_out_by(run)
      }
    }
  }
}

// A case that reaches past a strap's line goes in before the strap only if that's still waiting
// for one that it would shut out.
pub spec fn has_no_late_strap(calls: [Call]) -> Bool {
  every later in 0..calls.size {
    every earlier in 0..later {
      if calls[earlier] is :load(batch) and calls[later] is :strap(run, _) {
        not batch.reaches_past(run.seam) or any between in earlier..later {
          calls[between] is :load(awaited) and awaited.is_shut_out_by(run)
        }
      }
    }
  }
}

// Whether the strap is in its slots once this call has been made.
pub spec fn hooks_in(call: Call, run: Run) -> Bool { call == :hook(run) or call.tightens(run) }

pub spec fn is_hooked_in_time(calls: [Call], run: Run) -> Bool {
  every at, call in calls {
    if call is :load(batch) and batch.covers_slots(run) {
      any earlier in 0..at { hooks_in(calls[earlier], run) }
    }
  }
}

// A hook comes just before a case that covers its slots, and before its strap is tightened.
pub spec fn has_no_early_hook(calls: [Call]) -> Bool {
  every at, call in calls {
    if call is :hook(run) {
      (every earlier in 0..at { not hooks_in(calls[earlier], run) })
        and any next in at..calls.size {
          calls[next] is :load(batch)
            and batch.covers_slots(run)
            and every between in at..next { calls[between] is :hook(_) }
        }
    }
  }
}

// Hooks before the same case go by slot, and then from low to high.
pub spec fn is_hooked_first(a: Run, b: Run) -> Bool {
  a.strap.slot < b.strap.slot
    or (a.strap.slot == b.strap.slot
      and words.height_of(a.strap.rail) <= words.height_of(b.strap.rail))
}

pub spec fn has_hooks_in_order(calls: [Call]) -> Bool {
  every at in 1..calls.size {
    if calls[at - 1] is :hook(first) and calls[at] is :hook(second) {
      is_hooked_first(first, second)
    }
  }
}

// A strap's own call knows whether it has been hooked in.
pub spec fn knows_its_hooks(calls: [Call]) -> Bool {
  every call in calls {
    if call is :strap(run, is_hooked) { is_hooked == calls.has(:hook(run)) }
  }
}

// Whether the end is in once this many calls have been made.
pub spec fn is_in(calls: [Call], made: Int, end: End) -> Bool {
  end is :wall(_) or any at in 0..made { calls[at].puts_in(end) }
}

// Whether this position is just before the end's call, and ahead of any hooks there.
pub spec fn is_just_before(calls: [Call], at: Size, end: End) -> Bool {
  not is_in(calls, at, end)
    and (at == 0 or calls[at - 1] is not :hook(_))
    and any next in at..calls.size {
      calls[next].puts_in(end)
        and every between in at..next { calls[between] is :brace(_) | :hook(_) }
    }
}

// A brace comes after its first end, and just before its second.
pub spec fn has_braces_in_their_turn(calls: [Call]) -> Bool {
  every at, call in calls {
    if call is :brace(it) {
      is_in(calls, at, it.first) and is_just_before(calls, at, it.second)
    }
  }
}

// The order is nose, left wall, right wall, and then as called.
pub spec fn is_in_no_later(calls: [Call], a: End, b: End) -> Bool {
  match (a, b) {
    (:wall(first), :wall(second)) => first == second or first == :nose or second == :right
    (_, :wall(_)) => false
    else => every made in 0..=calls.size {
      if is_in(calls, made, b) { is_in(calls, made, a) }
    }
  }
}

// Braces before the same call go in the order that their first ends have among the other calls.
pub spec fn has_braces_in_order(calls: [Call], others: [Call]) -> Bool {
  every at in 1..calls.size {
    if calls[at - 1] is :brace(earlier) and calls[at] is :brace(later) {
      is_in_no_later(others, earlier.first, later.first)
    }
  }
}
