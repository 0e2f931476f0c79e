// The loading calls, in order, and all that's promised of them. `batches` groups the cases,
// `strap_calls` puts the straps among those, and `brace_calls` adds the braces.
import ./batches { Batch }
import ./brace_calls
import ./braces { Strut }
import ./call { Call }
import ./call_order {
  has_braces_in_order, has_braces_in_their_turn, has_hooks_in_order, has_no_early_hook,
  has_no_late_strap, is_hooked_in_time, is_in_loading_order, knows_its_hooks, shuts_nothing_out,
}
import ./cases { Case }
import ./load { Load }
import ./piece { Piece }
import ./plan { Plan }
import ./strap_calls
import ./straps { Run }
import ./words

part proofs/calls

pub fn loading_calls(plan: Plan) -> List<Call> {
  spec batched = batches.batched(plan.load, plan.runs(), plan.struts())
  spec others = strap_calls.with_straps(batched, plan.runs())

  // Every case appears exactly once.
  claim every case in plan.cases { result.count(call => call.names(case.id)) == 1 }

  // It's called to the place that it has in the plan.
  claim every piece in plan.load.pieces { result.any(call => call.loads(piece)) }
  claim is_in_loading_order(result)

  // The cases share their calls just as they're batched.
  claim result.filter_map(call => call.batch()) == batched

  // Every strap that has a clear line is tightened once, and in its turn.
  claim every run in plan.runs() { result.count(call => call.tightens(run)) == 1 }
  claim shuts_nothing_out(result)
  claim has_no_late_strap(result)

  // It's hooked in before any case at its height reaches past its slots.
  claim every run in plan.runs() { is_hooked_in_time(result, run) }
  claim has_no_early_hook(result)
  claim has_hooks_in_order(result)
  claim knows_its_hooks(result)

  // Every brace that isn't idle is called once, after one of its ends is in and before the other.
  claim every strut in plan.struts() { result.count(call => call.braces(strut)) == 1 }
  claim has_braces_in_their_turn(result)
  claim has_braces_in_order(result, others)

  // Braces make no difference to the other calls, apart from which cases share one.
  claim result.filter(call => call is not :brace(_))
    == others + plan.dock().map(case => Call.no_place(case))
  claim if plan.braces.is_empty() {
    result == others + plan.dock().map(case => Call.no_place(case))
  }

  // Nothing else is called, and the cases that have no place come last.
  claim every at, call in result {
    match call {
      :load(batch) => every piece in batch.pieces { plan.load.pieces.has(piece) }
      :hook(run) | :strap(run, _) => plan.runs().has(run)
      :brace(it) => plan.struts().has(it.strut) and call.braces(it.strut)
      :no_place(case) => plan.dock().has(case) and at >= result.size - plan.dock().size
    }
  }

  (runs, struts) = (plan.runs(), plan.struts())
  all = batches.batched(plan.load, runs, struts)
  unbraced = strap_calls.with_straps(all, runs)
  prove every piece in plan.load.pieces { unbraced.any(call => call.loads(piece)) }
  prove every strut in struts { brace_calls.has_both_ends(unbraced, strut) } by {
    ends_are_called(plan.load, runs, all, unbraced, strut)
  }

  var calls = brace_calls.with_braces(unbraced, struts)
  prove every run in runs { calls.count(call => call.tightens(run)) == 1 }
  prove if plan.braces.is_empty() { struts.is_empty() }
  calls.extend(plan.dock().map(case => Call.no_place(case)))
  prove every case in plan.cases { calls.count(call => call.names(case.id)) == 1 } by {
    is_aboard_or_on_the_dock(plan, case)
  }

  calls
}

// Whatever blocking is taken to mean, no case meets another on its way in from the door, even one
// that shares its call.
pub proof fn no_case_is_in_the_way(plan: Plan, earlier: Size, later: Size, still_to_go: Size) {
  spec calls = loading_calls(plan)

  require earlier <= later < calls.size

  claim if calls[earlier] is :load(first) and calls[later] is :load(second) {
    every other in first.pieces {
      every piece in second.pieces {
        piece == other or not words.runs_into(piece.block, still_to_go, 0, other.block)
      }
    }
  }

  if calls[earlier] is :load(first) and calls[later] is :load(second) {
    prove not first.must_follow(second)
    prove every other in first.pieces {
      every piece in second.pieces {
        piece == other or not words.runs_into(piece.block, still_to_go, 0, other.block)
      }
    } by {
      passes_by(plan.load, piece, other, still_to_go)
    }
  }
}

// A case that's off the floor stands right on a lid from an earlier call.
pub proof fn nothing_is_called_onto_thin_air(plan: Plan, at: Size, piece: Piece) {
  spec calls = loading_calls(plan)

  require at < calls.size and calls[at].loads(piece) and piece.block.up.from > 0

  claim any under in plan.load.pieces {
    words.stands_on(piece.block, under.block)
      and any earlier in 0..at { calls[earlier].loads(under) }
  }

  prove plan.load.pieces.has(piece)
  prove any under in plan.load.pieces { words.stands_on(piece.block, under.block) }
  prove every under in plan.load.pieces {
    if words.rests_on(piece.block, under.block) {
      any earlier in 0..at { calls[earlier].loads(under) }
    }
  } by {
    comes_after_its_lid(calls, at, piece, under)
  }
}

// Whatever shutting out is taken to mean, no case meets a strap on its way in from the door.
pub proof fn no_strap_is_in_the_way(plan: Plan, earlier: Size, later: Size, still_to_go: Size) {
  spec calls = loading_calls(plan)

  require earlier < later < calls.size

  claim if calls[earlier] is :strap(run, _) and calls[later] is :load(batch) {
    every piece in batch.pieces { not words.runs_into_strap(piece.block, still_to_go, run) }
  }
}
