// Puts the calls that hook in and tighten the straps among those of the cases.
import ./batches { Batch }
import ./call { Call }
import ./call_order {
  has_hooks_in_order, has_no_early_hook, has_no_late_strap, is_hooked_in_time, is_in_loading_order,
  knows_its_hooks, shuts_nothing_out,
}
import ./piece { Piece }
import ./straps { Run, loaded_before }
import ./words

part proofs/strap_calls

// How many batches go in before a strap is hooked in, and before it's tightened. A strap that has
// no hook call is put in its slots as it's tightened.
data Timing { run: Run, hooked_after: Size?, tightened_after: Size }

// The batches in their order, with each strap put in among them.
pub fn with_straps(all: [Batch], runs: [Run]) -> List<Call> {
  proved require runs.all_distinct(it => it)
  proved require batches.is_loadable(all)
  claim every id: Int {
    result.count(call => call.names(id)) == all.count(batch => batch.names(id))
  }

  claim every batch in all { result.has(:load(batch)) }
  claim result.filter_map(call => call.batch()) == all
  claim is_in_loading_order(result)
  claim every run: Run {
    result.count(call => call.tightens(run)) == runs.count(it => it == run)
  }

  claim shuts_nothing_out(result)
  claim has_no_late_strap(result)
  claim every run in runs { is_hooked_in_time(result, run) }
  claim has_no_early_hook(result)
  claim has_hooks_in_order(result)
  claim knows_its_hooks(result)
  claim every call in result {
    match call {
      :load(batch) => all.has(batch)
      :hook(run) | :strap(run, _) => runs.has(run)
      :brace(_) | :no_place(_) => false
    }
  }

  leaders = batches.leaders(all)
  timings = runs.map(run => Timing.of(run, leaders))
  var calls = tightenings_due(timings, 0)
  proof begins_right(all, leaders, runs, timings)
  for at, batch in all {
    invariant is_right_so_far(calls, all, leaders, runs, at)

    spec before = calls
    calls.extend(hooks_due(timings, at))
    calls.push(:load(batch))
    calls.extend(tightenings_due(timings, at + 1))
    proof stays_right(before, calls, all, leaders, runs, timings, at)
  }

  calls
}

fn Timing.of(run: Run, leaders: [Piece]) -> Timing {
  Timing {
    run,
    hooked_after: hooked_before(run, leaders),
    tightened_after: loaded_before(run, leaders),
  }
}

// How many pieces go in before a strap is hooked in. Returns none if its slots are still clear when
// its own call comes.
fn hooked_before(run: Run, pieces: [Piece]) -> Size? {
  claim if result is some(at) {
    at < loaded_before(run, pieces) and words.covers_slots(run, pieces[at].block)
  }

  claim every at in 0..(result else loaded_before(run, pieces)) {
    not words.covers_slots(run, pieces[at].block)
  }

  pieces[..loaded_before(run, pieces)].find_where(piece => {
    piece.block.up.surrounds(run.strap.rail.height) and piece.block.along.to > run.anchor
  })
}

// The hooks to call once this many batches are in.
fn hooks_due(timings: [Timing], loaded: Size) -> List<Call> {
  claim every call in result { call is :hook(_) }
  claim every run: Run {
    result.has(:hook(run)) == any it in timings { it.run == run and it.hooked_after == loaded }
  }

  claim if timings.all_distinct(it => it.run) { result.all_distinct(it => it) }
  claim has_hooks_in_order(result)

  timings
    .filter(it => it.hooked_after == loaded)
    .sorted_by(it => (it.run.strap.slot, it.run.strap.rail.height))
    .map(it => Call.hook(it.run))
}

// The straps to tighten once this many batches are in.
fn tightenings_due(timings: [Timing], loaded: Size) -> List<Call> {
  claim every call in result {
    any it in timings {
      it.tightened_after == loaded
        and call == :strap(it.run, is_hooked: it.hooked_after is not none)
    }
  }

  claim every run: Run {
    result.count(call => call.tightens(run))
      == timings.count(it => it.run == run and it.tightened_after == loaded)
  }

  timings
    .filter(it => it.tightened_after == loaded)
    .map(it => Call.strap(it.run, is_hooked: it.hooked_after is not none))
}
