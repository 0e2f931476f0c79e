// The lemmas that show that putting in one more batch, with the hooks before it and the straps
// after it, keeps every rule.
part of strap_calls

// Whether these are the right calls for the first `at` batches.
spec fn is_right_so_far(
  calls: [Call],
  all: [Batch],
  leaders: [Piece],
  runs: [Run],
  at: Int,
) -> Bool {
  has_the_batches(calls, all, at)
    and has_the_straps(calls, leaders, runs, at)
    and has_the_hooks(calls, leaders, runs, at)
}

spec fn has_the_batches(calls: [Call], all: [Batch], at: Int) -> Bool {
  0 <= at <= all.size
    and calls.filter_map(call => call.batch()) == all[..at]
    and (every id: Int {
      calls.count(call => call.names(id)) == all[..at].count(batch => batch.names(id))
    })
    and (every batch in all[..at] { calls.has(:load(batch)) })
    and (every call in calls {
      call is :hook(_) | :strap(_, _) or (call is :load(batch) and all[..at].has(batch))
    })
    and is_in_loading_order(calls)
}

// A strap goes in just when it's due, so it's neither too early nor too late.
spec fn has_the_straps(calls: [Call], leaders: [Piece], runs: [Run], at: Int) -> Bool {
  (every run: Run {
    calls.count(call => call.tightens(run))
      == if loaded_before(run, leaders) <= at { runs.count(it => it == run) } else { 0 }
  })
    and are_tightened_by(calls, leaders, runs, at)
    and (every run in runs { is_still_waiting_rightly(calls, leaders, run, at) })
    and shuts_nothing_out(calls)
    and has_no_late_strap(calls)
}

spec fn are_tightened_by(calls: [Call], leaders: [Piece], runs: [Run], at: Int) -> Bool {
  every call in calls {
    if call is :strap(run, is_hooked) {
      runs.has(run)
        and loaded_before(run, leaders) <= at
        and is_hooked == (hooked_before(run, leaders) is not none)
    }
  }
}

// Whether each batch that reaches past the strap's line comes before one that it would shut out.
spec fn has_waited_rightly(calls: [Call], run: Run) -> Bool {
  every at, call in calls {
    if call is :load(batch) and batch.reaches_past(run.seam) {
      any later in at..calls.size {
        calls[later] is :load(awaited) and awaited.is_shut_out_by(run)
      }
    }
  }
}

// Until the strap is due, the one that it would shut out may be still to come.
spec fn is_still_waiting_rightly(calls: [Call], leaders: [Piece], run: Run, at: Int) -> Bool {
  at >= loaded_before(run, leaders)
    or has_waited_rightly(calls, run)
    or any later in at..loaded_before(run, leaders) { words.shuts_out(run, leaders[later].block) }
}

spec fn has_the_hooks(calls: [Call], leaders: [Piece], runs: [Run], at: Int) -> Bool {
  (every run: Run {
    calls.has(:hook(run))
      == (runs.has(run) and hooked_before(run, leaders) is some(due) and due < at)
  })
    and (every run in runs { is_hooked_in_time(calls, run) })
    and has_no_early_hook(calls)
    and has_hooks_in_order(calls)
    and calls.last() is not some(:hook(_))
}

// Whether the leaders are the batches', and the timings are the straps'.
spec fn belong_together(all: [Batch], leaders: [Piece], runs: [Run], timings: [Timing]) -> Bool {
  batches.is_loadable(all)
    and runs.all_distinct(it => it)
    and (leaders.size == all.size and every at, batch in all { leaders[at] == batch.leftmost() })
    and (timings.size == runs.size
      and every at, run in runs { timings[at] == Timing.of(run, leaders) })
}

spec fn are_the_hooks(hooks: [Call], leaders: [Piece], runs: [Run], at: Int) -> Bool {
  (every call in hooks { call is :hook(_) })
    and (every run: Run {
      hooks.has(:hook(run))
        == (runs.has(run) and hooked_before(run, leaders) is some(due) and due == at)
    })
    and hooks.all_distinct(it => it)
    and has_hooks_in_order(hooks)
}

spec fn are_the_tightenings(due: [Call], leaders: [Piece], runs: [Run], at: Int) -> Bool {
  (every call in due { call is :strap(run, _) and loaded_before(run, leaders) == at })
    and are_tightened_by(due, leaders, runs, at)
    and every run: Run {
      due.count(call => call.tightens(run))
        == if loaded_before(run, leaders) == at { runs.count(it => it == run) } else { 0 }
    }
}

proof fn finds_what_is_due(
  all: [Batch],
  leaders: [Piece],
  runs: [Run],
  timings: [Timing],
  at: Size,
) {
  require belong_together(all, leaders, runs, timings)
  claim are_the_hooks(hooks_due(timings, at), leaders, runs, at)
  claim are_the_tightenings(tightenings_due(timings, at), leaders, runs, at)
}

proof fn begins_right(all: [Batch], leaders: [Piece], runs: [Run], timings: [Timing]) {
  require belong_together(all, leaders, runs, timings)
  claim is_right_so_far(tightenings_due(timings, 0), all, leaders, runs, 0)

  finds_what_is_due(all, leaders, runs, timings, 0)
}

proof fn stays_right(
  before: [Call],
  after: [Call],
  all: [Batch],
  leaders: [Piece],
  runs: [Run],
  timings: [Timing],
  at: Size,
) {
  require at < all.size and belong_together(all, leaders, runs, timings)
  require is_right_so_far(before, all, leaders, runs, at)
  require after
    == before + hooks_due(timings, at) + [Call.load(all[at])] + tightenings_due(timings, at + 1)
  claim is_right_so_far(after, all, leaders, runs, at + 1)

  spec hooks = hooks_due(timings, at)
  spec due = tightenings_due(timings, at + 1)
  finds_what_is_due(all, leaders, runs, timings, at)
  finds_what_is_due(all, leaders, runs, timings, at + 1)
  keeps_the_batches(before, hooks, due, after, all, at)
  keeps_the_straps(before, hooks, due, after, all[at], leaders, runs, at)
  keeps_the_hooks(before, hooks, due, after, all[at], leaders, runs, at)
}

proof fn keeps_the_batches(
  before: [Call],
  hooks: [Call],
  due: [Call],
  after: [Call],
  all: [Batch],
  at: Size,
) {
  require at < all.size and after == before + hooks + [Call.load(all[at])] + due
  require every call in hooks { call is :hook(_) }
  require every call in due { call is :strap(_, _) }
  require batches.is_loadable(all) and has_the_batches(before, all, at)
  claim has_the_batches(after, all, at + 1)
}

proof fn keeps_the_straps(
  before: [Call],
  hooks: [Call],
  due: [Call],
  after: [Call],
  batch: Batch,
  leaders: [Piece],
  runs: [Run],
  at: Size,
) {
  require at < leaders.size and leaders[at] == batch.leftmost()
  require after == before + hooks + [Call.load(batch)] + due
  require every call in hooks { call is :hook(_) }
  require are_the_tightenings(due, leaders, runs, at + 1)
  require has_the_straps(before, leaders, runs, at)
  claim has_the_straps(after, leaders, runs, at + 1)
}

proof fn keeps_the_hooks(
  before: [Call],
  hooks: [Call],
  due: [Call],
  after: [Call],
  batch: Batch,
  leaders: [Piece],
  runs: [Run],
  at: Size,
) {
  require at < leaders.size and leaders[at] == batch.leftmost()
  require after == before + hooks + [Call.load(batch)] + due
  require are_the_hooks(hooks, leaders, runs, at)
  require every call in due { call is :strap(_, _) }
  require are_tightened_by(before, leaders, runs, at)
  require every run in runs {
    if loaded_before(run, leaders) <= at { before.count(call => call.tightens(run)) > 0 }
  }

  require has_the_hooks(before, leaders, runs, at)
  claim has_the_hooks(after, leaders, runs, at + 1)
}
