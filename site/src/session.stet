// The plan that's open, which is saved in the browser at each change.
import storage
import extra/undo { History }
import widgets/toasts
import ./rules/draft { Draft }
import ./rules/plan { Plan }
import ./rules/sample
import ./rules/survey { Survey }
import ./wording

var history = History<Draft>.new(max_steps: 200)

// This area outlasts a crash of the browser. Undoing past another tab's change would erase it.
live saved = storage.slot("plan", sample.tour(), area: :unsent, on.outside_change: @history.clear())

// Earlier versions of the page saved the pack here, so it's used until the first change.
live saved_earlier = storage.slot("plan", sample.tour())
live has_saved = @saved.found is not none or @saved.is_unreadable

live stored = if @has_saved { @saved.value } else { @saved_earlier.value }

pub live current = Plan.of(@stored)
pub live report = Survey.of(@current)

pub live is_unreadable = if @has_saved {
  @saved.is_unreadable
} else {
  @saved_earlier.is_unreadable
}

pub live can_undo = @history.can_undo()
pub live can_redo = @history.can_redo()

var selected_id: Int? = none
pub live selected = @current.case(try @selected_id)
pub live selected_piece = @current.load.find(try @selected_id)

// Why the last thing that was tried couldn't be done. It stays until something else is.
pub var refusal: Text? = none

pub fn select(id: Int?) { (@selected_id, @refusal) = (id, none) }

pub fn refuse(reason: Str) { @refusal = reason }

// Makes one step that can be undone, and says so if it has put any case back on the dock.
pub fn change(make_change: fn(edit Draft)) {
  @refusal = none
  before = @current.to_draft()
  var entered = copy before
  make_change(edit entered)
  checked = Plan.of(entered)
  if checked.to_draft() == before { return }

  announce_displaced(entered, checked)
  @history.record(before)
  @saved.set(checked.to_draft())
}

// An earlier version of the page may have saved a case in the air, that can't stand once it's down.
task check_what_was_saved { announce_displaced(@stored, @current) }

fn announce_displaced(entered: Draft, checked: Plan) {
  displaced = checked.dock().filter(case => entered.placements.any(it => it.case_id == case.id))
  if not displaced.is_empty() {
    toasts.show("Back on the dock: {wording.names(displaced)}.", kind: :warning)
  }
}

// The name is saved at each key, but all the keys make just one step.
var is_renaming = false

pub fn rename(title: Str) {
  if title == @current.title { return }
  before = @current.to_draft()
  if not @is_renaming { @history.record(before) }
  (@is_renaming, @refusal) = (true, none)
  @saved.set(Draft { ..before, title })
}

pub fn finish_renaming() {
  rename(copy @current.title.trim())
  @is_renaming = false
}

pub fn step_back() {
  @refusal = none
  var entered = @current.to_draft()
  if @history.undo(edit entered) { @saved.set(entered) }
}

pub fn step_forward() {
  @refusal = none
  var entered = @current.to_draft()
  if @history.redo(edit entered) { @saved.set(entered) }
}
