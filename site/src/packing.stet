// Packing or unloading the whole truck at once.
import widgets/toasts
import ./rules/packer { Attempt }
import ./rules/survey { Survey }
import ./session
import ./wording

// The page is drawn between attempts, so that a large pack doesn't freeze it. If the plan is
// changed meanwhile, the result would undo that change, so it's dropped.
pub action pack() {
  skip if running

  before = session.current
  var attempts = List<Attempt>()
  for style in packer.styles(before.load.truck) {
    await sleep(1ms)
    if session.current != before {
      return toasts.show("The packing stopped, since the plan has changed.")
    }

    attempts.push(packer.attempt(before, style))
  }

  packed = packer.finish(before, attempts).to_draft()
  session.change(draft => draft = packed)
  report(session.report)
}

fn report(survey: Survey) {
  if not survey.dock.is_empty() {
    toasts.show("No room was found for {wording.names(survey.dock)}.", kind: :warning)
  } else if survey.is_roadworthy() {
    toasts.show("Packed and strapped.", kind: :success)
  } else {
    toasts.show("Everything is aboard, but the checks still need you.", kind: :warning)
  }
}

pub fn unload_all() {
  session.change(draft => (draft.placements, draft.straps) = ([], []))
}
