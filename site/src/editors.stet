// Which dialog is open.
import widgets/toasts
import ./files { Replacement }
import ./rules/cases { Case }
import ./rules/draft { Draft }
import ./rules/plan { Plan }
import ./rules/truck { Truck }
import ./session

// The case, the truck or the plan is as it was when the dialog opened.
pub type Editor = new_case | case(Case) | truck(Truck) | replace(Replacement, original: Plan) | help

pub var showing: Editor? = none

live is_outdated = match @showing {
  some(:case(original)) => not session.current.cases.has(original)
  some(:truck(original)) => session.current.load.truck != original
  some(:replace(_, original)) => session.current != original
  some(:new_case | :help) | none => false
}

pub fn open(editor: Editor) { @showing = editor }

pub fn close() { @showing = none }

// Makes the dialog's change, and closes it. If that would write over another tab's work, this
// returns false, and leaves the dialog open with what was typed.
pub fn finish(make_change: fn(edit Draft)) -> Bool {
  if @is_outdated {
    // A packing that was under way in this tab can change the whole plan too.
    reason = if @showing is some(:replace(_, _)) {
      "The pack has changed since this was opened."
    } else {
      "Another tab has changed this."
    }

    toasts.show("{reason} Cancel, and open it again.", kind: :error)
    return false
  }

  session.change(make_change)
  close()
  true
}
