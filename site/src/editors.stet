// Which dialog is open.
import widgets/toasts
import ./rules/cases { Case }
import ./rules/draft { Draft }
import ./rules/truck { Truck }
import ./session

// The case or the truck is as it was when the dialog opened.
pub type Editor = new_case | case(Case) | truck(Truck) | help

pub var showing: Editor? = none

live is_outdated = match @showing {
  some(:case(original)) => not session.current.cases.has(original)
  some(:truck(original)) => session.current.load.truck != original
  some(:new_case | :help) | none => false
}

pub fn open(editor: Editor) { @showing = editor }

pub fn close() { @showing = none }

// Makes the dialog's change, and closes it. If that would write over another tab's work, this
// returns false, and leaves the dialog open with what was typed.
pub fn finish(make_change: fn(edit Draft)) -> Bool {
  if @is_outdated {
    toasts.show("Another tab has changed this. Cancel, and open it again.", kind: :error)
    return false
  }

  session.change(make_change)
  close()
  true
}
