// Putting straps in the wall's anchor slots, and taking them out.
import ./rules/straps { Rail, Slot, Strap }
import ./rules/strapping
import ./session
import ./wording

// The top view can't tell the rails apart, so there a slot has no rail, and stands for all three.
pub data Anchor { slot: Slot, rail: Rail? }

// While this is on, the slots can be pressed and the cases can't. Selecting a case ends it.
pub var is_strapping = false

// The slot that the pointer or the focus is on.
pub var aimed: Anchor? = none

pub fn set_strapping(is_on: Bool) {
  (@is_strapping, @aimed) = (is_on, none)
  if is_on { session.select(none) }
}

task stop_strapping {
  run while session.selected is not none

  @is_strapping = false
}

pub fn aim(anchor: Anchor?) { @aimed = anchor }

pub fn straps_in(anchor: Anchor) -> List<Strap> {
  session.current.straps.filter(
    it => it.slot == anchor.slot and (anchor.rail else it.rail) == it.rail
  )
}

// The straps that are in the slot, or else those that a press would put there.
pub fn straps_for(anchor: Anchor) -> List<Strap> {
  if anchor.rail is some(rail) { return [Strap { slot: anchor.slot, rail }] }
  present = straps_in(anchor)
  if present.is_empty() { strapping.useful_at(session.current, anchor.slot) } else { present }
}

pub fn toggle(anchor: Anchor) {
  present = straps_in(anchor)
  if not present.is_empty() {
    return session.change(draft => draft.straps.retain(it => not present.has(it)))
  }

  added = straps_for(anchor)
  if added.is_empty() {
    return session.refuse("A strap at slot {anchor.slot} would hold nothing.")
  }

  for strap in added {
    if strap.run(session.current.load) is none { return session.refuse(wording.fouled(strap)) }
  }

  session.change(draft => draft.straps.extend(added))
}

pub fn strap_all() {
  plan = session.current
  chosen = strapping.enough_for(plan.load, plan.longest_brace, placed: plan.tackle())
  session.change(draft => (draft.straps, draft.braces) = (chosen.straps, chosen.braces))
  loose = session.report.loose.map(it => it.piece.case)
  if not loose.is_empty() {
    session.refuse(
      "No strap or brace can secure {wording.names(loose)}. Close up the gaps, and even out the rows."
    )
  }
}
