// What the crew chief can do to a case, and what she's told when it can't be done.
import ./rules/braces { Brace }
import ./rules/cases { Case, Stance }
import ./rules/hand { Hand }
import ./rules/moves
import ./rules/piece { Corner, Piece }
import ./rules/stacking
import ./rules/ways { Way }
import ./session
import ./wording

pub const nudge = 5
pub const all_the_way = 2000

pub fn pick_up(case: Case) -> Hand { Hand.pick_up(session.current.load, case) }

pub fn put_down(hand: Hand, corner: Corner) {
  load = hand.put_down(corner) catch refusal { return session.refuse(wording.refusal(refusal)) }
  session.change(draft => draft.arrange(load.pieces))
}

pub fn roll(piece: Piece, way: Way, distance: Int) {
  hand = pick_up(piece.case)
  put_down(hand, moves.rolled(hand, way, distance))
}

pub fn turn(piece: Piece) { restand(piece, moves.turned(piece)) }

pub fn tip(piece: Piece) {
  if piece.case.tipping == :upright { return session.refuse(wording.stays_upright(piece.case)) }
  restand(piece, moves.tipped_to_fit(pick_up(piece.case)))
}

fn restand(piece: Piece, stance: Stance) {
  hand = pick_up(piece.case)
  changed = hand.standing(stance) else return session.refuse(wording.burdened(hand))
  put_down(changed, moves.resettled(changed))
}

pub fn roll_in(case: Case) {
  spot = moves.rolled_in(pick_up(case))
    else return session.refuse("There's no room for {case.name} that can be reached from the door.")
  put_down(spot.hand, spot.corner)
}

pub fn stack(case: Case, base: Piece) {
  spot = stacking.stacked_on(pick_up(case), base)
    else return session.refuse("{case.name} doesn't fit on {base.case.name}.")
  put_down(spot.hand, spot.corner)
}

// A brace may be added where it would be idle, since the next change may give it work to do.
pub fn toggle_brace(brace: Brace) {
  session.change(draft => {
    if draft.braces.has(brace) {
      draft.braces.retain(it => it != brace)
    } else {
      draft.braces.push(brace)
    }
  })
}

// Whatever was stacked on the case goes to the dock with it, unless something else holds it up.
pub fn unload(case: Case) {
  session.change(draft => draft.placements.retain(placed => placed.case_id != case.id))
}
