// Dragging a case. The plan isn't changed until the drop, and all that's shown meanwhile is worked
// out from the plan as it is now, so there's nothing to put right if a drag is interrupted.
import page
import extra/sortable/dragging { Point }
import ./drawing/frame { Angle }
import ./handling
import ./rules/aiming
import ./rules/cases { Stance }
import ./rules/hand { Hand }
import ./rules/load { Load }
import ./rules/moves
import ./rules/piece { Corner, Piece }
import ./rules/survey { Survey }
import ./session
import ./wording

// A place in one of the drawings, in its own coordinates.
data Place { angle: Angle, x: Int, y: Int }

// `grip` is how far from the case's middle it was taken hold of, if that was in a drawing.
data Grab { id: Int, grip: Place? = none, stance: Stance? = none }

type Over = drawing(Place) | list | nothing

var grab: Grab? = none
var over = Over.nothing

pub live drag = dragging.drag<Grab>(
  on.lift: lift(value),
  on.follow: follow(),
  on.drop: drop(),
  on.cancel: @grab = none,
)

pub live hand: Hand? = held(try @grab)
pub live would_unload = @over == :list and @grab?.grip is not none

pub live corner: Corner? = if @over is :drawing(place) {
  aim(try @hand, place, @grab?.grip)
} else {
  none
}

// What a drop would do.
pub type Outcome = fits(Load) | refused(reason: Text, ghosts: List<Piece>)
pub live outcome: Outcome? = try_out(try @hand, try @corner)

// The plan as it would be after the drop, so that the checks follow the pointer.
pub live shown = if @outcome is some(:fits(load)) {
  session.current.repacked(load, session.current.tackle())
} else {
  session.current
}

pub live report = if @outcome is some(:fits(_)) { Survey.of(@shown) } else { session.report }

pub live refusal: Text? = if @outcome is some(:refused(reason, _)) {
  reason
} else {
  session.refusal
}

pub fn begin_in_list(id: Int, press: PointerEvent) { @drag.begin(Grab { id }, press.handle) }

pub fn begin_in_drawing(piece: Piece, angle: Angle, press: PointerEvent) {
  session.select(piece.id())
  place = place_in(angle, Point { x: press.client_x, y: press.client_y }) else return
  area = frame.outline(angle, session.current.load.truck, piece.block)
  grip = Place { angle, x: place.x - area.middle_x(), y: place.y - area.middle_y() }
  @drag.begin(Grab { id: piece.id(), grip }, press.handle, on_handle: true)
}

pub fn cancel() {
  @drag.stop()
  @grab = none
}

pub fn turn() { restand(moves.turned((@hand else return).held)) }

pub fn tip() { restand(moves.tipped((@hand else return).held)) }

fn restand(stance: Stance) {
  if edit @grab is some(grab) { grab.stance = stance }
}

fn lift(lifted: Grab) {
  session.select(lifted.id)
  @grab = lifted
  follow()
}

fn follow() {
  pointer = @drag.pointer
  @over = if Angle.all.filter_map(angle => place_in(angle, pointer)).first() is some(place) {
    :drawing(place)
  } else if is_within(".manifest", pointer) {
    :list
  } else {
    :nothing
  }
}

fn drop() {
  if @hand is some(hand) {
    if @corner is some(corner) { handling.put_down(hand, corner) }
    if @would_unload { handling.unload(hand.held.case) }
  }

  @grab = none
}

// A stack can't be turned or tipped, so it stays as it was picked up.
fn held(grabbed: Grab) -> Hand? {
  picked = handling.pick_up(try session.current.case(grabbed.id))
  picked.standing(grabbed.stance else picked.held.stance) else picked
}

fn aim(hand: Hand, place: Place, grip: Place?) -> Corner {
  area = frame.outline(place.angle, hand.truck, hand.held.block)
  (dx, dy) = if grip is some(it) and it.angle == place.angle { (it.x, it.y) } else { (0, 0) }
  x = place.x - dx - area.width / 2
  above_bottom =
    frame.hold(place.angle, hand.truck).height - (place.y - dy - area.height / 2 + area.height)
  match place.angle {
    :top => aiming.from_above(hand, x, above_bottom)
    :side => aiming.from_the_side(hand, x, above_bottom)
  }
}

fn try_out(hand: Hand, at: Corner) -> Outcome {
  load = hand.put_down(at) catch refusal {
    return :refused(reason: wording.refusal(refusal), ghosts: hand.carried_to(at))
  }

  :fits(load)
}

fn place_in(angle: Angle, pointer: Point) -> Place? {
  selector = "#view-{angle.name}"
  if not is_within(selector, pointer) or not is_within(".drawings", pointer) { return none }
  box = try page.rect(selector)
  whole = frame.whole(angle, session.current.load.truck)
  scale = F64(whole.width) / box.width
  Place {
    angle,
    x: whole.x + try ((pointer.x - box.x) * scale).round().to_int(),
    y: whole.y + try ((pointer.y - box.y) * scale).round().to_int(),
  }
}

fn is_within(selector: Str, point: Point) -> Bool {
  box = page.rect(selector) else return false
  box.x <= point.x < box.x + box.width and box.y <= point.y < box.y + box.height
}
