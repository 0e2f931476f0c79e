// The label that follows the pointer while a dragged case is outside the drawings.
import ../carry

pub view Carried() {
  if carry.hand is some(hand) and carry.corner is none {
    <div
      class="carried"
      data-department={hand.held.case.department.name}
      style.left="{carry.drag.pointer.x}px"
      style.top="{carry.drag.pointer.y}px"
    >
      if carry.would_unload { "Unload {hand.held.case.name}" } else { {hand.held.case.name} }
    </div>
  }
}
