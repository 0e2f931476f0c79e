// The anchor slots in the walls.
import ../anchors { Anchor }
import ../drawing/frame { Angle }
import ../rules/piece { Piece }
import ../rules/strapping
import ../rules/straps { Rail, Run }
import ../rules/truck { Truck }
import ../session
import ../wording
import ./marks { Outline, StrapShape }

// Where slots are close together, only some have their numbers.
pub view SlotNumbers(truck: Truck) {
  step = 24.ceil_div(truck.slot_spacing)

  <g class="slot-numbers" aria-hidden="true">
    for slot in straps.slots(truck) {
      x = slot * truck.slot_spacing
      <path d="M {x} -5 v 4 M {x} {truck.width + 1} v 4"/>
      if slot % step == 0 { <text x={x} y={truck.width + 22}>"{slot}"</text> }
    }
  </g>
}

pub view SlotButtons(angle: Angle, truck: Truck) {
  <Preview angle={angle}/>
  for slot in straps.slots(truck) {
    match angle {
      :top => <SlotButton anchor={Anchor { slot, rail: none }} truck={truck} y={truck.width + 3}/>
      :side => for rail in Rail.all {
        <SlotButton anchor={Anchor { slot, rail }} truck={truck} y={truck.height - rail.height}/>
      }
    }
  }
}

view SlotButton(anchor: Anchor, truck: Truck, y: Int) {
  <g
    class="slot"
    transform="translate({anchor.slot * truck.slot_spacing} {y})"
    role="button"
    tabindex="0"
    aria-label="Strap at {place_of(anchor)}"
    aria-pressed={not anchors.straps_in(anchor).is_empty()}
    on.click={anchors.toggle(anchor)}
    on.keydown.enter={anchors.toggle(anchor)}
    on.keydown.space.prevent={anchors.toggle(anchor)}
    on.pointerenter={anchors.aim(anchor)}
    on.pointerleave={anchors.aim(none)}
    on.focus={anchors.aim(anchor)}
    on.blur={anchors.aim(none)}
  >
    <rect x={-truck.slot_spacing / 2} y="-22" width={truck.slot_spacing} height="44"/>
    <circle r={min(6, truck.slot_spacing / 2 - 1)}/>
  </g>
}

fn place_of(anchor: Anchor) -> Text {
  rail = anchor.rail else return "slot {anchor.slot}"
  wording.strap_name(straps.Strap { slot: anchor.slot, rail })
}

live aimed_runs =
  straps.runs(session.current.load, anchors.aimed.map(it => anchors.straps_for(it)) else [])

live aimed_pieces = touched_by(@aimed_runs)

fn touched_by(runs: [Run]) -> List<Piece> {
  (load, struts) = (session.current.load, session.current.struts_with(runs.map(run => run.strap)))
  touched = runs.flat_map(run => strapping.touched(load, struts, run))
  load.pieces.filter(piece => touched.has(piece))
}

// Shows where the strap that's aimed at lies, and which cases it's up against.
view Preview(angle: Angle) {
  truck = session.current.load.truck

  <g class="marks preview" aria-hidden="true">
    for piece in @aimed_pieces key piece.id() {
      <Outline area={frame.outline(angle, truck, piece.block)}/>
    }
    for run in @aimed_runs key run.strap.rail {
      <StrapShape angle={angle} truck={truck} run={run}/>
    }
  </g>
}

pub view StrapHint() {
  if anchors.aimed is some(anchor) {
    held = if @aimed_pieces.is_empty() {
      "nothing"
    } else {
      wording.names(@aimed_pieces.map(it => it.case))
    }
    <p class="strap-hint">"A strap at {place_of(anchor)} is up against {held}."</p>
  } else {
    <p class="muted">
      "Press a slot beside a row to strap it, and again to take the strap off. A slot in the top view straps every tier at once."
    </p>
  }
}
