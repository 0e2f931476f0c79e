// One flat view of the truck and its load.
import ../anchors
import ../carry
import ../drawing/bars
import ../drawing/frame { Angle }
import ../session
import ./case_shape { CaseShape }
import ./marks { BraceShape, BuriedMark, FouledStrap, LooseMark, Outline, StrapShape }
import ./slots { SlotButtons, SlotNumbers }
import ./truck_body { BodyFromAbove, BodyFromTheSide }

pub view Drawing(angle: Angle) {
  live truck = session.current.load.truck
  live whole = frame.whole(angle, @truck)
  live sightings = frame.sightings(
    angle,
    carry.shown.load,
    carry.report.runs,
    carry.report.struts.map(strut => strut.path),
  )

  <svg
    id="view-{angle.name}"
    class="drawing"
    viewBox="{@whole.x} {@whole.y} {@whole.width} {@whole.height}"
    role="group"
    aria-label={angle.label}
    on.pointerdown={if event.target_is_self { session.select(none) }}
  >
    match angle {
      :top => <BodyFromAbove truck={@truck}/>
      :side => <BodyFromTheSide truck={@truck} weights={carry.report.weights}/>
    }
    for seen in @sightings key seen.piece.id() {
      <CaseShape
        angle={angle}
        seen={seen}
        aria-label={seen.piece.case.name}
        on.pointerdown={carry.begin_in_drawing(seen.piece, angle, event)}
      />
    }
    <Selection angle={angle}/>
    <Marks angle={angle}/>
    if angle == :top { <SlotNumbers truck={@truck}/> }
    if anchors.is_strapping { <SlotButtons angle={angle} truck={@truck}/> }
  </svg>
}

// The selected case's outline shows through whatever hides it.
view Selection(angle: Angle) {
  load = carry.shown.load

  if carry.outcome is some(:refused(_, ghosts)) {
    for ghost in ghosts key ghost.id() {
      <Outline class="ghost-case" area={frame.outline(angle, load.truck, ghost.block)}/>
    }
  } else if session.selected is some(case) and load.find(case.id) is some(piece) {
    <Outline class="selection" area={frame.outline(angle, load.truck, piece.block).shrunk(-2)}/>
  }
}

view Marks(angle: Angle) {
  (load, report) = (carry.shown.load, carry.report)

  <g class="marks" aria-hidden="true">
    for loose in report.loose key loose.piece.id() {
      <LooseMark angle={angle} truck={load.truck} loose={loose}/>
    }
    for strut in report.struts key (strut.piece.id(), strut.side) {
      <BraceShape angle={angle} truck={load.truck} bar={strut.path}/>
    }
    for brace in report.idle key (brace.piece.id(), brace.side) {
      <BraceShape angle={angle} truck={load.truck} bar={bars.idle(brace)} is_idle/>
    }
    for run in report.runs key (run.strap.slot, run.strap.rail) {
      <StrapShape angle={angle} truck={load.truck} run={run}/>
    }
    for strap in report.fouled key (strap.slot, strap.rail) {
      <FouledStrap angle={angle} truck={load.truck} strap={strap}/>
    }
    for buried in report.buried key buried.case.id {
      piece = load.find(buried.case.id) else continue
      <BuriedMark area={frame.outline(angle, load.truck, piece.block)}/>
    }
  </g>
}
