// One flat view of the truck and its load.
import ../drawing/frame { Angle }
import ../session
import ./case_shape { CaseShape }
import ./marks { BuriedMark, FouledStrap, LooseMark, Outline, StrapShape }
import ./truck_body { BodyFromAbove, BodyFromTheSide }

pub view Drawing(angle: Angle) {
  live truck = session.current.load.truck
  live whole = frame.whole(angle, @truck)
  live sightings = frame.sightings(angle, @truck, session.current.load.pieces)

  <svg
    id="view-{angle.name}"
    class="drawing"
    viewBox="{@whole.x} {@whole.y} {@whole.width} {@whole.height}"
    role="group"
    aria-label={angle.label}
    on.pointerdown={if event.target_is_self { session.select(none) }}
  >
    match angle {
      :top => <BodyFromAbove truck={@truck}/>
      :side => <BodyFromTheSide truck={@truck} weights={session.report.weights}/>
    }
    for seen in @sightings key seen.piece.id() {
      <CaseShape
        angle={angle}
        seen={seen}
        aria-label={seen.piece.case.name}
        on.pointerdown={session.select(seen.piece.id())}
      />
    }
    <Marks angle={angle}/>
    // This shows through whatever hides the selected case.
    if session.selected_piece is some(piece) {
      <Outline class="selection" area={frame.outline(angle, @truck, piece.block)}/>
    }
  </svg>
}

view Marks(angle: Angle) {
  (load, report) = (session.current.load, session.report)

  <g class="marks" aria-hidden="true">
    for loose in report.loose key loose.piece.id() {
      <LooseMark angle={angle} truck={load.truck} loose={loose}/>
    }
    for run in report.runs key (run.strap.slot, run.strap.rail) {
      <StrapShape angle={angle} truck={load.truck} run={run}/>
    }
    for strap in report.fouled key (strap.slot, strap.rail) {
      <FouledStrap angle={angle} truck={load.truck} strap={strap}/>
    }
    for buried in report.buried key buried.case.id {
      piece = load.find(buried.case.id) else continue
      <BuriedMark area={frame.outline(angle, load.truck, piece.block)}/>
    }
  </g>
}
