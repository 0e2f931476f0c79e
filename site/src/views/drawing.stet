// One flat view of the truck and its load.
import ../drawing/frame { Angle }
import ../session
import ./case_shape { CaseShape }
import ./truck_body { BodyFromAbove, BodyFromTheSide }

pub view Drawing(angle: Angle) {
  live truck = session.current.load.truck
  live whole = frame.whole(angle, @truck)
  live sightings = frame.sightings(angle, @truck, session.current.load.pieces)

  <svg
    id="view-{angle.name}"
    class="drawing"
    viewBox="{@whole.x} {@whole.y} {@whole.width} {@whole.height}"
    role="group"
    aria-label={angle.label}
  >
    match angle {
      :top => <BodyFromAbove truck={@truck}/>
      :side => <BodyFromTheSide truck={@truck} weights={session.report.weights}/>
    }
    for seen in @sightings key seen.piece.id() {
      <CaseShape angle={angle} seen={seen} aria-label={seen.piece.case.name}/>
    }
  </svg>
}
