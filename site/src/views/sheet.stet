// The sheet of loading calls, as it's shown and printed.
import ../call_wording
import ../drawing/bars
import ../drawing/frame
import ../drawing/tiers
import ../rules/call { Call }
import ../rules/cases { Case }
import ../rules/names
import ../rules/piece { Piece }
import ../session
import ../wording { kilograms }
import ./marks { BraceShape }
import ./slots { SlotNumbers }

pub view Sheet(calls: [Call]) {
  (plan, weights) = (session.current, session.report.weights)
  truck = plan.load.truck
  braces = calls.count(call => call is :brace(_))

  <article class="sheet light">
    <h2>"Loading calls" <small>{plan.title}</small></h2>
    <p class="figures">
      "{truck.name} · {plan.load.pieces.size.with_noun("case", "cases")}, {kilograms(weights.cargo)} · "
      "{session.report.runs.size.with_noun("strap", "straps")} · "
      if braces > 0 { "{braces.with_noun("brace", "braces")} · " }
      "front axle {kilograms(weights.front)} · rear axle {kilograms(weights.rear)}"
    </p>
    <Cautions/>
    <div class="maps">
      for level, tier in tiers.tiers(plan.load) key level {
        <TierMap level={level} tier={tier} calls={calls}/>
      }
    </div>
    if calls.is_empty() {
      <p class="empty">"There's nothing to call until you've added some cases."</p>
    }
    <ol class="calls">
      for at, call in calls key at { <CallLine number={at + 1} call={call}/> }
    </ol>
    <footer>
      "Left and right are as you look in from the door. Slots are counted from the nose."
    </footer>
  </article>
}

// The faults go on the paper too, since that's all that the crew sees.
view Cautions() {
  (report, namesakes) = (session.report, names.shared(session.current.cases))

  <ul class="cautions">
    if not report.dock.is_empty() { <li><b>"Not aboard: "</b>{all_names(report.dock)}</li> }
    if not report.loose.is_empty() {
      <li><b>"Free to roll: "</b>{all_names(report.loose.map(it => it.piece.case))}</li>
    }
    for strap in report.fouled key (strap.slot, strap.rail) { <li>{wording.fouled(strap)}</li> }
    for at, warning in report.warnings key at { <li>{wording.axle_warning(warning)}</li> }
    if not report.buried.is_empty() {
      <li><b>"Buried too deep: "</b>{all_names(report.buried.map(it => it.case))}</li>
    }
    for brace in report.idle key (brace.piece.id(), brace.side) {
      <li>{wording.idle(brace)}</li>
    }
    if not namesakes.is_empty() {
      <li><b>"Same name on several cases: "</b>{all_names(namesakes)}</li>
    }
  </ul>
}

fn all_names(cases: [Case]) -> Text { "{wording.listed(cases.map(case => case.name))}." }

// One tier from above, with the number of each case's call, and the braces on its cases.
view TierMap(level: Int, tier: [Piece], calls: [Call]) {
  truck = session.current.load.truck

  <figure>
    <figcaption>
      if level == 0 { "On the floor" } else { "Tier {level + 1}" }
    </figcaption>
    <svg
      class="map"
      viewBox="-8 -8 {truck.length + 20} {truck.width + 36}"
      role="img"
      aria-label="Map of tier {level + 1}"
    >
      <path class="wall" d="M {truck.length} -3 H -3 V {truck.width + 3} H {truck.length}"/>
      <SlotNumbers truck={truck}/>
      for piece in tier key piece.id() {
        area = frame.outline(:top, truck, piece.block)
        number =
          (calls.find_where(call => call.names(piece.id())) else panic("every case is called")) + 1
        <g data-department={piece.case.department.name}>
          <rect x={area.x} y={area.y} width={area.width} height={area.height} rx="3"/>
          <text x={area.middle_x()} y={area.middle_y() + 8}>"{number}"</text>
        </g>
      }
      for at, call in calls key at {
        if call is :brace(it) and tier.has(it.strut.piece) {
          <BraceShape angle={:top} truck={truck} bar={it.strut.path}/>
        }
      }
      for brace in session.report.idle key (brace.piece.id(), brace.side) {
        if tier.has(brace.piece) {
          <BraceShape angle={:top} truck={truck} bar={bars.idle(brace)} is_idle/>
        }
      }
    </svg>
  </figure>
}

view CallLine(number: Int, call: Call) {
  (kind, case): (Literal, Case?) = match call {
    :load(batch) => ("load-call", batch.leftmost().case)
    :hook(_) => ("hook-call", none)
    :strap(_, _) => ("strap-call", none)
    :brace(_) => ("brace-call", none)
    :no_place(left) => ("dock-call", left)
  }

  <li class={kind} data-department={case?.department.name}>
    <span class="call-number">"{number}"</span>
    <div>
      <b>{call_wording.subject(call)}</b>
      if call_wording.weight(call) is some(weight) { " " <small>{weight}</small> }
      <p>{call_wording.directions(call, session.current.load, session.report.struts)}</p>
    </div>
  </li>
}
