// The axle loads, and whatever is still wrong with the pack.
import icons { Icon }
import ../carry
import ../rules/cases { Case }
import ../session
import ../wording { kilograms }

pub view Verdict() {
  if carry.shown.cases.is_empty() { return }

  is_ready = carry.report.is_roadworthy()

  <p class="verdict" class.ready={is_ready} role="status">
    <Icon name={if is_ready { icons.circle_check } else { icons.triangle_alert }}/>
    <span>
      <b>
        if is_ready { "Ready to drive" } else { "Not ready to drive" }
      </b>
      if not is_ready { <small>{wording.holdups(carry.report)}</small> }
    </span>
  </p>
}

pub view AxleLoads() {
  (truck, weights) = (carry.shown.load.truck, carry.report.weights)

  <section class="axles">
    <h2>"Axle loads" <small>"{kilograms(weights.cargo)} aboard"</small></h2>
    <Gauge label="Front" weight={weights.front} limit={truck.front.limit}/>
    <Gauge label="Rear" weight={weights.rear} limit={truck.rear.limit}/>
    <Gauge label="Whole truck" weight={weights.gross()} limit={truck.gross_limit}/>
    for at, warning in carry.report.warnings key at {
      <p class="alert danger">{wording.axle_warning(warning)}</p>
    }
  </section>
}

view Gauge(label: Str, weight: Int, limit: Int) {
  <div class="gauge" class.over={weight > limit}>
    <p>"{label} " <span><b>{weight.with_commas()}</b>" of {kilograms(limit)}"</span></p>
    <div class="track"><div style.width="{(100 * weight / limit).clamp(0, 100)}%"></div></div>
  </div>
}

pub view Faults() {
  report = carry.report
  is_empty = carry.shown.load.pieces.is_empty()

  <section class="loose-cases">
    <h2>"Free to roll" <Count number={report.loose.size}/></h2>
    <label class="setting">
      "Longest brace, 10 to 120 cm"
      <input
        inputmode="numeric"
        value={session.current.longest_brace}
        on.change={session.change(draft => draft.longest_brace = value)}
      />
    </label>
    if report.loose.is_empty() {
      <p class="muted">
        if is_empty { "Nothing is aboard yet." } else { "Every case aboard is secured." }
      </p>
    }
    <ul class="faults">
      // The cases with a fault of their own come first, since mending those secures the rest.
      for loose in report.loose.sorted_by(it => it.is_dependent()) key loose.piece.id() {
        <Fault case={loose.piece.case} detail={wording.looseness(loose)}/>
      }
    </ul>
    for strap in report.fouled key (strap.slot, strap.rail) {
      <p class="alert danger">{wording.fouled(strap)}</p>
    }
  </section>
  <section class="buried-cases">
    <h2>"Buried too deep" <Count number={report.buried.size}/></h2>
    if report.buried.is_empty() and not is_empty {
      <p class="muted">"Nothing has to be dug out."</p>
    }
    <ul class="faults">
      for buried in report.buried key buried.case.id {
        <Fault case={buried.case} detail={wording.burial(buried)}/>
      }
    </ul>
    <label class="setting">
      "Cases the crew will set aside"
      <input
        inputmode="numeric"
        value={session.current.patience}
        on.change={session.change(draft => draft.patience = value)}
      />
    </label>
  </section>
}

view Count(number: Int) {
  <span class="count" class.none={number == 0}>"{number}"</span>
}

view Fault(case: Case, detail: Str) {
  <li data-department={case.department.name}>
    <button class="plain" on.click={session.select(case.id)}>
      <b>{case.name}</b> " " <small>{detail}</small>
    </button>
  </li>
}
