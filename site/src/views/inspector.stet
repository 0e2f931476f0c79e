// The bar under the drawings, which describes the selected case and has the buttons that move and
// brace it.
import icons { Icon }
import widgets/menus
import ../anchors
import ../carry
import ../editors
import ../handling
import ../rules/braces { Brace }
import ../rules/cases { Case }
import ../rules/piece { Piece }
import ../rules/stacking
import ../rules/ways { Way }
import ../session
import ../wording
import ./slots { StrapHint }

pub view Inspector() {
  <section class="inspector" aria-label="Selected case" tabindex="-1">
    if session.selected is some(case) {
      <Selection case={case}/>
    } else if anchors.is_strapping {
      <StrapHint/>
    } else {
      <p class="muted">
        "Drag a case from the list or around the truck. Drop it on another to stack it. Select one to turn, tip or brace it."
      </p>
    }
  </section>
}

view Selection(case: Case) {
  aboard = carry.shown.load.find(case.id)

  <div class="about" data-department={case.department.name}>
    <p><b>{case.name}</b> " " <small>"{wording.measures(case)} · {wording.marks(case)}"</small></p>
    <p class="whereabouts">
      if aboard is some(piece) {
        {wording.whereabouts(piece, carry.shown.load)}
      } else {
        "On the dock."
      }
    </p>
  </div>
  <div class="buttons">
    if aboard is some(piece) {
      <Mover piece={piece}/>
    } else {
      <button class="small" on.click={handling.roll_in(case)}>
        <Icon name={icons.arrow_left_to_line}/>"Roll it in"
      </button>
    }
    <menus.Menu class="small" disabled={case.stays_on_floor} popup_class="bases">
      view label() { <Icon name={icons.layers}/>"Stack on" }
      <Bases case={case}/>
    </menus.Menu>
    if aboard is not none {
      <button class="small" on.click={handling.unload(case)}>
        <Icon name={icons.log_out}/>"Unload"
      </button>
    }
    <button class="small ghost" on.click={editors.open(:case(case))}>
      <Icon name={icons.pencil}/>"Edit"
    </button>
  </div>
  if aboard is some(piece) {
    <div class="bracers" role="group" aria-label="Braces">
      for side in Way.all { <Bracer piece={piece} side={side}/> }
    </div>
  }
}

// It says how long the brace is, or would be, without waiting for a pointer to hover.
view Bracer(piece: Piece, side: Way) {
  plan = carry.shown
  brace = Brace { case_id: piece.id(), side }
  measured = braces.measured(plan.load, carry.report.runs, piece, side, plan.longest_brace)
  is_idle = measured is :idle(_)
  gap = wording.gap(measured)

  <button
    class="small"
    class.idle={is_idle}
    aria-label="Brace the {side.side}"
    aria-describedby="gap-{side.name}"
    aria-pressed={plan.braces.has(brace)}
    data-tip={measured.reach().map(it => "It reaches to {wording.end_name(it.end)}")}
    on.click={handling.toggle_brace(brace)}
  >
    "Brace the {side.side}"
    <small id="gap-{side.name}">
      if is_idle and plan.braces.has(brace) { "idle, {gap}" } else { {gap} }
    </small>
  </button>
}

view Mover(piece: Piece) {
  <div class="rollers" role="group" aria-label="Roll">
    for way in Way.all {
      <button
        class="small icon"
        aria-label="Roll {way.label}"
        data-tip="Roll {way.label} until it stops"
        on.click={handling.roll(piece, way, handling.all_the_way)}
      >
        <Icon name={arrow(way)}/>
      </button>
    }
  </div>
  <button class="small" on.click={handling.turn(piece)}>
    <Icon name={icons.rotate_cw}/>"Turn"
  </button>
  <button class="small" disabled={piece.case.tipping == :upright} on.click={handling.tip(piece)}>
    <Icon name={icons.rotate_cw_square}/>"Tip"
  </button>
}

// The arrows point as the case will go in the top view, which has the left wall at the bottom.
table arrow(way: Way) -> icons.Drawing {
  :nose  => icons.arrow_left_to_line
  :door  => icons.arrow_right_to_line
  :left  => icons.arrow_down_to_line
  :right => icons.arrow_up_to_line
}

view Bases(case: Case) {
  hand = handling.pick_up(case)
  bases = hand.rest.filter(base => stacking.can_stack_on(hand, base))

  for base in bases.reversed() key base.id() {
    <menus.MenuItem on.click={handling.stack(case, base)}>{base.case.name}</menus.MenuItem>
  }
  if bases.is_empty() {
    <menus.MenuItem disabled on.click={}>"No lid has room for it"</menus.MenuItem>
  }
}
