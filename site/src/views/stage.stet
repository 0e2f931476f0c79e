// The middle of the page: the two drawings, with their tools above and the selected case below.
import icons { Icon }
import ../anchors
import ../carry
import ../drawing/frame
import ../packing
import ../session
import ./drawing { Drawing }
import ./inspector { Inspector }

pub view Stage() {
  truck = session.current.load.truck
  (top, side) = (frame.whole(:top, truck), frame.whole(:side, truck))

  <div class="stage" class.strapping={anchors.is_strapping}>
    <Toolbar/>
    // A finger on a case drags it, and one anywhere else scrolls.
    <div
      class="drawings"
      on.touchmove={if carry.drag.is_pressed { event.prevent_default() }}
      style.--aspect={F64(top.width) / F64(top.height + side.height)}
    >
      <Drawing angle={:top}/>
      <Drawing angle={:side}/>
    </div>
    <p class="refusal" role="status">
      if carry.refusal is some(reason) { <span>{reason}</span> }
    </p>
    <Inspector/>
  </div>
}

view Toolbar() {
  is_empty = session.current.load.pieces.is_empty()

  <div class="toolbar">
    <div class="segmented" role="group" aria-label="Tool">
      <button
        class="small"
        aria-pressed={not anchors.is_strapping}
        on.click={anchors.set_strapping(false)}
      >
        <Icon name={icons.move}/>"Move cases"
      </button>
      <button
        class="small"
        aria-pressed={anchors.is_strapping}
        on.click={anchors.set_strapping(true)}
      >
        <Icon name={icons.link}/>"Place straps"
      </button>
    </div>
    <button
      class="small ghost end"
      disabled={is_empty and session.current.straps.is_empty()}
      on.click={packing.unload_all()}
    >
      <Icon name={icons.log_out}/>"Unload all"
    </button>
    <button class="small ghost" disabled={is_empty} on.click={anchors.strap_all()}>
      <Icon name={icons.lock}/>"Strap it for me"
    </button>
    <button
      class="small primary"
      disabled={session.current.cases.is_empty()}
      aria-busy={packing.pack.running}
      on.click={packing.pack()}
    >
      <Icon name={icons.wand_sparkles}/>"Pack it for me"
    </button>
  </div>
}
