// The truck as the loaders see it, once some of the calls have been made.
import ../drawing/frame { Area }
import ../drawing/perspective { Eye, Face }
import ../rules/block { Block, Span }
import ../rules/call { Call }
import ../rules/piece { Piece }
import ../rules/straps { Rail }
import ../rules/truck { Truck }
import ./case_shape { Corners, Name }
import ./marks { Outline }

// One thing to draw. A shared call has one for each of its cases, since others may stand between
// them. `at` is the call's position.
data Sight { at: Size, block: Block, piece: Piece? = none }

pub view DoorView(truck: Truck, made: [Call]) {
  eye = Eye.behind(truck)
  sights = List.filled_by(made.size, at => sights_of(made[at], at, truck)).flat_map(it => it)

  <svg
    class="drawing door-view"
    viewBox="-6 -6 {truck.width + 12} {truck.height + 12}"
    role="img"
    aria-label="View from the door"
  >
    <EmptyBox eye={eye}/>
    for next in eye.painting_order(sights.map(sight => sight.block)) {
      Sight { at, block, piece } = sights[next]
      <g class="called" class.latest={at == made.size - 1}>
        match made[at] {
          :load(_) => if piece is some(it) { <SolidCase eye={eye} piece={it}/> }
          :hook(run) => if not made.any(call => call.tightens(run)) {
            <SlackStrap area={eye.section(block, run.seam)}/>
          }
          :brace(_) => <SolidBrace eye={eye} bar={block}/>
          else => <Outline class="webbing" area={eye.section(block, block.along.to)}/>
        }
      </g>
    }
    <rect class="wall" x="-3" y="-3" width={truck.width + 6} height={truck.height + 6}/>
  </svg>
}

fn sights_of(call: Call, at: Size, truck: Truck) -> List<Sight> {
  match call {
    :load(batch) => batch.pieces.map(piece => Sight { at, block: piece.block, piece })
    :hook(run) | :strap(run, _) => [
      Sight { at, block: at_rail(truck, run.strap.rail, Span { from: run.seam, to: run.seam }) },
    ]
    :brace(it) => [Sight { at, block: it.strut.path }]
    :no_place(_) => []
  }
}

fn at_rail(truck: Truck, rail: Rail, along: Span) -> Block {
  Block {
    along,
    across: Span { from: 0, to: truck.width },
    up: Span { from: rail.height - 3, to: rail.height + 3 },
  }
}

// It sags from wall to wall, where it will be once it's tight.
view SlackStrap(area: Area) {
  <path
    class="slack"
    d="M {area.x} {area.middle_y()} q {area.width / 2} {area.width / 8} {area.width} 0"
  />
}

view SolidBrace(eye: Eye, bar: Block) {
  <g class="brace">
    for face in Face.all {
      if eye.sees(bar, face) { <polygon points={eye.face(bar, face)}/> }
    }
    <Outline area={eye.section(bar, bar.along.to)}/>
  </g>
}

view EmptyBox(eye: Eye) {
  box = eye.truck.inside()

  <Outline class="nose" area={eye.section(box, 0)}/>
  for face in Face.all {
    <polygon class="lining {face.name}" points={eye.face(box, face)}/>
  }
  for rail in Rail.all {
    for face in [Face.left, :right] {
      <polygon class="track" points={eye.face(at_rail(eye.truck, rail, box.along), face)}/>
    }
  }
}

// The back is drawn full size and then scaled, so that its name shrinks with the distance.
view SolidCase(eye: Eye, piece: Piece) {
  block = piece.block
  back = eye.section(block, block.along.to)
  full = Area { x: 0, y: 0, width: block.across.size(), height: block.up.size() }

  <g class="case" data-department={piece.case.department.name}>
    for face in Face.all {
      if eye.sees(block, face) {
        <polygon class="face {face.name}" points={eye.face(block, face)}/>
      }
    }
    <g transform="translate({back.x} {back.y}) scale({F64(back.width) / F64(full.width)} {F64(back.height) / F64(full.height)})">
      <rect class="shell" width={full.width} height={full.height}/>
      <Corners area={full.shrunk(1)}/>
      <Name name={piece.case.name} area={full} is_tipped={piece.stance.pose != :wheels}/>
    </g>
  </g>
}
