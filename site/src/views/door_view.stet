// The truck as the loaders see it, once some of the calls have been made.
import ../drawing/bars
import ../drawing/frame { Area }
import ../drawing/perspective { Eye, Face }
import ../rules/block { Block, Span }
import ../rules/calls { Call }
import ../rules/piece { Piece }
import ../rules/straps { Rail }
import ../rules/truck { Truck }
import ./case_shape { Corners, Name }
import ./marks { Outline }

pub view DoorView(truck: Truck, made: [Call]) {
  eye = Eye.behind(truck)
  blocks = made.filter_map(call => space_of(call, truck))

  <svg
    class="drawing door-view"
    viewBox="-6 -6 {truck.width + 12} {truck.height + 12}"
    role="img"
    aria-label="View from the door"
  >
    <EmptyBox eye={eye}/>
    for at in eye.painting_order(blocks) {
      <g class="called" class.latest={at == made.size - 1}>
        match made[at] {
          :load(piece) => <SolidCase eye={eye} piece={piece}/>
          :hook(run) => if not made.any(call => call.tightens(run)) {
            <SlackStrap area={eye.section(blocks[at], run.seam)}/>
          }
          :brace(_) => <SolidBrace eye={eye} bar={blocks[at]}/>
          else => <Outline class="webbing" area={eye.section(blocks[at], blocks[at].along.to)}/>
        }
      </g>
    }
    <rect class="wall" x="-3" y="-3" width={truck.width + 6} height={truck.height + 6}/>
  </svg>
}

// The cases that have no place are called last, so leaving them out keeps the others' positions.
fn space_of(call: Call, truck: Truck) -> Block? {
  match call {
    :load(piece) => piece.block
    :hook(run) | :strap(run, _) =>
      at_rail(truck, run.strap.rail, Span { from: run.seam, to: run.seam })
    :brace(it) => bars.working(it.strut)
    :no_place(_) => none
  }
}

fn at_rail(truck: Truck, rail: Rail, along: Span) -> Block {
  Block {
    along,
    across: Span { from: 0, to: truck.width },
    up: Span { from: rail.height - 3, to: rail.height + 3 },
  }
}

// It sags from wall to wall, where it will be once it's tight.
view SlackStrap(area: Area) {
  <path
    class="slack"
    d="M {area.x} {area.middle_y()} q {area.width / 2} {area.width / 8} {area.width} 0"
  />
}

view SolidBrace(eye: Eye, bar: Block) {
  <g class="brace">
    for face in Face.all {
      if eye.sees(bar, face) { <polygon points={eye.face(bar, face)}/> }
    }
    <Outline area={eye.section(bar, bar.along.to)}/>
  </g>
}

view EmptyBox(eye: Eye) {
  truck = eye.truck
  along = Span { from: 0, to: truck.length }
  box = Block {
    along,
    across: Span { from: 0, to: truck.width },
    up: Span { from: 0, to: truck.height },
  }

  <Outline class="nose" area={eye.section(box, 0)}/>
  for face in Face.all {
    <polygon class="lining {face.name}" points={eye.face(box, face)}/>
  }
  for rail in Rail.all {
    for face in [Face.left, :right] {
      <polygon class="track" points={eye.face(at_rail(truck, rail, along), face)}/>
    }
  }
}

// The back is drawn full size and then scaled, so that its name shrinks with the distance.
view SolidCase(eye: Eye, piece: Piece) {
  block = piece.block
  back = eye.section(block, block.along.to)
  full = Area { x: 0, y: 0, width: block.across.size(), height: block.up.size() }

  <g class="case" data-department={piece.case.department.name}>
    for face in Face.all {
      if eye.sees(block, face) {
        <polygon class="face {face.name}" points={eye.face(block, face)}/>
      }
    }
    <g transform="translate({back.x} {back.y}) scale({F64(back.width) / F64(full.width)} {F64(back.height) / F64(full.height)})">
      <rect class="shell" width={full.width} height={full.height}/>
      <Corners area={full.shrunk(1)}/>
      <Name name={piece.case.name} area={full} is_tipped={piece.stance.pose != :wheels}/>
    </g>
  </g>
}
