// What's drawn over the cases: straps, braces, and signs on those that are loose or buried.
import icons { Icon }
import ../drawing/frame { Angle, Area }
import ../rules/block { Block }
import ../rules/straps { Run, Strap }
import ../rules/survey { Loose }
import ../rules/truck { Truck }
import ../rules/ways { Way }

pub view StrapShape(angle: Angle, truck: Truck, run: Run, ...g) {
  <g class="strap" ...>
    match angle {
      :top => {
        <path d="M {run.anchor} -3 V 1 H {run.seam} V {truck.width - 1} H {run.anchor} v 4"/>
        <rect
          class="ratchet"
          x={run.seam - 4}
          y={truck.width / 2 - 24 + 17 * Int(run.strap.rail)}
          width="8"
          height="14"
          rx="2"
        />
      }
      :side => {
        y = truck.height - run.strap.rail.height
        <path d="M {run.anchor} {y} H {run.seam}"/>
        <rect class="ratchet" x={run.seam - 4} y={y - 7} width="8" height="14" rx="2"/>
        <circle cx={run.anchor} cy={y} r="4"/>
      }
    }
  </g>
}

// A strap that can't get across is a cross at its slot.
pub view FouledStrap(angle: Angle, truck: Truck, strap: Strap) {
  y = if angle == :top { truck.width + 3 } else { truck.height - strap.rail.height }

  <path class="fouled" d="M {strap.anchor(truck) - 7} {y - 7} l 14 14 m 0 -14 l -14 14"/>
}

pub view BraceShape(angle: Angle, truck: Truck, bar: Block, is_idle: Bool = false) {
  <g class="brace" class.idle={is_idle}><Outline area={frame.outline(angle, truck, bar)}/></g>
}

// An arrow points each way that the case can go.
pub view LooseMark(angle: Angle, truck: Truck, loose: Loose) {
  area = frame.outline(angle, truck, loose.piece.block)

  <g class="loose" class.dependent={loose.is_dependent()}>
    <Outline area={area.shrunk(1)}/>
    for way in loose.ways + loose.overruns.map(it => it.way) {
      if angle == :side and way is :left | :right { continue }
      (x, y, degrees) = arrow(area, way)
      <path d="M -3 -9 L 10 0 L -3 9 Z" transform="translate({x} {y}) rotate({degrees})"/>
    }
  </g>
}

table arrow(area: Area, way: Way) -> (Int, Int, Int) {
  _ | :nose  => (area.x, area.middle_y(), 180)
  _ | :door  => (area.right(), area.middle_y(), 0)
  _ | :left  => (area.middle_x(), area.bottom(), 90)
  _ | :right => (area.middle_x(), area.y, -90)
}

pub view BuriedMark(area: Area) {
  <g class="buried" transform="translate({area.x + 5} {area.y + 3})">
    <circle r="10"/>
    <Icon name={icons.shovel} x="-7" y="-7" width="14" height="14"/>
  </g>
}

pub view Outline(area: Area, ...rect) {
  <rect x={area.x} y={area.y} width={area.width} height={area.height} rx="3" .../>
}
