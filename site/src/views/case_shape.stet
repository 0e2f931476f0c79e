// A road case, drawn flat.
import ../drawing/frame { Angle, Area, Sighting }
import ../drawing/stencil

const caster_height = 8

pub view CaseShape(angle: Angle, seen: Sighting, ...g) {
  (piece, area) = (seen.piece, seen.area)
  stands_on_casters =
    angle == :side and piece.stance.pose == :wheels and area.height >= 30 and area.width >= 30

  // From above, a stacked case is drawn a little small, so that the one under it shows.
  margin = if angle == :top and piece.block.up.from > 0 {
    min(6, min(area.width, area.height) / 5)
  } else {
    1
  }
  body = Area {
    ..area,
    height: area.height - (if stands_on_casters { caster_height } else { 0 }),
  }.shrunk(margin)

  <g
    class="case"
    class.stacked={piece.block.up.from > 0}
    class.covered={seen.is_covered}
    data-department={piece.case.department.name}
    ...
  >
    if stands_on_casters {
      for x in [area.x + 11, area.right() - 11] {
        <circle class="caster" cx={x} cy={area.bottom() - 5} r="4.5"/>
      }
    }
    <rect class="shell" x={body.x} y={body.y} width={body.width} height={body.height} rx="3"/>
    <Corners area={body}/>
    <Name
      name={piece.case.name}
      area={if seen.clear == area { body } else { seen.clear }}
      is_tipped={piece.stance.pose != :wheels}
    />
  </g>
}

pub view Corners(area: Area) {
  (left, top, right, bottom) = (area.x + 1, area.y + 1, area.right() - 1, area.bottom() - 1)

  <path
    class="corners"
    d="M {left} {top + 6} v -6 h 6 M {right - 6} {top} h 6 v 6 M {right} {bottom - 6} v 6 h -6 M {left + 6} {bottom} h -6 v -6"
  />
}

// The name runs up the case if that's the only way to give it room.
pub view Name(name: Str, area: Area, is_tipped: Bool) {
  text = if is_tipped { "↷ {name}" } else { "{name}" }
  is_sideways = area.height > area.width
      and stencil.lines(text, area.width - 2, area.height).any(line => line.ends_with("…"))
    or area.width < 24
  lines = if is_sideways {
    stencil.lines(text, area.height - 2, area.width)
  } else {
    stencil.lines(text, area.width - 2, area.height)
  }

  <text transform="translate({area.middle_x()} {area.middle_y()}) rotate({if is_sideways { -90 } else { 0 }})">
    for at, line in lines key at {
      <tspan x="0" y={(2 * at + 1 - lines.size) * stencil.line_height / 2 + 4}>{line}</tspan>
    }
  </text>
}
