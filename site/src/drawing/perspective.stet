// The view in through the door, in one-point perspective. Its units are centimeters in the plane of
// the door, from the top left corner.
import ../rules/block { Block, Span }
import ../rules/truck { Truck }
import ./frame { Area }

// The eye is level with the top of the door, so that it sees the lids.
pub data Eye { x: Int, y: Int, z: Int, truck: Truck }

pub fn Eye.behind(truck: Truck) -> Eye {
  Eye { x: truck.length * 2, y: truck.width / 2, z: truck.height * 9 / 10, truck }
}

// Where the cross-section of a block appears, when it's `x` from the nose.
pub fn Eye.section(self, block: Block, x: Int) -> Area {
  (to_door, to_section) = (@x - @truck.length, @x - x)
  left = @y + (block.across.from - @y) * to_door / to_section
  right = @y + (block.across.to - @y) * to_door / to_section
  top = @z + (block.up.to - @z) * to_door / to_section
  bottom = @z + (block.up.from - @z) * to_door / to_section
  Area { x: left, y: @truck.height - top, width: right - left, height: top - bottom }
}

pub type Face = top | bottom | left | right

// The corners of a face that runs along the truck, as an SVG polygon's points.
pub fn Eye.face(self, block: Block, face: Face) -> Text {
  (near_1, near_2) = edge(@section(block, block.along.to), face)
  (far_1, far_2) = edge(@section(block, block.along.from), face)
  [near_1, near_2, far_2, far_1].map(((x, y)) => "{x},{y}").join(" ")
}

table edge(area: Area, face: Face) -> ((Int, Int), (Int, Int)) {
  _ | :top    => ((area.x, area.y), (area.right(), area.y))
  _ | :bottom => ((area.x, area.bottom()), (area.right(), area.bottom()))
  _ | :left   => ((area.x, area.y), (area.x, area.bottom()))
  _ | :right  => ((area.right(), area.y), (area.right(), area.bottom()))
}

pub fn Eye.sees(self, block: Block, face: Face) -> Bool {
  match face {
    :top => @z > block.up.to
    :bottom => @z < block.up.from
    :left => @y < block.across.from
    :right => @y > block.across.to
  }
}

// The blocks' positions, in an order that draws each before any that could hide it.
pub fn Eye.painting_order(self, blocks: [Block]) -> List<Int> {
  var waiting = List.filled_by(blocks.size, at => Int(at)), painted = List<Int>()
  while not waiting.is_empty() {
    // Blocks can hide each other in a circle, and then no order is quite right.
    next = waiting.find_where(
      at => not waiting.any(other => other != at and @may_hide(blocks[at], blocks[other]))
    ) else 0
    painted.push(waiting.remove(next))
  }

  painted
}

fn Eye.may_hide(self, near: Block, far: Block) -> Bool {
  may_be_between(near.along, far.along, @x)
    and may_be_between(near.across, far.across, @y)
    and may_be_between(near.up, far.up, @z)
}

fn may_be_between(near: Span, far: Span, eye: Int) -> Bool {
  if near.overlaps(far) {
    true
  } else if near.from >= far.to {
    eye > near.from
  } else {
    eye < near.to
  }
}
