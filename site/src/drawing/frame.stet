// Where things go in the two flat views. Both are in centimeters and share their x, with the cab on
// the left, so they line up one above the other. The side view looks at the truck's left wall.
import ../rules/block { Block }
import ../rules/load { Load }
import ../rules/piece { Piece }
import ../rules/straps { Run }
import ../rules/truck { Truck }

pub table Angle | label: Str {
  top           | "Top view"
  side          | "Side view"
}

pub data Area { x: Int, y: Int, width: Int, height: Int }

pub fn Area.right(self) -> Int { @x + @width }
pub fn Area.bottom(self) -> Int { @y + @height }
pub fn Area.middle_x(self) -> Int { @x + @width / 2 }
pub fn Area.middle_y(self) -> Int { @y + @height / 2 }

pub fn Area.shrunk(self, margin: Int) -> Area {
  Area { x: @x + margin, y: @y + margin, width: @width - 2 * margin, height: @height - 2 * margin }
}

// The largest rectangle of this that shows past the other.
fn Area.without(self, other: Area) -> Area {
  is_apart =
    other.x >= @right() or other.right() <= @x or other.y >= @bottom() or other.bottom() <= @y
  if is_apart { return self }

  parts = [
    Area { ..self, height: max(0, other.y - @y) },
    Area { ..self, width: max(0, other.x - @x) },
    Area { ..self, y: other.bottom(), height: max(0, @bottom() - other.bottom()) },
    Area { ..self, x: other.right(), width: max(0, @right() - other.right()) },
  ]
  parts.max_by(part => part.width * part.height) else self
}

pub fn front_axle(truck: Truck) -> Int { -truck.cab_reach }
pub fn rear_axle(truck: Truck) -> Int { truck.wheelbase - truck.cab_reach }
pub fn bumper(truck: Truck) -> Int { min(front_axle(truck) - 75, -140) }

// The inside of the box.
pub fn hold(angle: Angle, truck: Truck) -> Area {
  Area {
    x: 0,
    y: 0,
    width: truck.length,
    height: if angle == :top { truck.width } else { truck.height },
  }
}

// All that's drawn. The side view has room for the wheels and their loads.
pub fn whole(angle: Angle, truck: Truck) -> Area {
  left = bumper(truck) - 8
  right = max(truck.length + 24, rear_axle(truck) + 70)
  (above, below) = if angle == :top { (30, 30) } else { (14, 116) }
  Area {
    x: left,
    y: -above,
    width: right - left,
    height: above + hold(angle, truck).height + below,
  }
}

pub fn outline(angle: Angle, truck: Truck, block: Block) -> Area {
  span = if angle == :top { block.across } else { block.up }
  Area {
    x: block.along.from,
    y: hold(angle, truck).height - span.to,
    width: block.along.size(),
    height: span.size(),
  }
}

// `clear` is a part of `area` that no nearer piece, strap or brace hides, which is where its name
// can go.
pub data Sighting { piece: Piece, area: Area, clear: Area, is_covered: Bool = false }

// The pieces from the farthest to the nearest, which is the order to draw them in.
pub fn sightings(angle: Angle, load: Load, runs: [Run], bars: [Block]) -> List<Sighting> {
  var seen = List<Sighting>()
  for piece in load.pieces.sorted_by(it => nearness(angle, it.block)) {
    area = outline(angle, load.truck, piece.block)
    for edit farther in seen {
      farther.clear = farther.clear.without(area)
      farther.is_covered = farther.clear != farther.area
    }

    seen.push(Sighting { piece, area, clear: area })
  }

  for bar in bars {
    area = outline(angle, load.truck, bar)
    for edit sighting in seen { sighting.clear = sighting.clear.without(area) }
  }

  if angle == :top { return seen }
  for run in runs {
    y = load.truck.height - run.strap.rail.height
    webbing = Area { x: run.anchor - 4, y: y - 3, width: run.seam - run.anchor + 4, height: 6 }
    for edit sighting in seen { sighting.clear = sighting.clear.without(webbing) }
  }

  seen
}

fn nearness(angle: Angle, block: Block) -> Int {
  if angle == :top { block.up.from } else { -block.across.from }
}
