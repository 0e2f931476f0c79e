// How far a case is from a wall, a strap or another case, in one way.
import ./block { Block }
import ./straps { Run }
import ./truck { Truck }
import ./ways { Way }
import ./words

// Two cases that meet on less than this, in width or in height, would slip past each other.
const least_contact = 10

// Whether the other would stop the block in that way, but for the gap.
pub fn faces(other: Block, block: Block, way: Way) -> Bool {
  claim result == words.faces(other, block, way)

  if gap_to_case(other, block, way) < 0 { return false }
  contact = match way {
    :nose | :door => block.across.shared_with(other.across)
    :left | :right => block.along.shared_with(other.along)
  }

  contact >= least_contact and block.up.shared_with(other.up) >= least_contact
}

pub table gap_to_wall(truck: Truck, block: Block, way: Way) -> Int {
  _ | _ | :nose  => block.along.from
  _ | _ | :door  => truck.length - block.along.to
  _ | _ | :left  => block.across.from
  _ | _ | :right => truck.width - block.across.to
}

pub table gap_to_strap(run: Run, block: Block, way: Way) -> Int {
  _ | _ | :nose           => block.along.from - run.seam
  _ | _ | :door           => run.seam - block.along.to
  _ | _ | :left or :right => 0
}

pub table gap_to_case(other: Block, block: Block, way: Way) -> Int {
  _ | _ | :nose  => block.along.from - other.along.to
  _ | _ | :door  => other.along.from - block.along.to
  _ | _ | :left  => block.across.from - other.across.to
  _ | _ | :right => other.across.from - block.across.to
}
