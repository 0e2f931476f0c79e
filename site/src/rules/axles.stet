// Shares a load's weight between the axles. Each case's weight is taken to be at its middle.
import ./load { Load }
import ./piece { Piece }
import ./truck { Truck }
import ./words

// `front` and `rear` include the truck's own weight, and `cargo` doesn't.
pub data Weights { front: Int, rear: Int, cargo: Int }

pub fn Weights.gross(self) -> Int { @front + @rear }

// `light_steering` is for a front axle with too little on it to grip the road.
pub type Warning = front_over(Int) | rear_over(Int) | gross_over(Int) | light_steering

const least_steering_percent = 20

pub fn weigh(load: Load) -> Weights {
  spec truck = load.truck
  claim result.cargo == load.pieces.sum(piece => piece.case.weight)

  // Every kilogram is on one axle or the other.
  claim result.front + result.rear == truck.front.empty + truck.rear.empty + result.cargo

  // The rear axle balances the cargo about the front one, to the nearest kilogram.
  claim -truck.wheelbase
    <= 2 * truck.wheelbase * (result.rear - truck.rear.empty)
      - load.pieces.sum(piece => double_moment(truck, piece))
    <= truck.wheelbase

  cargo = load.pieces.sum(piece => piece.case.weight)
  moments = load.pieces.sum(piece => double_moment(load.truck, piece))
  on_rear = (moments + load.truck.wheelbase).floor_div(2 * load.truck.wheelbase)
  Weights {
    front: load.truck.front.empty + cargo - on_rear,
    rear: load.truck.rear.empty + on_rear,
    cargo,
  }
}

// Weight times distance from the front axle. It's doubled, so that a case's middle is a whole
// number.
fn double_moment(truck: Truck, piece: Piece) -> Int {
  claim result == words.double_leverage(truck, piece)

  piece.case.weight * (2 * truck.cab_reach + piece.block.along.from + piece.block.along.to)
}

pub fn warnings(truck: Truck, weights: Weights) -> List<Warning> {
  spec gross = weights.front + weights.rear
  claim result.is_empty() == words.is_within_limits(truck, weights.front, weights.rear)

  // Each warning is given just when it's true, whatever else is wrong.
  claim every warning: Warning {
    result.has(warning) == match warning {
      :front_over(excess) => excess > 0 and weights.front == truck.front.limit + excess
      :rear_over(excess) => excess > 0 and weights.rear == truck.rear.limit + excess
      :gross_over(excess) => excess > 0 and gross == truck.gross_limit + excess
      :light_steering => 5 * weights.front < gross
    }
  }

  var found = List<Warning>()
  if weights.front > truck.front.limit {
    found.push(:front_over(weights.front - truck.front.limit))
  }

  if weights.rear > truck.rear.limit { found.push(:rear_over(weights.rear - truck.rear.limit)) }
  if weights.gross() > truck.gross_limit {
    found.push(:gross_over(weights.gross() - truck.gross_limit))
  }

  if 100 * weights.front < least_steering_percent * weights.gross() { found.push(:light_steering) }
  found
}
