// Turns a rough position, such as a pointer's, into the place that was probably meant.
import ./hand { Hand }
import ./piece { Corner }

// A case snaps to a stop that's nearer than this, even if it would fit where it is.
const snap = 12

// A case that doesn't fit where it is may be moved this far, to a stop where it does.
const forgiveness = 35

// One coordinate to try, and how much it counts against a place.
data Choice { at: Int, cost: Int }

// If nothing nearby fits, this gives the very place that was asked for, so that the refusal is
// about what the person sees.
pub fn from_above(hand: Hand, x: Int, y: Int) -> Corner {
  nearest(hand, x, y, _ => true)
    else hand.landing(x.clamp(0, hand.last_x()), y.clamp(0, hand.last_y()))
}

// The best place near this one that fits and is wanted.
pub fn nearest(hand: Hand, x: Int, y: Int, is_wanted: fn(Corner) -> Bool) -> Corner? {
  lanes = choices(hand.stops_across(), y.clamp(0, hand.last_y()))
  var places = List<(Int, Corner)>()
  for along in choices(hand.stops_along(), x.clamp(0, hand.last_x())) {
    for lane in lanes {
      corner = hand.landing(along.at, lane.at)
      if is_wanted(corner) { places.push((along.cost + lane.cost, corner)) }
    }
  }

  cheapest_fit(hand, places)
}

// A side view doesn't say which lane is meant. The case keeps to its own, unless another would put
// it nearer to the height that's asked for.
pub fn from_the_side(hand: Hand, x: Int, z: Int) -> Corner {
  own_lane = hand.held.corner().y.clamp(0, hand.last_y())
  lanes = [own_lane] + hand.stops_across()
  var places = List<(Int, Corner)>()
  for along in choices(hand.stops_along(), x.clamp(0, hand.last_x())) {
    for lane in lanes {
      corner = hand.landing(along.at, lane)
      places.push((along.cost + 2 * (corner.z - z).abs() + (lane - own_lane).abs() / 20, corner))
    }
  }

  cheapest_fit(hand, places) else hand.landing(x.clamp(0, hand.last_x()), own_lane)
}

fn choices(stops: [Int], wanted: Int) -> List<Choice> {
  near =
    stops.map(at => Choice { at, cost: (at - wanted).abs() }).filter(it => it.cost <= forgiveness)
  near + [Choice { at: wanted, cost: snap }]
}

fn cheapest_fit(hand: Hand, places: [(Int, Corner)]) -> Corner? {
  places.sorted_by(place => place.0).map(place => place.1).first_where(corner => hand.fits(corner))
}
