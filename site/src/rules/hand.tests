import ./fixtures { crate, loaded, put }

type Offset = Int where -20 <= it <= 20
type Height = Int where 56 <= it <= 62

test "a case, or a stack, fits just where the rules let it be put down" (
  overhang: Offset,
  height: Height,
  has_rider: Bool,
  bears_nothing: Bool,
  stays_on_floor: Bool,
) {
  // The top of what's carried is about level with the underside of an overhang.
  var pieces: List<Piece> = [put(crate(1), 100, 0)]
  held = Case { ..crate(4, height: height), stays_on_floor }
  if has_rider {
    pieces.extend([put(crate(2), 100, 0, 60), put(crate(3), 100 + overhang, 0, 120)])
    pieces.extend([put(held, 400, 0), put(Case { ..crate(5), bears_nothing }, 400, 0, height)])
  } else {
    pieces.push(put(crate(2), 100 + overhang, 0, 60))
    pieces.push(put(Case { ..held, bears_nothing }, 400, 0))
  }

  hand = Hand.pick_up(loaded(pieces), held)
  for x in -10..=200 by 10 {
    for corner in [Corner { x, y: 0 }, hand.landing(x, 0)] {
      if hand.fits(corner) {
        expect hand.put_down(corner) succeeds
      } else {
        expect hand.put_down(corner) fails _
      }
    }
  }
}
