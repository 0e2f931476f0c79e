import random
import ./fixtures { Drop, crate, heap, loaded, put }

fn burials(pieces: [Piece], needed: [Int], patience: Int) -> List<(Int, List<Int>)> {
  buried(loaded(pieces), needed.map(id => crate(id)), patience)
    .map(it => (it.case.id, it.behind.map(case => case.id)))
}

fn lane() -> List<Piece> {
  [put(crate(1), 0, 0), put(crate(2), 60, 0), put(crate(3), 120, 0)]
}

test "cases that come off in the order they're needed aren't buried" {
  expect burials(lane(), [3, 2, 1], 0) == []
}

test "a case is buried by more later cases than the crew will set aside" {
  expect burials(lane(), [1, 2, 3], 0) == [(1, [2, 3]), (2, [3])]
  expect burials(lane(), [1, 2, 3], 1) == [(1, [2, 3])]
  expect burials(lane(), [1, 2, 3], 2) == []
  expect burials(lane(), [3, 1, 2], 0) == [(1, [2])]
}

test "a case in another lane or on the dock buries nothing" {
  expect burials([put(crate(1), 0, 0), put(crate(2), 60, 60)], [4, 1, 2, 3], 0) == []
}

test "what's on top of a case in the way is in the way too" {
  pieces = [put(crate(1), 0, 0), put(crate(2, width: 120), 60, 0), put(crate(3), 60, 60, 60)]
  expect burials(pieces, [1, 2, 3], 1) == [(1, [2, 3])]
}

test "a case on top of the first row is buried by lower rows behind it" {
  expect burials(lane() + [put(crate(4), 0, 0, 60)], [4, 3, 2, 1], 1) == [(4, [3, 2])]
}

// A slow model, which unloads everything that it can while the wanted piece stays aboard. What's
// left then is the wanted piece and those that it traps.
fn trapped_by(pieces: [Piece], wanted: Piece) -> List<Piece> {
  var aboard = pieces.filter(_ => true)
  loop {
    free = aboard.find_where(piece => {
      piece != wanted and not aboard.any(other => {
        is_later = (pieces.find(other) else 0) > (pieces.find(piece) else 0)
        other.block.rests_on(piece.block) or (is_later and other.block.is_behind(piece.block))
      })
    })

    _ = aboard.remove(free else return aboard)
  }
}

test "a piece is dug out for just those that can't come off before it" (drops: List<Drop>) {
  load = heap(drops)
  for piece in load.pieces {
    trapped = trapped_by(load.pieces, piece)
    for at, other in load.pieces { expect dug_out(load, at).has(piece) == trapped.has(other) }
  }
}

type Patience = Int where 0 <= it <= 3

test "the buried cases are those that the model says, in any order of need" (
  drops: List<Drop>,
  seed: u8,
  patience: Patience,
) {
  load = heap(drops)
  var needed = load.pieces.map(piece => piece.case) + [crate(-1)], rng = random.new(seed)
  rng.shuffle(edit needed)

  var expected = List<Burial>()
  for rank, case in needed {
    piece = load.find(case.id) else continue
    behind = needed[rank + 1..].filter(later => {
      load.find(later.id) is some(other) and trapped_by(load.pieces, other).has(piece)
    })

    if behind.size > patience { expected.push(Burial { case, behind }) }
  }

  expect buried(load, needed, patience) == expected
}
