// Finds an order in which pieces can be loaded.
import ./piece { Piece }

// No piece has to follow itself, or one that's after it.
pub spec fn is_loadable(pieces: [Piece]) -> Bool {
  every later in 0..pieces.size {
    every earlier in 0..=later { not pieces[earlier].block.must_follow(pieces[later].block) }
  }
}

// Returns none if some of the pieces would each have to go in before the other.
pub fn loading_order(pieces: [Piece]) -> List<Piece>? {
  claim terminates
  claim if result is some(loaded) { is_permutation(loaded, pieces) }
  claim if result is some(loaded) {
    every later in 0..loaded.size {
      every earlier in 0..later { not loaded[earlier].block.must_follow(loaded[later].block) }
    }
  }

  // It finds an order whenever there is one.
  claim every known: List<Piece> {
    if is_loadable(known) and pieces.all(it => known.has(it)) { result is not none }
  }

  // Wherever there's a choice, the truck is filled a row at a time, from the floor up.
  var waiting = pieces.sorted_by(it => (it.block.along.to, it.block.up.from, it.block.across.from))
  var loaded = List<Piece>()
  while not waiting.is_empty() {
    invariant is_permutation(loaded + waiting, pieces)
    invariant every done in loaded {
      every other in waiting { not done.block.must_follow(other.block) }
    }

    invariant every later in 0..loaded.size {
      every earlier in 0..later { not loaded[earlier].block.must_follow(loaded[later].block) }
    }

    next = try next_to_load(waiting)
    loaded.push(waiting.remove(next))
  }

  loaded
}

// Starts at the first piece, and goes on to one that it has to follow, until there's none. A walk
// with more steps than there are pieces is going round in a circle.
fn next_to_load(waiting: [Piece]) -> Size? {
  claim if result is some(at) {
    at < waiting.size and every other in waiting { not waiting[at].block.must_follow(other.block) }
  }

  claim every known: List<Piece> {
    if waiting.size > 0 and is_loadable(known) and waiting.all(it => known.has(it)) {
      result is not none
    }
  }

  var at: Size = 0
  for steps in 0..waiting.size {
    invariant at < waiting.size or waiting.size == 0
    invariant every known: List<Piece> {
      if waiting.size > 0 and is_loadable(known) and waiting.all(it => known.has(it)) {
        steps + count_before(known, waiting, waiting[at]) < waiting.size
      }
    }

    block = waiting[at].block
    spec last = waiting[at]
    at = waiting.find_where(other => block.must_follow(other.block)) else return at
    prove every known: List<Piece> {
      if is_loadable(known) and waiting.all(it => known.has(it)) {
        count_before(known, waiting, waiting[at]) < count_before(known, waiting, last)
      }
    } by {
      fewer_before(known, waiting, waiting[at], last)
    }
  }

  none
}

spec fn rank(known: [Piece], piece: Piece) -> Int { known.find(piece) else 0 }

// How many of those waiting come before the piece, in an order that's known to work.
spec fn count_before(known: [Piece], waiting: [Piece], piece: Piece) -> Int {
  waiting.count(other => rank(known, other) < rank(known, piece))
}

proof fn fewer_before(known: [Piece], waiting: [Piece], first: Piece, second: Piece) {
  require rank(known, first) < rank(known, second)
  claim count_before(known, waiting, first) <= count_before(known, waiting, second)
  claim if waiting.has(first) {
    count_before(known, waiting, first) < count_before(known, waiting, second)
  }
}
