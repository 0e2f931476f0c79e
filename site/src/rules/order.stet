// Finds an order in which pieces can be loaded.
import ./piece { Piece }

// Returns none if some of the pieces would each have to go in before the other.
pub fn loading_order(pieces: [Piece]) -> List<Piece>? {
  claim if result is some(loaded) { is_permutation(loaded, pieces) }
  claim if result is some(loaded) {
    every later in 0..loaded.size {
      every earlier in 0..later { not loaded[earlier].block.must_follow(loaded[later].block) }
    }
  }

  // Wherever there's a choice, the truck is filled a row at a time, from the floor up.
  var waiting = pieces.sorted_by(it => (it.block.along.to, it.block.up.from, it.block.across.from))
  var loaded = List<Piece>()
  while not waiting.is_empty() {
    invariant is_permutation(loaded + waiting, pieces)
    invariant every done in loaded {
      every other in waiting { not done.block.must_follow(other.block) }
    }

    invariant every later in 0..loaded.size {
      every earlier in 0..later { not loaded[earlier].block.must_follow(loaded[later].block) }
    }

    next = try next_to_load(waiting)
    loaded.push(waiting.remove(next))
  }

  loaded
}

// Starts at the first piece, and goes on to one that it has to follow, until there's none. A walk
// with more steps than there are pieces is going round in a circle.
fn next_to_load(waiting: [Piece]) -> Size? {
  claim if result is some(at) {
    at < waiting.size and every other in waiting { not waiting[at].block.must_follow(other.block) }
  }

  var at: Size = 0
  for _ in 0..waiting.size {
    block = waiting[at].block
    at = waiting.find_where(other => block.must_follow(other.block)) else return at
  }

  none
}
