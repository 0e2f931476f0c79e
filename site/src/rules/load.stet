// A load is a truck with pieces in it, arranged in a way that can really be built.
import ./block { Block }
import ./order
import ./piece { Corner, Piece }
import ./truck { Truck }
import ./words

part proofs/load

// Why some pieces can't be arranged as they were asked to be. The texts are cases' names.
pub type Refusal =
  | outside(Text)
  | too_tall(Text)
  | collides(Text, other: Text)
  | off_the_floor(Text)
  | crushes(Text, under: Text)
  | unsteady(Text)
  | no_order

// The pieces are in the order in which they would be loaded one by one.
pub type Load { pub readonly truck: Truck, pub readonly pieces: List<Piece> }
  // Each piece comes after anything that it rests on, and anything that it would block.
  claim every later in 0..@pieces.size {
    every earlier in 0..later { not @pieces[earlier].block.must_follow(@pieces[later].block) }
  }
  // No case is aboard twice, and no two are in the same space.
  claim every later in 0..@pieces.size {
    every earlier in 0..later {
      @pieces[earlier].case.id != @pieces[later].case.id
        and not @pieces[earlier].block.collides_with(@pieces[later].block)
    }
  }
  claim every piece in @pieces {
    words.is_inside(@truck, piece.block) and words.has_enough_under_it(piece.block, @pieces)
  }
  claim every piece in @pieces { not piece.case.stays_on_floor or piece.block.up.from == 0 }
  claim every piece in @pieces {
    every under in @pieces {
      not (under.case.bears_nothing and piece.block.rests_on(under.block))
    }
  }

// Nobody is told to put a case on thin air. One that's off the floor has a lid under it by then.
pub proof fn nothing_floats(load: Load, at: Size) {
  require at < load.pieces.size and load.pieces[at].block.up.from > 0
  claim any earlier in 0..at { load.pieces[at].block.rests_on(load.pieces[earlier].block) }
}

// Whatever blocking is taken to mean, each piece can be carried straight in from the door, at the
// height where it will stand, without meeting any that went in before it.
pub proof fn the_way_in_is_clear(load: Load, at: Size, still_to_go: Size) {
  require at < load.pieces.size
  claim every earlier in 0..at {
    not words.runs_into(load.pieces[at].block, still_to_go, 0, load.pieces[earlier].block)
  }
}

pub fn Load.empty(truck: Truck) -> Load {
  claim result.truck == truck and result.pieces.is_empty()

  Load { truck, pieces: [] }
}

// Whether some load, which keeps all the rules above, has just these pieces.
pub spec fn is_sound(truck: Truck, pieces: [Piece]) -> Bool {
  any load: Load { load.truck == truck and is_permutation(load.pieces, pieces) }
}

// Whether these are some of the load's pieces, each once and with all that it rests on.
spec fn is_part_of(whole: Load, pieces: [Piece]) -> Bool {
  pieces.all_distinct(it => it.case.id) and every piece in pieces {
    whole.pieces.has(piece) and every under in whole.pieces {
      if words.rests_on(piece.block, under.block) { pieces.has(under) }
    }
  }
}

// A case that's given twice collides with itself.
pub fn Load.of(truck: Truck, pieces: [Piece]) -> Load {
  claim if succeeds {
    result.truck == truck and is_permutation(result.pieces, pieces)
  }

  // A sound arrangement is never refused, and nor is one that's on the way to it.
  claim if is_sound(truck, pieces) { succeeds }
  claim every whole: Load {
    if whole.truck == truck and is_part_of(whole, pieces) { succeeds }
  }

  prove every whole: Load { order.is_loadable(whole.pieces) }
  prove every whole: Load {
    if is_permutation(whole.pieces, pieces) { is_part_of(whole, pieces) }
  }

  loaded = order.loading_order(pieces) else fail Refusal.no_order
  prove every whole: Load {
    if is_part_of(whole, pieces) { is_part_of(whole, loaded) }
  }

  for at, piece in loaded {
    prove every whole: Load {
      if whole.truck == truck and is_part_of(whole, loaded) { can_stand(truck, piece, loaded) }
    } by {
      stands_in_a_part(whole, loaded, piece)
    }

    if loaded[..at].first_where(other => clash(other, piece)) is some(other) {
      fail Refusal.collides(piece.case.name, other: other.case.name)
    }

    if refusal_to_stand(truck, piece, loaded) is some(refusal) { fail refusal }
  }

  Load { truck, pieces: loaded }
}

// Whether the load has all of `kept` and nothing but some of `pieces`, with none in the air.
spec fn is_between(kept: [Piece], load: Load, pieces: [Piece]) -> Bool {
  words.is_settled(load)
    and (every piece in kept { load.pieces.has(piece) })
    and every piece in load.pieces { pieces.has(piece) }
}

// Keeps as many of the pieces as can still stand, for when something has changed. One that's just
// above the highest lid under it comes down on to that, with all that it carries. Of two that
// collide, the lower stays, or else the one that's listed first.
pub fn Load.salvaged(truck: Truck, pieces: [Piece]) -> Load {
  claim result.truck == truck and words.is_settled(result)
  claim every piece in result.pieces {
    any given in pieces { words.is_where_it_was(piece, given, pieces, result.pieces) }
  }

  // A sound arrangement with nothing in the air is kept whole.
  claim every whole: Load {
    if whole.truck == truck and is_between(pieces, whole, pieces) {
      every piece: Piece { result.pieces.has(piece) == pieces.has(piece) }
    }
  }

  // From any other, no piece is left out without need: there's no load that has all those that were
  // kept, and more of the pieces besides.
  claim every larger: Load {
    if larger.truck == truck and is_between(result.pieces, larger, pieces) {
      every piece in larger.pieces { result.pieces.has(piece) }
    }
  }

  as_given: Load? = Load.of(truck, pieces) catch _ { none }
  if as_given is some(all) and not all.pieces.any(it => hangs(it.block, all.pieces)) { return all }

  // Otherwise they go in one at a time, from the floor up.
  var load = Load.empty(truck)

  // Those that have been kept, as they were before any came down.
  var stayed = List<Piece>()
  rising = pieces.sorted_by(it => it.block.up.from)
  for at, piece in rising {
    invariant load.truck == truck and words.is_settled(load)
    invariant every given in stayed { pieces.has(given) and given.block.up.from >= 0 }
    invariant come_from(load.pieces, rising[..at], pieces)

    invariant every larger: Load {
      if larger.truck == truck and is_between(load.pieces, larger, pieces) {
        every tried in rising[..at] {
          if larger.pieces.has(tried) { load.pieces.has(tried) }
        }
      }
    }

    invariant every whole: Load {
      if whole.truck == truck and is_between(pieces, whole, pieces) {
        every kept in load.pieces { pieces.has(kept) }
      }
    }

    // Nothing that's been kept is higher than this piece.
    prove every kept in load.pieces { kept.block.up.from <= piece.block.up.from }

    // Whatever it could rest on has been tried already.
    prove every lower in pieces {
      if lower.block.up.from < piece.block.up.from { rising[..at].has(lower) }
    }

    prove every larger: Load {
      if larger.truck == truck
          and is_between(load.pieces, larger, pieces)
          and larger.pieces.has(piece)
          and not load.pieces.has(piece) {
        is_part_of(larger, load.pieces + [piece]) and not words.hangs(piece.block, load.pieces)
      }
    } by {
      prove every lower in larger.pieces {
        if lower.block.up.from < piece.block.up.from { load.pieces.has(lower) }
      }

      joins_a_part(larger, load, piece)
    }

    // If they could all stand as they are, so far none has had to come down.
    prove every whole: Load {
      if whole.truck == truck and is_between(pieces, whole, pieces) {
        is_between(load.pieces, whole, pieces)
          and whole.pieces.has(piece)
          and not words.hangs(piece.block, load.pieces)
      }
    }

    landed = set_down(piece, load, stayed) else continue

    spec before = load
    load = load.joined_by(landed) catch _ { continue }
    proof stay_where_they_were(before.pieces, load.pieces, landed, rising, at, pieces)
    prove every kept in before.pieces { load.pieces.has(kept) }
    prove every kept in load.pieces { before.pieces.has(kept) or kept == landed }
    stayed.push(piece)
  }

  load
}

fn Load.joined_by(self, piece: Piece) -> Load {
  proved require words.is_settled(self) and not words.hangs(piece.block, @pieces)
  claim if succeeds { result.truck == @truck and words.is_settled(result) }
  claim if succeeds {
    every it: Piece { result.pieces.has(it) == (@pieces.has(it) or it == piece) }
  }

  claim every whole: Load {
    if whole.truck == @truck and is_part_of(whole, @pieces + [piece]) { succeeds }
  }

  Load.of(@truck, (copy @pieces) + [piece])
}

fn hangs(block: Block, pieces: [Piece]) -> Bool {
  claim result == words.hangs(block, pieces)

  block.up.from != 0
    and not pieces.any(it => it.block.up.to == block.up.from and block.shares_floor_with(it.block))
}

// The piece on the highest lid that's under it. Returns none if it's too far up to rest on any of
// the load's pieces, either where they are or where they `were` before they came down.
fn set_down(piece: Piece, load: Load, were: [Piece]) -> Piece? {
  proved require every it in were { it.block.up.from >= 0 }
  claim if not words.hangs(piece.block, load.pieces) { result == piece }
  claim if result is some(landed) {
    piece.block.up.from >= 0
      and not words.hangs(landed.block, load.pieces)
      and words.is_where_it_was(landed, piece, were, load.pieces)
  }

  block = piece.block
  if not hangs(block, load.pieces) { return piece }
  if not (were + load.pieces).any(it => block.rests_on(it.block)) { return none }
  under =
    load.pieces.filter(it => it.block.up.to < block.up.from and block.shares_floor_with(it.block))
  piece.moved_to(Corner { ..piece.corner(), z: try under.map(it => it.block.up.to).max() })
}

pub fn Load.find(self, id: Int) -> read Piece? { @pieces.first_where(piece => piece.id() == id) }

// A quick answer for a search that tries many places. It keeps every rule but one, since only
// `Load.of` finds out whether there's still a loading order.
pub fn could_join(truck: Truck, piece: Piece, others: [Piece]) -> Bool {
  refusal_to_stand(truck, piece, others) is none
    and not others.any(other => clash(other, piece) or crushes(other, piece))
}

fn crushes(piece: Piece, under: Piece) -> Bool {
  under.case.bears_nothing and piece.block.rests_on(under.block)
}

fn clash(a: Piece, b: Piece) -> Bool { a.id() == b.id() or a.block.collides_with(b.block) }

spec fn can_stand(truck: Truck, piece: Piece, pieces: [Piece]) -> Bool {
  words.is_inside(truck, piece.block)
    and words.has_enough_under_it(piece.block, pieces)
    and (piece.block.up.from == 0 or not piece.case.stays_on_floor)
    and every under in pieces {
      not (under.case.bears_nothing and words.rests_on(piece.block, under.block))
    }
}

fn refusal_to_stand(truck: Truck, piece: Piece, pieces: [Piece]) -> Refusal? {
  claim (result is none) == can_stand(truck, piece, pieces)

  (block, name) = (piece.block, piece.case.name[..])
  if block.up.to > truck.height { return :too_tall(name) }
  if not is_inside(truck, block) { return :outside(name) }
  if piece.case.stays_on_floor and block.up.from > 0 { return :off_the_floor(name) }
  if pieces.first_where(it => crushes(piece, it)) is some(under) {
    return :crushes(name, under: under.case.name)
  }

  if not is_steady(block, pieces) { return :unsteady(name) }
  none
}

fn is_inside(truck: Truck, block: Block) -> Bool {
  claim result == words.is_inside(truck, block)

  0 <= block.along.from
    and block.along.to <= truck.length
    and 0 <= block.across.from
    and block.across.to <= truck.width
    and 0 <= block.up.from
    and block.up.to <= truck.height
}

// A stacked case needs lids under two thirds of its base.
fn is_steady(block: Block, pieces: [Piece]) -> Bool {
  claim result == words.has_enough_under_it(block, pieces)

  block.up.from == 0 or 3 * pieces.sum(it => area_borne(block, it.block)) >= 2 * block.floor_area()
}

fn area_borne(block: Block, under: Block) -> Int {
  claim result == words.lid_under(block, under)

  if not block.rests_on(under) { return 0 }
  block.along.shared_with(under.along) * block.across.shared_with(under.across)
}
