// A load is a truck with pieces in it, arranged in a way that can really be built.
import ./block { Block }
import ./order
import ./piece { Piece }
import ./truck { Truck }
import ./words

part proofs/load

// Why some pieces can't be arranged as they were asked to be. The texts are cases' names.
pub type Refusal =
  | outside(Text)
  | too_tall(Text)
  | collides(Text, other: Text)
  | off_the_floor(Text)
  | crushes(Text, under: Text)
  | unsteady(Text)
  | no_order

// The pieces are in the order in which they would be loaded one by one. That isn't the order of the
// calls, where like cases go in together. What the crew is promised is in calls.stet.
pub type Load { pub readonly truck: Truck, pub readonly pieces: List<Piece> }
  // Each piece comes after anything that it rests on, and anything that it would block.
  claim every later in 0..@pieces.size {
    every earlier in 0..later { not @pieces[earlier].block.must_follow(@pieces[later].block) }
  }
  // No case is aboard twice, and no two are in the same space.
  claim every later in 0..@pieces.size {
    every earlier in 0..later {
      @pieces[earlier].case.id != @pieces[later].case.id
        and not @pieces[earlier].block.collides_with(@pieces[later].block)
    }
  }
  claim every piece in @pieces {
    words.is_inside(@truck, piece.block) and words.has_enough_under_it(piece.block, @pieces)
  }
  claim every piece in @pieces { not piece.case.stays_on_floor or piece.block.up.from == 0 }
  claim every piece in @pieces {
    every under in @pieces {
      not (under.case.bears_nothing and piece.block.rests_on(under.block))
    }
  }

pub fn Load.empty(truck: Truck) -> Load {
  claim result.truck == truck and result.pieces.is_empty()

  Load { truck, pieces: [] }
}

// Whether some load, which keeps all the rules above, has just these pieces.
pub spec fn is_sound(truck: Truck, pieces: [Piece]) -> Bool {
  any load: Load { load.truck == truck and is_permutation(load.pieces, pieces) }
}

// Whether these are some of the load's pieces, each once and with all that it rests on.
pub spec fn is_part_of(whole: Load, pieces: [Piece]) -> Bool {
  pieces.all_distinct(it => it.case.id) and every piece in pieces {
    whole.pieces.has(piece) and every under in whole.pieces {
      if words.rests_on(piece.block, under.block) { pieces.has(under) }
    }
  }
}

// A case that's given twice collides with itself.
pub fn Load.of(truck: Truck, pieces: [Piece]) -> Load {
  claim if succeeds {
    result.truck == truck and is_permutation(result.pieces, pieces)
  }

  // A sound arrangement is never refused, and nor is one that's on the way to it.
  claim if is_sound(truck, pieces) { succeeds }
  claim every whole: Load {
    if whole.truck == truck and is_part_of(whole, pieces) { succeeds }
  }

  prove every whole: Load { order.is_loadable(whole.pieces) }
  prove every whole: Load {
    if is_permutation(whole.pieces, pieces) { is_part_of(whole, pieces) }
  }

  loaded = order.loading_order(pieces) else fail Refusal.no_order
  prove every whole: Load {
    if is_part_of(whole, pieces) { is_part_of(whole, loaded) }
  }

  for at, piece in loaded {
    prove every whole: Load {
      if whole.truck == truck and is_part_of(whole, loaded) { can_stand(truck, piece, loaded) }
    } by {
      stands_in_a_part(whole, loaded, piece)
    }

    if loaded[..at].first_where(other => clash(other, piece)) is some(other) {
      fail Refusal.collides(piece.case.name, other: other.case.name)
    }

    if refusal_to_stand(truck, piece, loaded) is some(refusal) { fail refusal }
  }

  Load { truck, pieces: loaded }
}

pub fn Load.find(self, id: Int) -> read Piece? { @pieces.first_where(piece => piece.id() == id) }

// A quick answer for a search that tries many places. It keeps every rule but one, since only
// `Load.of` finds out whether there's still a loading order.
pub fn could_join(truck: Truck, piece: Piece, others: [Piece]) -> Bool {
  refusal_to_stand(truck, piece, others) is none
    and not others.any(other => clash(other, piece) or crushes(other, piece))
}

fn crushes(piece: Piece, under: Piece) -> Bool {
  under.case.bears_nothing and piece.block.rests_on(under.block)
}

fn clash(a: Piece, b: Piece) -> Bool { a.id() == b.id() or a.block.collides_with(b.block) }

spec fn can_stand(truck: Truck, piece: Piece, pieces: [Piece]) -> Bool {
  words.is_inside(truck, piece.block)
    and words.has_enough_under_it(piece.block, pieces)
    and (piece.block.up.from == 0 or not piece.case.stays_on_floor)
    and every under in pieces {
      not (under.case.bears_nothing and words.rests_on(piece.block, under.block))
    }
}

fn refusal_to_stand(truck: Truck, piece: Piece, pieces: [Piece]) -> Refusal? {
  claim (result is none) == can_stand(truck, piece, pieces)

  (block, name) = (piece.block, piece.case.name[..])
  if block.up.to > truck.height { return :too_tall(name) }
  if not is_inside(truck, block) { return :outside(name) }
  if piece.case.stays_on_floor and block.up.from > 0 { return :off_the_floor(name) }
  if pieces.first_where(it => crushes(piece, it)) is some(under) {
    return :crushes(name, under: under.case.name)
  }

  if not is_steady(block, pieces) { return :unsteady(name) }
  none
}

fn is_inside(truck: Truck, block: Block) -> Bool {
  claim result == words.is_inside(truck, block)

  0 <= block.along.from
    and block.along.to <= truck.length
    and 0 <= block.across.from
    and block.across.to <= truck.width
    and 0 <= block.up.from
    and block.up.to <= truck.height
}

// A stacked case needs lids under two thirds of its base.
fn is_steady(block: Block, pieces: [Piece]) -> Bool {
  claim result == words.has_enough_under_it(block, pieces)

  block.up.from == 0 or 3 * pieces.sum(it => area_borne(block, it.block)) >= 2 * block.floor_area()
}

fn area_borne(block: Block, under: Block) -> Int {
  claim result == words.lid_under(block, under)

  if not block.rests_on(under) { return 0 }
  block.along.shared_with(under.along) * block.across.shared_with(under.across)
}
