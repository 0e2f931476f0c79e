// Cases and loads that the tests of the rules share.
import ./braces { Brace, Longest }
import ./cases { Case, Centimeters, Stance }
import ./draft { Draft }
import ./hand { Hand }
import ./load { Load }
import ./piece { Corner, Piece }
import ./straps { Rail, Slot, Strap }
import ./truck
import ./ways { Way }

// Its name is "Case 7" if its id is 7.
pub fn crate(
  id: Int,
  length: Centimeters = 60,
  width: Centimeters = 60,
  height: Centimeters = 60,
) -> Case {
  Case { id, name: "Case {id}", department: :audio, length, width, height, weight: 100 }
}

pub fn named(name: Str, case: Case) -> Case { Case { ..case, name } }

pub fn rack(id: Int) -> Case { named("Rack {id}", crate(id, 60, 80, 100)) }

pub fn sub(id: Int) -> Case { named("Sub {id}", crate(id, 60, 120, 70)) }

pub fn put(case: Case, x: Int, y: Int, z: Int = 0, stance: Stance = Stance {}) -> Piece {
  Piece.at(case, stance, Corner { x, y, z }) else panic("the case should be marked for that pose")
}

pub fn low(slot: Slot) -> Strap { Strap { slot, rail: :low } }
pub fn middle(slot: Slot) -> Strap { Strap { slot, rail: :middle } }
pub fn high(slot: Slot) -> Strap { Strap { slot, rail: :high } }

// The generated loads are at the front of the truck, so a strap further back would miss them.
pub type NearSlot = Int where 1 <= it <= 12

pub fn straps_at(places: [(NearSlot, Rail)]) -> List<Strap> {
  places.map(((slot, rail)) => Strap { slot, rail })
}

pub fn brace(case_id: Int, side: Way) -> Brace { Brace { case_id, side } }

// The box is 610 cm long, 244 wide and 230 high.
pub fn loaded(pieces: [Piece]) -> Load { Load.of(truck.box_truck, pieces) }

pub fn ids(pieces: [Piece]) -> List<Int> { pieces.map(piece => piece.id()) }

// Lowers the case from above, on to the floor or to `gap` above the highest lid under it. Fails if
// it can't stay there.
pub fn dropped_in(load: Load, case: Case, x: Int, y: Int, gap: Int = 0) -> Load {
  under = load.pieces.filter(it => it.block.shares_floor_with(put(case, x, y).block))
  loaded(load.pieces + [put(case, x, y, under.map(it => it.block.up.to + gap).max() else 0)])
}

pub type Module = Int where 1 <= it <= 3
pub type Cell = Int where 0 <= it <= 5
pub data Drop { length: Module, width: Module, height: Module, x: Cell, y: Cell }

// Drops cases from above on to a coarse grid, so that they often touch and stack, and keeps those
// that can stay where they land.
pub fn heap(drops: [Drop]) -> Load {
  var load = Load.empty(truck.box_truck)
  for id, drop in drops {
    case = crate(id, drop.length * 40, drop.width * 40, drop.height * 40)
    load = dropped_in(load, case, drop.x * 40, drop.y * 40) catch _ { continue }
  }

  load
}

pub type Lane = Int where 0 <= it <= 3
pub type Gap = Int where 0 <= it <= 6
pub type Depth = Int where 55 <= it <= 65
pub data Parked { lane: Lane, gap: Gap, depth: Depth, is_narrow: Bool }

// Parks cases one behind another in four lanes, so that they end near a slot and near each other.
pub fn uneven_rows(queue: [Parked]) -> Load {
  var pieces = List<Piece>(), ends = [0; 4]
  for id, next in queue {
    x = ends[next.lane] + next.gap
    if x + next.depth > truck.box_truck.length { continue }
    pieces.push(put(crate(id, next.depth, if next.is_narrow { 50 } else { 58 }), x, next.lane * 61))
    ends[next.lane] = x + next.depth
  }

  loaded(pieces)
}

pub type Side = Int where 20 <= it <= 130
pub type Across = Int where 0 <= it <= 224
pub data Gear { length: Side, width: Side, height: Side, y: Across, is_stacked: Bool }

// Each case is pushed in until it touches, or is stacked on the last. Any that can't stay is left
// out.
pub fn mixed_gear(queue: [Gear]) -> Load {
  var load = Load.empty(truck.box_truck), last: Piece? = none
  for id, gear in queue {
    case = crate(id, gear.length, gear.width, gear.height)
    piece = if gear.is_stacked and last is some(base) {
      put(case, base.corner().x, base.corner().y, base.block.up.to)
    } else {
      lane = put(case, 0, min(gear.y, 244 - gear.width))
      ahead = load.pieces.filter(it => it.block.across.overlaps(lane.block.across))
      put(case, ahead.map(it => it.block.along.to).max() else 0, lane.corner().y)
    }

    load = loaded(load.pieces + [piece]) catch _ { continue }
    last = piece
  }

  load
}

// The cases are needed in the order of their ids.
pub fn drafted(
  pieces: [Piece],
  on_dock: [Case] = [],
  straps: [Strap] = [],
  braces: [Brace] = [],
) -> Draft {
  cases = (pieces.map(piece => piece.case) + on_dock).sorted_by(case => case.id)
  var draft = Draft { truck: truck.box_truck, cases, straps, braces }
  draft.arrange(pieces)
  draft
}

// Short is case 2. It ends 20 cm before Long does, and 4 cm from the right wall.
pub fn long_and_short(straps: [Strap], braces: [Brace]) -> Draft {
  (long, short) = (named("Long", crate(1, 60, 120, 100)), named("Short", crate(2, 40, 120, 100)))
  drafted([put(long, 0, 0), put(short, 0, 120)], straps: straps, braces: braces)
}

// Amps is case 1, and fills the first 60 cm. Subs is as large, and stands at `x`.
pub fn amps_and_subs(x: Int, straps: [Strap], braces: [Brace]) -> Draft {
  (amps, subs) = (named("Amps", crate(1, 60, 240, 100)), named("Subs", crate(2, 60, 240, 100)))
  drafted([put(amps, 0, 0), put(subs, x, 0)], straps: straps, braces: braces)
}

// It's 92 cm from each wall.
pub fn lone_rack(length: Centimeters, slot: Slot) -> Draft {
  drafted([put(crate(1, length, 60, 100), 0, 92)], straps: [middle(slot)])
}

// It's 92 cm from each wall, and too short for its strap to grip.
pub fn braced_rack(longest_brace: Longest) -> Draft {
  alone = put(named("Rack", crate(1, 55, 60, 100)), 0, 92)
  braces = [brace(1, :left), brace(1, :right)]
  Draft { ..drafted([alone], straps: [middle(2)], braces: braces), longest_brace }
}

// Rack is case 1. It's 40 cm from the left wall, 30 cm from Amp, and 5 cm short of slot 2.
pub fn rack_and_amp(straps: [Strap]) -> Draft {
  pieces = [
    put(named("Rack", crate(1, 55, 60, 100)), 0, 40),
    put(named("Amp", crate(2, 55, 60, 100)), 0, 130),
  ]
  drafted(pieces, straps: straps)
}

// Amp is case 3. It's 5 cm shorter than the racks, and has 52 cm free on each side.
pub fn amp_between_racks(x: Int) -> Draft {
  pieces = [
    put(named("Rack 1", crate(1, 65, 40, 120)), 0, 0),
    put(named("Rack 2", crate(2, 65, 40, 120)), 0, 204),
    put(named("Amp", crate(3, 60, 60, 120)), x, 92),
  ]
  drafted(pieces, straps: [middle(2)])
}

// Keys is case 4. It meets each case of the stack ahead on too little to be stopped by it.
pub fn keys_behind_a_stack(stack_width: Centimeters, braces: [Brace]) -> Draft {
  pieces = [
    put(named("Sub", crate(1, 60, stack_width, 70)), 0, 0),
    put(named("Top", crate(2, 60, stack_width, 70)), 0, 0, 70),
    put(named("Trunk", crate(3, 60, 240, 62)), 60, 0),
    put(named("Keys", crate(4, 60, 240, 15)), 60, 0, 62),
    put(named("Rack", crate(5, 60, 240, 120)), 120, 0),
  ]
  drafted(pieces, braces: braces)
}

// Rack 2 is on the left and Rack 1 on the right, with Dimmer between them.
pub fn racks_and_dimmer() -> Draft {
  pieces = [put(rack(2), 0, 0), put(named("Dimmer", rack(3)), 0, 80), put(rack(1), 0, 160)]
  drafted(pieces, straps: [middle(2)])
}

pub fn holding(case: Case, pieces: [Piece]) -> Hand { Hand.pick_up(loaded(pieces), case) }
