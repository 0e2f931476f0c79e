// A strap crosses the truck between a pair of anchor slots, one in each wall.
import ./block { Block }
import ./load { Load }
import ./piece { Piece }
import ./truck { Truck }
import ./words

// The slots are in three rails, which run the length of each wall.
pub table Rail | height: Int {
  low          | 25
  middle       | 90
  high         | 150
}

// Slots are numbered from the nose.
pub type Slot = Int where 1 <= it <= 1000
pub data Strap { slot: Slot, rail: Rail }

// Anything this close to a case stops it before it can pick up speed.
pub const slack = 5

// How far behind its slots a strap can be led, to go round the cases that are beside them.
pub const reach = 120

// A strap as it lies in a load. It leaves the walls at `anchor`, and crosses the truck at `seam`.
pub data Run { strap: Strap, anchor: Int, seam: Int }

pub fn slots(truck: Truck) -> List<Slot> {
  List.filled_by(truck.length / truck.slot_spacing, index => index + 1)
}

pub fn on_each_rail(slot: Slot) -> List<Strap> { Rail.all.map(rail => Strap { slot, rail }) }

pub fn in_every_slot(truck: Truck) -> List<Strap> { slots(truck).flat_map(on_each_rail) }

pub fn Strap.anchor(self, truck: Truck) -> Int { @slot * truck.slot_spacing }

// Leads the strap back to the first line across the truck that no case straddles at its height.
// Returns none if there's none in reach, and then the strap holds nothing.
pub fn Strap.run(self, load: Load) -> Run? {
  claim terminates
  claim if result is some(run) {
    run.strap == self
      and run.anchor == @anchor(load.truck)
      and run.anchor <= run.seam <= min(run.anchor + reach, load.truck.length)
  }

  // A strap never passes through a case.
  claim if result is some(run) {
    every piece in load.pieces { not straddles(piece.block, run.seam, @rail) }
  }

  // It finds a line whenever there is one, and takes the first.
  claim (result is none) == words.is_fouled(self, load)
  claim if result is some(run) { words.is_led_right(run, load) }

  anchor = @anchor(load.truck)
  var seam = anchor
  while seam <= min(anchor + reach, load.truck.length) {
    invariant every line in anchor..seam { not words.is_clear(load, line, @rail) }

    in_the_way = load.pieces.first_where(piece => straddles(piece.block, seam, @rail))
      else return Run { strap: self, anchor, seam }
    seam = in_the_way.block.along.to
  }

  none
}

pub fn runs(load: Load, straps: [Strap]) -> List<Run> {
  claim every run in result { straps.has(run.strap) and words.is_led_right(run, load) }

  // Each strap that has a line is there as often as it was given.
  claim every strap: Strap {
    result.count(run => run.strap == strap)
      == if words.is_fouled(strap, load) { 0 } else { straps.count(it => it == strap) }
  }

  straps.filter_map(strap => strap.run(load))
}

fn straddles(block: Block, line: Int, rail: Rail) -> Bool {
  block.along.surrounds(line) and block.up.surrounds(rail.height)
}

// Whether the strap is just behind the block.
pub fn Run.presses_on(self, block: Block) -> Bool {
  block.up.surrounds(@strap.rail.height) and 0 <= @seam - block.along.to <= slack
}

// Whether it holds the block sideways too, which it can do only by touching its back.
pub fn Run.grips(self, block: Block) -> Bool { @presses_on(block) and block.along.to == @seam }

// Whether the strap is just ahead of the block. One that's led round other cases would give way, so
// only a straight one counts.
pub fn Run.fences(self, block: Block) -> Bool {
  @seam == @anchor
    and block.up.surrounds(@strap.rail.height)
    and 0 <= block.along.from - @seam <= slack
}

pub fn Run.touches(self, block: Block) -> Bool { @presses_on(block) or @fences(block) }

// How many pieces go in before a strap does. It waits for all those that it would shut out, and
// then for the rest of their row.
pub fn loaded_before(run: Run, pieces: [Piece]) -> Size {
  claim result <= pieces.size
  claim every at in result..pieces.size { not words.shuts_out(run, pieces[at].block) }

  // It waits for a piece that reaches past its line only if one that it would shut out comes later.
  claim every at in 0..result {
    pieces[at].block.along.to <= run.seam
      or any later in at..result { words.shuts_out(run, pieces[later].block) }
  }

  claim if result < pieces.size { pieces[result].block.along.to > run.seam }

  last_shut_out = pieces.find_last_where(piece => {
    piece.block.along.to <= run.seam and piece.block.up.from < run.strap.rail.height
  })

  var count: Size = last_shut_out.map(at => at + 1) else 0
  while count < pieces.size and pieces[count].block.along.to <= run.seam { count += 1 }
  count
}
