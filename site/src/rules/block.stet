// The space that a case takes up, in whole centimeters. `along` runs from the truck's nose to its
// door, `across` from its left wall to its right, and `up` from the floor.
import ./ways { Way }
import ./words

pub data Span { from: Int, to: Int }
pub data Block { along: Span, across: Span, up: Span }

pub fn Span.size(self) -> Int { @to - @from }

// Spans that only touch don't overlap.
pub fn Span.overlaps(self, other: Span) -> Bool { @from < other.to and other.from < @to }

pub fn Span.shared_with(self, other: Span) -> Int {
  max(0, min(@to, other.to) - max(@from, other.from))
}

// It ends before it begins if the two don't meet.
pub fn Span.within(self, other: Span) -> Span {
  Span { from: max(@from, other.from), to: min(@to, other.to) }
}

pub fn Span.surrounds(self, point: Int) -> Bool { @from < point < @to }

// The space that's straight out from one side of the block, for this distance.
pub fn Block.beside(self, side: Way, distance: Int) -> Block {
  match side {
    :nose => Block { ..self, along: Span { from: @along.from - distance, to: @along.from } }
    :door => Block { ..self, along: Span { from: @along.to, to: @along.to + distance } }
    :left => Block { ..self, across: Span { from: @across.from - distance, to: @across.from } }
    :right => Block { ..self, across: Span { from: @across.to, to: @across.to + distance } }
  }
}

pub fn Block.floor_area(self) -> Int { @along.size() * @across.size() }

// Whether the two would overlap in a view from above.
pub fn Block.shares_floor_with(self, other: Block) -> Bool {
  @along.overlaps(other.along) and @across.overlaps(other.across)
}

pub fn Block.collides_with(self, other: Block) -> Bool {
  claim result == words.overlap(self, other)

  @shares_floor_with(other) and @up.overlaps(other.up)
}

// Lids are never quite level, so a case also bears on one that's this much lower than its base.
pub const lid_tolerance = 2

pub fn Block.rests_on(self, other: Block) -> Bool {
  claim result == words.rests_on(self, other)

  @shares_floor_with(other) and 0 <= @up.from - other.up.to <= lid_tolerance
}

// Whether this is between the other and the door, at any height.
pub fn Block.is_behind(self, other: Block) -> Bool {
  @along.from >= other.along.to and @across.overlaps(other.across)
}

// A case travels straight between the door and its place, at the height where it will stand. It can
// be passed over something lower, but the crew can't carry it under something higher.
pub fn Block.blocks(self, other: Block) -> Bool {
  claim result == words.blocks(self, other)

  @is_behind(other) and @up.to > other.up.from
}

pub fn Block.must_follow(self, other: Block) -> Bool {
  claim result == (words.rests_on(self, other) or words.blocks(self, other))

  @rests_on(other) or @blocks(other)
}
