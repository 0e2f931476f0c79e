// A draft is what the crew chief has entered, as plain data to edit, save and send. Nothing shows a
// draft directly: it's first made into a Plan, which keeps the rules.
import json { Json }
import ./braces { Brace, Longest }
import ./cases { Case, Stance }
import ./names
import ./piece { Corner, Piece }
import ./straps { Strap }
import ./truck { Truck }

pub type Position = Int where 0 <= it <= 2000
pub data Placement { case_id: Int, stance: Stance, x: Position, y: Position, z: Position }

// How many cases the crew will set aside to reach one, before it counts as buried.
pub type Patience = Int where 0 <= it <= 99, "must be 0 to 99"

// The cases are in the order that the next hall needs them.
pub data Draft {
  title: Text = "",
  truck: Truck,
  cases: List<Case> = [],
  placements: List<Placement> = [],
  straps: List<Strap> = [],
  braces: List<Brace> = [],
  longest_brace: Longest = 60,
  patience: Patience = 2,
} where have_distinct_ids(cases)

pub Draft is Json

pub fn have_distinct_ids(cases: [Case]) -> Bool {
  cases.all(case => cases.count(other => other.id == case.id) == 1)
}

// Gives the case an id of its own, and returns that. It's needed after all the others.
pub fn Draft.add(edit self, case: Case) -> Int {
  claim not (old @cases).any(other => other.id == result)
  claim identical(self, Draft { ..old self, cases: @cases })
  claim @cases == old @cases + [Case { ..case, id: result }]

  // A file can give a case the highest id that there is.
  highest = @cases.map(other => other.id).max() else 0
  var id = highest.checked_add(1) else 1
  while @cases.any(other => other.id == id) { id += 1 }
  @cases.push(Case { ..case, id })

  // allow(slow-guard): a truck has few cases, and this runs once for each edit.
  id
}

// Copies are numbered, since the crew knows a case only by its name.
pub fn Draft.add_copies(edit self, case: Case, copies: Size) {
  claim identical(self, Draft { ..old self, cases: @cases })
  claim @cases.size == old @cases.size + copies
  claim every at, was in old @cases { @cases[at] == was }
  claim every at in old @cases.size..@cases.size {
    Case { ..@cases[at], id: case.id, name: case.name } == case
  }

  // No copy has the name of another case, even with other capitals or outer spaces.
  claim every at in old @cases.size..@cases.size {
    every earlier in 0..at { not names.are_same(@cases[earlier].name, @cases[at].name) }
  }

  var number = 1
  for _ in 0..copies {
    while names.namesake(@cases, "{case.name} {number}") is not none { number += 1 }
    _ = @add(Case { ..case, name: "{case.name} {number}" })
  }
}

// Changes the case that has the same id, if there still is one.
pub fn Draft.update(edit self, case: Case) {
  claim identical(self, Draft { ..old self, cases: @cases })
  claim @cases.size == old @cases.size and every at, was in old @cases {
    @cases[at] == if was.id == case.id { case } else { was }
  }

  // allow(slow-guard): a truck has few cases, and this runs once for each edit.
  if @cases.find_where(other => other.id == case.id) is some(at) { @cases[at] = case }
}

pub fn Draft.remove(edit self, id: Int) {
  claim identical(self, Draft { ..old self, cases: @cases })
  claim every case: Case {
    @cases.has(case) == ((old @cases).has(case) and case.id != id)
  }

  // The others are still needed in the same order.
  claim @cases == (old @cases).filter(case => case.id != id)

  // allow(slow-guard): a truck has few cases, and this runs once for each edit.
  @cases.retain(case => case.id != id)
}

// Moves a case in the order of need, to just before another, or else to the end.
pub fn Draft.need_before(edit self, id: Int, next_id: Int?) {
  claim identical(self, Draft { ..old self, cases: @cases })
  claim is_permutation(@cases, old @cases)

  var reordered = copy @cases
  case = reordered.remove(reordered.find_where(it => it.id == id) else return)
  reordered.insert(reordered.find_where(it => it.id == next_id) else reordered.size, case)

  // allow(slow-guard): a truck has few cases, and this runs once for each edit.
  @cases = reordered
}

// Whether the draft has this very case, standing this way, at this place.
pub spec fn Draft.places(self, piece: Piece) -> Bool {
  @cases.has(piece.case) and any placed in @placements { describes(placed, piece) }
}

spec fn describes(placed: Placement, piece: Piece) -> Bool {
  placed.case_id == piece.case.id
    and placed.stance == piece.stance
    and placed.x == piece.block.along.from
    and placed.y == piece.block.across.from
    and placed.z == piece.block.up.from
}

pub fn Draft.arrange(edit self, pieces: [Piece]) {
  claim identical(self, Draft { ..old self, placements: @placements })
  claim @placements.size == pieces.size
    and every at, piece in pieces { describes(@placements[at], piece) }

  @placements = pieces.map(piece => {
    Corner { x, y, z } = piece.corner()
    Placement { case_id: piece.id(), stance: piece.stance, x, y, z }
  })
}

// Leaves out a placement if its case has gone, or may not stand that way.
pub fn Draft.pieces(self) -> List<Piece> {
  claim every piece in result { @cases.has(piece.case) }
  claim every piece: Piece { result.has(piece) == @places(piece) }

  var found = List<Piece>()
  for at, placed in @placements {
    invariant every piece: Piece {
      found.has(piece)
        == (@cases.has(piece.case) and any done in @placements[..at] { describes(done, piece) })
    }

    case = @cases.first_where(it => it.id == placed.case_id) else continue
    corner = Corner { x: placed.x, y: placed.y, z: placed.z }
    found.push(Piece.at(case, placed.stance, corner) else continue)
  }

  found
}
