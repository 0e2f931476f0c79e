// Packs a whole truck in rows, beginning with the cases that are needed last. It's a search by rule
// of thumb, and what it proposes is made into a Plan like anything else.
import ./cases { Case }
import ./hand { Hand }
import ./load { Load }
import ./moves
import ./piece { Piece }
import ./plan { Plan }
import ./rows { Bay }
import ./salvage
import ./strapping
import ./survey { Survey }
import ./tackle { Tackle }
import ./truck { Truck }
import ./words

// One way to go about it. A row may take any of the next `lookahead` cases, and `strictness` is how
// much it counts against a row that it takes them out of turn.
pub data Style { lookahead: Int, ceiling: Int, strictness: Int }

pub fn styles(truck: Truck) -> List<Style> {
  var all = List<Style>()
  for lookahead in [4, 6, 9, 14, 30] {
    for ceiling in [0, 150, Int(truck.height)] {
      for strictness in [0, 4, 12] { all.push(Style { lookahead, ceiling, strictness }) }
    }
  }

  all
}

// The least is the best. It counts the cases left on the dock, those that straps can't secure, the
// axle warnings, the buried cases, the cases that have to be lifted or tipped, and then the length.
pub type Marks = (Int, Int, Int, Int, Int, Int)
pub data Attempt { load: Load, marks: Marks }

pub fn attempt(plan: Plan, style: Style) -> Attempt {
  load = in_rows(plan, style)
  survey = Survey.of(plan.repacked(load, Tackle { straps: strapping.plenty_for(load) }))
  marks: Marks = (
    survey.dock.size,
    survey.loose.size,
    survey.warnings.size,
    survey.buried.size,
    load.pieces.count(piece => piece.block.up.from > 0 or piece.stance.pose != :wheels),
    load.pieces.map(piece => piece.block.along.to).max() else 0,
  )
  Attempt { load, marks }
}

// Takes the best of the attempts, finds room for what it left out, and straps and braces it.
pub fn finish(plan: Plan, attempts: [Attempt]) -> Plan {
  // No case is stacked on cases that together weigh less than it does.
  claim attempts.is_empty() or every piece in result.load.pieces {
    not words.outweighs_its_bases(piece, result.load.pieces)
  }

  best = attempts.min_by(it => it.marks) else return plan
  load = with_leftovers(best.load, plan.cases)
  packed = plan.repacked(load, strapping.enough_for(load, plan.longest_brace))
  if packed.load.pieces.any(piece => outweighs_its_bases(piece, packed.load.pieces)) {
    panic("neither a row nor a leftover is stacked on something lighter")
  }

  packed
}

fn outweighs_its_bases(piece: Piece, others: [Piece]) -> Bool {
  claim result == words.outweighs_its_bases(piece, others)

  piece.block.up.from > 0
    and piece.case.weight
      > others.sum(it => if piece.block.rests_on(it.block) { Int(it.case.weight) } else { 0 })
}

fn in_rows(plan: Plan, style: Style) -> Load {
  var waiting = plan.cases.reversed(), pieces = List<Piece>()
  var bay = Bay { truck: plan.load.truck, x: 0, depth: 0, ceiling: style.ceiling, ahead: Map() }
  while best_row(bay, waiting, style) is some(row) {
    waiting.retain(case => not row.any(piece => piece.id() == case.id))
    pieces.extend(row)
    bay.pass(row)
  }

  salvage.salvaged(plan.load.truck, pieces)
}

// If none of the next cases can make a row, any of the others may.
fn best_row(bay: Bay, waiting: [Case], style: Style) -> List<Piece>? {
  best_row_of(bay, waiting[..min(style.lookahead, waiting.size)], style)
    else best_row_of(bay, waiting, style)
}

fn best_row_of(bay: Bay, next: [Case], style: Style) -> List<Piece>? {
  depths = Set.of(next.flat_map(case => case.stances().map(stance => case.extent(stance).along)))
  var trial = copy bay, rows = List<List<Piece>>()
  for depth in depths {
    trial.depth = depth
    row = trial.filled(next)
    if not row.is_empty() { rows.push(row) }
  }

  rows.max_by(row => worth(row, next, style))
}

// A row is worth the width of floor that it covers, and a little for each case on top.
fn worth(row: [Piece], next: [Case], style: Style) -> Int {
  var total = 0, passed_over = 0
  for case in next {
    piece = row.first_where(it => it.id() == case.id) else {
      passed_over += 1
      continue
    }

    total += if piece.block.up.from == 0 { piece.block.across.size() } else { 15 }
    total -= style.strictness * passed_over + (if piece.stance.pose == :wheels { 0 } else { 4 })
  }

  total
}

// Whatever made no row is put wherever there's room, on the floor or on enough weight.
fn with_leftovers(packed: Load, cases: [Case]) -> Load {
  var load = copy packed
  for case in reverse cases {
    if load.find(case.id) is not none { continue }
    hand = Hand.pick_up(load, case)
    spot = moves.rolled_in_where(hand, it => not outweighs_its_bases(it, hand.rest)) else continue
    load = spot.hand.put_down(spot.corner) catch _ { continue }
  }

  load
}
