// The words of a loading call. Left and right are as the crew sees them, looking in from the door.
import ./rules/batches { Batch }
import ./rules/braces { End, Strut }
import ./rules/call { Call }
import ./rules/load { Load }
import ./rules/names
import ./rules/piece { Piece }
import ./rules/strapping
import ./rules/straps { Run }
import ./rules/ways
import ./wording

pub fn subject(call: Call) -> Text {
  match call {
    :load(batch) => match batch.pieces {
      [piece] => piece.case.name
      else => "{names.less_its_number(batch.leftmost().case.name)} ×{batch.pieces.size}"
    }
    :hook(run) => "Hook in {wording.strap_name(run.strap)}"
    :strap(run, is_hooked) => {
      verb = if is_hooked { "Tighten" } else { "Strap" }
      "{verb} {wording.strap_name(run.strap)}"
    }
    :brace(it) => "{it.strut.length} cm brace"
    :no_place(case) => case.name
  }
}

pub fn weight(call: Call) -> Text? {
  match call {
    :load(batch) => {
      one = wording.kilograms(batch.leftmost().case.weight)
      if batch.pieces.size == 1 { one } else { "{one} each" }
    }
    :no_place(case) => wording.kilograms(case.weight)
    :hook(_) | :strap(_, _) | :brace(_) => none
  }
}

pub fn directions(call: Call, load: Load, struts: [Strut]) -> Text {
  // A call begins with how each of its cases stands in the plan, so an upright one is never called
  // as tipped.
  claim if call is :load(batch) {
    every piece in batch.pieces {
      result.starts_with("Keep upright") == (piece.case.tipping == :upright)
        and result.starts_with("Tip on its side") == (piece.stance.pose == :side)
        and result.starts_with("Tip on its end") == (piece.stance.pose == :end)
    }
  }

  match call {
    :load(batch) => "{stance(batch.leftmost())}{places(batch, load)}"
    :hook(run) => "Leave the strap slack along its line, {run.seam} cm from the nose."
    :strap(run, _) => strap_path(run, load, struts)
    :brace(it) => "Between {bearing(it.strut, it.first)} and {bearing(it.strut, it.second)}."
    :no_place(_) => "It has no place in the truck, and is still on the dock."
  }
}

fn stance(piece: Piece) -> Text {
  pose = match piece.stance.pose {
    :wheels => if piece.case.tipping == :upright { "Keep upright" } else { "Wheels down" }
    :side => "Tip on its side"
    :end => "Tip on its end"
  }

  (along, across) = (piece.block.along.size(), piece.block.across.size())
  if along == across {
    pose
  } else if along > across {
    "{pose}, lengthwise"
  } else {
    "{pose}, crosswise"
  }
}

// What follows the stance. In a shared call, each case has a line of its own.
fn places(batch: Batch, load: Load) -> Text {
  if batch.pieces is [piece] {
    return ", {wording.footing(piece, load)}. {depth(piece)}, {lane(piece, load)}."
  }

  lines = batch.pieces.map(it => "{it.case.name}: {wording.footing(it, load)}, {lane(it, load)}.")
  ". {depth(batch.leftmost())}.\n{lines.join("\n")}"
}

fn depth(piece: Piece) -> Text {
  if piece.block.along.from == 0 {
    "At the nose"
  } else {
    "{piece.block.along.from} cm from the nose"
  }
}

fn lane(piece: Piece, load: Load) -> Text {
  if piece.block.across.from == 0 { return "against the left wall" }
  if piece.block.across.to == load.truck.width { return "against the right wall" }
  "{piece.block.across.from} cm from the left wall"
}

fn strap_path(run: Run, load: Load, struts: [Strut]) -> Text {
  touched = strapping.touched(load, struts, run)
  behind = touched.filter(piece => piece.block.along.to <= run.seam).map(piece => piece.case)
  if not behind.is_empty() { return "Behind {wording.names(behind)}." }
  if touched.is_empty() { return "It isn't against any case." }
  "Straight across, ahead of {wording.names(touched.map(piece => piece.case))}."
}

// Where one of the brace's ends goes.
fn bearing(strut: Strut, end: End) -> Text {
  :case(piece) = end else return wording.end_name(end)
  way = if piece == strut.piece { strut.side } else { ways.opposite(strut.side) }
  "the {way.side} of {piece.case.name}"
}
