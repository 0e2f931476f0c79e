import ./rules/batches
import ./rules/cases { Case, Pose, Stance, Tipping }
import ./rules/fixtures { crate, loaded, put }
import ./rules/straps { Rail, Slot, Strap }

fn called_alone(piece: Piece) -> Text { directions(:load(Batch.of(piece)), loaded([piece]), []) }

fn call_for(tipping: Tipping, pose: Pose, is_turned: Bool) -> Text {
  case = Case { ..crate(1, length: 120, width: 60, height: 70), tipping }
  called_alone(put(case, 0, 0, stance: Stance { pose, is_turned })).cut_text(", on the floor").0
}

test call_for {
  :upright, :wheels, false => "Keep upright, lengthwise"
  :upright, :wheels, true  => "Keep upright, crosswise"
  :either, :wheels, false  => "Wheels down, lengthwise"
  :either, :side, false    => "Tip on its side, lengthwise"
  :either, :side, true     => "Tip on its side, crosswise"
  :either, :end, false     => "Tip on its end, lengthwise"
  :end, :end, true         => "Tip on its end, crosswise"
}

test "a place is measured to the case's near edges, and a wall is named only if it's touched" {
  places = [(0, 0), (1, 1), (250, 183), (550, 184)]
  expect places.map(((x, y)) => called_alone(put(crate(1), x, y))) == [
    "Keep upright, on the floor. At the nose, against the left wall.",
    "Keep upright, on the floor. 1 cm from the nose, 1 cm from the left wall.",
    "Keep upright, on the floor. 250 cm from the nose, 183 cm from the left wall.",
    "Keep upright, on the floor. 550 cm from the nose, against the right wall.",
  ]
}

// What a loader does, who has the case, a tape measure and the words of its call.
fn as_told(case: Case, call: Str, truck_width: Int) -> (Pose, Int, Int, Int, Int)? {
  [how, place] = call.split_text(". ").list() else return none
  (pose, a, b) = match how.cut(',').0 {
    "Keep upright" | "Wheels down" => (Pose.wheels, case.length, case.width)
    "Tip on its side" => (Pose.side, case.length, case.height)
    "Tip on its end" => (Pose.end, case.width, case.height)
    else => return none
  }

  if a != b and not (how.contains("lengthwise") or how.contains("crosswise")) { return none }
  (along, across) = if how.contains("lengthwise") {
    (max(a, b), min(a, b))
  } else {
    (min(a, b), max(a, b))
  }

  [depth, lane] = place.split_text(", ").list() else return none
  x = if depth == "At the nose" {
    0
  } else {
    try (try depth.strip_suffix(" cm from the nose")).to_int()
  }

  y = match lane {
    "against the left wall." => 0
    "against the right wall." => truck_width - across
    else => try (try lane.strip_suffix(" cm from the left wall.")).to_int()
  }

  (pose, x, x + along, y, y + across)
}

type Side = Int where 10 <= it <= 200
type Distance = Int where 0 <= it <= 400

test "a loader who has only the words puts a case just where the plan has it" (
  length: Side,
  width: Side,
  height: Side,
  stance: Stance,
  x: Distance,
  y: Distance,
) {
  case = Case { ..crate(1, length, width, height), tipping: :either }
  piece = put(case, x, min(y, 244 - case.extent(stance).across), stance: stance)
  (along, across) = (piece.block.along, piece.block.across)
  expect as_told(case, called_alone(piece), 244)
    == (stance.pose, along.from, along.to, across.from, across.to)
}

// What that loader takes a shared call to say to each case, by name.
fn one_at_a_time(call: Str) -> List<(Text, Text)>? {
  lines = call.lines()
  [how, depth] = (try lines[0].strip_suffix(".")).split_text(". ").list() else return none
  var found = List<(Text, Text)>()
  for line in lines[1..] {
    (name, some(rest)) = line.cut_text(": ") else return none
    (footing, some(lane)) = rest.cut_text(", ") else return none
    found.push((name, "{how}, {footing}. {depth}, {lane}"))
  }

  found
}

type Small = Int where 10 <= it <= 60
type Space = Int where 0 <= it <= 30

test "a shared call names every case from the left, and its words put each where the plan has it" (
  length: Small,
  width: Small,
  height: Small,
  stance: Stance,
  x: Distance,
  spaces: List<Space>,
) {
  // They're numbered from the right, and the first is against that wall.
  case = Case { ..crate(0, length, width, height), tipping: :either }
  across = case.extent(stance).across
  var row = List<Piece>(), y = 244
  for id, space in [Space(0), 0][..] + spaces {
    y -= space + across
    if y >= 0 {
      row.insert(0, put(Case { ..case, id, name: "Sub {id}" }, x, y, stance: stance))
    }
  }

  load = loaded(row)
  [batch] = batches.batched(load, [], []) else panic("they should all share a call")
  expect subject(:load(batch)) == "Sub ×{row.size}"
  told = one_at_a_time(directions(:load(batch), load, [])) else panic("it should be understood")
  expect told.map(((name, words)) => (name, as_told(case, words, 244))) == row.map(piece => {
    block = piece.block
    place = (stance.pose, block.along.from, block.along.to, block.across.from, block.across.to)
    (piece.case.name, some(place))
  })
}

test "a stacked case's call names the lids that it goes on, and no others" {
  top = put(crate(5), 30, 0, 120)
  load = loaded([
    put(crate(1, length: 120), 0, 0),
    put(crate(2), 0, 0, 60),
    put(crate(3, height: 58), 60, 0, 60),
    put(crate(4, height: 120), 0, 60),
    top,
  ])
  expect directions(:load(Batch.of(top)), load, [])
    == "Keep upright, on top of Case 2 and Case 3. 30 cm from the nose, against the left wall."
}

// Two cases are at the nose, one is just behind them, and one is by itself.
fn strap_call(slot: Slot, rail: Rail) -> Text {
  load = loaded([
    put(crate(1), 0, 0),
    put(crate(2, height: 100), 0, 60),
    put(crate(3), 60, 0),
    put(crate(4), 300, 0),
  ])
  run = Strap { slot, rail }.run(load) else panic("nothing here fouls a strap")
  call = Call.strap(run, is_hooked: false)
  "{subject(call)}: {directions(call, load, [])}"
}

test strap_call {
  1, :low    => "Strap slot 1, low rail: Behind Case 1 and Case 2."
  2, :low    => "Strap slot 2, low rail: Behind Case 1 and Case 2."
  1, :middle => "Strap slot 1, middle rail: Behind Case 2."
  1, :high   => "Strap slot 1, high rail: It isn't against any case."
  10, :low   => "Strap slot 10, low rail: Straight across, ahead of Case 4."
}
