// The sentences that the page says about a plan.
import ./rules/axles { Warning }
import ./rules/braces { End, Idle, Measured }
import ./rules/burial { Burial }
import ./rules/cases { Case }
import ./rules/hand { Hand }
import ./rules/load { Load, Refusal }
import ./rules/piece { Piece }
import ./rules/straps { Strap }
import ./rules/survey { Loose, Survey }

pub fn kilograms(weight: Int) -> Text { "{weight.with_commas()} kg" }

pub fn measures(case: Case) -> Text {
  "{case.length}×{case.width}×{case.height} cm · {kilograms(case.weight)}"
}

// Gives "a", "a and b" or "a, b and c".
pub fn listed(words: [Text], last_joint: Str = "and") -> Text {
  if words.size <= 1 { return words.join("") }
  "{words[..words.size - 1].join(", ")} {last_joint} {words[words.size - 1]}"
}

// Names no more than four.
pub fn names(cases: [Case]) -> Text {
  all = cases.map(case => case.name)
  listed(if all.size <= 4 { all } else { all[..3] + ["{all.size - 3} more"] })
}

pub fn marks(case: Case) -> Text {
  var found: List<Text> = [case.tipping.label]
  if case.stays_on_floor { found.push("floor only") }
  if case.bears_nothing { found.push("nothing on top") }
  found.join(", ")
}

// Gives "on the floor", or the cases that the piece is on top of.
pub fn footing(piece: Piece, load: Load) -> Text {
  under = load.pieces.filter(other => piece.block.rests_on(other.block))
  if under.is_empty() { "on the floor" } else { "on top of {names(under.map(it => it.case))}" }
}

pub fn whereabouts(piece: Piece, load: Load) -> Text {
  corner = piece.corner()
  "{corner.x} cm from the nose, {corner.y} from the left wall, {piece.stance.pose.label}, {footing(piece, load)}."
}

pub fn refusal(reason: Refusal) -> Text {
  match reason {
    :outside(name) => "{name} would go past the edge of the box."
    :too_tall(name) => "{name} would hit the roof."
    :collides(name, other) => "{name} and {other} would be in each other's way."
    :off_the_floor(name) => "{name} has to stay on the floor."
    :crushes(name, under) => "{name} can't go there, since nothing may go on {under}."
    :unsteady(name) => "{name} needs level lids under two thirds of it."
    :no_order => "There would be no order in which to load the cases."
  }
}

pub fn stays_upright(case: Case) -> Text { "{case.name} is marked upright, so it's never tipped." }

pub fn burdened(hand: Hand) -> Text {
  "Take {names(hand.riders.map(it => it.case))} off {hand.held.case.name} first."
}

pub fn looseness(loose: Loose) -> Text {
  if loose.is_dependent() { return "Depends on a loose case." }
  var found = List<Text>()
  if not loose.ways.is_empty() {
    verb = if loose.piece.stance.pose == :wheels { "roll" } else { "slide" }
    found.push("Can {verb} {listed(loose.ways.map(way => "{way.label}"), last_joint: "or")}.")
  }

  if not loose.overruns.is_empty() {
    distances = loose.overruns.map(it => "{it.distance} cm {it.way.label}")
    found.push("Can run {listed(distances, last_joint: "or")}.")
  }

  if loose.could_topple { found.push("Could topple.") }
  found.join(" ")
}

pub fn burial(buried: Burial) -> Text {
  "{buried.behind.size.with_noun("case", "cases")} to set aside first: {names(buried.behind)}."
}

pub fn strap_name(strap: Strap) -> Text { "slot {strap.slot}, {strap.rail.name} rail" }

pub fn fouled(strap: Strap) -> Text {
  "A strap at {strap_name(strap)} has no clear line across the truck, so it holds nothing."
}

pub fn end_name(end: End) -> Text {
  match end {
    :wall(:nose) => "the nose"
    :wall(way) => "the {way.label} wall"
    :strap(run) => "the strap at {strap_name(run.strap)}"
    :case(piece) => piece.case.name
  }
}

// How long a brace is, in a few words.
pub fn gap(measured: Measured) -> Text {
  match measured {
    :holds(strut) => "{strut.length} cm"
    :idle(brace) => match brace.reason {
      :nothing_to_bear_on => "nothing there"
      :no_gap(_) => "no gap"
      :too_long(reach) => "{reach.length} cm, too long"
      :no_clear_path(reach) => "{reach.length} cm, blocked"
    }
  }
}

pub fn idle(brace: Idle) -> Text {
  reason = match brace.reason {
    :nothing_to_bear_on => "it has nothing to bear on"
    :no_gap(_) => "there's no gap"
    :too_long(reach) => "its gap of {reach.length} cm is more than the longest brace"
    :no_clear_path(_) => "it has no clear path"
  }

  "The brace on the {brace.side.side} of {brace.piece.case.name} is idle, since {reason}."
}

// Why the truck can't leave yet, in a few words.
pub fn holdups(survey: Survey) -> Text {
  var found = List<Text>()
  if not survey.dock.is_empty() { found.push("{survey.dock.size} on the dock") }
  if not survey.loose.is_empty() { found.push("{survey.loose.size} free to roll") }
  if not survey.fouled.is_empty() {
    found.push(survey.fouled.size.with_noun("fouled strap", "fouled straps"))
  }

  if not survey.warnings.is_empty() { found.push("check the axles") }
  found.join(" · ")
}

pub fn axle_warning(warning: Warning) -> Text {
  match warning {
    :front_over(excess) =>
      "The front axle is {kilograms(excess)} over. Move weight toward the door."
    :rear_over(excess) => "The rear axle is {kilograms(excess)} over. Move weight toward the nose."
    :gross_over(excess) =>
      "The whole truck is {kilograms(excess)} over. Something has to stay behind."
    :light_steering => "The front axle is too light to steer well. Move weight toward the nose."
  }
}

expect listed([]) == ""
expect listed(["a"]) == "a"
expect listed(["a", "b", "c"], last_joint: "or") == "a, b or c"
