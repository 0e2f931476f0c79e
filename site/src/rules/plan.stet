// A plan is a draft that has been held to the rules.
import ./braces { Brace, Longest, Strut }
import ./cases { Case }
import ./draft { Draft, Patience }
import ./load { Load }
import ./piece { Piece }
import ./salvage
import ./straps { Run, Strap }
import ./tackle { Tackle }
import ./ways { Way }
import ./words

pub type Plan {
  pub readonly title: Text,
  pub readonly cases: List<Case>,
  pub readonly load: Load,
  pub readonly straps: List<Strap>,
  pub readonly braces: List<Brace>,
  pub readonly longest_brace: Longest,
  pub readonly patience: Patience,
}
  claim draft.have_distinct_ids(@cases)
  claim every piece in @load.pieces { @cases.has(piece.case) }
  // Every case is on the floor, or right on a lid.
  claim words.is_settled(@load)
  claim every strap in @straps { @straps.count(other => other == strap) == 1 }
  claim every strap in @straps { words.anchor_of(strap, @load.truck) <= @load.truck.length }
  claim every brace in @braces { @braces.count(other => other == brace) == 1 }
  claim every brace in @braces { words.is_aboard(@load, brace.case_id) }

// A case that's just above the highest lid under it comes down. One that can't stand goes back to
// the dock. None is ever lost.
pub fn Plan.of(entered: Draft) -> Plan {
  claim result.cases == entered.cases and result.load.truck == entered.truck
  claim result.title == entered.title and result.patience == entered.patience
  claim result.longest_brace == entered.longest_brace

  // It has the straps that were entered, apart from any that are past the door.
  claim every strap: Strap {
    result.straps.has(strap)
      == (entered.straps.has(strap)
        and words.anchor_of(strap, entered.truck) <= entered.truck.length)
  }

  // It has the braces that were entered, apart from any whose case isn't aboard.
  claim every brace: Brace {
    result.braces.has(brace)
      == (entered.braces.has(brace) and words.is_aboard(result.load, brace.case_id))
  }

  // No case is moved, except straight down.
  claim every piece in result.load.pieces {
    any given in entered.pieces() {
      words.is_where_it_was(piece, given, entered.pieces(), result.load.pieces)
    }
  }

  // None is moved at all in a sound pack that has nothing in the air.
  claim every sound: Load {
    if is_just_as_entered(sound, entered) {
      every piece in result.load.pieces { entered.places(piece) }
    }
  }

  // None goes to the dock if it could have stayed where it was, with those that did.
  claim every larger: Load {
    if larger.truck == entered.truck
        and words.is_settled(larger)
        and (every piece in larger.pieces { entered.places(piece) })
        and (every piece in result.load.pieces { larger.pieces.has(piece) }) {
      every piece in larger.pieces { result.load.pieces.has(piece) }
    }
  }

  var kept = List<Strap>()
  for strap in entered.straps {
    is_on_the_wall = strap.anchor(entered.truck) <= entered.truck.length
    if is_on_the_wall and not kept.has(strap) { kept.push(strap) }
  }

  load = salvage.salvaged(entered.truck, entered.pieces())
  Plan {
    title: entered.title,
    cases: entered.cases,
    load,
    straps: kept.sorted_by(strap => (strap.slot, strap.rail.height)),
    braces: braces_aboard(load, entered.braces),
    longest_brace: entered.longest_brace,
    patience: entered.patience,
  }
}

spec fn is_just_as_entered(load: Load, entered: Draft) -> Bool {
  load.truck == entered.truck
    and words.is_settled(load)
    and every piece: Piece { entered.places(piece) == load.pieces.has(piece) }
}

fn braces_aboard(load: Load, entered: [Brace]) -> List<Brace> {
  claim every brace: Brace {
    result.count(other => other == brace)
      == if entered.has(brace) and words.is_aboard(load, brace.case_id) { 1 } else { 0 }
  }

  var kept = List<Brace>()
  for brace in entered {
    if load.find(brace.case_id) is not none and not kept.has(brace) { kept.push(brace) }
  }

  kept.sorted_by(brace => (brace.case_id, Int(brace.side)))
}

// A sound pack with nothing in the air comes back with everything aboard, where it was.
pub proof fn a_sound_pack_is_kept(entered: Draft, sound: Load) {
  require is_just_as_entered(sound, entered)
  claim every piece: Piece {
    Plan.of(entered).load.pieces.has(piece) == sound.pieces.has(piece)
  }
}

// Each change, undo and reload makes a plan again from its draft, and that loses nothing.
pub proof fn a_plan_comes_back(plan: Plan) {
  spec again = Plan.of(plan.to_draft())
  claim again.cases == plan.cases and again.load.truck == plan.load.truck
  claim again.title == plan.title and again.patience == plan.patience
  claim every piece: Piece { again.load.pieces.has(piece) == plan.load.pieces.has(piece) }
  claim every strap: Strap { again.straps.has(strap) == plan.straps.has(strap) }
  claim every brace: Brace { again.braces.has(brace) == plan.braces.has(brace) }
  claim again.longest_brace == plan.longest_brace
}

pub fn Plan.to_draft(self) -> Draft {
  claim every piece: Piece { result.places(piece) == @load.pieces.has(piece) }

  var entered = Draft {
    title: @title,
    truck: @load.truck,
    cases: @cases,
    straps: @straps,
    braces: @braces,
    longest_brace: @longest_brace,
    patience: @patience,
  }

  entered.arrange(@load.pieces)
  entered
}

pub fn Plan.repacked(self, load: Load, used: Tackle) -> Plan {
  claim result.cases == @cases and result.load.truck == @load.truck
  claim result.title == @title and result.patience == @patience
  claim result.longest_brace == @longest_brace
  claim every brace: Brace {
    result.braces.has(brace)
      == (used.braces.has(brace) and words.is_aboard(result.load, brace.case_id))
  }

  claim every strap: Strap {
    result.straps.has(strap)
      == (used.straps.has(strap) and words.anchor_of(strap, @load.truck) <= @load.truck.length)
  }

  claim if load.truck == @load.truck
      and words.is_settled(load)
      and load.pieces.all(piece => @cases.has(piece.case)) {
    every piece: Piece { result.load.pieces.has(piece) == load.pieces.has(piece) }
  }

  var entered = Draft { ..@to_draft(), straps: used.straps, braces: used.braces }
  entered.arrange(load.pieces)
  prove if load.pieces.all(piece => @cases.has(piece.case)) {
    every piece: Piece { entered.places(piece) == load.pieces.has(piece) }
  }

  Plan.of(entered)
}

pub fn Plan.case(self, id: Int) -> read Case? { @cases.first_where(case => case.id == id) }

// The cases that aren't aboard.
pub fn Plan.dock(self) -> List<Case> {
  claim every case: Case {
    result.has(case)
      == (@cases.has(case) and every piece in @load.pieces { piece.case.id != case.id })
  }

  @cases.filter(case => not @load.pieces.any(piece => piece.case.id == case.id))
}

pub fn Plan.tackle(self) -> Tackle { Tackle { straps: @straps, braces: @braces } }

pub fn Plan.runs(self) -> List<Run> {
  claim every run in result { @straps.has(run.strap) and words.is_led_right(run, @load) }
  claim every strap in @straps {
    result.count(run => run.strap == strap) == if words.is_fouled(strap, @load) { 0 } else { 1 }
  }

  straps.runs(@load, @straps)
}

// The braces that aren't idle.
pub fn Plan.struts(self) -> List<Strut> {
  claim every strut in result {
    @braces.has(Brace { case_id: strut.piece.case.id, side: strut.side })
      and words.is_fitted(strut, @load, @runs(), @longest_brace)
  }

  claim every piece in @load.pieces {
    every side: Way {
      (any strut in result { strut.piece == piece and strut.side == side })
        == (@braces.has(Brace { case_id: piece.case.id, side })
          and not braces.is_idle(@load, @runs(), piece.block, side, @longest_brace))
    }
  }

  braces.struts(@load, @runs(), @braces, @longest_brace)
}

// The braces that wouldn't be idle, if these straps were added.
pub fn Plan.struts_with(self, added: [Strap]) -> List<Strut> {
  @tackle().plus(Tackle { straps: added }).struts(@load, @longest_brace)
}
