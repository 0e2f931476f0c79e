// A plan is a draft that has been held to the rules.
import ./cases { Case }
import ./draft { Draft, Patience }
import ./load { Load }
import ./straps { Run, Strap }

pub type Plan {
  pub readonly title: Text,
  pub readonly cases: List<Case>,
  pub readonly load: Load,
  pub readonly straps: List<Strap>,
  pub readonly patience: Patience,
}
  claim draft.have_distinct_ids(@cases)
  claim every piece in @load.pieces { @cases.has(piece.case) }
  claim every strap in @straps { @straps.count(other => other == strap) == 1 }

// A case that can't stand where the draft has it goes back to the dock. None is ever lost.
pub fn Plan.of(entered: Draft) -> Plan {
  claim result.cases == entered.cases and result.load.truck == entered.truck

  var kept = List<Strap>()
  for strap in entered.straps {
    is_on_the_wall = strap.anchor(entered.truck) <= entered.truck.length
    if is_on_the_wall and not kept.has(strap) { kept.push(strap) }
  }

  Plan {
    title: entered.title,
    cases: entered.cases,
    load: Load.salvaged(entered.truck, entered.pieces()),
    straps: kept.sorted_by(strap => (strap.slot, strap.rail.height)),
    patience: entered.patience,
  }
}

pub fn Plan.to_draft(self) -> Draft {
  var entered = Draft {
    title: @title,
    truck: @load.truck,
    cases: @cases,
    straps: @straps,
    patience: @patience,
  }

  entered.arrange(@load.pieces)
  entered
}

pub fn Plan.repacked(self, load: Load, used: [Strap]) -> Plan {
  var entered = Draft { ..@to_draft(), straps: used }
  entered.arrange(load.pieces)
  Plan.of(entered)
}

pub fn Plan.case(self, id: Int) -> read Case? { @cases.first_where(case => case.id == id) }

// The cases that aren't aboard.
pub fn Plan.dock(self) -> List<Case> {
  @cases.filter(case => not @load.pieces.any(piece => piece.case.id == case.id))
}

pub fn Plan.runs(self) -> List<Run> { straps.runs(@load, @straps) }
