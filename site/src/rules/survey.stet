// Everything that the page reports about a plan.
import ./axles
import ./balance
import ./block { Block }
import ./braces { Brace, Idle, Strut }
import ./burial { Burial }
import ./cases { Case }
import ./load { Load }
import ./piece { Piece }
import ./plan { Plan }
import ./securing
import ./straps { Run, Strap }
import ./ways { Way }
import ./words

// Nothing stops the piece in its `ways`, and it's stopped too late in those of its `overruns`.
pub data Loose { piece: Piece, ways: List<Way>, overruns: List<Overrun>, could_topple: Bool }
pub data Overrun { way: Way, distance: Int }

// Whether all that's wrong is that the piece leans or stands on another that's loose.
pub fn Loose.is_dependent(self) -> Bool {
  @ways.is_empty() and @overruns.is_empty() and not @could_topple
}

// A strap is `fouled` if it can't get across the truck. Each brace is among the `struts` or is
// `idle`.
pub data Survey {
  dock: List<Case>,
  loose: List<Loose>,
  buried: List<Burial>,
  runs: List<Run>,
  fouled: List<Strap>,
  struts: List<Strut>,
  idle: List<Idle>,
  weights: axles.Weights,
  warnings: List<axles.Warning>,
}

pub fn Survey.of(plan: Plan) -> Survey {
  spec secured = securing.secured(plan.load, plan.runs(), plan.struts())

  // A case is reported as loose just when it isn't secured.
  claim every piece in plan.load.pieces {
    secured.has(piece) != (any loose in result.loose { loose.piece == piece })
  }

  claim every loose in result.loose {
    plan.load.pieces.has(loose.piece) and is_explained(plan.load, plan.runs(), plan.struts(), loose)
  }

  claim every case: Case {
    result.dock.has(case)
      == (plan.cases.has(case) and every piece in plan.load.pieces { piece.case.id != case.id })
  }

  claim every strap: Strap {
    result.fouled.has(strap) == (plan.straps.has(strap) and words.is_fouled(strap, plan.load))
  }

  claim every brace: Brace {
    (any it in result.idle { it.brace() == brace })
      == (plan.braces.has(brace) and any piece in plan.load.pieces {
        piece.case.id == brace.case_id
          and braces.is_idle(plan.load, plan.runs(), piece.block, brace.side, plan.longest_brace)
      })
  }

  claim every it in result.idle { plan.load.pieces.has(it.piece) }
  claim result.buried == burial.buried(plan.load, plan.cases, plan.patience)
  claim result.runs == plan.runs() and result.struts == plan.struts()
  claim result.weights == axles.weigh(plan.load)
  claim result.warnings == axles.warnings(plan.load.truck, result.weights)

  // A truck is called ready just when every case is aboard and secured, no strap is fouled, no
  // weight limit is passed, and the front axle has its fifth.
  claim result.is_roadworthy()
    == ((every case in plan.cases {
      any piece in secured { piece.case.id == case.id }
    })
      and (every strap in plan.straps { not words.is_fouled(strap, plan.load) })
      and words.is_within_limits(plan.load.truck, result.weights.front, result.weights.rear))

  runs = plan.runs()
  measured = braces.each_measured(plan.load, runs, plan.braces, plan.longest_brace)
  struts = measured.filter_map(it => it.as_strut())
  held = securing.secured(plan.load, runs, struts)
  weights = axles.weigh(plan.load)

  // No two pieces share an id, so if every case is secured, none is loose or on the dock.
  prove if every case in plan.cases {
    any piece in held { piece.case.id == case.id }
  } {
    plan.load.pieces.all(piece => held.has(piece)) and plan.dock().is_empty()
  }

  prove if plan.load.pieces.all(piece => held.has(piece)) and plan.dock().is_empty() {
    every case in plan.cases {
      any piece in held { piece.case.id == case.id }
    }
  }

  fouled = plan.straps.filter(strap => strap.run(plan.load) is none)
  prove fouled.is_empty() == every strap in plan.straps { not words.is_fouled(strap, plan.load) }
  loose = explained(plan.load, runs, struts, plan.load.pieces.filter(piece => not held.has(piece)))
  prove loose.is_empty() == plan.load.pieces.all(piece => held.has(piece))

  Survey {
    dock: plan.dock(),
    loose,
    buried: burial.buried(plan.load, plan.cases, plan.patience),
    runs,
    fouled,
    struts,
    idle: measured.filter_map(it => it.as_idle()),
    weights,
    warnings: axles.warnings(plan.load.truck, weights),
  }
}

// It's given with just the ways in which nothing stops it, and just the plays of more than 15 cm,
// which are measured through loose cases too. It's marked just when it could topple.
spec fn is_explained(load: Load, runs: [Run], struts: [Strut], loose: Loose) -> Bool {
  (truck, pieces, block) = (load.truck, load.pieces, loose.piece.block)
  (every way: Way {
    loose.ways.has(way) == not words.is_stopped(truck, runs, struts, pieces, block, way)
  })
    and (every it: Overrun {
      loose.overruns.has(it)
        == (it.distance > 15
          and words.is_play(truck, runs, struts, pieces, block, it.way, it.distance))
    })
    and loose.could_topple == words.could_topple(pieces, block)
}

fn explained(load: Load, runs: [Run], struts: [Strut], unsecured: [Piece]) -> List<Loose> {
  proved require every strut in struts { words.is_in_the_load(strut, load) }
  proved require every piece in unsecured { load.pieces.has(piece) }
  claim result.size == unsecured.size
  claim every at, loose in result {
    loose.piece == unsecured[at] and is_explained(load, runs, struts, loose)
  }

  if unsecured.is_empty() { return [] }
  measured = Way.all.map(way => securing.plays(load.truck, runs, struts, load.pieces, way))
  prove every way: Way {
    every piece in load.pieces {
      words.is_play(
        load.truck,
        runs,
        struts,
        load.pieces,
        piece.block,
        way,
        measured[Int(way)].get(piece.block),
      )
    }
  }

  unsecured.map(piece => Loose {
    piece,
    ways: securing.open_ways(load, runs, struts, piece.block),
    overruns: overruns(measured, piece.block),
    could_topple: balance.could_topple(load.pieces, piece.block),
  })
}

// `measured` has the plays in each way.
fn overruns(measured: [Map<Block, Int>], block: Block) -> List<Overrun> {
  proved require measured.size == Way.all.size
  claim every overrun: Overrun {
    result.has(overrun)
      == (overrun.distance > 15 and measured[Int(overrun.way)].get(block) == overrun.distance)
  }

  Way.all.filter_map(way => {
    distance = try measured[Int(way)].get(block)
    if distance > securing.most_play { Overrun { way, distance } } else { none }
  })
}

pub fn Survey.looseness(self, id: Int) -> read Loose? {
  @loose.first_where(it => it.piece.id() == id)
}

pub fn Survey.burial(self, id: Int) -> read Burial? { @buried.first_where(it => it.case.id == id) }

// Neither a buried case nor an idle brace keeps the truck from leaving.
pub fn Survey.is_roadworthy(self) -> Bool {
  @dock.is_empty() and @loose.is_empty() and @fouled.is_empty() and @warnings.is_empty()
}
