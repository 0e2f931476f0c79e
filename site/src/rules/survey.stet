// Everything that the page reports about a plan.
import ./axles
import ./burial { Burial }
import ./cases { Case }
import ./piece { Piece }
import ./plan { Plan }
import ./securing { Way }
import ./straps { Run, Strap }
import ./words

// With no `ways`, the piece is boxed in, but it leans or stands on another that's loose.
pub data Loose { piece: Piece, ways: List<Way> }

// A strap is `fouled` if it can't get across the truck.
pub data Survey {
  dock: List<Case>,
  loose: List<Loose>,
  buried: List<Burial>,
  runs: List<Run>,
  fouled: List<Strap>,
  weights: axles.Weights,
  warnings: List<axles.Warning>,
}

pub fn Survey.of(plan: Plan) -> Survey {
  spec secured = securing.secured(plan.load, plan.runs())

  // A case is reported as loose just when it isn't secured.
  claim every piece in plan.load.pieces {
    secured.has(piece) != (any loose in result.loose { loose.piece == piece })
  }

  claim every loose in result.loose {
    plan.load.pieces.has(loose.piece) and every way: Way {
      loose.ways.has(way) == not words.is_stopped(
        plan.load.truck,
        plan.runs(),
        plan.load.pieces,
        loose.piece.block,
        way,
      )
    }
  }

  claim every case: Case {
    result.dock.has(case)
      == (plan.cases.has(case) and every piece in plan.load.pieces { piece.case.id != case.id })
  }

  claim every strap: Strap {
    result.fouled.has(strap) == (plan.straps.has(strap) and words.is_fouled(strap, plan.load))
  }

  claim result.buried == burial.buried(plan.load, plan.cases, plan.patience)
  claim result.runs == plan.runs()
  claim result.weights == axles.weigh(plan.load)
  claim result.warnings == axles.warnings(plan.load.truck, result.weights)

  // A truck is called ready just when every case is aboard and secured, no strap is fouled, no
  // weight limit is passed, and the front axle has its fifth.
  claim result.is_roadworthy()
    == ((every case in plan.cases {
      any piece in secured { piece.case.id == case.id }
    })
      and (every strap in plan.straps { not words.is_fouled(strap, plan.load) })
      and words.is_within_limits(plan.load.truck, result.weights.front, result.weights.rear))

  runs = plan.runs()
  held = securing.secured(plan.load, runs)
  weights = axles.weigh(plan.load)

  // No two pieces share an id, so if every case is secured, none is loose or on the dock.
  prove if every case in plan.cases {
    any piece in held { piece.case.id == case.id }
  } {
    plan.load.pieces.all(piece => held.has(piece)) and plan.dock().is_empty()
  }

  Survey {
    dock: plan.dock(),
    loose: plan.load.pieces.filter(piece => not held.has(piece)).map(piece => {
      Loose { piece, ways: securing.open_ways(plan.load, runs, piece.block) }
    }),
    buried: burial.buried(plan.load, plan.cases, plan.patience),
    runs,
    fouled: plan.straps.filter(strap => strap.run(plan.load) is none),
    weights,
    warnings: axles.warnings(plan.load.truck, weights),
  }
}

pub fn Survey.looseness(self, id: Int) -> read Loose? {
  @loose.first_where(it => it.piece.id() == id)
}

pub fn Survey.burial(self, id: Int) -> read Burial? { @buried.first_where(it => it.case.id == id) }

// A buried case slows the next load-in, but doesn't keep the truck from leaving.
pub fn Survey.is_roadworthy(self) -> Bool {
  @dock.is_empty() and @loose.is_empty() and @fouled.is_empty() and @warnings.is_empty()
}
