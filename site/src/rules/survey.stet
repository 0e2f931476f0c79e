// Everything that the page reports about a plan.
import ./axles
import ./burial { Burial }
import ./cases { Case }
import ./piece { Piece }
import ./plan { Plan }
import ./securing { Way }
import ./straps { Run, Strap }

// With no `ways`, the piece is boxed in, but it leans or stands on another that's loose.
pub data Loose { piece: Piece, ways: List<Way> }

// A strap is `fouled` if it can't get across the truck.
pub data Survey {
  dock: List<Case>,
  loose: List<Loose>,
  buried: List<Burial>,
  runs: List<Run>,
  fouled: List<Strap>,
  weights: axles.Weights,
  warnings: List<axles.Warning>,
}

pub fn Survey.of(plan: Plan) -> Survey {
  spec secured = securing.secured(plan.load, plan.runs())

  // A case is reported as loose just when it isn't secured.
  claim every piece in plan.load.pieces {
    secured.has(piece) != (any loose in result.loose { loose.piece == piece })
  }

  // A truck is never called ready with a case left behind, a case loose or an axle overloaded.
  claim if result.is_roadworthy() {
    every case in plan.cases {
      any piece in secured { piece.case.id == case.id }
    }
  }

  claim result.weights == axles.weigh(plan.load)
  claim if result.is_roadworthy() {
    result.weights.front <= plan.load.truck.front.limit
      and result.weights.rear <= plan.load.truck.rear.limit
      and result.weights.gross() <= plan.load.truck.gross_limit
  }

  runs = plan.runs()
  held = securing.secured(plan.load, runs)
  weights = axles.weigh(plan.load)
  Survey {
    dock: plan.dock(),
    loose: plan.load.pieces.filter(piece => not held.has(piece)).map(piece => {
      Loose { piece, ways: securing.open_ways(plan.load, runs, piece.block) }
    }),
    buried: burial.buried(plan.load, plan.cases, plan.patience),
    runs,
    fouled: plan.straps.filter(strap => strap.run(plan.load) is none),
    weights,
    warnings: axles.warnings(plan.load.truck, weights),
  }
}

pub fn Survey.looseness(self, id: Int) -> read Loose? {
  @loose.first_where(it => it.piece.id() == id)
}

pub fn Survey.burial(self, id: Int) -> read Burial? { @buried.first_where(it => it.case.id == id) }

// A buried case slows the next load-in, but doesn't keep the truck from leaving.
pub fn Survey.is_roadworthy(self) -> Bool {
  @dock.is_empty() and @loose.is_empty() and @fouled.is_empty() and @warnings.is_empty()
}
