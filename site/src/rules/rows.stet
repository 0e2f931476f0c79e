// Builds one row of cases from wall to wall, for the packer. A row's cases all have about the same
// depth, and their backs are in line, so that one strap grips a whole tier.
import ./balance
import ./block { Block }
import ./cases { Case }
import ./load
import ./piece { Corner, Piece }
import ./securing { most_play }
import ./straps { Rail, slack }
import ./truck { Truck }

// The space for a row. It begins at `x`, and isn't stacked above `ceiling`. `ahead` has each block
// of the last row, and how far it can run forward.
pub data Bay { truck: Truck, x: Int, depth: Int, ceiling: Int, ahead: Map<Block, Int> }

// Goes on to the space behind a row that has been built here.
pub fn Bay.pass(edit self, row: [Piece]) {
  @x = row.map(piece => piece.block.along.to).max() else panic("a row is never empty")
  @ahead = Map.of(row, piece => {
    (piece.block, @play(piece.block) else panic("a row has only cases that can be secured"))
  })
}

// Takes the cases in order, first for the floor and then for the top.
pub fn Bay.filled(self, cases: [Case]) -> List<Piece> {
  var row = @spread(@floor_tier(cases)).filter(piece => @can_secure(piece.block))
  for case in cases {
    if row.any(piece => piece.id() == case.id) { continue }
    row.push(@stacked(case, row) else continue)
  }

  // If none of its cases has the full depth, the row can close up.
  gap = row.map(piece => piece.corner().x - @x).min() else return []
  row.map(piece => piece.moved_to(Corner { ..piece.corner(), x: piece.corner().x - gap }))
}

fn Bay.floor_tier(self, cases: [Case]) -> List<Piece> {
  var tier = List<Piece>(), y = 0
  for case in cases {
    piece = @standing(case, y, 0).first_where(
      it => load.could_join(@truck, it, [])
        and not (@play(it.block) is some(play) and play > most_play)
    ) else continue
    y = piece.block.across.to
    tier.push(piece)
  }

  tier
}

// Shares out a wide gap, so that the next row has something to lean on all the way across.
fn Bay.spread(self, tier: [Piece]) -> List<Piece> {
  spare = @truck.width - tier.sum(piece => piece.block.across.size())
  List.filled_by(tier.size, at => {
    shift = if spare <= 2 * slack { spare / 2 } else { spare * (at + 1) / (tier.size + 1) }
    tier[at].moved_to(Corner { ..tier[at].corner(), y: tier[at].corner().y + shift })
  })
}

// Nothing is put on a case that's lighter than itself.
fn Bay.stacked(self, case: Case, row: [Piece]) -> Piece? {
  for base in row.filter(it => it.case.weight >= case.weight).sorted_by(it => it.block.up.to) {
    for piece in @standing(case, base.corner().y, base.block.up.to) {
      if piece.block.up.to > @ceiling or not @can_secure(piece.block) { continue }
      if load.could_join(@truck, piece, row) and not balance.could_topple(row, piece.block) {
        return piece
      }
    }
  }

  none
}

// The ways that the case can stand here and have about the row's depth. Any gap is at its front.
fn Bay.standing(self, case: Case, y: Int, z: Int) -> List<Piece> {
  case.stances().filter_map(stance => {
    gap = @depth - case.extent(stance).along
    if 0 <= gap <= slack { Piece.at(case, stance, Corner { x: @x + gap, y, z }) } else { none }
  })
}

// It needs something ahead of it, and a rail at its height for the strap behind it.
fn Bay.can_secure(self, block: Block) -> Bool {
  Rail.all.any(rail => block.up.surrounds(rail.height))
    and @play(block) is some(play)
    and play <= most_play
}

fn Bay.play(self, block: Block) -> Int? {
  securing.least_play(@truck, [], [], @ahead, block, :nose)
}
