// Splits a load into layers, so that a printed map can show every case.
import ../rules/load { Load }
import ../rules/piece { Piece }

// The floor comes first. Each piece is in the tier above the highest one that's under it.
pub fn tiers(load: Load) -> List<List<Piece>> {
  var found = List<List<Piece>>()
  for piece in load.pieces.sorted_by(it => it.block.up.from) {
    under = found.find_last_where(tier => tier.any(it => it.block.shares_floor_with(piece.block)))
    level = under.map(at => at + 1) else 0
    if level == found.size { found.push([]) }
    found[level].push(piece)
  }

  found
}
