import ../rules/fixtures { Drop, crate, heap, ids, loaded, put }

test "a stack of three is on three maps" {
  load = loaded([
    put(crate(1), 0, 0), put(crate(2), 0, 0, 60), put(crate(3), 0, 0, 120), put(crate(4), 60, 0),
  ])
  expect tiers(load).map(tier => ids(tier)) == [[1, 4], [2], [3]]
}

test "each case is on one map, where no other hides it" (drops: List<Drop>) {
  load = heap(drops)
  found = tiers(load)
  expect found.flat_map(tier => ids(tier)).sorted() == ids(load.pieces).sorted()
  for level, tier in found {
    for piece in tier {
      expect tier.count(other => other.block.shares_floor_with(piece.block)) == 1
      expect (level == 0) == (piece.block.up.from == 0)
    }
  }
}
