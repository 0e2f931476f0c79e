import ./fixtures { Drop, Parked, crate, heap, loaded, put, uneven_rows }
import ./securing

test "full rows need only one strap, wrapped round the last" {
  rows = List.filled_by(8, at => put(crate(at), at / 4 * 60, at % 4 * 60))
  expect enough_for(loaded(rows)) == [Strap { slot: 3, rail: :low }]
}

test "a case in the middle of the floor is strapped at both ends" {
  expect enough_for(loaded([put(crate(1), 300, 0)])).map(strap => strap.slot) == [10, 11]
}

test "a strap is led from an earlier slot, if the last wouldn't grip a short case" {
  row = [put(crate(1, length: 62), 0, 0), put(crate(2, length: 58), 0, 100)]
  expect enough_for(loaded(row)) == [Strap { slot: 1, rail: :low }]
}

test "the straps chosen secure as much as all the straps there are, and each is needed" (
  drops: List<Drop>,
  queue: List<Parked>,
) {
  load = each(heap(drops), uneven_rows(queue))
  every_strap =
    straps.slots(load.truck).flat_map(slot => Rail.all.map(rail => Strap { slot, rail }))
  most = securing.secured(load, straps.runs(load, every_strap), [])
  chosen = straps.runs(load, enough_for(load))
  expect securing.secured(load, chosen, []) == most
  for run in chosen {
    expect securing.secured(load, chosen.filter(it => it != run), []) != most
  }
}

type NearSlot = Int where 1 <= it <= 12

test "straps are added to those that were placed only as they're needed" (
  queue: List<Parked>,
  places: List<(NearSlot, Rail)>,
) {
  load = uneven_rows(queue)
  placed = places.map(((slot, rail)) => Strap { slot, rail })
  most = securing.secured(load, straps.runs(load, enough_for(load)), [])
  chosen = straps.runs(load, enough_for(load, placed: placed))
  expect securing.secured(load, chosen, []) == most
  for run in chosen.filter(it => not placed.has(it.strap)) {
    expect securing.secured(load, chosen.filter(it => it != run), []) != most
  }
}
