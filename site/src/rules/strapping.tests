import ./fixtures { Drop, crate, heap, loaded, put }
import ./securing

test "full rows need only one strap, wrapped round the last" {
  rows = List.filled_by(8, at => put(crate(at), at / 4 * 60, at % 4 * 60))
  expect enough_for(loaded(rows)) == [Strap { slot: 3, rail: :low }]
}

test "a case in the middle of the floor is strapped at both ends" {
  expect enough_for(loaded([put(crate(1), 300, 0)])).map(strap => strap.slot) == [10, 11]
}

test "the straps chosen secure as much as all the straps there are, and each is needed" (
  drops: List<Drop>,
) {
  load = heap(drops)
  every_strap =
    straps.slots(load.truck).flat_map(slot => Rail.all.map(rail => Strap { slot, rail }))
  most = securing.secured(load, straps.runs(load, every_strap))
  chosen = straps.runs(load, enough_for(load))
  expect securing.secured(load, chosen) == most
  for run in chosen {
    expect securing.secured(load, chosen.filter(it => it != run)) != most
  }
}
