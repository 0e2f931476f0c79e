import json
import ./fixtures { crate, drafted }
import ./plan { Plan }

fn three_cases() -> Draft { drafted([], on_dock: [crate(1), crate(2), crate(3)]) }

test "a new case gets an id of its own, and a draft whose cases share one can't be read" {
  var entered = three_cases()
  expect entered.add(crate(1)) == 4
  expect json.try_decode<Draft>(json.encode(entered).replace(`"id":4`, `"id":1`)) is none
}

test "a case can be added to a pack whatever ids its file gave" {
  id = each(Int.max_value(), Int.min_value(), 0)
  var entered = drafted([], on_dock: [crate(1), crate(id)])
  _ = entered.add(crate(1))
  expect Plan.of(entered).dock().size == 3
}

fn needed_in_order(id: Int, next_id: Int?) -> List<Int> {
  var entered = three_cases()
  entered.need_before(id, next_id)
  entered.cases.map(case => case.id)
}

test needed_in_order {
  3, 1    => [3, 1, 2]
  1, 3    => [2, 1, 3]
  1, none => [2, 3, 1]
  9, 1    => [1, 2, 3]
}
