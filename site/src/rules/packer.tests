import ./cases { Centimeters, Tipping }
import ./draft { Draft }
import ./fixtures { crate, drafted }
import ./sample

fn packed(entered: Draft) -> Plan {
  plan = Plan.of(entered)
  finish(plan, styles(entered.truck).map(style => attempt(plan, style)))
}

test "the sample is packed with nothing loose, buried or overloaded" {
  survey = Survey.of(packed(sample.tour()))
  expect survey.is_roadworthy() and survey.buried == []
}

test "cases are stacked when the floor won't hold them all" {
  cases = List.filled_by(30, id => Case { ..crate(id, length: 120), weight: 50 })
  expect Survey.of(packed(drafted([], on_dock: cases))).is_roadworthy()
}

test "a case that can't fit stays on the dock, and the rest are packed" {
  survey = Survey.of(packed(drafted([], on_dock: [crate(1), crate(2, height: 300), crate(3)])))
  expect survey.dock.map(case => case.id) == [2] and survey.loose == []
}

test "short cases aren't all put in one lane, where their gaps would add up" {
  cases = List.filled_by(14, id => crate(id, 62 + id % 2 * 5, 120, 140))
  expect Survey.of(packed(drafted([], on_dock: cases))).is_roadworthy()
}

type Side = Int where 10 <= it <= 150

test "up to eight cases of any sizes all get aboard" (sizes: List<(Side, Side, Side, Tipping)>) {
  cases = List.filled_by(min(sizes.size, 8), id => {
    (length, width, height, tipping) = sizes[id]
    Case { ..crate(id, length, width, height), tipping }
  })

  plan = Plan.of(Draft { truck: Truck { ..truck.rigid, length: 1300 }, cases })
  style = Style { lookahead: 6, ceiling: 150, strictness: 4 }
  expect finish(plan, [attempt(plan, style)]).dock() == []
}
