import ./draft { Draft }
import ./fixtures { amps_and_subs, brace, crate, drafted, low, middle, put }
import ./sample
import ./truck

test "the sample has the faults that it means to have" {
  survey = Survey.of(Plan.of(sample.tour()))
  expect survey.dock.map(case => case.name) == ["Motors 1", "Motors 2", "Rigging steel"]
  expect survey.loose.map(it => (it.piece.case.name, it.ways))
    == [("Feeder cable", [:door]), ("Power distro", [:door])]
  expect survey.buried.map(it => it.case.name) == ["Mic box"]
  expect survey.warnings == [] and survey.fouled == []
}

test "a truck is roadworthy only with everything aboard, secured and within its limits" {
  strap = low(1)
  strapped = drafted([put(crate(1), 0, 0)], straps: [strap])
  expect Survey.of(Plan.of(strapped)).is_roadworthy()

  heavy = drafted([put(Case { ..crate(1), weight: 2000 }, 0, 0)], straps: [strap])
  unfinished = drafted([put(crate(1), 0, 0)], on_dock: [crate(2)], straps: [strap])
  fouled = drafted([put(crate(1, length: 160), 0, 0)], straps: [strap, low(5)])
  for draft in [drafted([put(crate(1), 0, 0)]), heavy, unfinished, fouled] {
    expect not Survey.of(Plan.of(draft)).is_roadworthy()
  }
}

test "a light front axle is enough to keep a truck from being ready" {
  // The case's middle is over the rear axle, so the front one has only its own 500 kg.
  light = truck.Truck { ..truck.box_truck, front: truck.Axle { empty: 500, limit: 3400 } }
  straps = [low(11), low(12)]
  for (weight, is_ready) in [(150, true), (151, false)] {
    entered = drafted([put(Case { ..crate(1, length: 100), weight }, 330, 0)], straps: straps)
    expect Survey.of(Plan.of(Draft { ..entered, truck: light })).is_roadworthy() == is_ready
  }
}

test "an idle brace is reported, and doesn't keep a truck from being ready" {
  braces = [brace(1, :door), brace(2, :nose)]
  survey = Survey.of(Plan.of(amps_and_subs(90, [middle(2), middle(5)], braces)))
  expect survey.idle.map(it => it.brace()) == braces[..1]
  expect survey.struts.map(it => it.brace()) == braces[1..]
  expect survey.is_roadworthy()
}
