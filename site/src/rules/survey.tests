import ./fixtures { crate, drafted, put }
import ./sample

test "the sample has the faults that it means to have" {
  survey = Survey.of(Plan.of(sample.tour()))
  expect survey.dock.map(case => case.name) == ["Motors 1", "Motors 2", "Rigging steel"]
  expect survey.loose.map(it => (it.piece.case.name, it.ways))
    == [("Feeder cable", [:door]), ("Power distro", [:door])]
  expect survey.buried.map(it => it.case.name) == ["Mic box"]
  expect survey.warnings == [] and survey.fouled == []
}

test "a truck is roadworthy only with everything aboard, secured and within its limits" {
  strap = Strap { slot: 1, rail: :low }
  strapped = drafted([put(crate(1), 0, 0)], straps: [strap])
  expect Survey.of(Plan.of(strapped)).is_roadworthy()

  heavy = drafted([put(Case { ..crate(1), weight: 2000 }, 0, 0)], straps: [strap])
  unfinished = drafted([put(crate(1), 0, 0)], on_dock: [crate(2)], straps: [strap])
  fouled =
    drafted([put(crate(1, length: 160), 0, 0)], straps: [strap, Strap { slot: 5, rail: :low }])
  for draft in [drafted([put(crate(1), 0, 0)]), heavy, unfinished, fouled] {
    expect not Survey.of(Plan.of(draft)).is_roadworthy()
  }
}
