// The plan that a first visit opens with. It's nearly finished: three cases are still on the dock,
// the last row isn't strapped, and the mic box went in too early.
import ./cases { Case, Centimeters, Department, Kilograms, Stance, Tipping }
import ./draft { Draft, Placement, Position }
import ./straps { Rail, Slot, Strap }
import ./truck

// In the order that the hall needs them.
table Gear | label: Str | department: Department | size: (Centimeters, Centimeters, Centimeters)
    | weight: Kilograms | tipping: Tipping {
  motors_1   | "Motors 1"      | :rigging    | (80, 60, 60)   | 140 | :upright
  motors_2   | "Motors 2"      | :rigging    | (80, 60, 60)   | 140 | :upright
  steel      | "Rigging steel" | :rigging    | (80, 60, 50)   | 110 | :either
  feeder     | "Feeder cable"  | :power      | (120, 60, 60)  | 190 | :side
  distro     | "Power distro"  | :power      | (120, 60, 100) | 130 | :upright
  looms      | "Lamp looms"    | :lights     | (120, 60, 50)  | 70  | :either
  movers_1   | "Movers 1"      | :lights     | (120, 60, 80)  | 115 | :upright
  movers_2   | "Movers 2"      | :lights     | (120, 60, 80)  | 115 | :upright
  dimmers    | "Dimmer rack"   | :lights     | (80, 60, 110)  | 120 | :upright
  amps_1     | "Amp rack 1"    | :audio      | (80, 60, 110)  | 125 | :upright
  amps_2     | "Amp rack 2"    | :audio      | (80, 60, 110)  | 125 | :upright
  mics       | "Mic box"       | :audio      | (80, 60, 45)   | 35  | :either
  tops_1     | "Tops 1"        | :audio      | (80, 60, 70)   | 65  | :side
  tops_2     | "Tops 2"        | :audio      | (80, 60, 70)   | 65  | :side
  sub_1      | "Sub 1"         | :audio      | (80, 60, 70)   | 90  | :either
  sub_2      | "Sub 2"         | :audio      | (80, 60, 70)   | 90  | :either
  sub_3      | "Sub 3"         | :audio      | (80, 60, 70)   | 90  | :either
  sub_4      | "Sub 4"         | :audio      | (80, 60, 70)   | 90  | :either
  house_desk | "FOH desk"      | :audio      | (120, 60, 115) | 120 | :upright
  stage_desk | "Monitor desk"  | :audio      | (120, 60, 115) | 105 | :upright
  drums      | "Drums"         | :backline   | (80, 60, 120)  | 85  | :side
  bass       | "Bass rig"      | :backline   | (80, 60, 120)  | 95  | :side
  guitars    | "Guitar vault"  | :backline   | (80, 60, 120)  | 70  | :upright
  keys       | "Keys"          | :backline   | (80, 60, 120)  | 60  | :either
  wardrobe   | "Wardrobe"      | :production | (120, 60, 170) | 75  | :upright
  office     | "Tour office"   | :production | (120, 60, 70)  | 45  | :either
  merch      | "Merch"         | :production | (120, 60, 100) | 80  | :either
}

pub fn tour() -> Draft {
  Draft {
    title: "The Paper Moons, Leeds to Glasgow",
    truck: truck.box_truck,
    cases: Gear.all.map(gear => gear.case()),
    placements: [
      across(:wardrobe, 0, 120), across(:merch, 0, 0), across(:office, 0, 0, 100),
      along(:drums, 60, 0), along(:bass, 60, 60), along(:guitars, 60, 120), along(:keys, 60, 180),
      across(:house_desk, 140, 0), across(:stage_desk, 140, 120),
      along(:sub_1, 200, 0), along(:sub_2, 200, 60), along(:sub_3, 200, 120),
      along(:sub_4, 200, 180),
      along(:tops_1, 200, 0, 70), along(:tops_2, 200, 180, 70), along(:mics, 60, 0, 120),
      across(:amps_1, 280, 0), across(:amps_2, 280, 80), across(:dimmers, 280, 160),
      across(:movers_1, 340, 0), across(:movers_2, 340, 120), across(:looms, 340, 0, 80),
      across(:feeder, 400, 0), across(:distro, 400, 120),
    ],
    straps: [strap(4, :high), strap(8, :middle), strap(12, :low), strap(12, :middle)],
  }
}

fn Gear.id(self) -> Int { Int(self) + 1 }

fn Gear.case(self) -> Case {
  (length, width, height) = @size
  Case {
    id: @id(),
    name: @label,
    department: @department,
    length,
    width,
    height,
    weight: @weight,
    tipping: @tipping,
    stays_on_floor: @weight >= 120,
    bears_nothing: self is :house_desk | :stage_desk,
  }
}

fn along(gear: Gear, x: Position, y: Position, z: Position = 0) -> Placement {
  Placement { case_id: gear.id(), stance: Stance {}, x, y, z }
}

fn across(gear: Gear, x: Position, y: Position, z: Position = 0) -> Placement {
  Placement { ..along(gear, x, y, z), stance: Stance { is_turned: true } }
}

fn strap(slot: Slot, rail: Rail) -> Strap { Strap { slot, rail } }
