// A box truck. Lengths are in centimeters and weights in kilograms.
import ./block { Block, Span }

pub type BoxLength = Int where 200 <= it <= 1700, "must be 200 to 1,700 cm"
pub type BoxSide = Int where 170 <= it <= 350, "must be 170 to 350 cm"
pub type SlotSpacing = Int where 10 <= it <= 120, "must be 10 to 120 cm"
pub type CabReach = Int where 0 <= it <= 300, "must be 0 to 300 cm"
pub type Wheelbase = Int where 200 <= it <= 1500, "must be 200 to 1,500 cm"
pub type TruckWeight = Int where 1 <= it <= 60_000, "must be 1 to 60,000 kg"

// `empty` is what the axle carries with nothing in the box.
pub data Axle { empty: TruckWeight, limit: TruckWeight }

// The first three sizes are the inside of the box. The front axle is `cab_reach` ahead of its nose.
pub data Truck {
  name: Text,
  length: BoxLength,
  width: BoxSide,
  height: BoxSide,
  slot_spacing: SlotSpacing,
  cab_reach: CabReach,
  wheelbase: Wheelbase,
  front: Axle,
  rear: Axle,
  gross_limit: TruckWeight,
}

pub fn Truck.inside(self) -> Block {
  Block {
    along: Span { from: 0, to: @length },
    across: Span { from: 0, to: @width },
    up: Span { from: 0, to: @height },
  }
}

pub const van = Truck {
  name: "3.5 t Luton van",
  length: 410,
  width: 204,
  height: 215,
  slot_spacing: 30,
  cab_reach: 150,
  wheelbase: 395,
  front: Axle { empty: 1400, limit: 1850 },
  rear: Axle { empty: 1000, limit: 2300 },
  gross_limit: 3500,
}

pub const box_truck = Truck {
  name: "7.5 t box truck",
  length: 610,
  width: 244,
  height: 230,
  slot_spacing: 30,
  cab_reach: 70,
  wheelbase: 450,
  front: Axle { empty: 2350, limit: 3400 },
  rear: Axle { empty: 1850, limit: 5000 },
  gross_limit: 7500,
}

pub const rigid = Truck {
  name: "18 t rigid",
  length: 850,
  width: 244,
  height: 260,
  slot_spacing: 30,
  cab_reach: 80,
  wheelbase: 600,
  front: Axle { empty: 4900, limit: 7100 },
  rear: Axle { empty: 3700, limit: 11_500 },
  gross_limit: 18_000,
}

pub const presets: List<Truck> = [van, box_truck, rigid]
