// A road case, and the ways in which it may stand.

pub type Centimeters = Int where 10 <= it <= 2000, "must be 10 to 2,000 cm"
pub type Kilograms = Int where 1 <= it <= 5000, "must be 1 to 5,000 kg"

pub table Department | label: Str {
  rigging            | "Rigging"
  power              | "Power"
  lights             | "Lights"
  audio              | "Audio"
  backline           | "Backline"
  production         | "Production"
}

pub table Pose | label: Str {
  wheels       | "on its wheels"
  side         | "on its side"
  end          | "on its end"
}

pub table Tipping | label: Str {
  upright         | "Upright only"
  side            | "May tip on its side"
  end             | "May tip on its end"
  either          | "May tip on its side or end"
}

pub table allows(tipping: Tipping, pose: Pose) -> Bool {
  _                | :wheels => true
  :side or :either | :side   => true
  :end or :either  | :end    => true
  _                | _       => false
}

// The sizes are those of a case on its wheels, and the height includes the wheels.
pub data Case {
  key id: Int,
  name: Text,
  department: Department,
  length: Centimeters,
  width: Centimeters,
  height: Centimeters,
  weight: Kilograms,
  tipping: Tipping = :upright,
  stays_on_floor: Bool = false,
  bears_nothing: Bool = false,
}

// A case that's turned has made a quarter turn on the spot, after any tipping.
pub data Stance { pose: Pose = :wheels, is_turned: Bool = false }

pub data Extent { along: Centimeters, across: Centimeters, up: Centimeters }

pub fn Case.extent(self, stance: Stance) -> Extent {
  claim result.along * result.across * result.up == @length * @width * @height
  claim if stance.pose == :wheels { result.up == @height }
  claim if stance.pose == :side { result.up == @width }
  claim if stance.pose == :end { result.up == @length }

  unturned = match stance.pose {
    :wheels => Extent { along: @length, across: @width, up: @height }
    :side => Extent { along: @length, across: @height, up: @width }
    :end => Extent { along: @height, across: @width, up: @length }
  }

  if not stance.is_turned { return unturned }
  Extent { along: unturned.across, across: unturned.along, up: unturned.up }
}

pub fn Case.poses(self) -> List<Pose> { Pose.all.filter(pose => allows(@tipping, pose)) }

// Every way that the case may stand, beginning with those on its wheels.
pub fn Case.stances(self) -> List<Stance> {
  @poses().flat_map(pose => [Stance { pose }, Stance { pose, is_turned: true }])
}
