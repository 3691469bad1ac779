// The town's rule: how far a building has to be from each kind of line.
import json { Json }

pub table Kind | title: Str {
  front        | "Front"
  side         | "Side"
  rear         | "Rear"
}

pub Kind is Json

pub type Feet = Decimal(2)
pub type RequiredFeet = Feet where 0.01 <= it <= 1000.00, "Enter from 0.01 to 1,000 feet."

pub data Distances { front: RequiredFeet, side: RequiredFeet, rear: RequiredFeet }
pub Distances is Json

pub fn all_round(feet: RequiredFeet) -> Distances {
  Distances { front: feet, side: feet, rear: feet }
}

pub fn Distances.from(self, kind: Kind) -> edit RequiredFeet {
  match kind {
    :front => @front
    :side => @side
    :rear => @rear
  }
}

pub fn Distances.are_equal(self) -> Bool { @front == @side and @side == @rear }
pub fn Distances.greatest(self) -> RequiredFeet { max(@front, max(@side, @rear)) }
