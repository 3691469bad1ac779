// A place on the ground or a step across it, in feet. x runs east and y runs north.
pub data Point { x: F64 = 0.0, y: F64 = 0.0 }
pub Point is vector

pub fn Point.length(self) -> F64 { (@x * @x + @y * @y).sqrt() }
pub fn Point.distance_to(self, other: Point) -> F64 { (other - self).length() }
pub fn Point.dot(self, other: Point) -> F64 { @x * other.x + @y * other.y }

// This is positive if `other` points to the left of this step.
pub fn Point.cross(self, other: Point) -> F64 { @x * other.y - @y * other.x }

pub data Segment { from: Point, to: Point }

pub fn Segment.length(self) -> F64 { @from.distance_to(@to) }
pub fn Segment.middle(self) -> Point { (@from + @to) / 2.0 }
