// Directions and lengths are whole numbers, so that turning an outline rounds nothing.
import json { Json }
import ./point { Point }

// Angles are counted in seconds of arc.
pub const degree = 3600
pub const quarter_turn = 90 * degree
pub const half_turn = 180 * degree
pub const full_turn = 360 * degree

// Lengths are counted in thousandths of a foot.
pub const foot = 1000

// A direction, clockwise from north.
pub type Azimuth = Int where 0 <= it < full_turn

// A rotation, which is clockwise if it's positive.
pub type Turn = Int where -half_turn <= it < half_turn

pub type Length = Int where 1 <= it <= 1_000_000 * foot

// One straight line of a boundary.
pub data Course { azimuth: Azimuth, length: Length }
pub Course is Json

pub fn Course.feet(self) -> F64 { F64(@length) / F64(foot) }

// The step that's one foot long in this course's direction.
pub fn Course.direction(self) -> Point {
  radians = (F64(@azimuth) / F64(degree)).to_radians()
  Point { x: radians.sin(), y: radians.cos() }
}

pub fn Course.step(self) -> Point { @direction() * @feet() }

pub fn Course.turned(self, turn: Turn) -> Course {
  claim result.length == @length and (result.azimuth - @azimuth - turn) % full_turn == 0

  Course { azimuth: (@azimuth + turn).floor_mod(full_turn), length: @length }
}

pub fn Course.reversed(self) -> Course { @turned(-half_turn) }

// The shortest rotation that points this course the same way as `other`.
pub fn Course.turn_to(self, other: Course) -> Turn {
  claim @turned(result).azimuth == other.azimuth

  (other.azimuth - @azimuth + half_turn).floor_mod(full_turn) - half_turn
}

// The rotation that points one step the same way as another, to the nearest second.
pub fn turn_between(along: Point, wanted: Point) -> Turn {
  degrees = wanted.cross(along).atan2(wanted.dot(along)).to_degrees()
  seconds = (degrees * F64(degree)).round().to_int() else panic("every step has a direction")
  (seconds + half_turn).floor_mod(full_turn) - half_turn
}

pub fn swing_between(one: Turn, other: Turn) -> Int {
  claim result == min((one - other).abs(), full_turn - (one - other).abs())

  ((one - other + half_turn).floor_mod(full_turn) - half_turn).abs()
}

// The angle on your right as you walk out of one course and into the next. That's the interior
// angle of a clockwise outline, and a full turn less the interior angle of any other.
pub fn corner_angle(arriving: Course, leaving: Course) -> Int {
  (arriving.azimuth + half_turn - leaving.azimuth).floor_mod(full_turn)
}
