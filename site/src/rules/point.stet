// A place on the ground or a step across it, in feet. x runs east and y runs north.
pub data Point { x: F64 = 0.0, y: F64 = 0.0 }
pub Point is vector

pub fn Point.length(self) -> F64 { (@x * @x + @y * @y).sqrt() }
pub fn Point.distance_to(self, other: Point) -> F64 { (other - self).length() }
pub fn Point.dot(self, other: Point) -> F64 { @x * other.x + @y * other.y }

// This is positive if `other` points to the left of this step.
pub fn Point.cross(self, other: Point) -> F64 { @x * other.y - @y * other.x }

pub data Segment { from: Point, to: Point }

pub fn Segment.length(self) -> F64 { @from.distance_to(@to) }
pub fn Segment.middle(self) -> Point { (@from + @to) / 2.0 }

// The point of this segment that's closest to `point`.
pub fn Segment.nearest_to(self, point: Point) -> Point {
  along = @to - @from
  if along.dot(along) == 0.0 { return @from }
  @from + along * ((point - @from).dot(along) / along.dot(along)).clamp(0.0, 1.0)
}

pub fn Segment.distance_to(self, point: Point) -> F64 { @nearest_to(point).distance_to(point) }

// Where two segments meet. Parallel ones are taken not to, even if they overlap.
pub fn Segment.crossing(self, other: Segment) -> Point? {
  (along, other_along) = (@to - @from, other.to - other.from)
  spread = along.cross(other_along)
  if spread.abs() <= 1e-12 * along.length() * other_along.length() { return none }

  share = (other.from - @from).cross(other_along) / spread
  other_share = (other.from - @from).cross(along) / spread
  if 0.0 <= share <= 1.0 and 0.0 <= other_share <= 1.0 { @from + along * share } else { none }
}

// The shortest segment that runs from this one to `other`.
pub fn Segment.bridge_to(self, other: Segment) -> Segment {
  if @crossing(other) is some(point) { return Segment { from: point, to: point } }
  shortest([
    Segment { from: @from, to: other.nearest_to(@from) },
    Segment { from: @to, to: other.nearest_to(@to) },
    Segment { from: @nearest_to(other.from), to: other.from },
    Segment { from: @nearest_to(other.to), to: other.to },
  ])
}

pub fn shortest(segments: [Segment]) -> Segment {
  require segments.size > 0

  claim any it in segments { identical(it, result) }
  claim every it in segments { it.length().is_nan() or result.length() <= it.length() }

  segments.min_by(segment => segment.length()) else panic("there are no segments")
}

// Whether it crosses the north-south line at `x`. Only its western end counts as crossing, so that
// two segments that join on that line aren't both counted.
pub fn Segment.spans(self, x: F64) -> Bool { (@from.x <= x) != (@to.x <= x) }

// How far north it is at `x`, or at whichever end is nearer. It mustn't run due north or south.
pub fn Segment.y_at(self, x: F64) -> F64 {
  @from.y + (@to.y - @from.y) * ((x - @from.x) / (@to.x - @from.x)).clamp(0.0, 1.0)
}
