// Places the ground on the plan. One scale serves both directions, so no shape is distorted.
import ../rules/point { Point }

pub const width = 800.0
pub const height = 720.0

// This leaves room for the labels round the outside.
const margin = 76.0

// `scale` is in the plan's units to a foot.
pub data Frame { center: Point, scale: F64 }

pub fn Frame.around(points: [Point]) -> Frame {
  var low = points.first() else Point {}, high = points.first() else Point {}
  for point in points {
    low = Point { x: min(low.x, point.x), y: min(low.y, point.y) }
    high = Point { x: max(high.x, point.x), y: max(high.y, point.y) }
  }

  across = (width - 2.0 * margin) / max(high.x - low.x, 10.0)
  down = (height - 2.0 * margin) / max(high.y - low.y, 10.0)
  Frame { center: (low + high) / 2.0, scale: min(across, down) }
}

// North is up, and the plan's y runs down.
pub fn Frame.place(self, point: Point) -> Point {
  offset = (point - @center) * @scale
  Point { x: width / 2.0 + offset.x, y: height / 2.0 - offset.y }
}

// The scale on the screen, when the plan is fitted into a box of this many pixels.
pub fn Frame.pixels_per_foot(self, across: F64, down: F64) -> F64 {
  @scale * min(across / width, down / height)
}

// The points as an SVG polyline or polygon wants them.
pub fn Frame.points(self, points: [Point]) -> Text {
  points.map(point => @place(point)).map(it => "{it.x.to_fixed(2)},{it.y.to_fixed(2)}").join(" ")
}

// The longest round number of feet that fits in a fifth of the plan's width.
pub fn Frame.bar_feet(self) -> Int {
  most = width / 5.0 / @scale
  var power = 1
  while F64(power * 10) <= most { power *= 10 }
  [5 * power, 2 * power].first_where(feet => F64(feet) <= most) else power
}
