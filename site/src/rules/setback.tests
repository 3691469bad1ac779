import random { Rng }
import ./boundary { marked_boundary }
import ./distances { RequiredFeet, all_round }
import ./helpers { outline_of, rectangle }
import ./marks { unmarked }
import ./outline { Outline }

fn block(west: F64, south: F64, east: F64, north: F64) -> List<Point> {
  [(west, south), (east, south), (east, north), (west, north)].map(((x, y)) => Point { x, y })
}

fn sited(footprint: [Point], outline: Outline, feet: RequiredFeet = 0.01) -> Siting {
  Siting(footprint, marked_boundary(outline, unmarked.on(outline), all_round(feet)))
}

fn distances(siting: Siting) -> List<Int> { siting.clearances.map(it => it.hundredths) }

test "the required distance is met exactly, but not by rounding up" {
  exact = sited(block(10.0, 20.0, 70.0, 110.0), rectangle(100, 150), feet: 10.00)
  expect distances(exact) == [1000, 4000, 3000, 2000] and exact.meets()

  nearly = sited(block(9.996, 20.0, 70.0, 110.0), rectangle(100, 150), feet: 10.00)
  expect distances(nearly)[0] == 999 and not nearly.meets()
}

test "a corner of the lot can come nearest to the middle of a wall" {
  dented = outline_of([(0, 100), (135, 50), (45, 50), (180, 100), (270, 71)])
  expect distances(sited(block(15.0, 20.0, 55.0, 60.0), dented))[1..3] == [464, 464]
}

test "being far from every line isn't enough" {
  expect not sited(block(200.0, 20.0, 240.0, 50.0), rectangle(100, 150), feet: 10.00).meets()

  covering = sited(block(-50.0, -50.0, 200.0, 200.0), rectangle(100, 150))
  expect distances(covering) == [0, 0, 0, 0] and not covering.meets()
}

test "a building that spans a notch is too close, though all its corners are inside" {
  u_shape =
    outline_of([(0, 100), (90, 40), (180, 70), (90, 20), (0, 70), (90, 40), (180, 100), (270, 100)])
  siting = sited(block(20.0, 50.0, 80.0, 70.0), u_shape)
  expect siting.is_inside and not siting.meets()
}

test "a gap has to be kept away from, as a line does" {
  gapped = outline_of([(0, 50), (90, 100), (180, 150), (270, 100), (0, 50)])
  siting = sited(block(5.0, -35.0, 40.0, -15.0), gapped, feet: 5.00)
  expect distances(siting).min() == 1581 and siting.gap.hundredths == 500
  expect siting.meets() and not siting.has_room_for(1)
  expect not sited(block(5.0, -35.0, 40.0, -15.0), gapped, feet: 5.01).meets()
}

// A building, as the model has it. `cosine` and `sine` give the way that its width runs.
data Plot { middle: Point, half_width: F64, half_depth: F64, cosine: F64, sine: F64 }

fn Plot.place(self, across: F64, back: F64) -> Point {
  (u, v) = (across * @half_width, back * @half_depth)
  Point { x: @middle.x + u * @cosine - v * @sine, y: @middle.y + u * @sine + v * @cosine }
}

fn Plot.distance_from(self, x: F64, y: F64) -> F64 {
  (east, north) = (x - @middle.x, y - @middle.y)
  across = (east * @cosine + north * @sine).abs() - @half_width
  back = (north * @cosine - east * @sine).abs() - @half_depth
  max(across, 0.0).hypot(max(back, 0.0))
}

// Along a straight line, the distance to a rectangle falls and then rises. So this closes in on the
// least by thirds, and has none of the real code's geometry.
fn searched_distance(plot: Plot, from: Point, to: Point) -> F64 {
  var low = 0.0, high = 1.0, least = F64.infinity()
  for _ in 0..70 {
    shares = [low + (high - low) / 3.0, high - (high - low) / 3.0]
    feet = shares.map(
      it => plot.distance_from(from.x + (to.x - from.x) * it, from.y + (to.y - from.y) * it)
    )
    if feet[0] <= feet[1] { high = shares[1] } else { low = shares[0] }
    least = min(least, min(feet[0], feet[1]))
  }

  least
}

// Someone who stands inside, and watches a walk round the boundary, turns an odd number of times.
fn is_walked_round(point: Point, outline: Outline) -> Bool {
  var degrees = 0.0
  headings = outline.points.map(it => (it.y - point.y).atan2(it.x - point.x).to_degrees())
  for i, heading in headings {
    degrees += (headings[(i + 1) % headings.size] - heading + 180.0).floor_mod(360.0) - 180.0
  }

  (degrees / 360.0).round().floor_mod(2.0) == 1.0
}

// Right angles and round figures put walls along lines, and corners due south of other corners.
fn any_site(edit rng: Rng) -> (Plot, Outline) {
  (angle, step) = if rng.chance(0.5) { (90, 10) } else { (1, 1) }
  legs = List.filled_by(rng.between(3, 8), _ => {
    (angle * rng.below(360 / angle), step * rng.between(1, 200 / step))
  })

  outline = outline_of(legs)
  near = (outline.points[0] + outline.points[1] + outline.points[2]) / 3.0
  figures = List.filled_by(4, _ => F64(step * rng.between(1, 40 / step)))
  radians = F64(angle * rng.below(360 / angle)).to_radians()
  middle = Point {
    x: near.x.round_to(0) + figures[0] - 20.0,
    y: near.y.round_to(0) + figures[1] - 20.0,
  }

  (half_width, half_depth) = (figures[2] / 2.0, figures[3] / 2.0)
  (Plot { middle, half_width, half_depth, cosine: radians.cos(), sine: radians.sin() }, outline)
}

fn Plot.corners(self) -> List<Point> {
  [@place(-1.0, -1.0), @place(1.0, -1.0), @place(1.0, 1.0), @place(-1.0, 1.0)]
}

test "each distance is what a search along the whole line finds, rounded down" (seed: u32) {
  var rng = random.new(seed)
  (plot, outline) = any_site(edit rng)
  siting = sited(plot.corners(), outline)
  for i, clearance in siting.clearances + [siting.gap] {
    feet = searched_distance(plot, outline.points[i], outline.points[(i + 1) % outline.points.size])
    expect F64(clearance.hundredths) - 0.001 <= feet * 100.0 < F64(clearance.hundredths) + 1.0
  }
}

test "no part of a building that meets the distance is off the lot" (seed: u32) {
  var rng = random.new(seed)
  (plot, outline) = any_site(edit rng)
  if not sited(plot.corners(), outline).meets() { return }
  for i in 0..121 {
    expect is_walked_round(plot.place(F64(i % 11) / 5.0 - 1.0, F64(i / 11) / 5.0 - 1.0), outline)
  }
}

test "a building is inside just if the boundary goes round each of its corners" (seed: u32) {
  var rng = random.new(seed)
  (plot, outline) = any_site(edit rng)

  // A corner that's on the boundary could be called either.
  if plot.corners().any(corner => land_of(outline).distance_to(corner) < 1e-6) { return }
  expect sited(plot.corners(), outline).is_inside
    == plot.corners().all(corner => is_walked_round(corner, outline))
}
