import random { Rng }
import ./closure { land_of }
import ./course { Course, Turn, degree, foot, full_turn, half_turn }
import ./fitting { Fitting }
import ./helpers { described }
import ./outline { Outline }
import ./point { Point }
import ./ring { Ring }
import ./slicing { unshared_land }

fn corners_of(width: Int, depth: Int) -> List<Point> {
  [(0, 0), (0, depth), (width, depth), (width, 0)].map(((x, y)) => Point { x: F64(x), y: F64(y) })
}

// Each corner is moved by up to this many feet, both east and north.
fn shaken(edit rng: Rng, corners: [Point], feet: Int) -> List<Point> {
  corners.map(
    it => it + Point { x: 2.0 * rng.float() - 1.0, y: 2.0 * rng.float() - 1.0 } * F64(feet)
  )
}

// The outline through these corners, which has to be given `turn` to get back onto them.
fn written(corners: [Point], turn: Turn) -> Outline {
  Outline(Ring(corners).edges.map(edge => {
    step = edge.to - edge.from
    seconds = (step.x.atan2(step.y).to_degrees() * F64(degree)).round().to_int_clamped()
    length = (step.length() * F64(foot)).round().to_int_clamped()
    Course { azimuth: (seconds - turn).floor_mod(full_turn), length }
  }))
}

// Stakes go at each quarter, so that one side's often match the other side's upside down. The
// outline may then begin at a stake, or at another corner.
fn staked(edit rng: Rng, outline: Outline) -> Outline {
  var courses = List<Course>()
  for course in outline.courses {
    first = course.length * rng.below(4) / 4
    if first > 0 { courses.push(Course { ..course, length: first }) }

    courses.push(Course { ..course, length: course.length - first })
  }

  start = rng.below(courses.size)
  Outline(courses[start..] + courses[..start])
}

fn degrees_between(one: Turn, other: Turn) -> Int {
  ((one - other + half_turn).floor_mod(full_turn) - half_turn).abs() / degree
}

fn any_turn(edit rng: Rng) -> Turn { rng.between(-179, 179) * degree + degree / 2 }

test "stakes don't change which way round a deed is laid" (seed: u32) {
  var rng = random.new(seed)
  corners = corners_of(rng.between(80, 160), rng.between(80, 160))
  turn = if rng.chance(0.5) { 0 } else { any_turn(edit rng) }
  deed = written(shaken(edit rng, corners, rng.below(4)), turn)
  survey = written(corners, 0)
  with_stakes = Fitting(staked(edit rng, deed), staked(edit rng, survey))
  expect degrees_between(with_stakes.best.turn, Fitting(deed, survey).best.turn) < 10
}

test "an oblong lot is never laid sideways, and has the smaller of its two turns" (seed: u32) {
  var rng = random.new(seed)
  width = rng.between(60, 120)
  corners = corners_of(width, width + rng.between(40, 100))
  turn = any_turn(edit rng)
  found = Fitting(written(corners, turn), written(shaken(edit rng, corners, 3), 0)).best.turn
  expect degrees_between(found, turn) < 10 or degrees_between(found, turn) >= 170
  expect found.abs() <= 96 * degree
}

// What's left in strips by the closest fit at the way round that's drawn.
fn unshared_area(deed: Outline, survey: Outline) -> F64 {
  found = Fitting(deed, survey)
  fits = [found.best] + found.rivals
  closest = closest_of(fits.filter(it => degrees_between(it.turn, found.best.turn) < 30))
  unshared_land(land_of(closest.apply(deed, survey)), land_of(survey)).sum(piece => piece.area())
}

test "no deed is laid with several times the strips that its true turn would leave" (seed: u32) {
  var rng = random.new(seed)
  corners = shaken(edit rng, corners_of(rng.between(100, 130), rng.between(100, 130)), 15)
  turn = any_turn(edit rng)
  (deed, survey) = (written(shaken(edit rng, corners, 3), turn), written(corners, 0))

  // It's set beside the same deed, as if that had been written on the survey's north.
  upright = Outline(deed.courses.map(it => it.turned(turn)))
  expect unshared_area(deed, survey)
    < max(3.0 * unshared_area(upright, survey), survey.perimeter() / 2.0)
}

// Turned a quarter, this deed leaves 404 square feet in strips. Upright, it leaves 1,616.
test "a large turn is chosen for leaving a quarter of the strips, but not for leaving half" {
  deed = written(corners_of(100, 110), 0)
  expect Fitting(deed, written(corners_of(108, 102), 0)).best.turn.abs() == 90 * degree
  expect Fitting(deed, written(corners_of(107, 104), 0)).best.turn == 0
}

test "strips don't turn a deed that doesn't close, since its slip would look like land" {
  var courses = written(corners_of(100, 110), 0).courses
  courses[3].length -= 3 * foot
  expect Fitting(Outline(courses), written(corners_of(108, 102), 0)).best.turn == 0
}

test "a rectangle that's drawn at the smaller of two large turns has the other as a rival" {
  (deed, survey) =
    (written(corners_of(95, 146), each(70, -110) * degree), written(corners_of(100, 150), 0))
  found = Fitting(deed, survey)
  expect found.best.turn == 70 * degree and found.is_in_doubt
  expect Set.of(found.rivals.map(it => it.turn / degree)).keys().sorted() == [-110, 70]
}

// Its fits tie, and those that hold A leave over three times the strips upright as upside down.
test "a rectangle isn't turned upside down by the corner that it begins at" {
  corners = [(-2.42, 1.81), (2.38, 159.48), (62.52, 158.48), (58.73, 2.07)]
  survey = written(corners.map(((x, y)) => Point { x, y }), 0)
  expect degrees_between(Fitting(written(corners_of(61, 161), 0), survey).best.turn, 0) < 5
}

test "calls that are all in one straight line can still be laid" {
  line = written([Point {}, Point { y: 50.0 }], 0).courses[0]
  expect Fitting(Outline([line, line, line]), written(corners_of(100, 150), 0)).best.turn == 0
}

test "a pin that's a few inches out of line is still only a stake" {
  deed = described("N 0°10' E 75\nN 0°10' W 75\nE 100\nS 150\nW 100")
  survey = described("N 150\nE 100\nS 0°10' W 75\nS 0°10' E 75\nW 100")
  expect Fitting(deed.outline, survey.outline).best.turn == 0
}

// Upside down, the two stakes would be at the ends of the line that clips the northeast corner.
test "stakes in just one description aren't laid on the other's true corners" {
  with_stakes = described("N 20\nN 130\nE 100\nS 150\nW 80\nW 20").outline
  clipped = described("N 150\nE 80\nS 45° E 28.28\nS 130\nW 100").outline
  expect Fitting(with_stakes, clipped).best.turn == 0
    and Fitting(clipped, with_stakes).best.turn == 0
}
