import random { Rng }
import ./closure { land_of }
import ./course { Course, Turn, degree, foot, full_turn, half_turn }
import ./fit { fit }
import ./outline { Outline }
import ./point { Point }
import ./ring { Ring }
import ./slicing { unshared_land }

fn corners_of(width: Int, depth: Int) -> List<Point> {
  [(0, 0), (0, depth), (width, depth), (width, 0)].map(((x, y)) => Point { x: F64(x), y: F64(y) })
}

// Each corner is moved by up to this many feet, both east and north.
fn shaken(edit rng: Rng, corners: [Point], feet: Int) -> List<Point> {
  corners.map(
    it => it + Point { x: 2.0 * rng.float() - 1.0, y: 2.0 * rng.float() - 1.0 } * F64(feet)
  )
}

// The outline through these corners, which has to be given `turn` to get back onto them.
fn written(corners: [Point], turn: Turn) -> Outline {
  Outline(Ring(corners).edges.map(edge => {
    step = edge.to - edge.from
    seconds = (step.x.atan2(step.y).to_degrees() * F64(degree)).round().to_int_clamped()
    length = (step.length() * F64(foot)).round().to_int_clamped()
    Course { azimuth: (seconds - turn).floor_mod(full_turn), length }
  }))
}

// Stakes go at each quarter, so that one side's often match the other side's upside down. A pin may
// be a few minutes out of line, and the outline may begin at a stake.
fn staked(edit rng: Rng, outline: Outline) -> Outline {
  var courses = List<Course>()
  for course in outline.courses {
    (first, bend) = (course.length * rng.below(4) / 4, 60 * rng.between(-2, 2))
    if first > 0 {
      courses.push(Course { ..course, length: first }.turned(bend))
    }

    courses.push(Course { ..course, length: course.length - first })
  }

  start = rng.below(2)
  Outline(courses[start..] + courses[..start])
}

fn degrees_between(one: Turn, other: Turn) -> Int {
  ((one - other + half_turn).floor_mod(full_turn) - half_turn).abs() / degree
}

fn any_turn(edit rng: Rng) -> Turn { rng.between(-179, 179) * degree + degree / 2 }

test "stakes don't change which way round a deed is laid" (seed: u32) {
  var rng = random.new(seed)
  corners = corners_of(rng.between(80, 160), rng.between(80, 160))
  turn = if rng.chance(0.5) { 0 } else { any_turn(edit rng) }
  deed = written(shaken(edit rng, corners, rng.below(4)), turn)
  survey = written(corners, 0)
  with_stakes = fit(staked(edit rng, deed), staked(edit rng, survey))
  expect degrees_between(with_stakes.best.turn, fit(deed, survey).best.turn) < 10
}

test "an oblong lot is never laid sideways, and has the smaller of its two turns" (seed: u32) {
  var rng = random.new(seed)
  width = rng.between(60, 120)
  corners = corners_of(width, width + rng.between(40, 100))
  turn = any_turn(edit rng)
  found = fit(written(corners, turn), written(shaken(edit rng, corners, 3), 0)).best.turn
  expect degrees_between(found, turn) < 10 or degrees_between(found, turn) >= 170
  expect found.abs() <= 96 * degree
}

fn unshared_area(deed: Outline, survey: Outline) -> F64 {
  unshared_land(land_of(deed), land_of(survey)).sum(piece => piece.area())
}

test "no deed is laid with several times the strips that its true turn would leave" (seed: u32) {
  var rng = random.new(seed)
  corners = shaken(edit rng, corners_of(rng.between(100, 130), rng.between(100, 130)), 15)
  turn = any_turn(edit rng)
  (deed, survey) = (written(shaken(edit rng, corners, 3), turn), written(corners, 0))
  drawn = unshared_area(fit(deed, survey).best.apply(deed, survey), survey)
  true_strips =
    List.filled_by(4, i => unshared_area(deed.aligned(turn, i, survey.points[i]), survey))
  expect true_strips.any(it => drawn < 3.0 * it)
}

// Turned a quarter, this deed leaves 404 square feet in strips. Upright, it leaves 1,616.
test "a large turn is chosen for leaving a quarter of the strips, but not for leaving half" {
  deed = written(corners_of(100, 110), 0)
  expect fit(deed, written(corners_of(108, 102), 0)).best.turn.abs() == 90 * degree
  expect fit(deed, written(corners_of(107, 104), 0)).best.turn == 0
}

test "strips don't turn a deed that doesn't close, since its slip would look like land" {
  var courses = written(corners_of(100, 110), 0).courses
  courses[3].length -= 3 * foot
  expect fit(Outline(courses), written(corners_of(108, 102), 0)).best.turn == 0
}

test "a rectangle that's drawn at the smaller of two large turns has the other as a rival" {
  (deed, survey) =
    (written(corners_of(95, 146), each(70, -110) * degree), written(corners_of(100, 150), 0))
  found = fit(deed, survey)
  expect found.best.turn == 70 * degree and found.is_in_doubt
  expect Set.of(found.likely.map(it => it.turn / degree)).keys().sorted() == [-110, 70]
}

test "calls that are all in one straight line can still be laid" {
  line = written([Point {}, Point { y: 50.0 }], 0).courses[0]
  expect fit(Outline([line, line, line]), written(corners_of(100, 150), 0)).best.turn == 0
}
