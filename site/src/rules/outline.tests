import ./course { degree }
import ./helpers { is_at, outline_of, rectangle }

test "a rectangle's corners are where its courses lead" {
  lot = rectangle(100, 150)
  expect lot.corners().size == 4
  expect is_at(lot.points[1], 0.0, 150.0) and is_at(lot.points[2], 100.0, 150.0)
  expect lot.gap().length() < 1e-9
  expect lot.perimeter() == 500.0
  expect corner_angle(lot.courses[0], lot.courses[1]) == 90 * degree
}

test "an outline that stops short keeps its gap" {
  lot = outline_of([(0, 153), (90, 104), (180, 150), (270, 100)])
  expect is_at(lot.gap().from, 4.0, 3.0) and is_at(lot.gap().to, 0.0, 0.0)
}

test "a positive turn is clockwise, about the pivot" {
  lot = rectangle(100, 150).aligned(90 * degree, 1, Point { x: 10.0, y: 20.0 })
  expect is_at(lot.points[1], 10.0, 20.0) and is_at(lot.points[0], -140.0, 20.0)
}

// Adding each course rounds the last digit of a point. That only passes a millionth of a foot in an
// outline that's thousands of miles long.
fn keeps_distances(courses: [Course], turn: Turn) -> Bool {
  before = Outline(courses)
  after = before.aligned(turn, courses.size / 2, Point { x: 31.0, y: -7.0 })
  rounding = max(1e-6, F64(courses.size) * before.perimeter() * F64.epsilon())
  for i in 0..before.points.size {
    for j in 0..i {
      was = before.points[i].distance_to(before.points[j])
      if not after.points[i].distance_to(after.points[j]).is_near(was, rounding) { return false }
    }
  }

  true
}

test "aligning keeps the distance between any two drawn points, and so the gap" (
  courses: List<Course>,
  turn: Turn,
) {
  expect keeps_distances(courses, turn)
}

test "aligning keeps the distances of an outline that would go round the earth" {
  expect keeps_distances(List.filled(500, Course { azimuth: 0, length: 725_135_916 }), 1)
}

test "the perimeter counts every thousandth of a foot" (courses: List<Course>) {
  thousandths = courses.sum(course => course.length)
  expect Outline(courses).perimeter().is_near(F64(thousandths) / 1000.0, 1e-5)
}

// A second of arc is 4.848 feet in a million.
test "a line's far end moves with each second of its direction" {
  (quarters, x, y) =
    each((0, 4.848137, 1e6), (1, 1e6, -4.848137), (2, -4.848137, -1e6), (3, -1e6, 4.848137))
  end = Course { azimuth: quarters * 90 * degree + 1, length: 1_000_000_000 }.step()
  expect end.distance_to(Point { x, y }) < 1e-4
}
