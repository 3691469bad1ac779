// The figure that a list of courses draws, whether or not it comes back to where it began.
import ./course { Course, Turn, corner_angle }
import ./point { Point, Segment }
import ./ring { Ring }

// Each point is one whole course on from the one before, and that includes the last. So there's no
// way to build an outline that has been stretched shut.
pub type Outline { pub readonly courses: List<Course>, pub readonly points: List<Point> }
  claim @points.size == @courses.size + 1
  claim every i, course in @courses { identical(@points[i + 1], @points[i] + course.step()) }

pub fn Outline.new(courses: [Course], start: Point = Point {}) -> Outline {
  claim result.courses == courses
  claim identical(result.points[0], start)

  var points: List<Point> = [start]
  for i, course in courses { points.push(points[i] + course.step()) }
  Outline { courses, points }
}

// The start of each course. Where the last one ends is a point, but isn't a corner.
pub fn Outline.corners(self) -> [Point] { @points[..@courses.size] }

pub fn Outline.corner_after(self, line: Int) -> Int { (line + 1) % @courses.size }

pub fn Outline.line(self, index: Int) -> Segment {
  Segment { from: @points[index], to: @points[index + 1] }
}

pub fn Outline.lines(self) -> List<Segment> {
  claim result.size == @courses.size

  List.filled_by(@courses.size, i => @line(i))
}

// From where the last course ends to where the first began.
pub fn Outline.gap(self) -> Segment {
  claim identical(result.from, @points[@courses.size]) and identical(result.to, @points[0])

  Segment { from: @points[@points.size - 1], to: @points[0] }
}

// The gap as it's shown, to the nearest hundredth of a foot.
pub fn Outline.gap_hundredths(self) -> Int {
  claim if @gap().length() <= 1e9 { (F64(result) - @gap().length() * 100.0).abs() <= 0.501 }

  (@gap().length() * 100.0).round().to_int() else panic("no gap is that long")
}

pub fn Outline.perimeter(self) -> F64 { @courses.sum(course => course.feet()) }

// The one-foot step that leaves the lot at right angles to a line.
pub fn Outline.outward_of(self, line: Int) -> Point {
  along = @courses[line].direction()
  left = Point { x: -along.y, y: along.x }
  if Ring(@points).is_clockwise() { left } else { -left }
}

// Turns the whole outline, and slides it until its point number `pivot` is at `place`.
pub fn Outline.aligned(self, turn: Turn, pivot: Int, place: Point) -> Outline {
  claim has_same_shape(result.courses, @courses)
  claim every i, course in @courses { result.courses[i] == course.turned(turn) }

  courses = @courses.map(course => course.turned(turn))
  Outline(courses, start: place - Outline(courses).points[pivot])
}

// Every length is the same, and so is the angle between any two courses.
pub spec fn has_same_shape(these: [Course], those: [Course]) -> Bool {
  these.size == those.size and every i in 0..these.size {
    these[i].length == those[i].length and every j in 0..these.size {
      corner_angle(these[i], these[j]) == corner_angle(those[i], those[j])
    }
  }
}
