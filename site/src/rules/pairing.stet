// Says which corners and lines go together, once the deed has been laid over the survey.
import json { Json }
import ./course { Course, Turn, degree, quarter_turn }
import ./outline { Outline }
import ./point { Point, Segment }
import ./ring { Ring }

pub data CornerPair { deed: Int, survey: Int }
pub CornerPair is Json

// A line that the other description has nothing like is paired with none.
pub data LinePair { deed: Int?, survey: Int? }

// Nothing is paired across more than this share of the way round the lot.
const reach = 0.05

const widest_paired_angle = 30 * degree

// Two lines run along each other if they do so for more than a foot. Lengths are in thousandths, so
// the extra half of one keeps arithmetic from making an exact foot into more.
const least_stretch = 1.0005

// Two corners are a pair if each is the other's nearest, so none is in two pairs.
pub fn pair_corners(deed: Outline, survey: Outline) -> List<CornerPair> {
  claim every one in result {
    every other in result { (one.deed == other.deed) == (one.survey == other.survey) }
  }

  var pairs = List<CornerPair>()
  for i, corner in deed.corners() {
    invariant every pair in pairs {
      0 <= pair.deed < i
        and 0 <= pair.survey < survey.courses.size
        and nearest(survey.corners(), deed.points[pair.deed]) == pair.survey
        and nearest(deed.corners(), survey.points[pair.survey]) == pair.deed
    }

    j = nearest(survey.corners(), corner) else continue
    is_near = corner.distance_to(survey.points[j]) <= reach * survey.perimeter()
    if is_near and nearest(deed.corners(), survey.points[j]) == i {
      pairs.push(CornerPair { deed: i, survey: j })
    }
  }

  pairs
}

// A line may be in several pairs, as when a survey sets a pin halfway along one of the deed's.
pub fn pair_lines(deed: Outline, survey: Outline) -> List<LinePair> {
  // No line of either description is left out.
  claim every j in 0..survey.courses.size { result.any(pair => pair.survey == j) }
  claim every i in 0..deed.courses.size { result.any(pair => pair.deed == i) }

  var pairs = List.filled_by(survey.courses.size, j => {
    LinePair { deed: counterpart(survey, j, deed), survey: j }
  })

  for i in 0..deed.courses.size {
    if not pairs.any(pair => pair.deed == i) {
      pairs.push(LinePair { deed: i, survey: counterpart(deed, i, survey) })
    }
  }

  pairs
}

// The survey's lines that lie beside one of the deed's. Its `partners` go by the lines' middles, so
// where both descriptions have stakes, they miss some of those that it runs `along`.
pub data Beside { partners: List<Int>, along: List<Int> }

pub spec fn Beside.has(self, survey_line: Int) -> Bool {
  @partners.has(survey_line) or @along.has(survey_line)
}

pub fn beside_each_line(deed: Outline, survey: Outline) -> List<Beside> {
  claim result.size == deed.courses.size

  // The partners are the ones that the tables list.
  claim if pair_lines(deed, survey) returns pairs {
    every i, beside in result {
      every j: Int {
        beside.partners.has(j) == pairs.has(LinePair { deed: i, survey: j })
      }
    }
  }

  pairs = pair_lines(deed, survey)
  is_backward = Ring(deed.points).is_clockwise() != Ring(survey.points).is_clockwise()
  List.filled_by(deed.courses.size, i => {
    course = if is_backward { deed.courses[i].reversed() } else { deed.courses[i] }
    Beside { partners: partners_of(i, pairs), along: lines_along(deed.line(i), course, survey) }
  })
}

fn partners_of(deed_line: Int, pairs: [LinePair]) -> List<Int> {
  claim every j: Int {
    result.has(j) == pairs.has(LinePair { deed: deed_line, survey: j })
  }

  pairs.filter(pair => pair.deed == deed_line).filter_map(pair => pair.survey)
}

// The part of a deed line that's straight across from one of the survey's.
data Stretch { survey_line: Int, part: Segment }

fn lines_along(line: Segment, course: Course, survey: Outline) -> List<Int> {
  stretches = stretches_of(line, course, survey)
  stretches
    .filter(it => not stretches.any(other => is_behind(it, other, survey)))
    .map(it => it.survey_line)
}

// `course` goes round the lot the way that the survey does, so a narrow lot's far side is left out.
fn stretches_of(line: Segment, course: Course, survey: Outline) -> List<Stretch> {
  farthest = reach * survey.perimeter()
  var stretches = List<Stretch>()
  for j, other_course in survey.courses {
    if course.turn_to(other_course).abs() > widest_paired_angle { continue }
    other = survey.line(j)
    part = Segment { from: line.nearest_to(other.from), to: line.nearest_to(other.to) }
    if part.length() > least_stretch and part.bridge_to(other).length() < farthest {
      stretches.push(Stretch { survey_line: j, part })
    }
  }

  stretches
}

// A U-shaped lot has two lines that face the same way, and a deed line only runs along the nearer.
fn is_behind(stretch: Stretch, other: Stretch, survey: Outline) -> Bool {
  middle = stretch.part.middle()
  other.part.distance_to(middle) < 1e-6
    and survey.line(other.survey_line).distance_to(middle)
      < survey.line(stretch.survey_line).distance_to(middle)
}

// The angle between two lines, whichever way each of them was walked.
pub fn angle_between(one: Course, other: Course) -> Turn {
  turn = one.turn_to(other)
  if turn.abs() <= quarter_turn { turn } else { one.turn_to(other.reversed()) }
}

// The nearest of the other outline's lines that run much the same way as this one.
fn counterpart(outline: Outline, line: Int, other: Outline) -> Int? {
  middle = outline.line(line).middle()
  var best: Int? = none, least = reach * other.perimeter()
  for i, course in other.courses {
    distance = other.line(i).distance_to(middle)
    is_alike = angle_between(course, outline.courses[line]).abs() <= widest_paired_angle
    if is_alike and distance < least { (best, least) = (i, distance) }
  }

  best
}

fn nearest(points: [Point], target: Point) -> Int? {
  List.filled_by(points.size, i => i).min_by(i => points[i].distance_to(target))
}
