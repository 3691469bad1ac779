import ./comparison { Comparison }
import ./course { Course, degree, foot }
import ./description { Description, Entry }
import ./distances { Distances, Kind }
import ./holds { Holds, nothing_held }
import ./marks { unmarked }
import ./outline { Outline }
import ./pairing { CornerPair }
import ./point { Point }
import ./zoning { Zoning }

// Builds courses from whole degrees clockwise of north, and whole feet.
pub fn courses_of(legs: [(Int, Int)]) -> List<Course> {
  legs.map(((degrees, feet)) => Course { azimuth: degrees * degree, length: feet * foot })
}

pub fn outline_of(legs: [(Int, Int)]) -> Outline { Outline(courses_of(legs)) }

// It runs clockwise from its southwest corner.
pub fn rectangle(width: Int, depth: Int) -> Outline {
  outline_of([(0, depth), (90, width), (180, depth), (270, width)])
}

pub fn is_at(point: Point, x: F64, y: F64) -> Bool { point.distance_to(Point { x, y }) < 1e-6 }

pub fn described(text: Str) -> Description { Description(Entry { text, standard: 1000 }) }

// Holds each of these corners of the deed on the survey's corner of the same index.
pub fn holds_at(corners: [Int]) -> Holds {
  var held = nothing_held
  for i in corners { held = held.holding(CornerPair { deed: i, survey: i }) }
  held
}

// `kinds` has the initial of each survey line's kind.
pub fn zoned(
  deed: Str,
  survey: Str,
  kinds: Str,
  held: Holds = nothing_held,
  required: Distances = Distances { front: 25.00, side: 10.00, rear: 30.00 },
) -> Zoning {
  comparison = Comparison(described(deed), described(survey), held)
  var marks = unmarked
  for i in 0..kinds.size {
    kind = Kind.all.first_where(it => it.name[0] == kinds[i]) else panic("there's no such kind")
    marks.mark(comparison.survey.outline, i, kind)
  }

  Zoning.of(comparison, required, marks) else panic("a call or a mark is missing")
}
