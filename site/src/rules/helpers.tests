import ./course { Course, degree, foot }
import ./description { Description, Entry }
import ./outline { Outline }
import ./point { Point }

// Builds courses from whole degrees clockwise of north, and whole feet.
pub fn courses_of(legs: [(Int, Int)]) -> List<Course> {
  legs.map(((degrees, feet)) => Course { azimuth: degrees * degree, length: feet * foot })
}

pub fn outline_of(legs: [(Int, Int)]) -> Outline { Outline(courses_of(legs)) }

// It runs clockwise from its southwest corner.
pub fn rectangle(width: Int, depth: Int) -> Outline {
  outline_of([(0, depth), (90, width), (180, depth), (270, width)])
}

pub fn is_at(point: Point, x: F64, y: F64) -> Bool { point.distance_to(Point { x, y }) < 1e-6 }

pub fn described(text: Str) -> Description { Description(Entry { text, standard: 1000 }) }
