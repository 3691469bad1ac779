// The proposed building. It's a rectangle, placed from one line of the survey, as on a site plan.
import json { Json }
import ./course { Course }
import ./outline { Outline }
import ./point { Point }

const farthest = 1e6

pub type Span = F64 where 0.1 <= it <= 10_000.0, "Enter from 0.1 to 10,000 feet."
pub type Offset = F64 where -farthest <= it <= farthest, "Enter up to a million feet."
pub type Skew = F64 where -180.0 <= it <= 180.0, "Enter from -180 to 180 degrees."

// Its front corner is `along` the line from that line's start, and `inward` from it. Its width runs
// with the line, until it's turned clockwise about that corner by `skew` degrees. Those figures
// only mean something on the survey that it was added or last confirmed on, which is `placed_on`.
pub data Building {
  width: Span,
  depth: Span,
  line: Size = 0,
  along: Offset = 0.0,
  inward: Offset = 0.0,
  skew: Skew = 0.0,
  placed_on: List<Course> = [],
}

pub Building is Json

pub fn Building.is_confirmed_on(self, survey: Outline) -> Bool { @placed_on == survey.courses }

pub fn Building.confirmed_on(self, survey: Outline) -> Building {
  Building { ..self, placed_on: survey.courses }
}

// Returns its four corners, or none if the survey has no such line.
pub fn Building.footprint(self, survey: Outline) -> List<Point>? {
  claim (result is not none) == (@line < survey.courses.size)

  axes = try axes_of(survey, @line)
  corner = survey.points[@line] + axes.along * @along + axes.inward * @inward
  (front, side) = (turned(axes.along, @skew) * @width, turned(axes.inward, @skew) * @depth)
  [corner, corner + front, corner + front + side, corner + side]
}

// Slides it over the ground, to the nearest tenth of a foot.
pub fn Building.moved(self, by: Point, survey: Outline) -> Building {
  claim result.placed_on == @placed_on

  axes = axes_of(survey, @line) else return self
  along = offset_near(@along + by.dot(axes.along))
  Building { ..self, along, inward: offset_near(@inward + by.dot(axes.inward)) }
}

// A small house, in the middle of the survey's corners, for the clerk to size and move.
pub fn first_proposal(survey: Outline) -> Building {
  require survey.courses.size > 0

  var middle = Point {}
  for corner in survey.corners() { middle += corner / F64(survey.courses.size) }
  house = Building { width: 40.0, depth: 30.0, along: -20.0, inward: -15.0 }
  house.moved(middle - survey.points[0], survey).confirmed_on(survey)
}

data Axes { along: Point, inward: Point }

fn axes_of(survey: Outline, line: Int) -> Axes? {
  along = (try survey.courses.get(line)).direction()
  Axes { along, inward: -survey.outward_of(line) }
}

fn turned(step: Point, degrees: F64) -> Point {
  (sine, cosine) = (degrees.to_radians().sin(), degrees.to_radians().cos())
  Point { x: step.x * cosine + step.y * sine, y: step.y * cosine - step.x * sine }
}

fn offset_near(feet: F64) -> Offset { feet.round_to(1).clamp(-farthest, farthest) }
