// Lays a deed by two corners that have both been found on the ground.
import ./course { Turn, degree, full_turn, half_turn }
import ./outline { Outline }
import ./pairing { CornerPair }
import ./point { Segment }

pub data Pins { first: CornerPair, second: CornerPair }

// The straight line between them, which may cross the lot.
pub fn Pins.in_deed(self, deed: Outline) -> Segment {
  Segment { from: deed.points[@first.deed], to: deed.points[@second.deed] }
}

pub fn Pins.in_survey(self, survey: Outline) -> Segment {
  Segment { from: survey.points[@first.survey], to: survey.points[@second.survey] }
}

// The turn that points the deed's line the way of the survey's, to the nearest second.
pub fn Pins.turn(self, deed: Outline, survey: Outline) -> Turn {
  (line, target) = (@in_deed(deed), @in_survey(survey))
  (along, wanted) = (line.to - line.from, target.to - target.from)
  degrees = wanted.cross(along).atan2(wanted.dot(along)).to_degrees()
  seconds = (degrees * F64(degree)).round().to_int() else panic("every corner is somewhere")
  (seconds + half_turn).floor_mod(full_turn) - half_turn
}

// The two lines may differ in length. Their middles meet, so that neither pin counts for more.
pub fn Pins.lay(self, deed: Outline, survey: Outline, turn: Turn) -> Outline {
  turned = deed.aligned(turn, 0, deed.points[0])
  slide = @in_survey(survey).middle() - @in_deed(turned).middle()
  deed.aligned(turn, 0, turned.points[0] + slide)
}
