// The straight line between two held corners, which the deed is laid by. It may cross the lot.
import ./course { Turn, turn_between }
import ./outline { Outline }
import ./pairing { CornerPair }
import ./point { Point, Segment }
import ./wide_gaps { WideGaps, no_gaps }

pub data Baseline { first: CornerPair, second: CornerPair }

pub fn Baseline.in_deed(self, deed: Outline) -> Segment {
  Segment { from: deed.points[@first.deed], to: deed.points[@second.deed] }
}

pub fn Baseline.in_survey(self, survey: Outline) -> Segment {
  Segment { from: survey.points[@first.survey], to: survey.points[@second.survey] }
}

// The turn that points the deed's line the way of the survey's, to the nearest second. The gaps
// that are `between` its ends are taken to be in the calls that lead from one to the other.
pub fn Baseline.turn(self, deed: Outline, survey: Outline, between: WideGaps = no_gaps) -> Turn {
  along = step_across(deed, @first.deed, @second.deed, between.deed is not none)
  wanted = step_across(survey, @first.survey, @second.survey, between.survey is not none)
  turn_between(along, wanted)
}

// Mending a call moves every corner after it by the whole gap.
fn step_across(outline: Outline, from: Int, to: Int, has_gap: Bool) -> Point {
  step = outline.points[to] - outline.points[from]
  if not has_gap { return step }
  gap = outline.gap().to - outline.gap().from
  if from < to { step + gap } else { step - gap }
}

// The two lines may differ in length. Their middles meet, so that neither end counts for more.
pub fn Baseline.lay(self, deed: Outline, survey: Outline, turn: Turn) -> Outline {
  turned = deed.aligned(turn, 0, deed.points[0])
  slide = @in_survey(survey).middle() - @in_deed(turned).middle()
  deed.aligned(turn, 0, turned.points[0] + slide)
}
