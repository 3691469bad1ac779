// One laying of a deed over a survey, and how well their corners then meet. fitting.stet chooses
// among these.
//
// A least-squares fit would share one moved line out among all the sides, and so invent strips
// where there are none. This does what a surveyor does: it lays one line of the deed along one of
// the survey, corner on corner, and sees how many other corners land together.
import ./course { Turn, degree, turn_between }
import ./outline { Outline }
import ./point { Point }
import ./runs { Run }

// The deed is turned until `deed_line` runs along `survey_line`, and slid until the two corners
// meet. `misfit` is 0 if all the other corners then meet too. `rough_misfit` counts nothing for
// those that agree.
pub data Fit {
  turn: Turn,
  deed_line: Int,
  survey_line: Int,
  deed_corner: Int,
  survey_corner: Int,
  misfit: F64 = 0.0,
  rough_misfit: F64 = 0.0,
  agreeing_corners: Int = 0,
}

// A compass and true north differ by less than this nearly everywhere that people live.
pub const largest_usual_turn = 30 * degree

// A short line's direction is poorly known, so only the deed's longest lines are tried.
const lines_to_try = 12

// Two corners that are within this many feet of each other are taken to agree.
const same_corner = 1.0

// Fits whose misfits differ by less than this are about as close as each other.
pub const close_call = 0.1

pub fn Fit.apply(self, deed: Outline, survey: Outline) -> Outline {
  deed.aligned(@turn, @deed_corner, survey.points[@survey_corner])
}

// A fit is about as good as another by either of two tests. It may have a `handicap` in the first.
pub fn Fit.is_about_as_good_as(self, other: Fit, handicap: F64 = 1.0) -> Bool {
  @is_about_as_close_as(other, handicap: handicap) or @agrees_as_well_as(other)
}

// This test counts every miss, and lets its misfit be `handicap` times the other's.
pub fn Fit.is_about_as_close_as(self, other: Fit, handicap: F64 = 1.0) -> Bool {
  @misfit <= handicap * other.misfit + close_call
}

// This one overlooks the misses of corners that agree.
pub fn Fit.agrees_as_well_as(self, other: Fit) -> Bool {
  @agreeing_corners >= other.agreeing_corners and @rough_misfit <= other.rough_misfit + close_call
}

pub fn closest_of(fits: [Fit]) -> Fit {
  fits.min_by(it => it.misfit) else panic("there's always a fit")
}

// Whether one placing of a deed is far enough from another to see.
pub fn strays_from(placing: Outline, other: Outline) -> Bool {
  for i, point in placing.points {
    if point.distance_to(other.points[i]) > same_corner { return true }
  }

  false
}

// The two outlines, and the runs that they're to be fitted by.
pub data Match { deed: Outline, survey: Outline, deed_runs: List<Run>, survey_runs: List<Run> }

pub fn Match.tries(self) -> List<Fit> {
  var longest = @deed_runs.sorted_by(run => -run.length)
  longest.truncate(lines_to_try)
  longest.flat_map(run => @survey_runs.flat_map(target => fits_along(run, target)))
}

// The two runs may have been walked in opposite directions, and may meet at either end.
fn fits_along(run: Run, target: Run) -> List<Fit> {
  (along, against) = (turn_between(run.step, target.step), turn_between(run.step, -target.step))
  choices = [
    (along, run.start, target.start),
    (along, run.end, target.end),
    (against, run.start, target.end),
    (against, run.end, target.start),
  ]

  choices.map(((turn, deed_corner, survey_corner)) => {
    Fit { turn, deed_line: run.start, survey_line: target.start, deed_corner, survey_corner }
  })
}

pub fn Match.scored(self, tries: [Fit]) -> List<Fit> {
  targets = @survey_runs.map(run => @survey.points[run.start])
  tries.map(it => {
    laid = it.apply(@deed, @survey)
    with_misfit(it, @deed_runs.map(run => laid.points[run.start]), targets)
  })
}

fn with_misfit(fit: Fit, deed: [Point], survey: [Point]) -> Fit {
  misses = misses_between(deed, survey)
  Fit {
    ..fit,
    misfit: misses.sum(cost_of) / F64(misses.size),
    rough_misfit: misses.filter(miss => miss > same_corner).sum(cost_of) / F64(misses.size),
    agreeing_corners: misses[..deed.size].count(miss => miss <= same_corner),
  }
}

// How far each corner is from the nearest of the other outline's, with the deed's first.
fn misses_between(deed: [Point], survey: [Point]) -> List<F64> {
  var of_deed = List<F64>(), of_survey = List.filled(survey.size, F64.infinity())
  for corner in deed {
    var least = F64.infinity()
    for j, other in survey {
      squared = (other - corner).dot(other - corner)
      if squared < least { least = squared }
      if squared < of_survey[j] { of_survey[j] = squared }
    }

    of_deed.push(least)
  }

  (of_deed + of_survey).map(squared => squared.sqrt())
}

// It's a logarithm, so one corner that's far out costs less than several that are a little out.
fn cost_of(miss: F64) -> F64 { (2.0 * miss / same_corner).log1p() }
