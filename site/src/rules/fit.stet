// Finds how to lay a deed over a survey.
//
// A least-squares fit would share one moved line out among all the sides, and so invent strips
// where there are none. This does what a surveyor does: it lays one line of the deed along one of
// the survey, corner on corner, and keeps the choice that lands the most other corners together.
import ./course { Turn, degree, turn_between }
import ./outline { Outline }
import ./point { Point }
import ./runs { Run, each_line, without_stakes }
import ./way_round { likely_ways_round }

// The deed is turned until `deed_line` runs along `survey_line`, and slid until the two corners
// meet. `misfit` is 0 if all the other corners then meet too. `rough_misfit` counts nothing for
// those that agree.
pub data Fit {
  turn: Turn,
  deed_line: Int,
  survey_line: Int,
  deed_corner: Int,
  survey_corner: Int,
  misfit: F64 = 0.0,
  rough_misfit: F64 = 0.0,
  agreeing_corners: Int = 0,
}

// `likely` has every fit that's about as good as the best. `is_in_doubt` says that they lay the
// deed well apart, as when a lot is simply wider, and either side could have moved.
pub data Fitting { best: Fit, likely: List<Fit>, is_in_doubt: Bool }

// A compass and true north differ by less than this nearly everywhere that people live.
pub const largest_usual_turn = 30 * degree

// A short line's direction is poorly known, so only the deed's longest lines are tried.
const lines_to_try = 12

// Two corners that are within this many feet of each other are taken to agree.
pub const same_corner = 1.0

// Fits whose misfits differ by less than this are about as good as each other.
pub const close_call = 0.1

pub fn Fit.apply(self, deed: Outline, survey: Outline) -> Outline {
  deed.aligned(@turn, @deed_corner, survey.points[@survey_corner])
}

pub fn fit(deed: Outline, survey: Outline) -> Fitting {
  require deed.courses.size > 0, survey.courses.size > 0

  // Stakes have no say in which way round the deed lies, since one side's may match another's.
  bare = Match {
    deed,
    survey,
    deed_runs: without_stakes(deed),
    survey_runs: without_stakes(survey),
  }

  whole = Match { deed, survey, deed_runs: each_line(deed), survey_runs: each_line(survey) }
  ways = likely_ways_round(bare.scored(bare.tries()), deed, survey)

  // They do help to place it, unless they've cut up every line that could lay it that way.
  has_stakes = bare.deed_runs != whole.deed_runs or bare.survey_runs != whole.survey_runs
  fits = ways.map(way => {
    tries = if has_stakes { whole.tries().filter(it => way.takes(it.turn)) } else { [] }
    if tries.is_empty() { way.fits } else { whole.scored(tries) }
  })

  best_among(fits[0], fits[1..].flat_map(it => it), deed, survey)
}

// The best is one of `own`, which all lie the same way round. The `others` can only be its rivals.
fn best_among(own: [Fit], others: [Fit], deed: Outline, survey: Outline) -> Fitting {
  fits = own + others
  cutoff = closest_of(own).misfit + close_call
  (close, choices) = (fits.filter(it => it.misfit <= cutoff), own.filter(it => it.misfit <= cutoff))
  closest = first_by(choices, it => ((it.misfit * 1000.0).round().to_int_clamped(), it.deed_corner))
  placing = closest.apply(deed, survey)
  is_tied = any_strays(close.map(it => it.apply(deed, survey)), placing)

  // A deed's figures are rounded, so inches at one corner can't settle a difference of feet.
  elsewhere = fits.filter(it => {
    it.misfit > cutoff
      and it.is_roughly_as_good_as(closest)
      and any_strays([it.apply(deed, survey)], placing)
  })

  // If the figures can't decide, the deed's own point of beginning is the corner to hold.
  best = if is_tied { first_by(choices, it => (it.deed_corner, it.turn.abs())) } else { closest }
  Fitting { best, likely: close + elsewhere, is_in_doubt: is_tied or not elsewhere.is_empty() }
}

pub fn Fit.is_roughly_as_good_as(self, other: Fit) -> Bool {
  @agreeing_corners >= other.agreeing_corners and @rough_misfit <= other.rough_misfit + close_call
}

fn first_by(fits: [Fit], rank: fn(Fit) -> (Int, Int)) -> Fit {
  fits.min_by(rank) else panic("there's always a fit")
}

pub fn closest_of(fits: [Fit]) -> Fit {
  fits.min_by(it => it.misfit) else panic("there's always a fit")
}

// Whether one of these placings of a deed is far enough from `chosen` to see.
pub fn any_strays(placings: [Outline], chosen: Outline) -> Bool {
  placings.any(it => shift_between(it, chosen) > same_corner)
}

fn shift_between(one: Outline, other: Outline) -> F64 {
  var most = 0.0
  for i, point in one.points { most = max(most, point.distance_to(other.points[i])) }
  most
}

// The two outlines, and the runs that they're to be fitted by.
data Match { deed: Outline, survey: Outline, deed_runs: List<Run>, survey_runs: List<Run> }

fn Match.tries(self) -> List<Fit> {
  var longest = @deed_runs.sorted_by(run => -run.length)
  longest.truncate(lines_to_try)
  longest.flat_map(run => @survey_runs.flat_map(target => ways_to_lay(run, target)))
}

// The two runs may go the same way or opposite ways, and either end may be the one that's held.
fn ways_to_lay(run: Run, target: Run) -> List<Fit> {
  (along, against) = (turn_between(run.step, target.step), turn_between(run.step, -target.step))
  ways = [
    (along, run.start, target.start),
    (along, run.end, target.end),
    (against, run.start, target.end),
    (against, run.end, target.start),
  ]

  ways.map(((turn, deed_corner, survey_corner)) => {
    Fit { turn, deed_line: run.start, survey_line: target.start, deed_corner, survey_corner }
  })
}

fn Match.scored(self, tries: [Fit]) -> List<Fit> {
  targets = @survey_runs.map(run => @survey.points[run.start])
  tries.map(it => {
    laid = it.apply(@deed, @survey)
    with_misfit(it, @deed_runs.map(run => laid.points[run.start]), targets)
  })
}

fn with_misfit(way: Fit, deed: [Point], survey: [Point]) -> Fit {
  misses = misses_between(deed, survey)
  Fit {
    ..way,
    misfit: misses.sum(cost_of) / F64(misses.size),
    rough_misfit: misses.filter(miss => miss > same_corner).sum(cost_of) / F64(misses.size),
    agreeing_corners: misses[..deed.size].count(miss => miss <= same_corner),
  }
}

// How far each corner is from the nearest of the other outline's, with the deed's first.
fn misses_between(deed: [Point], survey: [Point]) -> List<F64> {
  var of_deed = List<F64>(), of_survey = List.filled(survey.size, F64.infinity())
  for corner in deed {
    var least = F64.infinity()
    for j, other in survey {
      squared = (other - corner).dot(other - corner)
      if squared < least { least = squared }
      if squared < of_survey[j] { of_survey[j] = squared }
    }

    of_deed.push(least)
  }

  (of_deed + of_survey).map(squared => squared.sqrt())
}

// It's a logarithm, so one corner that's far out costs less than several that are a little out.
fn cost_of(miss: F64) -> F64 { (2.0 * miss / same_corner).log1p() }
