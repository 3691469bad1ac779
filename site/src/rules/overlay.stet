// The deed, turned to the survey's north and laid over it.
import ./baseline { Baseline }
import ./course { Turn, degree, swing_between }
import ./fit { Fit, largest_usual_turn, strays_from }
import ./fitting { Fitting }
import ./holds { Holds, nothing_held }
import ./outline { Outline, has_same_shape }
import ./pairing { CornerPair, LinePair, pair_corners, pair_lines }
import ./source { Source }
import ./wide_gaps { WideGaps, no_gaps }

// What the deed is laid by: a line and a corner, or the line between two held corners.
pub type Guide = fit(Fit) | baseline(Baseline)

// The turn is the caller's, so that the plan can show the deed before it was turned.
pub fn Guide.lay(self, deed: Outline, survey: Outline, turn: Turn) -> Outline {
  match self {
    :fit(fit) => Fit { ..fit, turn }.apply(deed, survey)
    :baseline(baseline) => baseline.lay(deed, survey, turn)
  }
}

// `rivals` has the deed in each other position that fits about as well, and `is_in_doubt` says that
// some are far enough off to see, and that another hold could settle it. One corner that's `held`
// settles where the deed lies. A second settles its turn, but either of the two may have moved, and
// a wide gap may lie between them.
pub type Overlay {
  pub readonly deed: Outline,
  pub readonly survey: Outline,
  pub readonly guide: Guide,
  pub readonly turn: Turn,
  pub readonly held: Holds,
  pub readonly rivals: List<Outline>,
  pub readonly is_in_doubt: Bool,
  pub readonly corners: List<CornerPair>,
  pub readonly lines: List<LinePair>,
}

// A hold is ignored unless its two corners are a pair. A gap that's `wide` could change the turn
// that two holds give.
pub fn Overlay.new(
  deed: Outline,
  survey: Outline,
  held: Holds = nothing_held,
  wide: WideGaps = no_gaps,
) -> Overlay {
  require deed.courses.size > 0, survey.courses.size > 0

  // Aligning changes no length or angle of the deed, and nothing at all of the survey.
  claim has_same_shape(result.deed.courses, deed.courses)
  claim every rival in result.rivals { has_same_shape(rival.courses, deed.courses) }
  claim identical(result.survey, survey)

  // No likely fit is dropped while no corner is held. Holding one drops no turn that's within 30°
  // of the one that's drawn.
  claim if Fitting(deed, survey) returns fitting and result.held.pairs.size < 2 {
    (result.held.pairs.size == 1 or result.rivals.size == fitting.rivals.size)
      and keeps_turns(result.rivals, fitting.rivals, result.turn, deed)
  }

  // Holding doesn't change which corners are paired, and every hold on one of those pairs counts.
  claim if Fitting(deed, survey) returns fitting
      and pair_corners(fitting.best.apply(deed, survey), survey) returns pairs {
    result.corners == pairs and result.held == held.among(pairs)
  }

  // The turn that's reported is the one that's drawn, and the lines are paired as they then lie.
  claim is_turned(result.deed, deed, result.turn)
  claim if pair_lines(result.deed, survey) returns pairs { result.lines == pairs }
  claim follows_baseline(result, deed, wide)

  // Short of two holds, the deed has the best fit's turn, and lies on the corner that's held or
  // else on the fit's own.
  claim if Fitting(deed, survey) returns fitting and result.held.pairs.size < 2 {
    best = fitting.best
    pivot = result.held.pairs.first()
      else CornerPair { deed: best.deed_corner, survey: best.survey_corner }
    identical(result.deed, deed.aligned(best.turn, pivot.deed, survey.points[pivot.survey]))
  }

  fitting = Fitting(deed, survey)
  corners = pair_corners(fitting.best.apply(deed, survey), survey)
  known = held.among(corners)
  if known.baseline() is some(baseline) {
    turn = baseline.turn(deed, survey)
    laid = baseline.lay(deed, survey, turn)
    return Overlay {
      deed: laid,
      survey,
      guide: :baseline(baseline),
      turn,
      held: known,
      rivals: rivals_on(baseline, deed, survey, wide),
      is_in_doubt: false,
      corners,
      lines: pair_lines(laid, survey),
    }
  }

  pivot = known.pairs.first()
  chosen = holding(fitting.best, pivot)
  aligned = chosen.apply(deed, survey)
  rivals = rivals_of(chosen, fitting.rivals, pivot, deed, survey)
  Overlay {
    deed: aligned,
    survey,
    guide: :fit(chosen),
    turn: chosen.turn,
    held: known,
    rivals,
    is_in_doubt: if pivot is none {
      fitting.is_in_doubt
    } else {
      rivals.any(it => strays_from(it, aligned))
    },
    corners,
    lines: pair_lines(aligned, survey),
  }
}

// While two corners are held, the deed is drawn at the turn that they give.
pub spec fn follows_baseline(overlay: Overlay, deed: Outline, wide: WideGaps) -> Bool {
  if overlay.held.pairs is [first, second] {
    baseline = Baseline { first, second }
    not overlay.is_in_doubt
      and (if baseline.turn(deed, overlay.survey) returns turn {
        is_turned(overlay.deed, deed, turn)
      })
      and tries_each_turn(overlay.rivals, baseline, deed, overlay.survey, wide)
      and tries_no_other_turn(overlay.rivals, baseline, deed, overlay.survey, wide)
  }
}

// The deed is laid on each held corner, at each turn that they could give.
spec fn tries_each_turn(
  rivals: [Outline],
  baseline: Baseline,
  deed: Outline,
  survey: Outline,
  wide: WideGaps,
) -> Bool {
  every between: WideGaps {
    if between.is_among(wide) and baseline.turn(deed, survey, between) returns turn {
      (any rival in rivals { is_laid_on(rival, baseline.first, deed, survey, turn) })
        and any rival in rivals { is_laid_on(rival, baseline.second, deed, survey, turn) }
    }
  }
}

// With no wide gap, they allow only one turn.
spec fn tries_no_other_turn(
  rivals: [Outline],
  baseline: Baseline,
  deed: Outline,
  survey: Outline,
  wide: WideGaps,
) -> Bool {
  if wide == no_gaps and baseline.turn(deed, survey) returns turn {
    every rival in rivals { is_turned(rival, deed, turn) }
  }
}

pub spec fn is_laid_on(
  placing: Outline,
  pair: CornerPair,
  deed: Outline,
  survey: Outline,
  turn: Turn,
) -> Bool {
  opaque
  if deed.aligned(turn, pair.deed, survey.points[pair.survey]) returns laid {
    identical(placing, laid)
  }
}

fn rivals_on(baseline: Baseline, deed: Outline, survey: Outline, wide: WideGaps) -> List<Outline> {
  claim every rival in result { has_same_shape(rival.courses, deed.courses) }
  claim tries_each_turn(result, baseline, deed, survey, wide)
  claim tries_no_other_turn(result, baseline, deed, survey, wide)

  var rivals = List<Outline>()
  for between in wide.choices() {
    turn = baseline.turn(deed, survey, between)
    rivals.push(laid_on(baseline.first, deed, survey, turn))
    rivals.push(laid_on(baseline.second, deed, survey, turn))
  }

  rivals
}

fn laid_on(pair: CornerPair, deed: Outline, survey: Outline, turn: Turn) -> Outline {
  claim is_laid_on(result, pair, deed, survey, turn) and is_turned(result, deed, turn)
  claim has_same_shape(result.courses, deed.courses)

  deed.aligned(turn, pair.deed, survey.points[pair.survey])
}

fn rivals_of(
  chosen: Fit,
  likely: [Fit],
  held: CornerPair?,
  deed: Outline,
  survey: Outline,
) -> List<Outline> {
  claim every rival in result { has_same_shape(rival.courses, deed.courses) }
  claim held is not none or result.size == likely.size
  claim keeps_turns(result, likely, chosen.turn, deed)

  var rivals = List<Outline>()
  for fit in likely {
    if is_ruled_out(fit, chosen, held, deed, survey) { continue }
    rivals.push(holding(fit, held).apply(deed, survey))
  }

  rivals
}

spec fn keeps_turns(rivals: [Outline], likely: [Fit], drawn: Turn, deed: Outline) -> Bool {
  every fit in likely {
    if swing_between(fit.turn, drawn) <= 30 * degree {
      any rival in rivals { is_turned(rival, deed, fit.turn) }
    }
  }
}

spec fn is_turned(placing: Outline, deed: Outline, turn: Turn) -> Bool {
  opaque
  placing.courses.size == deed.courses.size
    and every i, course in deed.courses { placing.courses[i] == course.turned(turn) }
}

fn holding(fit: Fit, held: CornerPair?) -> Fit {
  pair = held else return fit
  Fit { ..fit, deed_corner: pair.deed, survey_corner: pair.survey }
}

// The deed can still swing about a held corner. So that only rules out a fit that matches the
// corners up another way, as a rectangle's does when it's upside down.
fn is_ruled_out(
  rival: Fit,
  chosen: Fit,
  held: CornerPair?,
  deed: Outline,
  survey: Outline,
) -> Bool {
  pair = held else return false
  swing_between(rival.turn, chosen.turn) > largest_usual_turn
    and not pair_corners(rival.apply(deed, survey), survey).has(pair)
}

pub fn Overlay.apart(self, pair: CornerPair) -> F64 {
  @deed.points[pair.deed].distance_to(@survey.points[pair.survey])
}

pub fn Overlay.outline(self, source: Source) -> read Outline {
  if source == :deed { @deed } else { @survey }
}
