// The positions in which the deed is laid over the survey. One is drawn, but a building is judged
// in them all. Several may put the deed in the very same place.
import ./baseline { Baseline }
import ./course { Turn, degree, swing_between }
import ./fit { Fit, largest_usual_turn, strays_from }
import ./fitting { Fitting }
import ./outline { Outline, has_same_shape }
import ./pairing { CornerPair, pair_corners }
import ./wide_gaps { WideGaps, no_gaps }

// Why a position is there. Short of two holds, each but the drawn one is a `rival_fit`. With two,
// the deed is laid exactly on each, since the other may be a `moved_corner`. That's done again at
// any other turn that they'd give with a wide `gap_between` them.
pub type Cause = drawn | rival_fit | moved_corner | gap_between

pub data Position { cause: Cause, outline: Outline }

// What the drawn position is laid by: a line and a corner, or the line between two held corners.
pub type Guide = fit(Fit) | baseline(Baseline)

// The turn is the caller's, so that the plan can show the deed before it was turned.
pub fn Guide.lay(self, deed: Outline, survey: Outline, turn: Turn) -> Outline {
  match self {
    :fit(fit) => Fit { ..fit, turn }.apply(deed, survey)
    :baseline(baseline) => baseline.lay(deed, survey, turn)
  }
}

// The first position is the drawn one, which the `guide` lays at this `turn`. `is_in_doubt` says
// that some are far enough from it to see, and that another hold could settle that.
pub data Laying { positions: List<Position>, guide: Guide, turn: Turn, is_in_doubt: Bool }

// A corner that's `held` settles where the deed lies, but not its turn.
pub fn lay_by_fit(fitting: Fitting, held: CornerPair?, deed: Outline, survey: Outline) -> Laying {
  claim every it in result.positions { has_same_shape(it.outline.courses, deed.courses) }
  claim held is not none or result.positions.size == 1 + fitting.rivals.size
  claim keeps_turns(result.positions, fitting.rivals, result.turn, deed)

  chosen = holding(fitting.best, held)
  drawn = chosen.apply(deed, survey)
  var positions: List<Position> = [Position { cause: :drawn, outline: drawn }]
  for fit in fitting.rivals {
    if is_ruled_out(fit, chosen, held, deed, survey) { continue }
    positions.push(Position { cause: :rival_fit, outline: holding(fit, held).apply(deed, survey) })
  }

  is_in_doubt = if held is none {
    fitting.is_in_doubt
  } else {
    positions.any(it => strays_from(it.outline, drawn))
  }

  Laying { positions, guide: :fit(chosen), turn: chosen.turn, is_in_doubt }
}

fn holding(fit: Fit, held: CornerPair?) -> Fit {
  pair = held else return fit
  Fit { ..fit, deed_corner: pair.deed, survey_corner: pair.survey }
}

// The deed can still swing about a held corner. So that only rules out a fit that matches the
// corners up differently, as a rectangle's does when it's upside down.
fn is_ruled_out(
  rival: Fit,
  chosen: Fit,
  held: CornerPair?,
  deed: Outline,
  survey: Outline,
) -> Bool {
  pair = held else return false
  swing_between(rival.turn, chosen.turn) > largest_usual_turn
    and not pair_corners(rival.apply(deed, survey), survey).has(pair)
}

pub fn lay_by_baseline(
  baseline: Baseline,
  deed: Outline,
  survey: Outline,
  wide: WideGaps,
) -> Laying {
  claim every it in result.positions { has_same_shape(it.outline.courses, deed.courses) }
  claim tries_each_turn(result.positions, baseline, deed, survey, wide)
  claim tries_no_other_turn(result.positions, baseline, deed, survey, wide)

  drawn_turn = baseline.turn(deed, survey)
  drawn = baseline.lay(deed, survey, drawn_turn)
  var positions: List<Position> = [Position { cause: :drawn, outline: drawn }]
  choices = wide.choices()
  for at, between in choices {
    invariant every done in choices[..at] { tries_turn(positions, baseline, deed, survey, done) }

    turn = baseline.turn(deed, survey, between)

    // A gap that runs along the baseline doesn't turn it.
    cause: Cause = if turn == drawn_turn { :moved_corner } else { :gap_between }
    positions.push(Position { cause, outline: laid_on(baseline.first, deed, survey, turn) })
    positions.push(Position { cause, outline: laid_on(baseline.second, deed, survey, turn) })
  }

  Laying { positions, guide: :baseline(baseline), turn: drawn_turn, is_in_doubt: false }
}

fn laid_on(pair: CornerPair, deed: Outline, survey: Outline, turn: Turn) -> Outline {
  claim is_laid_on(result, pair, deed, survey, turn) and is_turned(result, deed, turn)
  claim has_same_shape(result.courses, deed.courses)

  deed.aligned(turn, pair.deed, survey.points[pair.survey])
}

// Each fit's turn is tried, if it's within 30° of the one that's drawn.
pub spec fn keeps_turns(positions: [Position], fits: [Fit], drawn: Turn, deed: Outline) -> Bool {
  every fit in fits {
    if swing_between(fit.turn, drawn) <= 30 * degree {
      any it in positions { is_turned(it.outline, deed, fit.turn) }
    }
  }
}

// The deed is laid on each held corner, at each turn that they could give.
pub spec fn tries_each_turn(
  positions: [Position],
  baseline: Baseline,
  deed: Outline,
  survey: Outline,
  wide: WideGaps,
) -> Bool {
  every between: WideGaps {
    if between.is_among(wide) { tries_turn(positions, baseline, deed, survey, between) }
  }
}

spec fn tries_turn(
  positions: [Position],
  baseline: Baseline,
  deed: Outline,
  survey: Outline,
  between: WideGaps,
) -> Bool {
  if baseline.turn(deed, survey, between) returns turn {
    (any it in positions { is_laid_on(it.outline, baseline.first, deed, survey, turn) })
      and any it in positions { is_laid_on(it.outline, baseline.second, deed, survey, turn) }
  }
}

// With no wide gap, they allow only one turn.
pub spec fn tries_no_other_turn(
  positions: [Position],
  baseline: Baseline,
  deed: Outline,
  survey: Outline,
  wide: WideGaps,
) -> Bool {
  if wide == no_gaps and baseline.turn(deed, survey) returns turn {
    every it in positions { is_turned(it.outline, deed, turn) }
  }
}

pub spec fn is_laid_on(
  placing: Outline,
  pair: CornerPair,
  deed: Outline,
  survey: Outline,
  turn: Turn,
) -> Bool {
  opaque
  if deed.aligned(turn, pair.deed, survey.points[pair.survey]) returns laid {
    identical(placing, laid)
  }
}

pub spec fn is_turned(placing: Outline, deed: Outline, turn: Turn) -> Bool {
  opaque
  placing.courses.size == deed.courses.size
    and every i, course in deed.courses { placing.courses[i] == course.turned(turn) }
}
