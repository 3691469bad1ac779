// The deed, turned to the survey's north and laid over it.
import ./baseline { Baseline }
import ./course { Turn }
import ./fitting { Fitting }
import ./holds { Holds, nothing_held }
import ./outline { Outline, has_same_shape }
import ./pairing { CornerPair, LinePair, pair_corners, pair_lines }
import ./positions {
  Guide, Laying, Position, is_turned, keeps_turns, lay_by_baseline, lay_by_fit, tries_each_turn,
  tries_no_other_turn,
}
import ./source { Source }
import ./wide_gaps { WideGaps, no_gaps }

// The first four fields are the deed's Laying. The `corners` are paired as the best fit lays the
// deed, whatever is held, and the `lines` as it's drawn.
pub type Overlay {
  pub readonly positions: List<Position>,
  pub readonly guide: Guide,
  pub readonly turn: Turn,
  pub readonly is_in_doubt: Bool,
  pub readonly survey: Outline,
  pub readonly held: Holds,
  pub readonly corners: List<CornerPair>,
  pub readonly lines: List<LinePair>,
}
  claim @positions.size > 0 and @positions[0].cause == :drawn

// A hold is ignored unless its two corners are a pair. A gap that's `wide` could change the turn
// that two holds give.
pub fn Overlay.new(
  deed: Outline,
  survey: Outline,
  held: Holds = nothing_held,
  wide: WideGaps = no_gaps,
) -> Overlay {
  require deed.courses.size > 0, survey.courses.size > 0

  // Aligning changes no length or angle of the deed, and nothing at all of the survey.
  claim every it in result.positions { has_same_shape(it.outline.courses, deed.courses) }
  claim identical(result.survey, survey)

  // No rival fit is dropped while no corner is held. Holding one drops no turn that's within 30° of
  // the one that's drawn.
  claim if Fitting(deed, survey) returns fitting and result.held.pairs.size < 2 {
    (result.held.pairs.size == 1 or result.positions.size == 1 + fitting.rivals.size)
      and keeps_turns(result.positions, fitting.rivals, result.turn, deed)
  }

  // Holding doesn't change which corners are paired, and every hold on one of those pairs counts.
  claim if Fitting(deed, survey) returns fitting
      and pair_corners(fitting.best.apply(deed, survey), survey) returns pairs {
    result.corners == pairs and result.held == held.among(pairs)
  }

  // The turn that's reported is the one that's drawn, and the lines are paired as they then lie.
  claim is_turned(result.drawn(), deed, result.turn)
  claim if pair_lines(result.drawn(), survey) returns pairs { result.lines == pairs }
  claim follows_baseline(result, deed, wide)

  // Short of two holds, the deed has the best fit's turn, and lies on the corner that's held or
  // else on the fit's own.
  claim if Fitting(deed, survey) returns fitting and result.held.pairs.size < 2 {
    best = fitting.best
    pivot = result.held.pairs.first()
      else CornerPair { deed: best.deed_corner, survey: best.survey_corner }
    identical(result.drawn(), deed.aligned(best.turn, pivot.deed, survey.points[pivot.survey]))
  }

  fitting = Fitting(deed, survey)
  corners = pair_corners(fitting.best.apply(deed, survey), survey)
  known = held.among(corners)
  Laying { positions, guide, turn, is_in_doubt } = match known.baseline() {
    some(baseline) => lay_by_baseline(baseline, deed, survey, wide)
    none => lay_by_fit(fitting, known.pairs.first(), deed, survey)
  }

  lines = pair_lines(positions[0].outline, survey)
  Overlay { positions, guide, turn, is_in_doubt, survey, held: known, corners, lines }
}

// While two corners are held, the deed is drawn at the turn that they give.
pub spec fn follows_baseline(overlay: Overlay, deed: Outline, wide: WideGaps) -> Bool {
  if overlay.held.pairs is [first, second] {
    baseline = Baseline { first, second }
    not overlay.is_in_doubt
      and (if baseline.turn(deed, overlay.survey) returns turn {
        is_turned(overlay.drawn(), deed, turn)
      })
      and tries_each_turn(overlay.positions, baseline, deed, overlay.survey, wide)
      and tries_no_other_turn(overlay.positions, baseline, deed, overlay.survey, wide)
  }
}

// The deed, where the plan has it. The strips and the tables are measured from this.
pub fn Overlay.drawn(self) -> read Outline { @positions[0].outline }

pub fn Overlay.apart(self, pair: CornerPair) -> F64 {
  @drawn().points[pair.deed].distance_to(@survey.points[pair.survey])
}

pub fn Overlay.outline(self, source: Source) -> read Outline {
  if source == :deed { @drawn() } else { @survey }
}
