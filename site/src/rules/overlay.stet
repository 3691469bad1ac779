// The deed, turned to the survey's north and laid over it.
import ./fit { Fit, fit }
import ./lot { Source }
import ./outline { Outline, has_same_shape }
import ./pairing { CornerPair, LinePair, pair_corners, pair_lines }

// `rivals` has the deed in each position that fits about as well, and `is_in_doubt` says that some
// are far enough off to see. Both are settled once the clerk has named a corner to hold.
pub type Overlay {
  pub readonly deed: Outline,
  pub readonly survey: Outline,
  pub readonly fit: Fit,
  pub readonly rivals: List<Outline>,
  pub readonly is_in_doubt: Bool,
  pub readonly corners: List<CornerPair>,
  pub readonly lines: List<LinePair>,
}

// `held` is two corners that are known to be the same spot on the ground. It's ignored unless
// they're a pair.
pub fn Overlay.new(deed: Outline, survey: Outline, held: CornerPair? = none) -> Overlay {
  require deed.courses.size > 0, survey.courses.size > 0

  // Aligning changes no length or angle of the deed, and nothing at all of the survey.
  claim has_same_shape(result.deed.courses, deed.courses)
  claim every rival in result.rivals { has_same_shape(rival.courses, deed.courses) }
  claim identical(result.survey, survey)

  fitting = fit(deed, survey)
  corners = pair_corners(fitting.best.apply(deed, survey), survey)
  known = corners.first_where(pair => pair == held)
  chosen = match known {
    some(pair) => Fit { ..fitting.best, deed_corner: pair.deed, survey_corner: pair.survey }
    none => fitting.best
  }

  aligned = chosen.apply(deed, survey)
  Overlay {
    deed: aligned,
    survey,
    fit: chosen,
    rivals: if known is none { fitting.placings } else { [] },
    is_in_doubt: known is none and fitting.is_in_doubt,
    corners,
    lines: pair_lines(aligned, survey),
  }
}

pub fn Overlay.apart(self, pair: CornerPair) -> F64 {
  @deed.points[pair.deed].distance_to(@survey.points[pair.survey])
}

pub fn Overlay.outline(self, source: Source) -> read Outline {
  if source == :deed { @deed } else { @survey }
}
