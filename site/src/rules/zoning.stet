// The town's distances, as they apply to each line of one lot.
import ./boundary {
  Boundary, follows_marks, follows_lines_beside, marked_boundary, paired_boundary,
}
import ./comparison { Comparison }
import ./distances { Distances, Kind }
import ./marks { Marks, has_front, unmarked_lines }
import ./pairing { beside_each_line }
import ./positions { Cause }

// One of the deed's positions. Its lines are paired afresh, so they may need other distances here.
pub data ZonedPosition { cause: Cause, boundary: Boundary }

// Only this file can make a Zoning, and every decision needs one, so these claims hold for every
// decision.
pub type Zoning {
  pub readonly comparison: Comparison,
  pub readonly required: Distances,
  pub readonly kinds: List<Kind?>,
  pub readonly survey: Boundary,
  pub readonly positions: List<ZonedPosition>,
}
  // While the distances differ, every line is marked, and one is a front.
  claim @required.front == @required.side == @required.rear or is_complete(@kinds)
  // It has the survey as it is, and the deed in each of its positions, with the drawn one first.
  claim identical(@survey.outline, @comparison.survey.outline)
  claim @comparison.overlay is some(laid)
    and @positions.size == laid.positions.size
    and every i, it in @positions {
      it.cause == laid.positions[i].cause
        and identical(it.boundary.outline, laid.positions[i].outline)
    }
  // The survey's lines need what they're marked for, and the deed's need the greatest of those that
  // they're paired with or run along.
  claim follows_marks(@survey, @kinds, @required)
  claim every it in @positions { follows_lines_beside(it.boundary, @survey, @required) }

spec fn is_complete(kinds: [Kind?]) -> Bool {
  (every kind in kinds { kind is not none }) and any kind in kinds { kind == Kind.front }
}

pub fn Zoning.of(comparison: Comparison, required: Distances, marks: Marks) -> Zoning? {
  // While the three are equal, no marks are needed. Otherwise they have to be complete, and made
  // for the survey's present calls.
  claim (result is not none)
    == (comparison.overlay is not none
      and (required.front == required.side == required.rear
        or (marks.made_on == comparison.survey.calls.map(call => call.course)
          and is_complete(marks.on(comparison.survey.outline)))))

  // There's none, and so no decision, while a passage is refused.
  claim if comparison.deed.unread is not none or comparison.survey.unread is not none {
    result is none
  }

  claim if result is some(zoning) {
    identical(zoning.comparison, comparison)
      and zoning.required == required
      and zoning.kinds == marks.on(comparison.survey.outline)
  }

  overlay = try comparison.overlay
  kinds = marks.on(comparison.survey.outline)
  is_marked = unmarked_lines(kinds).is_empty() and has_front(kinds)
  if not required.are_equal() and not is_marked { return none }

  survey = marked_boundary(overlay.survey, kinds, required)
  positions = overlay.positions.map(it => {
    ZonedPosition { cause: it.cause, boundary: paired_boundary(it.outline, survey, required) }
  })

  Zoning { comparison, required, kinds, survey, positions }
}

pub fn Zoning.drawn(self) -> read Boundary { @positions[0].boundary }

// While the three are equal, every line and gap needs that one distance, however it's marked.
pub proof fn marks_change_nothing_if_equal(zoning: Zoning) {
  require zoning.required.front == zoning.required.side == zoning.required.rear

  spec hundredths = zoning.required.side.units
  claim needs_all_round(zoning.survey, hundredths)
  claim every it in zoning.positions {
    if beside_each_line(it.boundary.outline, zoning.survey.outline) returns _ {
      needs_all_round(it.boundary, hundredths)
    }
  }
}

spec fn needs_all_round(boundary: Boundary, hundredths: Int) -> Bool {
  boundary.gap.hundredths == hundredths
    and every need in boundary.needs { need.hundredths == hundredths }
}
