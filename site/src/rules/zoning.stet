// The town's distances, as they apply to each line of one lot.
import ./boundary {
  Boundary, follows_marks, follows_lines_beside, marked_boundary, paired_boundary,
}
import ./comparison { Comparison }
import ./distances { Distances, Kind }
import ./marks { Marks, has_front, unmarked_lines }
import ./pairing { beside_each_line }

// `deed` is the position that's drawn. Only this file can make a Zoning, and every decision needs
// one, so these claims hold for every decision.
pub type Zoning {
  pub readonly comparison: Comparison,
  pub readonly required: Distances,
  pub readonly kinds: List<Kind?>,
  pub readonly survey: Boundary,
  pub readonly deed: Boundary,
  pub readonly rivals: List<Boundary>,
}
  // While the distances differ, every line is marked, and one is a front.
  claim @required.front == @required.side == @required.rear or is_complete(@kinds)
  // It has the survey as it is, and the deed in each of its positions.
  claim identical(@survey.outline, @comparison.survey.outline)
  claim @comparison.overlay is some(laid)
    and identical(@deed.outline, laid.deed)
    and @rivals.size == laid.rivals.size
    and every i, rival in @rivals { identical(rival.outline, laid.rivals[i]) }
  // The survey's lines need what they're marked for, and the deed's need the greatest of those
  // that they're paired with or run along.
  claim follows_marks(@survey, @kinds, @required)
  claim follows_lines_beside(@deed, @survey, @required)
  claim every rival in @rivals { follows_lines_beside(rival, @survey, @required) }

spec fn is_complete(kinds: [Kind?]) -> Bool {
  (every kind in kinds { kind is not none }) and any kind in kinds { kind == Kind.front }
}

pub fn Zoning.of(comparison: Comparison, required: Distances, marks: Marks) -> Zoning? {
  // While the three are equal, no marks are needed. Otherwise they have to be complete, and made
  // for the survey's present calls.
  claim (result is not none)
    == (comparison.overlay is not none
      and (required.front == required.side == required.rear
        or (marks.made_on == comparison.survey.calls.map(call => call.course)
          and is_complete(marks.on(comparison.survey.outline)))))

  // There's none, and so no decision, while a passage is refused.
  claim if comparison.deed.unread is not none or comparison.survey.unread is not none {
    result is none
  }

  claim if result is some(zoning) {
    identical(zoning.comparison, comparison)
      and zoning.required == required
      and zoning.kinds == marks.on(comparison.survey.outline)
  }

  overlay = try comparison.overlay
  kinds = marks.on(comparison.survey.outline)
  is_marked = unmarked_lines(kinds).is_empty() and has_front(kinds)
  if not required.are_equal() and not is_marked { return none }

  survey = marked_boundary(overlay.survey, kinds, required)
  deed = paired_boundary(overlay.deed, survey, required)
  rivals = overlay.rivals.map(rival => paired_boundary(rival, survey, required))
  Zoning { comparison, required, kinds, survey, deed, rivals }
}

// While the three are equal, every line and gap needs that one distance, however it's marked.
pub proof fn marks_change_nothing_if_equal(zoning: Zoning) {
  require zoning.required.front == zoning.required.side == zoning.required.rear

  claim every boundary in [zoning.survey, zoning.deed] + zoning.rivals {
    if beside_each_line(boundary.outline, zoning.survey.outline) returns _ {
      every need in boundary.needs + [boundary.gap] {
        need.hundredths == zoning.required.side.units
      }
    }
  }
}
