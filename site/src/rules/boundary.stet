// An outline, with the distance that each of its lines needs.
import ./distances { Distances, Kind }
import ./outline { Outline }
import ./pairing { Beside, beside_each_line }

// Distances are judged in hundredths of a foot, which is how they're shown. So the figure that the
// clerk reads is the very one that passed or failed.
pub type Required = Int where 1 <= it <= 100_000

// A deed line with `several_partners`, or `no_partner`, took the greatest distance that it could
// need. So did one that runs along an `other_line`, which needs more than its partners do.
pub type Basis = own | several_partners | other_line | no_partner

// A line has no kind if it's unmarked, or has no partner.
pub data Need { hundredths: Required, kind: Kind? = none, basis: Basis = :own }

pub type Boundary {
  pub readonly outline: Outline,
  pub readonly needs: List<Need>,
  pub readonly gap: Need,
}
  claim @needs.size == @outline.courses.size and @needs.size > 0
  // The gap needs the greater of the first and last lines' distances.
  claim @gap.hundredths == max(@needs[0].hundredths, @needs[@needs.size - 1].hundredths)

fn Boundary.new(outline: Outline, needs: List<Need>) -> Boundary {
  require needs.size == outline.courses.size, needs.size > 0

  gap = Need { hundredths: max(needs[0].hundredths, needs[needs.size - 1].hundredths) }
  Boundary { outline, needs, gap }
}

// Each line needs the distance for its kind. An unmarked one is only judged while the three are
// equal, so the greatest serves for it.
pub fn marked_boundary(survey: Outline, kinds: [Kind?], required: Distances) -> Boundary {
  require kinds.size == survey.courses.size, kinds.size > 0

  claim identical(result.outline, survey) and follows_marks(result, kinds, required)

  Boundary(survey, kinds.map(marked => match marked {
    some(kind) => Need { hundredths: required.from(kind).units, kind }
    none => Need { hundredths: required.greatest().units }
  }))
}

pub spec fn follows_marks(survey: Boundary, kinds: [Kind?], required: Distances) -> Bool {
  survey.needs.size == kinds.size and every j, marked in kinds {
    survey.needs[j].kind == marked
      and survey.needs[j].hundredths == match marked {
        some(:front) => required.front.units
        some(:side) => required.side.units
        some(:rear) => required.rear.units
        none => most_of(required)
      }
  }
}

// The deed is paired with the survey as it lies, so its front is at the street however it's turned.
pub fn paired_boundary(deed: Outline, survey: Boundary, required: Distances) -> Boundary {
  require deed.courses.size > 0

  claim identical(result.outline, deed) and follows_lines_beside(result, survey, required)

  Boundary(
    deed,
    beside_each_line(deed, survey.outline).map(it => need_of(it, survey.needs, required)),
  )
}

pub spec fn follows_lines_beside(deed: Boundary, survey: Boundary, required: Distances) -> Bool {
  if beside_each_line(deed.outline, survey.outline) returns besides {
    every i, need in deed.needs {
      is_greatest(need.hundredths, besides[i], survey.needs, required)
    }
  }
}

// It's the greatest that's needed by any of the line's partners, or by any line that it runs along.
// If it has no partner, it's the greatest of the three.
spec fn is_greatest(hundredths: Int, beside: Beside, survey: [Need], required: Distances) -> Bool {
  if any j in 0..survey.size { beside.partners.has(j) } {
    (every j, need in survey {
      if beside.has(j) { need.hundredths <= hundredths }
    }) and any j, need in survey { beside.has(j) and need.hundredths == hundredths }
  } else {
    hundredths == most_of(required)
  }
}

spec fn most_of(required: Distances) -> Int {
  max(required.front.units, max(required.side.units, required.rear.units))
}

fn need_of(beside: Beside, survey: [Need], required: Distances) -> Need {
  claim is_greatest(result.hundredths, beside, survey, required)

  greatest = beside.partners.min_by(j => -survey[j].hundredths)
    else return Need { hundredths: required.greatest().units, basis: :no_partner }

  if beside.along.min_by(j => -survey[j].hundredths) is some(other)
      and survey[other].hundredths > survey[greatest].hundredths {
    return Need { ..survey[other], basis: :other_line }
  }

  Need {
    ..survey[greatest],
    basis: if beside.partners.size > 1 { :several_partners } else { :own },
  }
}
