// What a cleared building is proved to keep clear of, in terms of the lot and not of the review's
// steps.
import ./baseline { Baseline }
import ./building { Building }
import ./distances { Distances, Kind }
import ./outline { Outline }
import ./pairing { beside_each_line }
import ./positions { is_laid_on }
import ./review { Review, is_clear }
import ./setback { Siting }
import ./wide_gaps { WideGaps }
import ./zoning { Zoning }

// No building is cleared that's nearer to any line than the town requires of it. A deed line has to
// satisfy every survey line that it's paired with or runs along, and all three distances if it's
// paired with none.
pub proof fn none_is_cleared_too_near(building: Building, zoning: Zoning) {
  spec footprint = building.footprint(zoning.survey.outline) else []
  claim if Review.of(building, zoning) returns result and result?.verdict == :clear {
    (every j, it in Siting(footprint, zoning.survey).clearances {
      is_far_enough(it.hundredths, zoning.kinds[j], zoning.required)
    })
      and every it in zoning.positions {
        is_far_enough_from(Siting(footprint, it.boundary), it.boundary.outline, zoning)
      }
  }
}

spec fn is_far_enough_from(siting: Siting, deed: Outline, zoning: Zoning) -> Bool {
  if beside_each_line(deed, zoning.survey.outline) returns besides {
    every i, it in siting.clearances {
      (every j, kind in zoning.kinds {
        if besides[i].has(j) { is_far_enough(it.hundredths, kind, zoning.required) }
      })
        and (is_far_enough(it.hundredths, none, zoning.required)
          or any j in 0..zoning.kinds.size { besides[i].partners.has(j) })
    }
  }
}

// A line of no known kind could be of any.
spec fn is_far_enough(hundredths: Int, marked: Kind?, required: Distances) -> Bool {
  every kind: Kind {
    if marked is none or marked == kind { hundredths >= required.from(kind).units }
  }
}

// None is cleared that a gap of over a foot could put too close, whichever line the gap is in. The
// survey's can move the building toward a line of the deed, while the deed's moves that line.
pub proof fn none_is_cleared_within_a_gap(building: Building, zoning: Zoning) {
  spec comparison = zoning.comparison
  spec footprint = building.footprint(comparison.survey.outline) else []
  claim if Review.of(building, zoning) returns decision
      and decision?.verdict == :clear
      and comparison.deed.outline.gap_hundredths() returns _
      and comparison.survey.outline.gap_hundredths() returns _
      and comparison.allowance(:deed) returns at_deed
      and comparison.allowance(:survey) returns at_survey {
    covers_gap(at_survey, comparison.survey.outline)
      and covers_gap(at_deed - at_survey, comparison.deed.outline)
      and is_clear(Siting(footprint, zoning.survey), at_survey)
      and every it in zoning.positions { is_clear(Siting(footprint, it.boundary), at_deed) }
  }

  // The allowance is made of the two gaps as they're shown.
  shown_gap_covers(comparison.deed.outline)
  shown_gap_covers(comparison.survey.outline)
}

proof fn shown_gap_covers(outline: Outline) {
  claim if outline.gap_hundredths() returns gap {
    covers_gap(if gap > 100 { gap } else { 0 }, outline)
  }
}

// A gap is shown to the nearest hundredth, so this allows just over half of one.
spec fn covers_gap(hundredths: Int, outline: Outline) -> Bool {
  opaque
  gap = outline.gap().length()
  hundredths >= 0 and if 1.006 <= gap <= 1e9 { F64(hundredths) >= gap * 100.0 - 0.6 }
}

// Two held corners clear no building that's too close with the deed laid on either one, whichever
// wide gaps are between them.
pub proof fn two_holds_clear_nothing_too_close(
  building: Building,
  zoning: Zoning,
  between: WideGaps,
) {
  spec comparison = zoning.comparison
  spec deed = comparison.deed.outline
  spec footprint = building.footprint(comparison.survey.outline) else []
  claim if comparison.overlay is some(laid)
      and laid.held.pairs is [first, second]
      and between.is_among(comparison.wide)
      and Baseline { first, second }.turn(deed, laid.survey, between) returns turn
      and Review.of(building, zoning) returns decision
      and decision?.verdict == :clear {
    every pair in [first, second] {
      any it in zoning.positions {
        is_laid_on(it.boundary.outline, pair, deed, laid.survey, turn)
          and Siting(footprint, it.boundary).meets()
      }
    }
  }

  if Review.of(building, zoning) returns decision and decision?.verdict == :clear {
    prove every it in zoning.positions { Siting(footprint, it.boundary).meets() }
  }

  if comparison.overlay is some(laid)
      and laid.held.pairs is [first, second]
      and between.is_among(comparison.wide)
      and Baseline { first, second }.turn(deed, laid.survey, between) returns turn {
    prove any it in laid.positions { is_laid_on(it.outline, first, deed, laid.survey, turn) }
    prove any it in laid.positions { is_laid_on(it.outline, second, deed, laid.survey, turn) }
  }
}
