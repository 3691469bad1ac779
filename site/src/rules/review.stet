// The decision on a building, from everything that's known about its lot. review_proofs.stet
// has more that's proved of it.
import ./building { Building }
import ./description { Description }
import ./positions { Cause }
import ./setback { Siting, Standing, Verdict, verdict_for }
import ./source { Source }
import ./zoning { Zoning }

// `deed` is for the position that's drawn, and `tightest_deed` for the one with the least to spare.
// Another position *sways* the decision if it keeps the drawn one from deciding, and `swayed_by`
// has the cause of each that does.
pub type Review {
  pub readonly deed: Siting,
  pub readonly tightest_deed: Siting,
  pub readonly survey: Siting,
  pub readonly deed_standing: Standing,
  pub readonly survey_standing: Standing,
  pub readonly swayed_by: List<Cause>,
  pub readonly verdict: Verdict,
}
  // A building that meets the required distances under only one description goes to a surveyor.
  claim if @deed.meets() != @survey.meets() { @verdict == :needs_surveyor }
  // None is called too close that meets the distances under either description.
  claim if @verdict == :too_close { not @deed.meets() and not @survey.meets() }
  // No building is cleared that's outside either outline, or too near any line or gap of either.
  claim if @verdict == :clear {
    @deed.is_inside
      and @survey.is_inside
      and every it in @deed.clearances + @survey.clearances + [@deed.gap, @survey.gap] {
        it.hundredths >= it.need.hundredths
      }
  }

pub fn Review.of(building: Building, zoning: Zoning) -> Review? {
  spec comparison = zoning.comparison

  // There's no decision on a building whose place wasn't confirmed on the survey's present calls.
  // Otherwise there's one whenever the survey has the building's line.
  claim (result is not none)
    == (building.placed_on == comparison.survey.calls.map(call => call.course)
      and building.line < comparison.survey.calls.size)

  spec footprint = building.footprint(comparison.survey.outline) else []
  claim if result is some(review) {
    identical(review.deed, Siting(footprint, zoning.drawn()))
      and identical(review.survey, Siting(footprint, zoning.survey))
      and review.deed.clearances.size == comparison.deed.calls.size
      and review.survey.clearances.size == comparison.survey.calls.size
  }

  // Nothing is decided from an outline that doesn't close. Otherwise, a building is cleared exactly
  // when it meets the distances under the survey, and in every position of the deed, with the
  // allowance for wide gaps added.
  spec are_closed = comparison.deed.condition == :closed and comparison.survey.condition == :closed
  claim if result is some(review) { are_closed or review.verdict == :needs_surveyor }
  claim if result is some(review)
      and comparison.allowance(:deed) returns at_deed
      and comparison.allowance(:survey) returns at_survey {
    (review.verdict == :clear)
      == (are_closed
        and is_clear(review.survey, at_survey)
        and every it in zoning.positions { is_clear(Siting(footprint, it.boundary), at_deed) })
  }

  // It's called too close exactly when it falls short under the survey, and in every position.
  claim if result is some(review) {
    (review.verdict == :too_close)
      == (are_closed
        and not review.survey.meets()
        and every it in zoning.positions { not Siting(footprint, it.boundary).meets() })
  }

  (deed, survey) = (zoning.comparison.deed, zoning.comparison.survey)
  if not building.is_confirmed_on(survey.outline) { return none }
  corners = try building.footprint(survey.outline)
  by_survey = Siting(corners, zoning.survey)
  by_deed = zoning.positions.map(it => Siting(corners, it.boundary))
  (drawn, allowance) = (by_deed[0], zoning.comparison.allowance(:deed))
  deed_standing = standing_of(deed, by_deed, allowance)
  survey_standing = standing_of(survey, [by_survey], zoning.comparison.allowance(:survey))
  Review {
    deed: drawn,
    tightest_deed: by_deed.min_by(it => it.least_spare()) else drawn,
    survey: by_survey,
    deed_standing,
    survey_standing,
    swayed_by: List
      .filled_by(by_deed.size, i => i)
      .filter(i => sways(by_deed[i], drawn, allowance))
      .map(i => zoning.positions[i].cause),
    verdict: verdict_for(deed_standing, survey_standing),
  }
}

// There's a siting for each of the description's positions.
fn standing_of(description: Description, sitings: [Siting], allowance: Int) -> Standing {
  spec is_closed = description.condition == :closed
  claim if sitings.size > 0 and allowance >= 0 {
    (result == :meets) == (is_closed and every it in sitings { is_clear(it, allowance) })
  }

  claim (result == :falls_short) == (is_closed and every it in sitings { not it.meets() })

  if description.condition != :closed { return :not_closed }
  if sitings.all(it => not it.meets()) { return :falls_short }
  if sitings.any(it => not it.meets()) { return :in_doubt }
  if sitings.all(it => it.has_room_for(allowance)) { :meets } else { :within_gap }
}

fn sways(other: Siting, drawn: Siting, allowance: Int) -> Bool {
  if other.meets() != drawn.meets() { return true }
  drawn.meets() and drawn.has_room_for(allowance) and not other.has_room_for(allowance)
}

pub fn Review.siting(self, source: Source) -> read Siting {
  if source == :deed { @deed } else { @survey }
}

pub fn Review.tightest(self, source: Source) -> read Siting {
  if source == :deed { @tightest_deed } else { @survey }
}

pub fn Review.standing(self, source: Source) -> Standing {
  if source == :deed { @deed_standing } else { @survey_standing }
}

// It's inside, and keeps each line's distance and the gap's with this much added.
pub spec fn is_clear(siting: Siting, allowance: Int) -> Bool {
  siting.is_inside and every it in siting.clearances + [siting.gap] {
    it.hundredths >= it.need.hundredths + allowance
  }
}
