// The decision on a building, from everything that's known about its lot.
import ./building { Building }
import ./comparison { Comparison }
import ./description { Description }
import ./lot { Source }
import ./setback { Required, Siting, Standing, Verdict, verdict_for }

pub type Review {
  pub readonly required: Required,
  pub readonly deed: Siting,
  pub readonly survey: Siting,
  pub readonly deed_standing: Standing,
  pub readonly survey_standing: Standing,
  pub readonly verdict: Verdict,
}
  // A building that meets the required distance under only one description goes to a surveyor.
  claim if @deed.meets(@required) != @survey.meets(@required) { @verdict == :needs_surveyor }
  // None is called too close that meets the distance under either description.
  claim if @verdict == :too_close { not @deed.meets(@required) and not @survey.meets(@required) }
  // No building is cleared that's outside either outline, or too near any line or gap of either.
  claim if @verdict == :clear {
    @deed.is_inside
      and @survey.is_inside
      and every it in @deed.clearances + @survey.clearances + [@deed.gap, @survey.gap] {
        it.hundredths >= @required
      }
  }

pub fn Review.of(building: Building, required: Required, comparison: Comparison) -> Review? {
  // There's no decision on a building whose place wasn't confirmed on the survey's present calls.
  // Otherwise there's one whenever the two are overlaid, and the survey has the building's line.
  claim (result is not none)
    == (building.placed_on == comparison.survey.calls.map(call => call.course)
      and building.line < comparison.survey.calls.size
      and comparison.overlay is not none)

  // There's none while a passage is refused.
  claim if comparison.deed.unread is not none or comparison.survey.unread is not none {
    result is none
  }

  spec footprint = building.footprint(comparison.survey.outline) else []
  claim if (result, comparison.overlay) is (some(review), some(overlay)) {
    review.required == required
      and identical(review.deed, Siting(footprint, overlay.deed))
      and identical(review.survey, Siting(footprint, comparison.survey.outline))
      and review.deed.clearances.size == comparison.deed.calls.size
      and review.survey.clearances.size == comparison.survey.calls.size
  }

  // Nothing is decided from an outline that doesn't close. Otherwise, a building is cleared exactly
  // when it meets the distance under the survey, and under every alignment of the deed, with each
  // one's own gap added if that's shown as over a foot.
  spec are_closed = comparison.deed.condition == :closed and comparison.survey.condition == :closed
  claim if result is some(review) { are_closed or review.verdict == :needs_surveyor }
  claim if (result, comparison.overlay) is (some(review), some(overlay)) {
    (review.verdict == :clear)
      == (are_closed
        and is_clear(review.survey, required, comparison.survey)
        and is_clear(review.deed, required, comparison.deed)
        and every rival in overlay.rivals {
          is_clear(Siting(footprint, rival), required, comparison.deed)
        })
  }

  // None is cleared that a gap of over a foot could put too close, whichever line the gap is in.
  claim if (result, comparison.overlay) is (some(review), some(overlay))
      and review.verdict == :clear {
    has_room_for_gap(review.survey, required, comparison.survey)
      and has_room_for_gap(review.deed, required, comparison.deed)
      and every rival in overlay.rivals {
        has_room_for_gap(Siting(footprint, rival), required, comparison.deed)
      }
  }

  // It's called too close exactly when it falls short under the survey, and under every alignment.
  claim if (result, comparison.overlay) is (some(review), some(overlay)) {
    (review.verdict == :too_close)
      == (are_closed
        and not review.survey.meets(required)
        and not review.deed.meets(required)
        and every rival in overlay.rivals { not Siting(footprint, rival).meets(required) })
  }

  if not building.is_confirmed_on(comparison.survey.outline) { return none }
  corners = try building.footprint(comparison.survey.outline)
  overlay = try comparison.overlay
  (by_deed, by_survey) = (Siting(corners, overlay.deed), Siting(corners, overlay.survey))
  by_rivals = overlay.rivals.map(rival => Siting(corners, rival))
  deed_standing = standing_of(comparison.deed, required, by_deed, by_rivals)
  survey_standing = standing_of(comparison.survey, required, by_survey, [])
  verdict = verdict_for(deed_standing, survey_standing)
  Review { required, deed: by_deed, survey: by_survey, deed_standing, survey_standing, verdict }
}

spec fn is_clear(siting: Siting, required: Required, description: Description) -> Bool {
  gap = description.outline.gap_hundredths()
  siting.is_inside and every it in siting.clearances + [siting.gap] {
    it.hundredths >= required + (if gap > 100 { gap } else { 0 })
  }
}

// A gap is shown to the nearest hundredth, so this allows just over half of one.
spec fn has_room_for_gap(siting: Siting, required: Required, description: Description) -> Bool {
  opaque

  claim if is_clear(siting, required, description) { result }

  gap = description.outline.gap().length()
  if 1.006 <= gap <= 1e9 {
    every it in siting.clearances + [siting.gap] {
      F64(it.hundredths - required) >= gap * 100.0 - 0.6
    }
  }
}

fn standing_of(
  description: Description,
  required: Required,
  drawn: Siting,
  rivals: [Siting],
) -> Standing {
  if description.condition != :closed { return :not_closed }
  meets = drawn.meets(required)
  if rivals.any(it => it.meets(required) != meets) { return :in_doubt }
  if not meets { return :falls_short }

  with_gap = required + (description.wide_gap() else return :meets)
  if drawn.meets(with_gap) and rivals.all(it => it.meets(with_gap)) { :meets } else { :within_gap }
}

pub fn Review.siting(self, source: Source) -> read Siting {
  if source == :deed { @deed } else { @survey }
}

pub fn Review.standing(self, source: Source) -> Standing {
  if source == :deed { @deed_standing } else { @survey_standing }
}
