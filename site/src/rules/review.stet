// The decision on a building, from everything that's known about its lot.
import ./description { Description }
import ./lot { Source }
import ./overlay { Overlay }
import ./point { Point }
import ./setback { Required, Siting, Standing, Verdict, verdict_for }

pub type Review {
  pub readonly required: Required,
  pub readonly deed: Siting,
  pub readonly survey: Siting,
  pub readonly deed_standing: Standing,
  pub readonly survey_standing: Standing,
  pub readonly verdict: Verdict,
}
  // A building that meets the required distance under only one description goes to a surveyor.
  claim if @deed.meets(@required) != @survey.meets(@required) { @verdict == :needs_surveyor }
  // No building is cleared that's outside either outline, or too near any line of either.
  claim if @verdict == :clear {
    @deed.is_inside
      and @survey.is_inside
      and every it in @deed.clearances + @survey.clearances { it.hundredths >= @required }
  }

// The overlay has to be the one that was made from these two descriptions.
pub fn Review.new(
  footprint: [Point],
  required: Required,
  deed: Description,
  survey: Description,
  overlay: Overlay,
) -> Review {
  claim result.required == required
  claim identical(result.deed, Siting(footprint, overlay.deed))
  claim identical(result.survey, Siting(footprint, overlay.survey))
  claim result.deed.clearances.size == overlay.deed.courses.size
  claim result.survey.clearances.size == overlay.survey.courses.size

  // Nothing is decided from an outline that doesn't close. Otherwise, a building is cleared exactly
  // when it meets the distance under the survey, and under every alignment of the deed.
  spec are_closed = deed.condition == :closed and survey.condition == :closed
  claim are_closed or result.verdict == :needs_surveyor
  claim (result.verdict == :clear)
    == (are_closed
      and result.survey.meets(required)
      and result.deed.meets(required)
      and every rival in overlay.rivals { Siting(footprint, rival).meets(required) })

  (by_deed, by_survey) = (Siting(footprint, overlay.deed), Siting(footprint, overlay.survey))
  meets_deed = by_deed.meets(required)
  is_in_doubt = overlay.rivals.any(rival => Siting(footprint, rival).meets(required) != meets_deed)
  deed_standing = standing_of(deed, meets_deed, is_in_doubt)
  survey_standing = standing_of(survey, by_survey.meets(required), false)
  verdict = verdict_for(deed_standing, survey_standing)
  Review { required, deed: by_deed, survey: by_survey, deed_standing, survey_standing, verdict }
}

fn standing_of(description: Description, meets: Bool, is_in_doubt: Bool) -> Standing {
  if description.condition != :closed { return :not_closed }
  if is_in_doubt { return :in_doubt }
  if meets { :meets } else { :falls_short }
}

pub fn Review.siting(self, source: Source) -> read Siting {
  if source == :deed { @deed } else { @survey }
}

pub fn Review.standing(self, source: Source) -> Standing {
  if source == :deed { @deed_standing } else { @survey_standing }
}
