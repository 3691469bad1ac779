// A deed and a survey, and as much as can be said about the two together.
import ./baseline { Gaps }
import ./description { Description }
import ./holds { Holds }
import ./outline { has_same_shape }
import ./overlay { Overlay, follows_baseline }
import ./source { Source }
import ./strips { Differences, differences }

// Only this file can make one, so an overlay can't be handed on with another lot's descriptions.
pub type Comparison {
  pub readonly deed: Description,
  pub readonly survey: Description,
  pub readonly overlay: Overlay?,
  pub readonly differences: Differences?,
}
  // They're overlaid exactly when each has three calls or more, and no refused passage.
  claim (@overlay is not none)
    == (@deed.unread is none
      and @survey.unread is none
      and @deed.calls.size >= 3
      and @survey.calls.size >= 3)
  // The overlay is of these two: the deed in its own shape wherever it's laid, and the survey as it
  // is.
  claim if @overlay is some(laid) {
    has_same_shape(laid.deed.courses, @deed.outline.courses)
      and (every rival in laid.rivals { has_same_shape(rival.courses, @deed.outline.courses) })
      and identical(laid.survey, @survey.outline)
  }
  claim if @overlay is some(laid) { follows_baseline(laid, @deed.outline) }
  // An outline that doesn't close has no inside, so land is measured exactly when both do.
  claim (@differences is not none) == (@deed.condition == :closed and @survey.condition == :closed)
  // A refused passage leaves no strips.
  claim if @deed.unread is not none or @survey.unread is not none { @differences is none }

pub fn Comparison.new(deed: Description, survey: Description, held: Holds) -> Comparison {
  claim identical(result.deed, deed) and identical(result.survey, survey)

  // The corners that are held and the gaps that are wide reach the overlay, and the strips are
  // measured on that overlay.
  claim if result.overlay is some(laid)
      and Overlay(deed.outline, survey.outline, held: held, wide: laid.wide) returns made {
    identical(laid, made)
  }

  claim if result.overlay is some(laid)
      and deed.wide_gap() returns in_deed
      and survey.wide_gap() returns in_survey {
    laid.wide.deed == (in_deed is not none) and laid.wide.survey == (in_survey is not none)
  }

  claim if (result.overlay, result.differences) is (some(laid), some(found))
      and differences(laid.deed, survey.outline) returns measured {
    identical(found, measured)
  }

  if not deed.is_comparable() or not survey.is_comparable() {
    return Comparison { deed, survey, overlay: none, differences: none }
  }

  wide = Gaps { deed: deed.wide_gap() is not none, survey: survey.wide_gap() is not none }
  overlay = Overlay(deed.outline, survey.outline, held: held, wide: wide)
  are_closed = deed.condition == :closed and survey.condition == :closed
  found = if are_closed { differences(overlay.deed, overlay.survey) } else { none }
  Comparison { deed, survey, overlay, differences: found }
}

// What's added for wide gaps to the distance from each line of one description, in hundredths of a
// foot. The building is placed from the survey, so that one's gap counts at the deed's lines too.
pub fn Comparison.gap_allowance(self, source: Source) -> Int {
  claim if @deed.outline.gap_hundredths() returns in_deed
      and @survey.outline.gap_hundredths() returns in_survey {
    result
      == (if @survey.condition == :closed and in_survey > 100 { in_survey } else { 0 })
        + (if source == :deed and @deed.condition == :closed and in_deed > 100 {
          in_deed
        } else {
          0
        })
  }

  (of_deed, of_survey) = (@deed.wide_gap() else 0, @survey.wide_gap() else 0)
  if source == :deed { of_deed + of_survey } else { of_survey }
}
