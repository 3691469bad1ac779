// A deed and a survey, and as much as can be said about the two together.
import ./description { Description }
import ./holds { Holds }
import ./outline { has_same_shape }
import ./overlay { Overlay, follows_baseline }
import ./source { Source }
import ./strips { Differences, differences }
import ./wide_gaps { WideGap, WideGaps }

// Only this file can make one, so an overlay can't be handed on with another lot's descriptions.
pub type Comparison {
  pub readonly deed: Description,
  pub readonly survey: Description,
  pub readonly wide: WideGaps,
  pub readonly overlay: Overlay?,
  pub readonly differences: Differences?,
}
  // A gap is wide just if its outline closes, and it's shown as over a foot.
  claim is_gap_if_wide(@wide.deed, @deed) and is_gap_if_wide(@wide.survey, @survey)
  // They're overlaid exactly when each has three calls or more, and no refused passage.
  claim (@overlay is not none)
    == (@deed.unread is none
      and @survey.unread is none
      and @deed.calls.size >= 3
      and @survey.calls.size >= 3)
  // The overlay is of these two: the deed in its own shape wherever it's laid, and the survey as it
  // is.
  claim if @overlay is some(laid) {
    (every it in laid.positions { has_same_shape(it.outline.courses, @deed.outline.courses) })
      and identical(laid.survey, @survey.outline)
  }
  claim if @overlay is some(laid) { follows_baseline(laid, @deed.outline, @wide) }
  // An outline that doesn't close has no inside, so land is measured exactly when both do.
  claim (@differences is not none) == (@deed.condition == :closed and @survey.condition == :closed)
  // A refused passage leaves no strips.
  claim if @deed.unread is not none or @survey.unread is not none { @differences is none }

spec fn is_gap_if_wide(wide: WideGap?, description: Description) -> Bool {
  if description.outline.gap_hundredths() returns gap {
    if description.condition == :closed and gap > 100 { wide == gap } else { wide is none }
  }
}

pub fn Comparison.new(deed: Description, survey: Description, held: Holds) -> Comparison {
  claim identical(result.deed, deed) and identical(result.survey, survey)

  // The corners that are held and the gaps that are wide reach the overlay, and the strips are
  // measured on that overlay.
  claim if result.overlay is some(laid)
      and Overlay(deed.outline, survey.outline, held: held, wide: result.wide) returns made {
    identical(laid, made)
  }

  claim if (result.overlay, result.differences) is (some(laid), some(found))
      and differences(laid.drawn(), survey.outline) returns measured {
    identical(found, measured)
  }

  wide = WideGaps(deed, survey)
  if not deed.is_comparable() or not survey.is_comparable() {
    return Comparison { deed, survey, wide, overlay: none, differences: none }
  }

  overlay = Overlay(deed.outline, survey.outline, held: held, wide: wide)
  are_closed = deed.condition == :closed and survey.condition == :closed
  found = if are_closed { differences(overlay.drawn(), overlay.survey) } else { none }
  Comparison { deed, survey, wide, overlay, differences: found }
}

// What's added for wide gaps to the distance from each line of one description, in hundredths of a
// foot.
pub fn Comparison.allowance(self, source: Source) -> Int {
  claim if @deed.outline.gap_hundredths() returns in_deed
      and @survey.outline.gap_hundredths() returns in_survey {
    result
      == (if @survey.condition == :closed and in_survey > 100 { in_survey } else { 0 })
        + (if source == :deed and @deed.condition == :closed and in_deed > 100 {
          in_deed
        } else {
          0
        })
  }

  @wide.at_lines_of(source).total()
}
