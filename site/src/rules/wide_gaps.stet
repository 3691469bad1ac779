// A closed outline's gap could be in any of its lines. It's *wide* if it's shown as over a foot,
// and a building then has to allow for it.
import ./description { Description }
import ./source { Source }

// It's in hundredths of a foot.
pub type WideGap = Int where it > 100

// A gap is none if it isn't wide, or has been left out.
pub data WideGaps { deed: WideGap? = none, survey: WideGap? = none }

pub const no_gaps = WideGaps {}

pub fn WideGaps.new(deed: Description, survey: Description) -> WideGaps {
  WideGaps { deed: if_wide(deed), survey: if_wide(survey) }
}

fn if_wide(description: Description) -> WideGap? {
  if description.condition != :closed { return none }
  WideGap.of(description.outline.gap_hundredths())
}

pub fn WideGaps.of(self, source: Source) -> WideGap? {
  if source == :deed { @deed } else { @survey }
}

// Those that are added to the distance from each line of one description. The building is placed
// from the survey, so that one's gap counts at the deed's lines too.
pub fn WideGaps.at_lines_of(self, source: Source) -> WideGaps {
  if source == :deed { self } else { WideGaps { survey: @survey } }
}

pub fn WideGaps.total(self) -> Int { (@deed else 0) + (@survey else 0) }

pub fn WideGaps.is_among(self, others: WideGaps) -> Bool {
  (@deed is none or @deed == others.deed) and (@survey is none or @survey == others.survey)
}

// Each of these gaps may lie between two held corners, or may not.
pub fn WideGaps.choices(self) -> List<WideGaps> {
  claim every it: WideGaps { result.has(it) == it.is_among(self) }

  match (@deed, @survey) {
    (none, none) => [no_gaps]
    (some(deed), some(survey)) => [no_gaps, WideGaps { deed }, WideGaps { survey }, self]
    else => [no_gaps, self]
  }
}
