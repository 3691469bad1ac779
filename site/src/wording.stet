// How figures, corners and lines are written, on the page and on the plan.
import ./rules/course { Azimuth, degree, full_turn, half_turn, quarter_turn }
import ./rules/holds { Holds }
import ./rules/outline { Outline }
import ./rules/point { Segment }
import ./rules/source { Source }

// A gap that's under this many feet would round to nothing.
const least_written = 0.005

pub const survey_changed = "The survey has changed, so the building's place has to be checked."

pub fn feet(length: F64) -> Text { "{length.to_fixed(2).with_commas()} ft" }
pub fn hundredths(count: Int) -> Text { feet(F64(count) / 100.0) }
pub fn square_feet(area: F64) -> Text { "{area.to_fixed(0).with_commas()} sq ft" }

pub fn signed_feet(length: F64) -> Text {
  if length.abs() < least_written { return feet(0.0) }
  "{if length > 0.0 { "+" } else { "−" }}{feet(length.abs())}"
}

// Leaves out the seconds if there are none.
pub fn angle(seconds: Int) -> Text {
  size = seconds.abs()
  text = "{size / degree}°{(size / 60 % 60).zero_pad(2)}'"
  if size % 60 == 0 { text } else { "{text}{(size % 60).zero_pad(2)}\"" }
}

// Where the deed's north lies, if it has to be given this turn to match the survey.
pub fn north(turn: Int) -> Text { "{angle(turn)} {if turn > 0 { "east" } else { "west" }}" }

pub fn bearing(azimuth: Azimuth) -> Text {
  if azimuth <= quarter_turn { return "N {angle(azimuth)} E" }
  if azimuth <= half_turn { return "S {angle(half_turn - azimuth)} E" }
  if azimuth < half_turn + quarter_turn { return "S {angle(azimuth - half_turn)} W" }
  "N {angle(full_turn - azimuth)} W"
}

// The deed's corners are lettered, and the survey's are numbered.
pub fn corner(source: Source, index: Int) -> Text {
  if source == :survey { "{index + 1}" } else { letters(index) }
}

fn letters(index: Int) -> Text {
  letter = "ABCDEFGHIJKLMNOPQRSTUVWXYZ"[index % 26..index % 26 + 1]
  if index < 26 { letter } else { "{letters(index / 26 - 1)}{letter}" }
}

pub fn held(holds: Holds) -> Text {
  holds.pairs
    .map(pair => "{corner(:deed, pair.deed)} on {corner(:survey, pair.survey)}")
    .join(" and ")
}

pub fn line(source: Source, outline: Outline, index: Int) -> Text {
  "{corner(source, index)}–{corner(source, outline.corner_after(index))}"
}

pub fn survey_lines(survey: Outline, indexes: [Int]) -> Text {
  indexes.map(i => line(:survey, survey, i)).join(", ")
}

// Every outline's gap is put into words, however small it is.
pub fn gap(outline: Outline) -> Text {
  length = outline.gap().length()
  if length < least_written { return "under 0.01 ft" }

  // It's rounded down, so that 999.6 doesn't pass for 1,000. The small amount that's added first
  // keeps arithmetic from making an exact 1,000 into 999.
  ratio = (outline.perimeter() / length + 1e-6).floor()
  "{hundredths(outline.gap_hundredths())} (1 in {ratio.to_fixed(0).with_commas()})"
}

pub fn wide_gap(source: Source, size: Int) -> Text {
  "The {source.name}'s gap of {hundredths(size)} could be in any of its lines."
}

pub fn strip(index: Int) -> Text { "S{index + 1}" }

// The call that would run along a segment, to the nearest minute.
pub fn call_along(segment: Segment) -> Text {
  step = segment.to - segment.from
  minutes = (step.x.atan2(step.y).to_degrees() * 60.0).round().to_int_clamped()
  "{bearing((minutes * 60).floor_mod(full_turn))} {feet(segment.length())}"
}
