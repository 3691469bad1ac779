// The one sentence that the applicant came for.
import icons { Icon }
import ../desk
import ../rules/boundary { Need }
import ../rules/holds { nothing_held }
import ../rules/review { Review }
import ../rules/setback { Clearance, Siting, Verdict }
import ../rules/source { Source }
import ../wording
import ./required_form { missing_marks }

table title_of(verdict: Verdict, are_equal: Bool) -> Str {
  :clear          | true  => "Meets the required distance"
  :clear          | false => "Meets the required distances"
  :too_close      | _     => "Too close under both descriptions"
  :needs_surveyor | _     => "Flagged for a surveyor"
}

pub view VerdictBanner() {
  <div class="verdict is-{desk.review?.verdict.name else "waiting"}" role="status">
    if desk.review is some(review) {
      match review.verdict {
        :clear => <Icon name={icons.circle_check}/>
        :too_close => <Icon name={icons.circle_x}/>
        :needs_surveyor => <Icon name={icons.flag}/>
      }
      <div>
        <h2>{title_of(review.verdict, desk.required.are_equal())}</h2><p>{reason_for(review)}</p>
      </div>
    } else {
      <Icon name={icons.ruler}/>
      <div><h2>"No decision yet"</h2><p>{what_is_missing()}</p></div>
    }
  </div>
}

fn what_is_missing() -> Text {
  [missing_place(), missing_marks()].filter_map(it => it).join(" ")
}

fn missing_place() -> Text? {
  calls = missing_calls()
  if desk.needs_confirming {
    return "{wording.survey_changed} {calls else "Confirm it under “Proposed building”."}"
  }

  if calls is not none or desk.footprint is not none { return calls }
  "Place the proposed building, to check its distance from each boundary."
}

fn missing_calls() -> Text? {
  for source in Source.all {
    if desk.description(source).condition == :unreadable {
      return "Part of the {source.name} can't be read."
    }

    if not desk.description(source).is_comparable() { return "Enter the {source.name}'s calls." }
  }

  none
}

fn reason_for(review: Review) -> Text {
  for source in Source.all {
    if desk.description(source).condition == :tangled {
      return "The {source.name} crosses itself, so the building can't be checked against it."
    }

    if review.standing(source) == :not_closed {
      hint = if desk.explanations(source).is_empty() {
        ""
      } else {
        " A copying error may explain it."
      }

      return "The {source.name} does not close, so the building can't be checked against it.{hint}"
    }
  }

  has_two_holds = desk.overlay?.held.baseline() is not none
  if review.deed_standing == :in_doubt and not has_two_holds { return doubt_reason() }
  distances = if desk.required.are_equal() {
    "The building must be {one_distance()} from each line. It's {nearest(review, :deed)}, "
      + "and {nearest(review, :survey)}."
  } else {
    "The building is {tightest(review, :deed)}. It's {tightest(review, :survey)}."
  }

  if review.deed.meets() != review.survey.meets() { return distances }
  var reasons = Source.all.map(source => gap_reason(review, source))
  if has_two_holds {
    reasons = [moved_pin_reason(review), turn_reason(review)] + reasons
  }

  ([distances] + reasons.filter_map(it => it)).join(" ")
}

fn moved_pin_reason(review: Review) -> Text? {
  if not review.swayed_by.has(:moved_corner) { return none }
  "The held corners are farther apart in one description, and only one may have moved. The result "
    + "isn't the same with the deed laid exactly on each."
}

// Only a wide gap lets two held corners give another turn.
fn turn_reason(review: Review) -> Text? {
  if not review.swayed_by.has(:gap_between) { return none }
  gaps = Source.all.filter_map(source => {
    "{source.name}'s gap of {wording.hundredths(try desk.wide_gaps.of(source))}"
  })

  "The {gaps.join(" or the ")} may lie between the held corners, which would turn the deed. The "
    + "result isn't the same at that turn."
}

// It's only for while the three are equal.
fn one_distance(extra: Int = 0) -> Text { wording.hundredths(desk.required.side.units + extra) }

fn doubt_reason() -> Text {
  doubt = if desk.overlay?.held == nothing_held {
    "which corner is held"
  } else {
    "how the deed is turned, which one corner can't settle"
  }

  how_far = if desk.required.are_equal() { one_distance() } else { "far enough" }
  "Whether the building is {how_far} inside the deed's lines depends on {doubt}."
}

fn gap_reason(review: Review, source: Source) -> Text? {
  gaps = desk.wide_gaps.at_lines_of(source)
  (drawn, extra) = (review.siting(source), gaps.total())
  is_tight = drawn.meets() and not drawn.has_room_for(extra)
  if not is_tight and review.standing(source) != :within_gap { return none }

  own = gaps.of(source).map(gap => wording.wide_gap(source, gap))
  placing = gaps.of(source.other()).map(gap => placing_text(gap))
  (lines, each_line) = if placing is none {
    ("them", "each")
  } else {
    ("the deed's lines", "each of the deed's lines")
  }

  enough = if desk.required.are_equal() {
    "be {one_distance(extra: extra)} from {lines}"
  } else {
    "keep that much more from {each_line}, which is {enough_for(review.tightest(source), source, extra)}"
  }

  causes = [own, placing].filter_map(it => it).join(" ")
  rivals = if is_tight { "" } else { ", in every position that fits" }
  "{causes} To be cleared, the building has to {enough}{rivals}."
}

fn placing_text(gap: Int) -> Text {
  "The survey's gap of {wording.hundredths(gap)} could move the building, which is placed from the "
    + "survey."
}

fn enough_for(siting: Siting, source: Source, extra: Int) -> Text {
  if siting.is_gap_tightest() {
    return "{wording.hundredths(siting.gap.need.hundredths + extra)} from the gap itself"
  }

  line = siting.tightest_line()
  need = siting.clearances[line].need
  "{wording.hundredths(need.hundredths + extra)} from its {line_text(source, line, need)}"
}

fn nearest(review: Review, source: Source) -> Text {
  siting = review.siting(source)
  if not is_within(siting) { return "not within the {source.name}'s lines" }
  if siting.is_gap_tightest() {
    return "{wording.hundredths(siting.gap.hundredths)} from the gap in the {source.name}'s lines"
  }

  least = siting.clearances[siting.nearest_line()].hundredths
  "{wording.hundredths(least)} from the {source.name}'s nearest"
}

// Names the line that has the least to spare, and then the gap if that has less still.
fn tightest(review: Review, source: Source) -> Text {
  siting = review.siting(source)
  if not is_within(siting) { return "not within the {source.name}'s lines" }

  line = siting.tightest_line()
  clearance = siting.clearances[line]
  text = measured(clearance, "the {source.name}'s {line_text(source, line, clearance.need)}")
  if siting.is_gap_tightest() { "{text}, and {measured(siting.gap, "its gap")}" } else { text }
}

fn is_within(siting: Siting) -> Bool {
  siting.is_inside and siting.clearances.all(it => it.hundredths > 0)
}

fn measured(clearance: Clearance, from: Str) -> Text {
  "{wording.hundredths(clearance.hundredths)} from {from}, where "
    + "{wording.hundredths(clearance.need.hundredths)} is needed"
}

// While the distances differ, a line only lacks a kind if it has no partner.
fn line_text(source: Source, line: Int, need: Need) -> Text {
  "{need.kind?.name else "unpaired"} line {wording.line(source, desk.description(source).outline, line)}"
}
