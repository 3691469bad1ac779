// The sentences that say why a building got its decision.
import ../desk
import ../rules/boundary { Need }
import ../rules/holds { nothing_held }
import ../rules/review { Review }
import ../rules/setback { Clearance, Siting }
import ../rules/source { Source }
import ../wording

pub fn reason_for(review: Review) -> Text {
  sentences = if desk.required.are_equal() {
    sentences_for(review, OneDistance { hundredths: desk.required.side.units })
  } else {
    sentences_for(review, ThreeDistances {})
  }

  sentences.join(" ")
}

// The first of these cases that applies gives the whole reason.
fn sentences_for<T: Terms>(review: Review, terms: T) -> List<Text> {
  if Source.all.first_where(it => review.standing(it) == :not_closed) is some(source) {
    on_no_lot(source)
  } else if review.deed_standing == :in_doubt and review.swayed_by.has(:rival_fit) {
    [on_rival_fits(terms)]
  } else if review.deed.meets() != review.survey.meets() {
    [on_distances(review, terms)]
  } else {
    // The drawn deed agrees with the survey, so the distances alone wouldn't explain a flag.
    [on_distances(review, terms)]
      + [
        on_moved_corner(review),
        on_gap_between(review),
        on_allowance(review, :deed, terms),
        on_allowance(review, :survey, terms),
      ].filter_map(it => it)
  }
}

fn on_no_lot(source: Source) -> List<Text> {
  is_tangled = desk.description(source).condition == :tangled
  fault = if is_tangled { "crosses itself" } else { "does not close" }
  unchecked = "The {source.name} {fault}, so the building can't be checked against it."
  if desk.explanations(source).is_empty() { return [unchecked] }
  [unchecked, "A copying error may explain it."]
}

fn on_rival_fits<T: Terms>(terms: T) -> Text {
  doubt = if desk.overlay?.held == nothing_held {
    "which corner is held"
  } else {
    "how the deed is turned, which one corner can't settle"
  }

  "Whether the building is {terms.far_enough()} inside the deed's lines depends on {doubt}."
}

fn on_distances<T: Terms>(review: Review, terms: T) -> Text {
  terms.both(place_in(review.deed, :deed, terms), place_in(review.survey, :survey, terms))
}

fn place_in<T: Terms>(siting: Siting, source: Source, terms: T) -> Text {
  is_within = siting.is_inside and siting.clearances.all(it => it.hundredths > 0)
  if is_within { terms.distance_in(siting, source) } else { "not within the {source.name}'s lines" }
}

fn on_moved_corner(review: Review) -> Text? {
  if not review.swayed_by.has(:moved_corner) { return none }
  "The held corners are farther apart in one description, and only one may have moved. The result "
    + "isn't the same with the deed laid exactly on each."
}

fn on_gap_between(review: Review) -> Text? {
  if not review.swayed_by.has(:gap_between) { return none }
  gaps = Source.all.filter_map(source => {
    "{source.name}'s gap of {wording.hundredths(try desk.wide_gaps.of(source))}"
  })

  "The {gaps.join(" or the ")} may lie between the held corners, which would turn the deed. The "
    + "result isn't the same at that turn."
}

// It's for a building that meets one description's distances, but not with the wide gaps added.
fn on_allowance<T: Terms>(review: Review, source: Source, terms: T) -> Text? {
  (drawn, gaps) = (review.siting(source), desk.wide_gaps.at_lines_of(source))
  is_tight_as_drawn = drawn.meets() and not drawn.has_room_for(gaps.total())
  if not is_tight_as_drawn and review.standing(source) != :within_gap { return none }

  own = gaps.of(source).map(gap => wording.wide_gap(source, gap))
  placing = gaps.of(source.other()).map(gap => on_placing(gap))
  causes = [own, placing].filter_map(it => it).join(" ")
  lines = if placing is none { Lines.just_named } else { Lines.of_the_deed }
  enough = terms.enough(review.tightest(source), source, gaps.total(), lines)
  positions = if is_tight_as_drawn { "" } else { ", in every position that fits" }
  "{causes} To be cleared, the building has to {enough}{positions}."
}

fn on_placing(gap: Int) -> Text {
  "The survey's gap of {wording.hundredths(gap)} could move the building, which is placed from the "
    + "survey."
}

// How a sentence refers to the lines that a wide gap is added at.
table Lines   | together: Str      | one_by_one: Str {
  just_named  | "them"             | "each"
  of_the_deed | "the deed's lines" | "each of the deed's lines"
}

// The parts of a reason that are worded one way while the three distances are equal, and another
// way while they differ.
trait Terms {
  far_enough(self) -> Text
  distance_in(self, siting: Siting, source: Source) -> Text
  both(self, in_deed: Str, in_survey: Str) -> Text
  enough(self, siting: Siting, source: Source, allowance: Int, lines: Lines) -> Text
}

data OneDistance { hundredths: Int }

OneDistance is Terms {
  fn far_enough(self) -> Text { wording.hundredths(@hundredths) }

  fn distance_in(self, siting: Siting, source: Source) -> Text {
    if siting.is_gap_tightest() {
      return "{wording.hundredths(siting.gap.hundredths)} from the gap in the {source.name}'s lines"
    }

    least = siting.clearances[siting.nearest_line()].hundredths
    "{wording.hundredths(least)} from the {source.name}'s nearest"
  }

  fn both(self, in_deed: Str, in_survey: Str) -> Text {
    "The building must be {@far_enough()} from each line. It's {in_deed}, and {in_survey}."
  }

  fn enough(self, _siting: Siting, _source: Source, allowance: Int, lines: Lines) -> Text {
    "be {wording.hundredths(@hundredths + allowance)} from {lines.together}"
  }
}

// These name the line that has the least to spare, and the gap if that has less still.
data ThreeDistances {}

ThreeDistances is Terms {
  fn far_enough(self) -> Text { "far enough" }

  fn distance_in(self, siting: Siting, source: Source) -> Text {
    line = siting.tightest_line()
    clearance = siting.clearances[line]
    text = measured(clearance, "the {source.name}'s {line_text(source, line, clearance.need)}")
    if siting.is_gap_tightest() { "{text}, and {measured(siting.gap, "its gap")}" } else { text }
  }

  fn both(self, in_deed: Str, in_survey: Str) -> Text {
    "The building is {in_deed}. It's {in_survey}."
  }

  fn enough(self, siting: Siting, source: Source, allowance: Int, lines: Lines) -> Text {
    line = siting.tightest_line()
    (need, from) = if siting.is_gap_tightest() {
      (siting.gap.need, Text("the gap itself"))
    } else {
      (siting.clearances[line].need, "its {line_text(source, line, siting.clearances[line].need)}")
    }

    "keep that much more from {lines.one_by_one}, which is "
      + "{wording.hundredths(need.hundredths + allowance)} from {from}"
  }
}

fn measured(clearance: Clearance, from: Str) -> Text {
  "{wording.hundredths(clearance.hundredths)} from {from}, where "
    + "{wording.hundredths(clearance.need.hundredths)} is needed"
}

// While the distances differ, a line only lacks a kind if it has no partner.
fn line_text(source: Source, line: Int, need: Need) -> Text {
  name = wording.line(source, desk.description(source).outline, line)
  "{need.kind?.name else "unpaired"} line {name}"
}
