// The one sentence that the applicant came for.
import icons { Icon }
import ../desk
import ../rules/lot { Source }
import ../rules/review { Review }
import ../rules/setback { Verdict }
import ../wording
import ./required_form { missing_marks }

table title_of(verdict: Verdict) -> Str {
  :clear          => "Meets the required distance"
  :too_close      => "Too close under both descriptions"
  :needs_surveyor => "Flagged for a surveyor"
}

pub view VerdictBanner() {
  <div class="verdict is-{desk.review?.verdict.name else "waiting"}" role="status">
    if desk.review is some(review) {
      match review.verdict {
        :clear => <Icon name={icons.circle_check}/>
        :too_close => <Icon name={icons.circle_x}/>
        :needs_surveyor => <Icon name={icons.flag}/>
      }
      <div><h2>{title_of(review.verdict)}</h2><p>{reason_for(review)}</p></div>
    } else {
      <Icon name={icons.ruler}/>
      <div><h2>"No decision yet"</h2><p>{what_is_missing()}</p></div>
    }
  </div>
}

fn what_is_missing() -> Text {
  [missing_place(), missing_marks()].filter_map(it => it).join(" ")
}

fn missing_place() -> Text? {
  calls = missing_calls()
  if desk.needs_confirming {
    return "{wording.survey_changed} {calls else "Confirm it under “Proposed building”."}"
  }

  if calls is not none or desk.footprint is not none { return calls }
  "Place the proposed building, to check its distance from each boundary."
}

fn missing_calls() -> Text? {
  for source in Source.all {
    if desk.description(source).condition == :unreadable {
      return "Part of the {source.name} can't be read."
    }

    if not desk.description(source).is_comparable() { return "Enter the {source.name}'s calls." }
  }

  none
}

fn reason_for(review: Review) -> Text {
  for source in Source.all {
    if desk.description(source).condition == :tangled {
      return "The {source.name} crosses itself, so the building can't be checked against it."
    }

    if review.standing(source) == :not_closed {
      hint = if desk.explanations(source).is_empty() {
        ""
      } else {
        " A copying error may explain it."
      }

      return "The {source.name} does not close, so the building can't be checked against it.{hint}"
    }
  }

  required = wording.hundredths(review.required)
  if review.deed_standing == :in_doubt {
    doubt = if desk.overlay?.held is none {
      "which corner is held"
    } else {
      "how the deed is turned, which one corner can't settle"
    }

    return "Whether the building is {required} inside the deed's lines depends on {doubt}."
  }

  distances = "The building must be {required} from each line. It's {nearest(review, :deed)}, "
    + "and {nearest(review, :survey)}."
  if Source.all.any(source => review.standing(source) == :falls_short) { return distances }
  ([distances] + Source.all.filter_map(source => gap_reason(review, source))).join(" ")
}

fn gap_reason(review: Review, source: Source) -> Text? {
  if review.standing(source) != :within_gap { return none }
  gap = desk.description(source).wide_gap() else panic("only a wide gap gives this standing")
  enough = review.required + gap
  rivals = if review.siting(source).meets(enough) { ", in every position that fits" } else { "" }
  "{wording.wide_gap(source, gap)} To be cleared, the building has to be "
    + "{wording.hundredths(enough)} from them{rivals}."
}

fn nearest(review: Review, source: Source) -> Text {
  siting = review.siting(source)
  least = siting.clearances[siting.nearest_line()].hundredths
  if not siting.is_inside or least == 0 { return "not within the {source.name}'s lines" }
  if siting.is_gap_nearest() {
    return "{wording.hundredths(siting.gap.hundredths)} from the gap in the {source.name}'s lines"
  }

  "{wording.hundredths(least)} from the {source.name}'s nearest"
}
