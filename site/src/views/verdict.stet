// The one sentence that the applicant came for.
import icons { Icon }
import ../desk
import ../rules/setback { Verdict }
import ../rules/source { Source }
import ../wording
import ./reason { reason_for }
import ./required_form { missing_marks }

table title_of(verdict: Verdict, are_equal: Bool) -> Str {
  :clear          | true  => "Meets the required distance"
  :clear          | false => "Meets the required distances"
  :too_close      | _     => "Too close under both descriptions"
  :needs_surveyor | _     => "Flagged for a surveyor"
}

pub view VerdictBanner() {
  <div class="verdict is-{desk.review?.verdict.name else "waiting"}" role="status">
    if desk.review is some(review) {
      match review.verdict {
        :clear => <Icon name={icons.circle_check}/>
        :too_close => <Icon name={icons.circle_x}/>
        :needs_surveyor => <Icon name={icons.flag}/>
      }
      <div>
        <h2>{title_of(review.verdict, desk.required.are_equal())}</h2><p>{reason_for(review)}</p>
      </div>
    } else {
      <Icon name={icons.ruler}/>
      <div><h2>"No decision yet"</h2><p>{what_is_missing()}</p></div>
    }
  </div>
}

fn what_is_missing() -> Text {
  [missing_place(), missing_marks()].filter_map(it => it).join(" ")
}

fn missing_place() -> Text? {
  calls = missing_calls()
  if desk.needs_confirming {
    return "{wording.survey_changed} {calls else "Confirm it under “Proposed building”."}"
  }

  if calls is not none or desk.footprint is not none { return calls }
  "Place the proposed building, to check its distance from each boundary."
}

fn missing_calls() -> Text? {
  for source in Source.all {
    if desk.description(source).condition == :unreadable {
      return "Part of the {source.name} can't be read."
    }

    if not desk.description(source).is_comparable() { return "Enter the {source.name}'s calls." }
  }

  none
}
