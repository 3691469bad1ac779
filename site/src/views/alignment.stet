// How the deed was laid over the survey, and how their corners and lines then compare.
import ../desk
import ../rules/baseline { Baseline }
import ../rules/fit { Fit, largest_usual_turn }
import ../rules/overlay { Overlay }
import ../wording
import ./line_table { LineTable }

pub view Alignment() {
  <section class="alignment" aria-label="North and corners">
    <h2>"North and corners"</h2>
    if desk.overlay is some(overlay) {
      <p class="north-finding">{north_text(overlay)}</p>
      if overlay.turn.abs() > largest_usual_turn {
        <p class="alert warning">
          "That's more than a compass would explain. Check that both describe the same lot."
        </p>
      }
      if overlay.is_in_doubt { <p class="alert warning doubt">{doubt_text(overlay)}</p> }
      <Corners overlay={overlay}/>
      <LineTable overlay={overlay}/>
    } else {
      <p class="muted">
        "The two are aligned once each has at least three calls, and all can be read."
      </p>
    }
  </section>
}

fn doubt_text(overlay: Overlay) -> Text {
  if overlay.held.pairs.is_empty() {
    return "The deed fits about as well in another position, which would move the strips to another "
      + "side. If a corner has been found on the ground, hold it."
  }

  "The deed fits about as well at another turn, which would move the strips. One corner can't "
    + "settle that, but a second corner would. If another has been found on the ground, hold it too."
}

fn north_text(overlay: Overlay) -> Text {
  basis = match overlay.guide {
    :fit(fit) => fit_text(overlay, fit)
    :baseline(baseline) => baseline_text(overlay, baseline)
  }

  if overlay.turn == 0 { return "Both use the same north. The deed's {basis}" }

  "The deed's north is {wording.north(overlay.turn)} of the survey's. It has been turned by that much, "
    + "with no length or angle changed, so that its {basis}"
}

fn fit_text(overlay: Overlay, fit: Fit) -> Text {
  deed_line = wording.line(:deed, overlay.drawn(), fit.deed_line)
  survey_line = wording.line(:survey, overlay.survey, fit.survey_line)
  "line {deed_line} runs the way of {survey_line}, and corner "
    + "{wording.corner(:deed, fit.deed_corner)} is on {wording.corner(:survey, fit.survey_corner)}."
}

fn baseline_text(overlay: Overlay, baseline: Baseline) -> Text {
  text =
    "straight line between the held corners, {wording.held(overlay.held)}, lies along the survey's."
  by_deed = wording.feet(baseline.in_deed(overlay.drawn()).length())
  by_survey = wording.feet(baseline.in_survey(overlay.survey).length())
  if by_deed == by_survey { return text }

  "{text} It's {by_deed} in the deed and {by_survey} in the survey, so each corner is off by half "
    + "the difference."
}

view Corners(overlay: Overlay) {
  <ul class="corners" aria-label="Paired corners">
    for pair in overlay.corners key pair.deed {
      (letter, number) = (wording.corner(:deed, pair.deed), wording.corner(:survey, pair.survey))
      is_held = overlay.held.pairs.has(pair)
      <li>
        <span class="pair"><b class="deed">{letter}</b>" and "<b class="survey">{number}</b></span>
        <small>"{wording.feet(overlay.apart(pair))} apart"</small>
        <button
          class="small"
          aria-label="Hold corner {letter} on {number}"
          aria-pressed={is_held}
          disabled={not is_held and not overlay.held.can_hold(pair)}
          on.click={if is_held { desk.let_go(pair) } else { desk.hold(pair) }}
        >
          if is_held { "Held" } else { "Hold" }
        </button>
      </li>
    }
  </ul>

  unpaired = unpaired_corners(overlay)

  if not unpaired.is_empty() {
    <p class="unpaired muted">"With no partner: {unpaired.join(", ")}."</p>
  }
}

fn unpaired_corners(overlay: Overlay) -> List<Text> {
  var names = List<Text>()
  for i in 0..overlay.drawn().courses.size {
    if not overlay.corners.any(pair => pair.deed == i) { names.push(wording.corner(:deed, i)) }
  }

  for j in 0..overlay.survey.courses.size {
    if not overlay.corners.any(pair => pair.survey == j) { names.push(wording.corner(:survey, j)) }
  }

  names
}
