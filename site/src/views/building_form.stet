// Where the clerk enters the proposed building, and reads its distance from each boundary.
import icons { Icon }
import ../desk
import ../rules/building { Building }
import ../rules/source { Source }
import ../wording
import ./clearance_table { ClearanceTable }

pub view BuildingForm() {
  <section class="building" aria-label="Proposed building" tabindex="-1">
    <header>
      <h2>"Proposed building"</h2>
      if desk.building is not none {
        <button class="ghost screen-only" on.click={desk.set_building(none)}>
          "Remove building"
        </button>
      }
    </header>
    if desk.building is some(building) {
      <Fields building={building}/>
      <Findings building={building}/>
    } else {
      <p class="muted">"None has been entered. It's placed from a line of the survey."</p>
      <button
        class="add screen-only"
        disabled={not desk.survey.is_comparable()}
        on.click={desk.propose_building()}
      >
        <Icon name={icons.house_plus}/>"Add a building"
      </button>
    }
  </section>
}

view Fields(building: Building) {
  survey = desk.survey.outline

  <div class="fields screen-only">
    <label>
      "Width, ft"
      <input
        inputmode="decimal"
        value={building.width}
        on.change={desk.set_building(Building { ..building, width: value })}
      />
    </label>
    <label>
      "Depth, ft"
      <input
        inputmode="decimal"
        value={building.depth}
        on.change={desk.set_building(Building { ..building, depth: value })}
      />
    </label>
    <label>
      "Turned, degrees"
      <input
        value={building.skew}
        on.change={desk.set_building(Building { ..building, skew: value })}
      />
    </label>
    <label>
      "From survey line"
      <select
        value={building.line}
        on.change={desk.set_building(Building { ..building, line: value })}
      >
        for i in 0..survey.courses.size {
          <option value="{i}">{wording.line(:survey, survey, i)}</option>
        }
        if desk.footprint is none { <option value="{building.line}">"Choose one"</option> }
      </select>
    </label>
    <label>
      "Along it, ft"
      <input
        value={building.along}
        on.change={desk.set_building(Building { ..building, along: value })}
      />
    </label>
    <label>
      "In from it, ft"
      <input
        value={building.inward}
        on.change={desk.set_building(Building { ..building, inward: value })}
      />
    </label>
  </div>
}

view Findings(building: Building) {
  if desk.footprint is none {
    <p class="alert warning">
      "The survey has no line {building.line + 1}. Choose one to measure from."
    </p>
    return
  }

  <p class="placing muted">{placing_text(building)}</p>
  if desk.needs_confirming {
    <p class="alert warning">{wording.survey_changed}</p>
    <button class="confirm primary screen-only" on.click={desk.confirm_building()}>
      "Confirm its place"
    </button>
  }
  if desk.review is some(review) and desk.overlay is some(overlay) {
    <ClearanceTable review={review} overlay={overlay}/>
    for source in Source.all {
      if review.standing(source) == :not_closed {
        <p class="alert warning">
          "The {source.name} encloses no lot, so don't rely on its distances."
        </p>
      }
    }
  }
}

fn placing_text(building: Building) -> Text {
  line = wording.line(:survey, desk.survey.outline, building.line)
  skew = if building.skew == 0.0 {
    "square to that line"
  } else {
    "turned {building.skew}° clockwise"
  }

  "It's {wording.feet(building.width)} by {wording.feet(building.depth)}. Its dotted corner is "
    + "{wording.feet(building.along)} along survey line {line} and {wording.feet(building.inward)} in, "
    + "and it's {skew}."
}
