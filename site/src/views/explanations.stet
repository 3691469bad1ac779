// Offers the copying errors that would account for a gap, and shows the one that was accepted.
import ../desk
import ../rules/description { Correction, Description }
import ../rules/explanation { Explanation, has_favorite }
import ../rules/source { Source }
import ../wording
import ./frame { Frame }

pub view Explanations(source: Source) {
  live description = desk.description(source)
  live offered = desk.explanations(source)

  if not @description.corrections.is_empty() {
    <Accepted source={source} description={@description}/>
  } else if @description.condition == :open and @description.is_comparable() {
    <p class="verdict-on-slips muted">{introduction(source, @offered)}</p>
    for i, explanation in @offered key i {
      <Offer source={source} description={@description} explanation={explanation} rank={i + 1}/>
    }
  }
}

fn introduction(source: Source, offered: [Explanation]) -> Text {
  if offered.is_empty() {
    missing = wording.call_along(desk.description(source).outline.gap())
    return "No reversed direction or swapped digits, in one call or in two, would account for it. "
      + "Check for a call that was left out. It would be about {missing}."
  }

  if offered.size == 1 {
    return "This would close it. Check it against the original {source.name}."
  }

  if has_favorite(offered) {
    return "Any of these would close it, and the first agrees best with the {source.other().name}."
  }

  "Any of these would close it, and the figures can't tell which is right."
}

view Offer(source: Source, description: Description, explanation: Explanation, rank: Int) {
  <div class="explanation">
    <Thumbnail explanation={explanation}/>
    <div>
      <Changes source={source} description={description} corrections={explanation.corrections}/>
      <p class="evidence muted">{evidence(source, explanation)}</p>
    </div>
    <button
      class="screen-only"
      class.primary={rank == 1}
      aria-label="Accept {source.name} explanation {rank}"
      on.click={
        desk.accept(source, explanation.corrections)
        Window.focus("withdraw-{source.name}")
      }
    >
      "Accept"
    </button>
    <span class="badge print-only">"Not accepted"</span>
  </div>
}

fn evidence(source: Source, explanation: Explanation) -> Text {
  gap = "The gap would be {wording.gap(explanation.outline)}"
  support = explanation.support else return "{gap}."
  "{gap}, with {support.agreeing_corners} of {explanation.outline.courses.size} corners "
    + "within a foot of the {source.other().name}'s."
}

view Accepted(source: Source, description: Description) {
  <div class="explanation accepted">
    <span class="badge success">"Accepted"</span>
    <div>
      <Changes source={source} description={description} corrections={description.corrections}/>
      <p class="evidence muted">
        "As written, the gap is {wording.gap(description.written_outline())}."
      </p>
    </div>
    <button
      id="withdraw-{source.name}"
      class="ghost screen-only"
      aria-label="Withdraw the {source.name}'s explanation"
      on.click={desk.withdraw(source)}
    >
      "Withdraw"
    </button>
  </div>
}

view Changes(source: Source, description: Description, corrections: [Correction]) {
  for correction in corrections key correction.call {
    written = description.written[correction.call]
    meant = correction.slip.applied_to(written) else continue
    <p class="slip">
      "{correction.slip.title()}, line {wording.line(source, description.outline, correction.call)}"
    </p>
    <p class="change"><del>{written.text()}</del>" → "<ins>{meant.text()}</ins></p>
  }
}

// The outline that the explanation would give, with its corrected lines in bold.
view Thumbnail(explanation: Explanation) {
  outline = explanation.outline
  small = Frame.around(outline.points)

  <svg viewBox="0 0 {frame.width} {frame.height}" aria-hidden="true">
    <polyline points={small.points(outline.points)}/>
    for correction in explanation.corrections key correction.call {
      line = outline.line(correction.call)
      <polyline class="corrected" points={small.points([line.from, line.to])}/>
    }
  </svg>
}
