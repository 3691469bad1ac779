// Where the clerk enters the town's three distances, and marks which line needs which.
import ../desk
import ../rules/distances { Kind }
import ../rules/marks { has_front, unmarked_lines }
import ../wording

pub view RequiredForm() {
  <section class="required" aria-label="Required distances">
    <h2>"Required distances"</h2>
    <div class="fields screen-only">
      for kind in Kind.all { <RequiredField kind={kind}/> }
    </div>
    <ul class="kinds print-only">
      for kind in Kind.all { <li>{printed_text(kind)}</li> }
    </ul>
    if desk.survey.is_comparable() {
      <LineKinds/>
      if missing_marks() is some(missing) {
        <p class="alert warning screen-only">{missing}</p>
      } else if desk.required.are_equal() {
        <p class="muted screen-only">"While the three are equal, no line has to be marked."</p>
      }
    }
  </section>
}

fn printed_text(kind: Kind) -> Text {
  distance = "{kind.title}: {wording.hundredths(desk.required.from(kind).units)}"
  lines = List.filled_by(desk.kinds.size, i => i).filter(i => desk.kinds[i] == kind)
  if lines.is_empty() { return distance }
  "{distance}, from {wording.survey_lines(desk.survey.outline, lines)}"
}

// What has to be marked before there can be a decision.
pub fn missing_marks() -> Text? {
  if desk.required.are_equal() or not desk.survey.is_comparable() { return none }

  var faults = List<Text>()
  lines = unmarked_lines(desk.kinds)
  if not lines.is_empty() {
    names = wording.survey_lines(desk.survey.outline, lines)
    faults.push("Not yet marked as front, side or rear: {names}.")
  }

  if not has_front(desk.kinds) { faults.push("No line is marked as a front.") }
  if faults.is_empty() { none } else { faults.join(" ") }
}

view LineKinds() {
  <ul class="line-kinds screen-only" aria-label="The survey's lines">
    for i, marked in desk.kinds key i {
      name = wording.line(:survey, desk.survey.outline, i)
      <li>
        <b>{name}</b>
        <div class="segmented" role="group" aria-label="Line {name}">
          for kind in Kind.all {
            <button
              aria-label="Mark {name} as {kind.name}"
              aria-pressed={marked == kind}
              on.click={desk.mark(i, kind)}
            >
              {kind.title}
            </button>
          }
        </div>
      </li>
    }
  </ul>
  <button
    class="rest screen-only"
    disabled={unmarked_lines(desk.kinds).is_empty()}
    on.click={desk.mark_rest_as_sides()}
  >
    "Mark the rest as sides"
  </button>
}

// A browser reports no change if a figure is typed over itself. It still counts as typed, since it
// may be an example's, and not the one that's remembered.
view RequiredField(kind: Kind) {
  var is_typed = false

  fn finish(figure: Str) {
    shown = desk.required.from(kind)
    if @is_typed and figure == "{shown}" { desk.set_required(kind, shown) }
    @is_typed = false
  }

  <label on.input={@is_typed = true}>
    "{kind.title}, ft"
    <input
      inputmode="decimal"
      value={desk.required.from(kind)}
      on.change={desk.set_required(kind, value)}
      on.blur={finish(value)}
      on.keydown.enter={finish(value)}
    />
  </label>
}
