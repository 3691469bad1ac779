// Where the clerk enters the town's three distances.
import ../desk
import ../rules/distances { Kind }
import ../wording

pub view RequiredForm() {
  <section class="required" aria-label="Required distances">
    <h2>"Required distances"</h2>
    <div class="fields screen-only">
      for kind in Kind.all { <RequiredField kind={kind}/> }
    </div>
    <ul class="kinds print-only">
      for kind in Kind.all {
        <li>"{kind.title}: {wording.hundredths(desk.required.from(kind).units)}"</li>
      }
    </ul>
  </section>
}

// A browser reports no change if a figure is typed over itself. It still counts as typed, since it
// may be an example's, and not the one that's remembered.
view RequiredField(kind: Kind) {
  var is_typed = false

  fn finish(figure: Str) {
    shown = desk.required.from(kind)
    if @is_typed and figure == "{shown}" { desk.set_required(kind, shown) }
    @is_typed = false
  }

  <label on.input={@is_typed = true}>
    "{kind.title}, ft"
    <input
      inputmode="decimal"
      value={desk.required.from(kind)}
      on.change={desk.set_required(kind, value)}
      on.blur={finish(value)}
      on.keydown.enter={finish(value)}
    />
  </label>
}
