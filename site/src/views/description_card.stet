// Where the clerk enters a description, and sees whether it closes.
import ../desk
import ../rules/closure { Standard, land_of }
import ../rules/description { Description }
import ../rules/source { Source }
import ../wording
import ./explanations { Explanations }

const standards: List<Standard> = [200, 500, 1000, 5000, 10_000]

const placeholder =
  "One call to a line, such as\nN 12°30' E 183.40\nthence due east 3 chains 20 links"

pub view DescriptionCard(source: Source) {
  live entry = desk.lot.entry(source)
  live description = desk.description(source)

  <section class="description {source.name}" aria-label="The {source.name}">
    <header>
      <h2><span class="swatch"></span>{source.title}</h2>
      <label class="standard">
        "Must close to"
        <span class="print-only">"1 in {@entry.standard.with_commas()}"</span>
        <select
          class="screen-only"
          aria-label="{source.title} must close to"
          value={@entry.standard}
          on.change={desk.set_standard(source, value)}
        >
          for standard in standards {
            <option value="{standard}">"1 in {standard.with_commas()}"</option>
          }
        </select>
      </label>
    </header>
    <p class="as-entered print-only">{@entry.text}</p>
    <textarea
      class="screen-only"
      aria-label="{source.title} calls"
      spellcheck="false"
      placeholder={placeholder}
      value={@entry.text}
      on.input={desk.set_text(source, value)}
    ></textarea>
    <p class="closure is-{@description.condition.name}" role="status">
      {closure_text(@description)}
    </p>
    <Explanations source={source}/>
  </section>
}

fn closure_text(description: Description) -> Text {
  if description.unread is some(unread) {
    return "Can't read “{unread.words}” on line {unread.line}. {unread.problem.advice}"
  }

  outline = description.outline
  (calls, gap) = (description.calls.size.with_noun("call", "calls"), wording.gap(outline))
  match description.condition {
    :empty | :unreadable =>
      "Type or paste its calls. Feet, chains, links, rods and meters all work."
    :open => "Does not close: after {calls}, the gap is {gap}."
    :tangled => "Crosses or doubles back on itself, so it encloses no lot. The gap is {gap}."
    :closed => {
      "Closes with a gap of {gap}. Its {calls} enclose {wording.square_feet(land_of(outline).area())}."
    }
  }
}
