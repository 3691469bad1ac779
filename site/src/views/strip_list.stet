// The land that still differs, once north and any copying errors are accounted for.
import fields
import extra/data_table { column }
import ../desk
import ../rules/source { Source }
import ../rules/strips { Differences, hairline }
import ../wording
import ./figure_table { FigureTable }

data Row { name: Text, owner: Text, along: Text, width: Text, area: Text }
Row is fields.Fields

const columns = [
  column("name", "Strip", sortable: false),
  column("owner", "Only in", sortable: false),
  column("along", "By survey line", sortable: false),
  column("width", "Widest", sortable: false, numeric: true),
  column("area", "Area", sortable: false, numeric: true),
]

pub view StripList() {
  <section class="strip-list" aria-label="Land that differs">
    <h2>"Land that differs"</h2>
    if desk.differences is some(found) {
      if found.strips.is_empty() {
        <p>
          "None. Both describe the same land, to within {wording.feet(hairline)}."
          for source in Source.all {
            if desk.wide_gaps.of(source) is some(gap) { " {wording.wide_gap(source, gap)}" }
          }
        </p>
      } else {
        <FigureTable
          label="Strips"
          rows={rows_for(found)}
          id_of={row => row.name}
          columns={columns}
        />
        <Totals found={found}/>
      }
      if found.hairline_area >= 0.5 {
        <p class="muted">
          "Hairlines under {wording.feet(hairline)} wide aren't listed. "
          "They come to {wording.square_feet(found.hairline_area)}."
        </p>
      }
    } else {
      <p class="muted">
        "Strips are measured once both outlines close. Until then, a copying error would look like land."
      </p>
    }
  </section>
}

// Neither outline is adjusted, so what's left of their gaps can itself show up as a thin strip.
view Totals(found: Differences) {
  (deed, survey) = (found.area_only_in(:deed), found.area_only_in(:survey))
  gaps = desk.deed.outline.gap().length() + desk.survey.outline.gap().length()

  <p class="totals">
    "In all, {wording.square_feet(deed)} is only in the deed, and {wording.square_feet(survey)} "
    "only in the survey."
  </p>
  for i, strip in found.strips key i {
    if strip.width <= gaps {
      <p class="within-gaps muted">
        "{wording.strip(i)} is no wider than the outlines' own gaps, so it may come from rounding."
      </p>
    }
  }
}

fn rows_for(found: Differences) -> List<Row> {
  survey = desk.survey.outline
  List.filled_by(found.strips.size, i => {
    strip = found.strips[i]
    Row {
      name: wording.strip(i),
      owner: strip.owner.title,
      along: strip.along.map(line => wording.line(:survey, survey, line)).join(", "),
      width: wording.feet(strip.width),
      area: wording.square_feet(strip.area),
    }
  })
}
