// The building's distance from each line and what that line needs, under each description.
import fields
import extra/data_table { column }
import ../desk
import ../rules/boundary { Basis }
import ../rules/overlay { Overlay }
import ../rules/review { Review }
import ../rules/setback { Clearance }
import ../rules/source { Source }
import ../rules/wide_gaps { WideGaps, no_gaps }
import ../wording
import ./figure_table { FigureTable }

// Each line has its name and its place in its outline.
data Row { deed_line: Text, deed: Int?, survey_line: Text, survey: Int? }
Row is fields.Fields

const columns = [
  column("deed_line", "Deed line", sortable: false),
  column("deed", "Distance", sortable: false, numeric: true),
  column("survey_line", "Survey line", sortable: false),
  column("survey", "Distance", sortable: false, numeric: true),
]

pub view ClearanceTable(review: Review, overlay: Overlay) {
  live rows = overlay.lines.map(pair => {
    deed_line = name_of(overlay, :deed, pair.deed)
    survey_line = name_of(overlay, :survey, pair.survey)
    Row { deed_line, deed: pair.deed, survey_line, survey: pair.survey }
  })

  <FigureTable
    label="Distances from the building"
    rows={@rows}
    id_of={row => "{row.deed_line} {row.survey_line}"}
    columns={columns}
    class="clearances"
  >
    view content(row, field, text) {
      match field {
        "deed" => <Distance clearance={clearance_of(review, :deed, row.deed)}/>
        "survey" => <Distance clearance={clearance_of(review, :survey, row.survey)}/>
        "deed_line" => <Line
          source={:deed}
          name={text}
          clearance={clearance_of(review, :deed, row.deed)}
        />
        else => <Line
          source={:survey}
          name={text}
          clearance={clearance_of(review, :survey, row.survey)}
        />
      }
    }
  </FigureTable>
}

view Line(source: Source, name: Str, clearance: Clearance?) {
  <span class="line">
    {name}
    if clearance?.need.kind is some(kind) { " {kind.name}" }
  </span>
  if clearance is some(it) {
    gaps = desk.wide_gaps.at_lines_of(source)
    <small class="need">
      <span class="whole">"Needs {wording.hundredths(it.need.hundredths)}"</span>
      {why(it.need.basis)}
      if gaps != no_gaps {
        ", or "
        <span class="whole">{wording.hundredths(it.need.hundredths + gaps.total())}</span>
        " with {name_of_gaps(gaps, source)}"
      }
    </small>
  }
}

fn name_of_gaps(gaps: WideGaps, source: Source) -> Text {
  other = source.other()
  if gaps.of(other) is none { return "the gap" }
  if gaps.of(source) is none { "the {other.name}'s gap" } else { "both gaps" }
}

table why(basis: Basis) -> Str {
  :own              => ""
  :several_partners => " (the greatest of its partners)"
  :other_line       => " (the greatest of the lines that it runs along)"
  :no_partner       => " (no partner, so the greatest of the three)"
}

view Distance(clearance: Clearance?) {
  match clearance {
    some(it) if it.is_short() => {
      <span class="danger">
        "Too close: "<span class="whole">{wording.hundredths(it.hundredths)}</span>
      </span>
    }
    some(it) => "{wording.hundredths(it.hundredths)}"
    none => "—"
  }
}

fn name_of(overlay: Overlay, source: Source, line: Int?) -> Text {
  wording.line(source, overlay.outline(source), line else return "—")
}

fn clearance_of(review: Review, source: Source, line: Int?) -> Clearance? {
  review.siting(source).clearances[try line]
}
