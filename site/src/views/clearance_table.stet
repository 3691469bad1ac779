// The building's distance from each boundary, under each description.
import fields
import extra/data_table { column }
import ../rules/lot { Source }
import ../rules/overlay { Overlay }
import ../rules/review { Review }
import ../wording
import ./figure_table { FigureTable }

// The lines are named, and the distances are in hundredths of a foot.
data Row { deed_line: Text, deed: Int?, survey_line: Text, survey: Int? }
Row is fields.Fields

const columns = [
  column("deed_line", "Deed line", sortable: false),
  column("deed", "Distance", sortable: false, numeric: true),
  column("survey_line", "Survey line", sortable: false),
  column("survey", "Distance", sortable: false, numeric: true),
]

pub view ClearanceTable(review: Review, overlay: Overlay) {
  live rows = overlay.lines.map(pair => {
    (deed_line, deed) = cells_for(review, overlay, :deed, pair.deed)
    (survey_line, survey) = cells_for(review, overlay, :survey, pair.survey)
    Row { deed_line, deed, survey_line, survey }
  })

  <FigureTable
    label="Distances from the building"
    rows={@rows}
    id_of={row => "{row.deed_line} {row.survey_line}"}
    columns={columns}
    class="clearances"
  >
    view content(row, field, text) {
      match field {
        "deed" => <Distance hundredths={row.deed} required={review.required}/>
        "survey" => <Distance hundredths={row.survey} required={review.required}/>
        else => "{text}"
      }
    }
  </FigureTable>
}

view Distance(hundredths: Int?, required: Int) {
  match hundredths {
    some(distance) if distance < required => {
      <span class="danger">"Too close: {wording.hundredths(distance)}"</span>
    }
    some(distance) => "{wording.hundredths(distance)}"
    none => "—"
  }
}

fn cells_for(review: Review, overlay: Overlay, source: Source, line: Int?) -> (Text, Int?) {
  index = line else return ("—", none)
  name = wording.line(source, overlay.outline(source), index)
  (name, review.siting(source).clearances[index].hundredths)
}
