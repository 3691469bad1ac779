// Sets each line of the turned deed beside the survey's.
import fields
import extra/data_table { column }
import ../rules/outline { Outline }
import ../rules/overlay { Overlay }
import ../rules/pairing { LinePair, angle_between }
import ../rules/source { Source }
import ../wording
import ./figure_table { FigureTable }

data Row { id: Text, deed: Text, survey: Text, angle: Text, length: Text }
Row is fields.Fields

const columns = [
  column("deed", "Deed, as turned", sortable: false),
  column("survey", "Survey", sortable: false),
  column("angle", "Angle off", sortable: false, numeric: true),
  column("length", "Survey longer by", sortable: false, numeric: true),
]

pub view LineTable(overlay: Overlay) {
  live rows = overlay.lines.map(pair => row_for(overlay, pair))

  <FigureTable
    label="Line by line"
    rows={@rows}
    id_of={row => row.id}
    columns={columns}
    class="lines"
  />
}

fn row_for(overlay: Overlay, pair: LinePair) -> Row {
  var angle = "—", length = "—"
  if pair.deed is some(i) and pair.survey is some(j) {
    (deed, survey) = (overlay.drawn().courses[i], overlay.survey.courses[j])
    angle = wording.angle(angle_between(deed, survey))

    // A line that the other description splits in two can't be measured against either half.
    if overlay.lines.count(other => other.deed == i or other.survey == j) == 1 {
      length = wording.signed_feet(survey.feet() - deed.feet())
    }
  }

  deed_text = line_text(:deed, overlay.drawn(), pair.deed)
  survey_text = line_text(:survey, overlay.survey, pair.survey)
  Row { id: "{deed_text} {survey_text}", deed: deed_text, survey: survey_text, angle, length }
}

fn line_text(source: Source, outline: Outline, line: Int?) -> Text {
  index = line else return "No such line"
  course = outline.courses[index]
  "{wording.line(source, outline, index)}: {wording.feet(course.feet())}\n{wording.bearing(course.azimuth)}"
}
