// The ground on which a building would be cleared.
//
// It isn't worked out as one shape. The deed and the survey mostly run along the very same lines,
// which is where clipping goes wrong, and its arcs would have to be cut into chords. So it's given
// as what a building has to keep within and keep off, and the plan paints out the rest.
import ./boundary { Boundary }
import ./description { Description }
import ./point { Point, Segment }
import ./zoning { Zoning }

// All that's nearer to the line than this many hundredths of a foot. So its ends are round.
pub data Margin { line: Segment, hundredths: Int }

// One position of one outline. There's a margin for each line, and then one for the gap.
pub data Enclosure { land: List<Point>, margins: List<Margin> }

// The ground is what's in all of these lands, and in none of their margins.
pub fn ground_of(zoning: Zoning) -> List<Enclosure>? {
  (deed, survey) = (zoning.comparison.deed, zoning.comparison.survey)
  if deed.condition != :closed or survey.condition != :closed { return none }

  rivals = zoning.rivals.map(rival => enclosure_of(rival, deed))
  [enclosure_of(zoning.survey, survey), enclosure_of(zoning.deed, deed)] + rivals
}

fn enclosure_of(boundary: Boundary, description: Description) -> Enclosure {
  extra = description.wide_gap() else 0
  var margins = List.filled_by(boundary.needs.size, i => {
    Margin { line: boundary.outline.line(i), hundredths: boundary.needs[i].hundredths + extra }
  })

  margins.push(Margin { line: boundary.outline.gap(), hundredths: boundary.gap.hundredths + extra })
  Enclosure { land: boundary.outline.points, margins }
}
