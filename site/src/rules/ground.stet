// The ground on which a building would be cleared.
//
// It isn't worked out as one shape. The deed and the survey mostly run along the very same lines,
// which is where clipping goes wrong, and its arcs would have to be cut into chords. So it's given
// as what a building has to keep within and keep off, and the plan paints out the rest.
import ./boundary { Boundary }
import ./building { Building }
import ./point { Point, Segment }
import ./review { Review, is_clear }
import ./ring { Ring }
import ./setback { Siting, hundredths_between }
import ./zoning { Zoning }

// All that's nearer to the line than this many hundredths of a foot. So its ends are round.
pub data Margin { line: Segment, hundredths: Int }

// One position of one outline. There's a margin for each line, and then one for the gap.
pub data Enclosure { land: List<Point>, margins: List<Margin> }

// The ground is what's in all of these lands, and in none of their margins. The deed has one for
// each of its positions.
pub data Ground { survey: Enclosure, deed: List<Enclosure> }

pub fn Ground.enclosures(self) -> List<Enclosure> { [@survey] + @deed }

pub fn ground_of(zoning: Zoning) -> Ground? {
  claim (result is not none)
    == (zoning.comparison.deed.condition == :closed
      and zoning.comparison.survey.condition == :closed)
  claim if result is some(ground)
      and zoning.comparison.allowance(:deed) returns at_deed
      and zoning.comparison.allowance(:survey) returns at_survey {
    is_enclosure_of(ground.survey, zoning.survey, at_survey)
      and ground.deed.size == zoning.positions.size
      and every i, it in zoning.positions { is_enclosure_of(ground.deed[i], it.boundary, at_deed) }
  }

  comparison = zoning.comparison
  if comparison.deed.condition != :closed or comparison.survey.condition != :closed { return none }

  Ground {
    survey: enclosure_of(zoning.survey, comparison.allowance(:survey)),
    deed: zoning.positions.map(it => enclosure_of(it.boundary, comparison.allowance(:deed))),
  }
}

fn enclosure_of(boundary: Boundary, extra: Int) -> Enclosure {
  claim is_enclosure_of(result, boundary, extra)

  var margins = List.filled_by(boundary.needs.size, i => {
    Margin { line: boundary.outline.line(i), hundredths: boundary.needs[i].hundredths + extra }
  })

  margins.push(Margin { line: boundary.outline.gap(), hundredths: boundary.gap.hundredths + extra })
  Enclosure { land: boundary.outline.points, margins }
}

// A building that has a decision is cleared exactly when all of it stands on the ground.
pub proof fn is_cleared_just_on_the_ground(building: Building, zoning: Zoning) {
  spec footprint = building.footprint(zoning.survey.outline) else []
  claim if Review.of(building, zoning) returns decision
      and decision is some(review)
      and ground_of(zoning) returns found {
    (review.verdict == :clear)
      == (found is some(ground) and every it in ground.enclosures() { stands_in(footprint, it) })
  }

  // Each enclosure stands for one of the positions that the review judges.
  if footprint.size > 0
      and ground_of(zoning) returns found
      and found is some(ground)
      and zoning.comparison.allowance(:deed) returns at_deed
      and zoning.comparison.allowance(:survey) returns at_survey {
    stands_just_if_clear(footprint, ground.survey, zoning.survey, at_survey)
    prove every i, it in zoning.positions {
      stands_in(footprint, ground.deed[i]) == is_clear(Siting(footprint, it.boundary), at_deed)
    } by {
      stands_just_if_clear(footprint, ground.deed[i], it.boundary, at_deed)
    }
  }
}

spec fn stands_in(footprint: [Point], enclosure: Enclosure) -> Bool {
  opaque
  (every corner in footprint { Ring(enclosure.land).contains(corner) })
    and every margin in enclosure.margins {
      hundredths_between(Ring(footprint), margin.line) >= margin.hundredths
    }
}

proof fn stands_just_if_clear(
  footprint: [Point],
  enclosure: Enclosure,
  boundary: Boundary,
  extra: Int,
) {
  require footprint.size > 0, is_enclosure_of(enclosure, boundary, extra)

  claim stands_in(footprint, enclosure) == is_clear(Siting(footprint, boundary), extra)

  // The margins are in the order of the clearances, with the gap's last.
  spec siting = Siting(footprint, boundary)
  spec measured = siting.clearances + [siting.gap]
  prove every i, margin in enclosure.margins {
    measured[i].hundredths == hundredths_between(Ring(footprint), margin.line)
      and margin.hundredths == measured[i].need.hundredths + extra
  }
}

spec fn is_enclosure_of(enclosure: Enclosure, boundary: Boundary, extra: Int) -> Bool {
  opaque
  last = boundary.needs.size
  identical(enclosure.land, boundary.outline.points)
    and enclosure.margins.size == last + 1
    and (every i, need in boundary.needs {
      identical(enclosure.margins[i].line, boundary.outline.line(i))
        and enclosure.margins[i].hundredths == need.hundredths + extra
    })
    and identical(enclosure.margins[last].line, boundary.outline.gap())
    and enclosure.margins[last].hundredths == boundary.gap.hundredths + extra
}
