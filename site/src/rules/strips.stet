// The strips of land that one description takes in and the other leaves out.
import ./closure { land_of }
import ./outline { Outline }
import ./point { Point, Segment }
import ./ring { Ring }
import ./slicing { Trapezoid, unshared_land }
import ./source { Source }

// `width` is in feet. `along` lists the survey's lines that it mostly lies by, and `heart` is a
// point inside it.
pub data Strip {
  owner: Source,
  pieces: List<Trapezoid>,
  area: F64,
  width: F64,
  along: List<Int>,
  heart: Point,
}

// The largest strip is first. Those too thin to matter aren't listed, but their area is kept.
pub data Differences { strips: List<Strip>, hairline_area: F64 }

// Rounding a deed's figures moves its lines by about this many feet.
pub const hairline = 0.1

pub fn differences(deed: Outline, survey: Outline) -> Differences {
  (deed_land, survey_land) = (land_of(deed), land_of(survey))
  strips = connected(unshared_land(deed_land, survey_land)).map(pieces => {
    Strip {
      owner: pieces[0].owner,
      pieces,
      area: pieces.sum(piece => piece.area()),
      width: width_of(pieces, deed_land, survey_land),
      along: lines_beside(pieces, survey),
      heart: (pieces.max_by(piece => piece.area()) else panic("a strip has a piece")).center(),
    }
  })

  Differences {
    strips: strips.filter(strip => strip.width >= hairline).sorted_by(strip => -strip.area),
    hairline_area: strips.filter(strip => strip.width < hairline).sum(strip => strip.area),
  }
}

pub fn Differences.area_only_in(self, source: Source) -> F64 {
  @strips.filter(strip => strip.owner == source).sum(strip => strip.area)
}

// Each piece joins all the groups that lead to it, which is how the arms of a ring of land meet.
fn connected(pieces: [Trapezoid]) -> List<List<Trapezoid>> {
  var groups = List<List<Trapezoid>>()
  for piece in pieces {
    var joined = List<Trapezoid>()
    for i in reverse 0..groups.size {
      if groups[i].any(it => it.leads_to(piece)) { joined.append(groups.remove(i)) }
    }

    joined.push(piece)
    groups.push(joined)
  }

  groups
}

// A strip that nearly fills its box is as wide as the box. Any other, such as one that runs round a
// corner, is as wide as the two boundaries get apart, if its box leaves room for that.
fn width_of(pieces: [Trapezoid], deed: Ring, survey: Ring) -> F64 {
  points = pieces.flat_map(piece => piece.corners() + [piece.center()])
  edges = (deed.edges + survey.edges).filter(edge => edge.length() > 0.0)
  boxes = edges.map(edge => box_along(edge, points))
  (width, length) = boxes.min_by(box => box.0) else panic("a strip lies between edges")
  if pieces.sum(piece => piece.area()) >= 0.75 * width * length { return width }
  min(width, max(farthest_from(deed, points), farthest_from(survey, points)))
}

// The width and length of the box round these points that's square to an edge.
fn box_along(edge: Segment, points: [Point]) -> (F64, F64) {
  along = (edge.to - edge.from) / edge.length()
  (spread_of(points.map(it => along.cross(it))), spread_of(points.map(it => along.dot(it))))
}

fn spread_of(places: [F64]) -> F64 {
  var low = F64.infinity(), high = -F64.infinity()
  for place in places { (low, high) = (min(low, place), max(high, place)) }
  high - low
}

fn farthest_from(ring: Ring, points: [Point]) -> F64 {
  var most = 0.0
  for point in points { most = max(most, ring.distance_to(point)) }
  most
}

// Each piece counts toward its nearest line, and a line is named if it has a fair share.
fn lines_beside(pieces: [Trapezoid], survey: Outline) -> List<Int> {
  lines = List.filled_by(survey.courses.size, i => i)
  var areas = List.filled(lines.size, 0.0)
  for piece in pieces {
    nearest = lines.min_by(i => survey.line(i).distance_to(piece.center())) else continue
    areas[nearest] += piece.area()
  }

  lines.filter(i => areas.all(area => areas[i] >= area / 5.0))
}
