// Cuts the land that's in just one of two rings into trapezoids.
//
// A deed and a survey mostly run along the very same lines, which is where the usual ways of
// clipping polygons go wrong. So this slices the map from north to south at every corner and
// crossing. No two edges cross inside a slice, so counting them from the south says whose land it
// is.
import ./point { Point, Segment }
import ./ring { Ring }
import ./source { Source }

// Anything thinner than this many feet is only rounding.
const nothing = 1e-6

// Both of its edges run from west to east, across one slice.
pub data Trapezoid { owner: Source, south: Segment, north: Segment }

pub fn Trapezoid.corners(self) -> List<Point> { [@south.from, @south.to, @north.to, @north.from] }
pub fn Trapezoid.center(self) -> Point { (@south.middle() + @north.middle()) / 2.0 }

fn Trapezoid.height(self) -> F64 { @north.middle().y - @south.middle().y }
pub fn Trapezoid.area(self) -> F64 { (@south.to.x - @south.from.x) * @height() }

// Whether `other` has the same owner, and shares part of this one's east side.
pub fn Trapezoid.leads_to(self, other: Trapezoid) -> Bool {
  shared = min(@north.to.y, other.north.from.y) - max(@south.to.y, other.south.from.y)
  @owner == other.owner and @south.to.x == other.south.from.x and shared > nothing
}

// They're in order from west to east.
pub fn unshared_land(deed: Ring, survey: Ring) -> List<Trapezoid> {
  cuts = cuts_through(deed.edges + survey.edges)
  var pieces = List<Trapezoid>()
  for i in 1..cuts.size {
    pieces.append(pieces_between(cuts[i - 1], cuts[i], deed, survey))
  }

  pieces
}

fn cuts_through(edges: [Segment]) -> List<F64> {
  var places = edges.map(edge => edge.from.x)
  for i, edge in edges {
    for other in edges[..i] {
      if edge.crossing(other) is some(point) { places.push(point.x) }
    }
  }

  var cuts = List<F64>()
  for x in places.sorted_by(x => x) {
    if cuts.last() is some(last) and x - last <= nothing { continue }
    cuts.push(x)
  }

  cuts
}

fn pieces_between(west: F64, east: F64, deed: Ring, survey: Ring) -> List<Trapezoid> {
  var edges = edges_between(west, east, deed).map(edge => (Source.deed, edge))
    + edges_between(west, east, survey).map(edge => (Source.survey, edge))
  edges.sort_by(((_, edge)) => edge.middle().y)

  var pieces = List<Trapezoid>(), is_in_deed = false, is_in_survey = false
  for i in 1..edges.size {
    (source, south) = edges[i - 1]
    if source == :deed { is_in_deed = not is_in_deed } else { is_in_survey = not is_in_survey }
    piece = Trapezoid { owner: if is_in_deed { :deed } else { :survey }, south, north: edges[i].1 }
    if is_in_deed != is_in_survey and piece.height() > nothing { pieces.push(piece) }
  }

  pieces
}

fn edges_between(west: F64, east: F64, ring: Ring) -> List<Segment> {
  ring.edges.filter(edge => edge.spans((west + east) / 2.0)).map(edge => {
    Segment {
      from: Point { x: west, y: edge.y_at(west) },
      to: Point { x: east, y: edge.y_at(east) },
    }
  })
}
