// A ring is the land inside a list of points, where the last is joined to the first.
import ./point { Point, Segment }

pub type Ring { pub readonly edges: List<Segment> }

pub fn Ring.new(points: [Point]) -> Ring {
  claim result.edges.size == points.size
  claim every i, edge in result.edges {
    identical(edge.from, points[i]) and identical(edge.to, points[(i + 1) % points.size])
  }

  edges = List.filled_by(points.size, i => {
    Segment { from: points[i], to: points[(i + 1) % points.size] }
  })

  Ring { edges }
}

fn Ring.signed_area(self) -> F64 { @edges.sum(edge => edge.from.cross(edge.to)) / 2.0 }

pub fn Ring.area(self) -> F64 { @signed_area().abs() }
pub fn Ring.is_clockwise(self) -> Bool { @signed_area() < 0.0 }

// A point is inside if a walk due north from it crosses an odd number of edges.
pub fn Ring.contains(self, point: Point) -> Bool {
  @edges.count(edge => edge.spans(point.x) and edge.y_at(point.x) > point.y) % 2 == 1
}

pub fn Ring.distance_to(self, point: Point) -> F64 {
  var least = F64.infinity()
  for edge in @edges { least = min(least, edge.distance_to(point)) }
  least
}
