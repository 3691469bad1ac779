// On so small a grid, points are often due south of a corner, or of a whole edge.
type Step = Int where 0 <= it <= 4
data Peg { x: Step, y: Step }

fn Peg.point(self) -> Point { Point { x: F64(@x), y: F64(@y) } }

// Counts crossings on a walk to the east, in whole numbers. It's none on the boundary itself.
fn is_inside(peg: Peg, corners: [Peg]) -> Bool? {
  var crossings = 0
  for i, from in corners {
    to = corners[(i + 1) % corners.size]
    side = (to.x - from.x) * (peg.y - from.y) - (to.y - from.y) * (peg.x - from.x)
    is_between = (from.x - peg.x) * (to.x - peg.x) + (from.y - peg.y) * (to.y - peg.y) <= 0
    if side == 0 and is_between { return none }
    if (from.y <= peg.y < to.y and side > 0) or (to.y <= peg.y < from.y and side < 0) {
      crossings += 1
    }
  }

  crossings % 2 == 1
}

test "a walk to the north and a walk to the east agree on what's inside" (corners: List<Peg>) {
  ring = Ring(corners.map(corner => corner.point()))
  for i in 0..25 {
    peg = Peg { x: i % 5, y: i / 5 }
    if is_inside(peg, corners) is some(expected) { expect ring.contains(peg.point()) == expected }
  }
}
