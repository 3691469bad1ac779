import ./course { Turn }
import ./helpers { is_at, outline_of, rectangle }

fn corners_of(building: Building, survey: Outline) -> List<Point> {
  building.footprint(survey) else panic("the survey has no such line")
}

test "inward is into the lot, whichever way round the survey runs" {
  house = Building { width: 40.0, depth: 30.0, along: 10.0, inward: 25.0 }
  clockwise = corners_of(house, rectangle(100, 150))
  expect is_at(clockwise[0], 25.0, 10.0) and is_at(clockwise[2], 55.0, 50.0)

  other_way = corners_of(house, outline_of([(90, 100), (0, 150), (270, 100), (180, 150)]))
  expect is_at(other_way[0], 10.0, 25.0) and is_at(other_way[2], 50.0, 55.0)
}

test "a skew turns it clockwise about its front corner" {
  house = Building { width: 40.0, depth: 30.0, along: 60.0, inward: 25.0, skew: 90.0 }
  corners = corners_of(house, rectangle(100, 150))
  expect is_at(corners[0], 25.0, 60.0) and is_at(corners[2], 65.0, 30.0)
}

test "a move is over the ground, whichever line it's measured from" {
  house = Building { width: 40.0, depth: 30.0, line: each(0..4) }
  before = corners_of(house, rectangle(100, 150))[0]
  after =
    corners_of(house.moved(Point { x: 3.04, y: -7.0 }, rectangle(100, 150)), rectangle(100, 150))
  expect is_at(after[0] - before, 3.0, -7.0)
}

test "it has no footprint if its line has gone from the survey" {
  expect Building { width: 40.0, depth: 30.0, line: 4 }.footprint(rectangle(100, 150)) is none
}

test "the footprint is the size that was entered, and as far along and in" (
  house: Building,
  turn: Turn,
  is_clockwise: Bool,
) {
  lot = if is_clockwise {
    rectangle(100, 150)
  } else {
    outline_of([(90, 100), (0, 150), (270, 100), (180, 150)])
  }

  survey = lot.aligned(turn, 0, Point {})
  line = house.line % 4
  corners = corners_of(Building { ..house, line }, survey)
  for i in 0..4 {
    side = if i % 2 == 0 { house.width } else { house.depth }
    expect corners[i].distance_to(corners[(i + 1) % 4]).is_near(side, 1e-6)
    expect corners[i].distance_to(corners[(i + 2) % 4])
      .is_near(house.width.hypot(house.depth), 1e-6)
  }

  // On a rectangle, the next line runs straight inward.
  (this, next) = (survey.line(line), survey.line((line + 1) % 4))
  offset = corners[0] - this.from
  expect (offset.dot(this.to - this.from) / this.length()).is_near(house.along, 1e-6)
  expect (offset.dot(next.to - next.from) / next.length()).is_near(house.inward, 1e-6)
}
