import ./helpers { is_at, outline_of, rectangle }

fn corners_of(building: Building, survey: Outline) -> List<Point> {
  building.footprint(survey) else panic("the survey has no such line")
}

test "inward is into the lot, whichever way round the survey runs" {
  house = Building { width: 40.0, depth: 30.0, along: 10.0, inward: 25.0 }
  clockwise = corners_of(house, rectangle(100, 150))
  expect is_at(clockwise[0], 25.0, 10.0) and is_at(clockwise[2], 55.0, 50.0)

  other_way = corners_of(house, outline_of([(90, 100), (0, 150), (270, 100), (180, 150)]))
  expect is_at(other_way[0], 10.0, 25.0) and is_at(other_way[2], 50.0, 55.0)
}

test "a skew turns it clockwise about its front corner" {
  house = Building { width: 40.0, depth: 30.0, along: 60.0, inward: 25.0, skew: 90.0 }
  corners = corners_of(house, rectangle(100, 150))
  expect is_at(corners[0], 25.0, 60.0) and is_at(corners[2], 65.0, 30.0)
}

test "a move is over the ground, whichever line it's measured from" {
  house = Building { width: 40.0, depth: 30.0, line: each(0..4) }
  before = corners_of(house, rectangle(100, 150))[0]
  after =
    corners_of(house.moved(Point { x: 3.04, y: -7.0 }, rectangle(100, 150)), rectangle(100, 150))
  expect is_at(after[0] - before, 3.0, -7.0)
}

test "it has no footprint if its line has gone from the survey" {
  expect Building { width: 40.0, depth: 30.0, line: 4 }.footprint(rectangle(100, 150)) is none
}
